// The size and the scale of a length.
import ./distance { Distance }
import ./picture { Scale, Shape, Side, max_side }

// The largest is the most that PNG's pixels per meter can hold.
pub type Dpi = Int where 1 <= it <= 109_092_169

// Without a width or a resolution, the length has the swatch's own.
pub data Request { length: Distance, width: Distance?, dpi: Dpi? }

pub table Impossible | message: LogLine {
  no_scale           | "the scan recorded no physical scale, so give sizes in px and leave out --dpi"
  bad_size           | "each side of the length has to be from 1 to 1,048,576 pixels"
  too_coarse         | "--dpi is too low for this swatch"
}

pub data Sheet { shape: Shape, scale: Scale? }

// `swatch` is the swatch's own size and scale.
pub fn sheet_for(request: Request, swatch: Sheet) -> Sheet fails Impossible {
  claim never panics

  // The scale is the swatch's, or else the nearest that PNG has to the one that was asked for.
  claim if succeeds {
    if request.dpi is some(dpi) {
      result.scale is some(scale) and is_nearest(scale, dpi)
    } else {
      result.scale == swatch.scale
    }
  }

  // At that scale, each side is what was asked for, to the nearest pixel.
  claim if succeeds {
    is_near(result.shape.height, wanted_height(request, result.scale))
      and is_near(result.shape.width, wanted_width(request, swatch, result.scale))
      and result.shape.channels == swatch.shape.channels
  }

  // A physical size is never made up, and nothing else is refused but a side that's out of range.
  claim if needs_scale(request) and not is_physical(swatch.scale) { fails _ }
  claim if fails {
    scale = length_scale(request, swatch)
    (needs_scale(request) and not is_physical(swatch.scale))
      or not is_in_range(wanted_height(request, scale))
      or not is_in_range(wanted_width(request, swatch, scale))
  }

  scale = length_scale(request, swatch)
  (scanned, per_meter) = (swatch.scale?.pixels_per_meter(), scale?.pixels_per_meter())
  if scanned is none and per_meter is not none { fail Impossible.no_scale }
  width = if request.width is some(distance) {
    distance.in_pixels(per_meter?.0)
  } else if scanned is some((old_across, _)) and per_meter is some((across, _)) {
    F64(swatch.shape.width) * across / old_across
  } else {
    F64(swatch.shape.width)
  }

  shape = Shape {
    width: side(width),
    height: side(request.length.in_pixels(per_meter?.1)),
    channels: swatch.shape.channels,
  }

  Sheet { shape, scale }
}

fn length_scale(request: Request, swatch: Sheet) -> Scale? {
  if request.dpi is some(dpi) { some(scale_at(dpi)) } else { swatch.scale }
}

fn scale_at(dpi: Dpi) -> Scale {
  per_meter = u32((dpi * 10_000 + 127) / 254)
  Scale { across: per_meter, down: per_meter, is_metric: true }
}

fn side(pixels: F64?) -> Side {
  claim if succeeds { pixels is some(exact) and is_near(result, exact) }
  claim if pixels is some(exact) and is_in_range(exact) { succeeds }

  whole = (pixels else fail Impossible.no_scale).round().to_int() else fail Impossible.bad_size
  Side.of(whole) else fail Impossible.bad_size
}

spec fn is_physical(scale: Scale?) -> Bool {
  scale is some(Scale { across, down, is_metric }) and is_metric and across > 0 and down > 0
}

spec fn needs_scale(request: Request) -> Bool {
  request.dpi is not none
    or request.length.is_physical()
    or (request.width is some(width) and width.is_physical())
}

// An inch is 254 ten-thousandths of a meter.
spec fn is_nearest(scale: Scale, dpi: Int) -> Bool {
  scale.is_metric
    and scale.across == scale.down
    and 2 * (254 * scale.across - 10_000 * dpi).abs() <= 254
}

spec fn is_near(side: Side, pixels: F64) -> Bool { (F64(side) - pixels).abs() <= 0.500001 }

spec fn is_in_range(pixels: F64) -> Bool { 1.0 <= pixels <= F64(max_side) }

spec fn wanted_height(request: Request, scale: Scale?) -> F64 {
  request.length.exact_pixels(if scale is some(known) { F64(known.down) } else { 0.0 })
}

spec fn wanted_width(request: Request, swatch: Sheet, scale: Scale?) -> F64 {
  across = if scale is some(known) { F64(known.across) } else { 0.0 }
  if request.width is some(width) { return width.exact_pixels(across) }
  if is_physical(swatch.scale) and swatch.scale is some(scanned) {
    F64(swatch.shape.width) * across / F64(scanned.across)
  } else {
    F64(swatch.shape.width)
  }
}

expect scale_at(300).across == 11811
expect scale_at(109_092_169).across > 4_294_967_000
