// Plans a length of cloth from a swatch file.
import ./distance { Distance }
import ./length { Resolutions, lay_out, mirrored }
import ./picture { Details, Picture, Scale, Shape, Side, meters_per_inch }
import ./repeat { Repeat }
import ./search/lid { find_border }
import ./search/whole_pattern { whole_pattern }
import ./swatch
import ./swatch_file { Contents }
import ./vector { Vector }

// The largest is the most that PNG's pixels per meter can hold.
pub type Dpi = Int where 1 <= it <= 109_092_169

// Without a width or a resolution, the length has the swatch's own.
pub data Request { length: Distance, width: Distance?, dpi: Dpi? }

pub table Impossible | message: LogLine {
  no_scale           | "the scan recorded no physical scale, so give sizes in px and leave out --dpi"
  bad_size           | "each side of the length has to be from 1 to 1,048,576 pixels"
  too_coarse         | "--dpi is too low for this swatch"
}

// `is_mirrored` means that the cloth has no repeat, so the whole swatch stands in for one.
pub data Preview { shape: Shape, details: Details, repeat: Repeat, is_mirrored: Bool }

pub fn plan(contents: Contents, request: Request) -> Preview {
  scanned = contents.details.scale
  scale = if request.dpi is some(dpi) { some(scale_at(dpi)) } else { scanned }
  resolutions = match (resolution(scanned), resolution(scale)) {
    (some(scan), some(length)) => Resolutions { scan, length }
    (none, some(_)) => fail Impossible.no_scale
    (_, none) => Resolutions { scan: Vector.of(1, 1), length: Vector.of(1, 1) }
  }

  own_width = F64(contents.shape.width) * resolutions.length.x / resolutions.scan.x
  per_meter = resolution(scale)
  shape = Shape {
    width: side(
      if request.width is some(width) { width.in_pixels(per_meter?.x) } else { own_width }
    ),
    height: side(request.length.in_pixels(per_meter?.y)),
    channels: contents.shape.channels,
  }

  (source, is_mirrored) = source_of(swatch.picture_of(contents))
  repeat = lay_out(source.tile, source.layout, shape, resolutions) else fail Impossible.too_coarse
  Preview { shape, details: Details { ..contents.details, scale }, repeat, is_mirrored }
}

// The repeat to make a length from, and whether it's only the cloth's mirror images.
fn source_of(take scan: Picture) -> (Repeat, Bool) {
  border = find_border(scan)
  cloth = if border is :lid(area) { scan.cropped(area) } else { scan }
  var pattern = whole_pattern(cloth)
  if pattern is none and border is :doubtful(area) { pattern = whole_pattern(cloth.cropped(area)) }
  if pattern is some(repeat) { (repeat, false) } else { (mirrored(cloth), true) }
}

fn scale_at(dpi: Dpi) -> Scale {
  per_meter = u32((F64(dpi) / meters_per_inch).round().to_int() else panic("a Dpi is finite"))
  Scale { across: per_meter, down: per_meter, is_metric: true }
}

fn resolution(scale: Scale?) -> Vector? {
  (x, y) = try scale?.pixels_per_meter()
  Vector { x, y }
}

fn side(pixels: F64?) -> Side {
  whole = (pixels else fail Impossible.no_scale).round().to_int() else fail Impossible.bad_size
  Side.of(whole) else fail Impossible.bad_size
}

expect scale_at(300).across == 11811
expect scale_at(109_092_169).across > 4_294_967_000
