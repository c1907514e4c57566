// The areas of a scan that have to stay sharp.
part proofs/close_up

import ./distance { Offset }
import ./limit { Limit, Limits, meets_limits }
import ./picture { Area, Picture, Scale, Shape }
import ./swatch_file { max_close_ups }

pub const usual_close_up_limit = 2

// Their pixels have to meet this limit, as well as the whole swatch's.
pub data CloseUps { areas: List<Area> = [], limit: Limit = usual_close_up_limit }
  where areas.size <= max_close_ups

pub fn CloseUps.are_inside(self, shape: Shape) -> Bool { @areas.all(area => area.is_inside(shape)) }

// An area as it's given on the command line.
pub type Place { written: Text, left: Offset, top: Offset, width: Offset, height: Offset }

pub Place is Shown {
  fn text(self) -> Text { @written }
}

pub Place is FromText {
  misfit = "must be LEFT,TOP,WIDTH,HEIGHT in mm, cm, m, in, yd or px, such as 0mm,2cm,15mm,15mm"

  fn read(text: Str) -> Place? {
    [left, top, width, height] = text.split(',').list() else return none
    Place {
      written: text,
      left: try Offset.read(left),
      top: try Offset.read(top),
      width: try Offset.read(width),
      height: try Offset.read(height),
    }
  }
}

pub table Fault | message: LogLine {
  no_scale      | "needs a physical scale, which the scan didn't record, so give it in px"
  no_pixels     | "has no pixel that's in the scan"
}

// Close-ups are numbered from 1.
pub data Refused { number: Int, fault: Fault }

pub fn CloseUps.at(places: [Place], limit: Limit, shape: Shape, scale: Scale?) -> CloseUps {
  require places.size <= max_close_ups
  claim if succeeds {
    result.limit == limit and result.areas.size == places.size and result.are_inside(shape)
  }

  var areas = List<Area>()
  for at, place in places {
    areas.push(place.area_in(shape, scale) catch fault { fail Refused { number: at + 1, fault } })
  }

  CloseUps { areas, limit }
}

fn Place.area_in(self, shape: Shape, scale: Scale?) -> Area fails Fault {
  claim if succeeds { result.is_inside(shape) }

  physical = if scale?.pixels_per_meter() is none { none } else { scale }
  (left, right) = span(@left, @width, physical?.across, shape.width)
  (top, bottom) = span(@top, @height, physical?.down, shape.height)
  Area { left, top, right, bottom }
}

// Where an area starts and stops in one direction, once it's cut off at the scan's side.
fn span(start: Offset, extent: Offset, pixels_per_meter: u32?, side: Int) -> (Int, Int) {
  first = start.nearest_pixel(pixels_per_meter) else fail Fault.no_scale
  count = extent.nearest_pixel(pixels_per_meter) else fail Fault.no_scale
  end = min(first + count, side)
  if end <= first { fail Fault.no_pixels }
  (first, end)
}

// Whether the area is in both pictures, and each of its pixels is within the limit, with the same
// alpha.
pub fn is_sharp(restored: Picture, scan: Picture, area: Area, limit: Limit) -> Bool {
  claim result == (area.is_inside(scan.shape) and meets_limit_in(restored, scan, area, limit))

  if restored.shape != scan.shape or not area.is_inside(scan.shape) { return false }
  (channels, row_size) = (scan.shape.channels, scan.shape.row_size())
  limits = Limits(limit, channels)
  every y in area.top..area.bottom {
    every k in area.left * channels..area.right * channels {
      (Int(restored.samples[y * row_size + k]) - Int(scan.samples[y * row_size + k])).abs()
        <= limits.at(k % channels, channels)
    }
  }
}

pub spec fn meets_limit_in(restored: Picture, scan: Picture, area: Area, limit: Limit) -> Bool {
  channels = scan.shape.channels
  restored.shape == scan.shape and every y in area.top..area.bottom {
    every k in area.left * channels..area.right * channels {
      (restored.in_row(y, k) - scan.in_row(y, k)).abs()
        <= Limits(limit, channels).at(k % channels, channels)
    }
  }
}

fn area_of(text: Str, scale: Scale?) -> Text {
  place = Place.read(text) else return "malformed"
  area = place.area_in(Shape { width: 400, height: 500, channels: 1 }, scale) catch fault {
    return fault.name
  }

  "{area.width()} x {area.height()} at {area.left}, {area.top}"
}

const oblong = Scale { across: 11811, down: 23622, is_metric: true }

test area_of {
  "1in,0.5in,0.25in,0.25in", oblong                       => "75 x 150 at 300, 300"
  "0.5px,1.5px,2.5px,0.5px", none                         => "3 x 1 at 1, 2"
  "399px,499px,1m,1e99px", oblong                         => "1 x 1 at 399, 499"
  "400px,0px,9px,9px", oblong                             => "no_pixels"
  "0px,499.5px,9px,9px", oblong                           => "no_pixels"
  "1e99m,0px,1e99m,9px", oblong                           => "no_pixels"
  "0px,0px,0.4px,9px", oblong                             => "no_pixels"
  "0px,0px,9px,0px", oblong                               => "no_pixels"
  "0mm,0px,9px,9px", none                                 => "no_scale"
  "0px,0px,9px,1mm", Scale { ..oblong, is_metric: false } => "no_scale"
  "0px,0px,9px,1mm", Scale { ..oblong, across: 0 }        => "no_scale"
  "10mm,20mm,15mm", oblong                                => "malformed"
  "1px,1px,1px,1px,", oblong                              => "malformed"
  "1px,1px,1px,1", oblong                                 => "malformed"
  "-1px,1px,9px,9px", oblong                              => "malformed"
}
