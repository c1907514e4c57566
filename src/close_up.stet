// The areas of a scan that have to stay sharp.
import ./limit { Limit, Limits }
import ./picture { Area, Picture, Shape }
import ./swatch_file { max_close_ups }

pub const usual_close_up_limit = 2

// Their pixels have to meet this limit, as well as the whole swatch's.
pub data CloseUps { areas: List<Area> = [], limit: Limit = usual_close_up_limit }
  where areas.size <= max_close_ups

pub fn CloseUps.are_inside(self, shape: Shape) -> Bool { @areas.all(area => area.is_inside(shape)) }

// Whether the area is in both pictures, and each of its pixels is within the limit, with the same
// alpha.
pub fn is_sharp(restored: Picture, scan: Picture, area: Area, limit: Limit) -> Bool {
  channels = scan.shape.channels
  limits = Limits(limit, channels)
  restored.shape == scan.shape and area.is_inside(scan.shape) and every y in area.top..area.bottom {
    every x in area.left..area.right {
      every channel in 0..channels {
        (restored.sample(x, y, channel) - scan.sample(x, y, channel)).abs()
          <= limits.at(channel, channels)
      }
    }
  }
}
