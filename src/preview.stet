// Plans a length of cloth from a swatch file.
import ./length { Resolutions, lay_out, mirrored }
import ./limit { Limits }
import ./picture { Details, Picture, Scale, Shape }
import ./repeat { Repeat }
import ./search/lid { Border, find_border }
import ./search/whole_pattern { whole_pattern }
import ./sheet { Impossible, Request, Sheet, sheet_for }
import ./swatch
import ./swatch_file { Contents }
import ./vector { Vector }

// `is_mirrored` means that no repeat was found, or looked for, so the whole swatch stands in for
// one.
pub data Preview { shape: Shape, details: Details, repeat: Repeat, is_mirrored: Bool }

pub fn plan(contents: Contents, request: Request, must_mirror: Bool = false) -> Preview {
  claim if must_mirror { whole_pattern never called }
  claim if succeeds and must_mirror { result.is_mirrored }

  claim if succeeds {
    sheet_for(request, Sheet { shape: contents.shape, scale: contents.details.scale })
      == Sheet { shape: result.shape, scale: result.details.scale }
  }

  claim if succeeds { result.details.color_chunks == contents.details.color_chunks }

  scanned = contents.details.scale
  Sheet { shape, scale } = sheet_for(request, Sheet { shape: contents.shape, scale: scanned })
  resolutions = Resolutions { scan: resolution(scanned), length: resolution(scale) }
  scan = swatch.picture_of(contents)
  border = find_border(scan, scanned, Limits.from_stored(contents.limit).color)
  (source, is_mirrored) = source_of(scan, border, must_mirror)
  repeat = lay_out(source.tile, source.layout, shape, resolutions) else fail Impossible.too_coarse
  Preview { shape, details: Details { ..contents.details, scale }, repeat, is_mirrored }
}

// The repeat to make a length from, and whether it's only the cloth's mirror images.
fn source_of(scan: Picture, border: Border, must_mirror: Bool = false) -> (Repeat, Bool) {
  if not must_mirror and pattern_in(scan, border) is some(repeat) { return (repeat, false) }
  (if border is :lid(clean, _) { mirrored(scan.cropped(clean)) } else { mirrored(scan) }, true)
}

fn pattern_in(scan: Picture, border: Border) -> Repeat? {
  match border {
    :absent => whole_pattern(scan)
    :lid(_, searched) => whole_pattern(scan.cropped(searched))
    :doubtful(areas) => {
      for area in areas {
        if whole_pattern(scan.cropped(area)) is some(repeat) { return repeat }
      }

      none
    }
  }
}

// With no physical scale, the length's pixels are the scan's, but their proportions still say which
// lines are square.
fn resolution(scale: Scale?) -> Vector {
  if scale is some(Scale { across, down, .. }) and across > 0 and down > 0 {
    Vector.of(across, down)
  } else {
    Vector.of(1, 1)
  }
}
