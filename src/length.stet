// Lays a repeat out as a length of cloth: straight, evenly lit, and with no flaws or seams.
import ./grain { skews }
import ./grid { Grid }
import ./picture { Picture, Shape, max_side }
import ./repeat { Layout, Repeat, Step, place_bits, shading_bits }
import ./search/rounding { rounded_step }
import ./vector { Vector }

// How many pixels there are in some distance, across and down, in the scan and in the length.
pub data Resolutions { scan: Vector, length: Vector }

// Returns none if the length's pixels are too large to step across the tile.
pub fn lay_out(tile: Picture, scanned: Layout, shape: Shape, resolutions: Resolutions) -> Repeat? {
  Resolutions { scan, length } = resolutions
  (level, upright) = skews(tile, scanned, scan)
  right = Vector { x: level.cos() * scan.x, y: level.sin() * scan.y }.times(1.0 / length.x)
  down = Vector { x: -upright.sin() * scan.x, y: upright.cos() * scan.y }.times(1.0 / length.y)
  layout = Layout { right: try step(scanned, right), down: try step(scanned, down) }
  is_coarser = length.x < scan.x or length.y < scan.y
  even(if is_coarser { softened(tile, layout) } else { tile }, layout, shape)
}

// The tile laid out with no warp or shading.
fn even(take tile: Picture, layout: Layout, shape: Shape) -> Repeat {
  Repeat {
    tile,
    layout,
    warp: Grid.filled(shape, 4096, 2, 0),
    shading: Grid.filled(shape, 4096, shape.channels, 1 << shading_bits),
  }
}

// The step in the tile for a move in the scan.
fn step(layout: Layout, move: Vector) -> Step? {
  right = Vector.of(layout.right.across, layout.right.down).times(move.x)
  down = Vector.of(layout.down.across, layout.down.down).times(move.y)
  rounded_step(right.plus(down).times(1.0 / F64(1 << place_bits)))
}

// Blurs the tile by the size of the length's pixels, so that a weave too fine for them makes no
// moire.
fn softened(tile: Picture, layout: Layout) -> Picture {
  Shape { width, height, channels } = tile.shape
  across = blur_width(Vector.of(layout.right.across, layout.down.across), width)
  down = blur_width(Vector.of(layout.right.down, layout.down.down), height)
  var samples = copy tile.samples
  for _ in 0..2 {
    for row in 0..height {
      for channel in 0..channels {
        blur_loop(edit samples[row * tile.shape.row_size() + channel..], channels, width, across)
      }
    }

    for column in 0..tile.shape.row_size() {
      blur_loop(edit samples[column..], tile.shape.row_size(), height, down)
    }
  }

  Picture { shape: tile.shape, samples }
}

fn blur_width(steps: Vector, side: Int) -> Int {
  (steps.length() / F64(1 << place_bits) + 0.5).to_int_clamped(1, side)
}

// Replaces each of `count` samples that are `stride` apart with the mean of `width` of them, going
// around from the last to the first.
fn blur_loop(edit samples: [u8], stride: Int, count: Int, width: Int) {
  before = List.filled_by(count, at => Int(samples[at * stride]))
  var total = before[..width].sum()
  for at in 0..count {
    samples[at * stride] = u8((total + width / 2) / width)
    total += before[(at + width) % count] - before[at]
  }
}

// For cloth with no repeat: the swatch beside its mirror images, so that every edge meets its like.
pub fn mirrored(picture: Picture) -> Repeat {
  channels = picture.shape.channels
  (width, height) =
    (min(picture.shape.width, max_side / 2), min(picture.shape.height, max_side / 2))
  var samples = List<u8>()
  for y in 0..2 * height {
    source_y = min(y, 2 * height - 1 - y)
    row = picture.rows(source_y, source_y + 1)
    samples.extend(row[..width * channels])
    for x in reverse 0..width { samples.extend(row[x * channels..(x + 1) * channels]) }
  }

  one = i32(1 << place_bits)
  layout = Layout { right: Step { across: one, down: 0 }, down: Step { across: 0, down: one } }
  even(
    Picture { shape: Shape { width: 2 * width, height: 2 * height, channels }, samples },
    layout,
    picture.shape,
  )
}
