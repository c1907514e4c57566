// Rounds a fit to the whole numbers that a repeat is drawn from.
import ../grid { Grid, Spacing, Value, least_spacing }
import ../repeat { Layout, Repeat, Step, max_shading, place_bits, shading_bits, warp_bits }
import ../vector { Vector }
import ./field { Field }
import ./tile { Color, Tile }

// Returns none if the fit is so wild that its numbers are out of range.
pub fn to_repeat(
  tile: Tile,
  field: Field,
  warp_spacing: Spacing,
  shading_spacing: Spacing,
) -> Repeat? {
  // The layout takes the cloth's mean stretch, so that the warp is small and a length is true to
  // size.
  stretch = field.mean_stretch()
  layout = Layout {
    right: try rounded_step(tile.move(Vector.of(1, 0).plus(stretch.per_x))),
    down: try rounded_step(tile.move(Vector.of(0, 1).plus(stretch.per_y))),
  }

  // In the same way, the tile takes the mean shading, so that it has the cloth's usual color.
  light = field.mean_shade()
  Repeat {
    tile: tile.picture(field.shape.channels, light),
    layout,
    warp: try warp(tile, field, layout, warp_spacing),
    shading: shading(field, light, shading_spacing),
  }
}

pub fn rounded_step(move: Vector) -> Step? {
  scaled = move.times(F64(1 << place_bits))
  Step {
    across: try i32.of(try scaled.x.round().to_int()),
    down: try i32.of(try scaled.y.round().to_int()),
  }
}

fn node_place(grid: Grid, node: Int) -> (Int, Int) {
  (node % grid.columns * grid.spacing, node / grid.columns * grid.spacing)
}

// The warp is whatever the rounded layout leaves over.
fn warp(tile: Tile, field: Field, layout: Layout, spacing: Spacing) -> Grid? {
  var grid = Grid.filled(field.shape, spacing, 2, 0)
  Layout { right, down } = layout
  for node in 0..grid.values.size / 2 {
    (x, y) = node_place(grid, node)
    point = Vector.of(x, y)
    wanted = tile.move(point.plus(field.node_at(point).offset))
    laid = Vector.of(x * right.across + y * down.across, x * right.down + y * down.down)
    rest = wanted.minus(laid.times(1.0 / F64(1 << place_bits))).times(F64(1 << warp_bits))
    grid.values[2 * node] = try Value.of(try rest.x.round().to_int())
    grid.values[2 * node + 1] = try Value.of(try rest.y.round().to_int())
  }

  grid
}

fn shading(field: Field, light: Color, spacing: Spacing) -> Grid {
  channels = field.shape.channels
  var grid = Grid.filled(field.shape, spacing, channels, 0)
  for node in 0..grid.values.size / channels {
    (x, y) = node_place(grid, node)
    shade = field.shade_near(field.nearest(Vector.of(x, y)), spacing / least_spacing / 2)
    for channel in 0..channels {
      scaled = shade[channel] / light[channel] * F32(1 << shading_bits) + 0.5
      grid.values[node * channels + channel] = Value(scaled.to_int_clamped(0, max_shading))
    }
  }

  grid
}
