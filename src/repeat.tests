import random
import ./grid { Value }
import ./picture { Channels }

const one = i32(1 << place_bits)
const upright = Layout { right: Step { across: one, down: 0 }, down: Step { across: 0, down: one } }

fn plain_repeat(tile: Picture, layout: Layout, shape: Shape) -> Repeat {
  Repeat {
    tile,
    layout,
    warp: Grid.filled(shape, 32, 2, 0),
    shading: Grid.filled(shape, 64, shape.channels, 1 << shading_bits),
  }
}

test "an upright tile is repeated exactly" {
  tile = Picture {
    shape: Shape { width: 3, height: 2, channels: 1 },
    samples: [1, 2, 3, 4, 5, 255],
  }

  shape = Shape { width: 5, height: 3, channels: 1 }
  repeat = plain_repeat(tile, upright, shape)
  expect Loom.new(repeat, shape).rows(1, 3) == [4, 5, 255, 4, 5, 1, 2, 3, 1, 2]
}

// Interpolates in a table of `columns` by `rows` whose edges join.
fn interpolate(x: F64, y: F64, columns: Int, rows: Int, value: fn(Int) -> Int) -> F64 {
  (column, row) = (x.floor().to_int_clamped(), y.floor().to_int_clamped())
  var total = 0.0
  for j in row..=row + 1 {
    for i in column..=column + 1 {
      weight = (1.0 - (x - F64(i)).abs()) * (1.0 - (y - F64(j)).abs())
      total += weight * F64(value(j.floor_mod(rows) * columns + i.floor_mod(columns)))
    }
  }

  total
}

fn Grid.plain_value(self, layer: Int, x: F64, y: F64) -> F64 {
  rows = @values.size / @layers / @columns
  spacing = F64(@spacing)
  interpolate(x / spacing, y / spacing, @columns, rows, node => @values[node * @layers + layer])
}

fn plain_sample(repeat: Repeat, x: F64, y: F64, channel: Int) -> F64 {
  Layout { right, down } = repeat.layout
  s = (x * F64(right.across) + y * F64(down.across)) / 65536.0
    + repeat.warp.plain_value(0, x, y) / 16.0
  t = (x * F64(right.down) + y * F64(down.down)) / 65536.0 + repeat.warp.plain_value(1, x, y) / 16.0
  Shape { width, height, channels } = repeat.tile.shape
  color = interpolate(s, t, width, height, at => repeat.tile.samples[at * channels + channel])
  min(color * repeat.shading.plain_value(channel, x, y) / 256.0, 255.0)
}

test "drawing matches a plain version in floats" (layout: Layout, channels: Channels, seed: u32) {
  var rng = random.new(seed)
  shape = Shape { width: 40, height: 36, channels }
  tile_shape = Shape { width: rng.between(1, 9), height: rng.between(1, 9), channels }
  tile = Picture { shape: tile_shape, samples: rng.bytes(tile_shape.sample_count()) }
  var repeat = plain_repeat(tile, layout, shape)
  for edit value in repeat.warp.values { value = Value(rng.between(-500, 500)) }
  for edit value in repeat.shading.values { value = Value(rng.between(128, 384)) }
  for at, sample in Loom.new(repeat, shape).rows(31, 34) {
    (x, y) = (at / channels % 40, 31 + at / channels / 40)

    // A place is cut to 256ths on each axis, which is worth up to 1.5 levels at this shading.
    expect (F64(sample) - plain_sample(repeat, F64(x), F64(y), at % channels)).abs() <= 4.0
  }
}
