// A coarse grid of numbers over a picture, which is interpolated between its nodes.
import ./damage { Damage }
import ./entropy { Decoder, Encoder, Odds }
import ./picture { Shape }

// The distance between nodes, in pixels.
pub const least_spacing = 32
pub type Spacing = Int where least_spacing <= it <= 4096 and it.is_power_of_two()

// Any value's difference from its prediction fits the range coder.
pub type Value = Int where -(1 << 25) <= it <= 1 << 25

// The first node is on the top left pixel, and the last is beyond the bottom right one. A node has
// a value for each layer, and the nodes go row by row.
pub data Grid { spacing: Spacing, columns: Size, layers: Size, values: List<Value> }

pub fn nodes_along(side: Int, spacing: Int) -> Int { (side - 1) / spacing + 2 }

pub fn Grid.filled(shape: Shape, spacing: Spacing, layers: Size, value: Value) -> Grid {
  columns = nodes_along(shape.width, spacing)
  count = columns * nodes_along(shape.height, spacing) * layers
  Grid { spacing, columns, layers, values: List.filled(count, value) }
}

// Returns a layer's value at a pixel, and how much it grows with each pixel to the right until the
// next node. Both are multiplied by 2 to the power of `fraction_bits`.
pub inline fn Grid.ramp(self, layer: Int, x: Int, y: Int, fraction_bits: Int) -> (Int, Int) {
  shift = @spacing.trailing_zeros()
  (across, down) = (x & (@spacing - 1), y & (@spacing - 1))
  above = ((y >> shift) * @columns + (x >> shift)) * @layers + layer
  below = above + @columns * @layers
  left = @values[above] * (@spacing - down) + @values[below] * down
  right = @values[above + @layers] * (@spacing - down) + @values[below + @layers] * down
  value = left * (@spacing - across) + right * across
  ((value << fraction_bits) >> (2 * shift), ((right - left) << fraction_bits) >> (2 * shift))
}

pub data CodedGrid { spacing: Spacing, coded: List<u8> }

pub fn Grid.encode(self) -> CodedGrid {
  var encoder = Encoder.new(), odds = List.filled(@layers, Odds.new())
  for at, value in @values {
    encoder.put(edit odds[at % @layers], value - @prediction(at))
  }

  CodedGrid { spacing: @spacing, coded: encoder.finish() }
}

pub fn CodedGrid.decode(self, shape: Shape, layers: Size) -> Grid {
  // The values grow as they're read, so that a false size can't claim memory by itself.
  var grid = Grid {
    spacing: @spacing,
    columns: nodes_along(shape.width, @spacing),
    layers,
    values: [],
  }

  var decoder = Decoder.new(@coded), odds = List.filled(layers, Odds.new())
  for at in 0..grid.columns * nodes_along(shape.height, @spacing) * layers {
    value = grid.prediction(at) + decoder.get(edit odds[at % layers])
    grid.values.push(Value.of(value) else fail Damage.malformed)
  }

  decoder.finish()
  grid
}

// Continues the plane through the nodes to the left and above.
fn Grid.prediction(self, at: Int) -> Int {
  (left, above) = (at - @layers, at - @columns * @layers)
  match (at / @layers % @columns > 0, above >= 0) {
    (true, true) => @values[left] + @values[above] - @values[above - @layers]
    (true, false) => @values[left]
    (false, true) => @values[above]
    (false, false) => 0
  }
}

test "values are interpolated between the nodes" {
  grid = Grid { spacing: 32, columns: 2, layers: 1, values: [0, 64, 32, 32] }
  expect grid.ramp(0, 0, 0, 0) == (0, 2)
  expect grid.ramp(0, 8, 16, 4) == (24 * 16, 16)
}

test "a grid reads back exactly" (values: [Value; 12]) {
  grid = Grid { spacing: 32, columns: 3, layers: 2, values: copy values[..] }
  expect grid.encode().decode(Shape { width: 40, height: 32, channels: 1 }, 2) == grid
}
