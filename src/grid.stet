// A coarse grid of numbers over a picture, which is interpolated between its nodes.
part proofs/grid

import ./damage { Damage }
import ./entropy { Decoder, Encoder, Odds }
import ./picture { Channels, Shape, Side }

// The distance between nodes, in pixels.
pub const least_spacing = 32
pub type Spacing = Int where least_spacing <= it <= 4096 and it.is_power_of_two()

// Any value's difference from its prediction fits the range coder.
pub type Value = Int where -(1 << 25) <= it <= 1 << 25

// The first node is on the top left pixel, and the last is beyond the bottom right one. A node has
// a value for each layer, and the nodes go row by row.
pub data Grid { spacing: Spacing, columns: Side, layers: Channels, values: List<Value> }

pub fn nodes_along(side: Int, spacing: Int) -> Int { (side - 1) / spacing + 2 }

// Whether it has just the nodes that a picture of this shape needs.
pub fn Grid.covers(self, shape: Shape, layers: Channels) -> Bool {
  @layers == layers
    and @columns == nodes_along(shape.width, @spacing)
    and @values.size == @columns * nodes_along(shape.height, @spacing) * layers
}

pub fn Grid.filled(shape: Shape, spacing: Spacing, layers: Channels, value: Value) -> Grid {
  columns = nodes_along(shape.width, spacing)
  count = columns * nodes_along(shape.height, spacing) * layers
  Grid { spacing, columns, layers, values: List.filled(count, value) }
}

// Returns a layer's value at a pixel, and how much it grows with each pixel to the right until the
// next node. Both are multiplied by 2 to the power of `fraction_bits`.
pub inline fn Grid.ramp(self, layer: Int, x: Int, y: Int, fraction_bits: Int) -> (Int, Int) {
  proved require @surrounds(layer, x, y), 0 <= fraction_bits <= 12
  claim never panics
  claim result.0.abs() <= 1 << 40 and result.1.abs() <= 1 << 40
  claim if @values.all(value => value.abs() <= 1 << 16) {
    result.0.abs() <= 1 << 30 and result.1.abs() <= 1 << 30
  }

  shift = @spacing.trailing_zeros()
  (across, down) = (x & (@spacing - 1), y & (@spacing - 1))
  above = ((y >> shift) * @columns + (x >> shift)) * @layers + layer
  below = above + @columns * @layers
  proof spacing_as_bits(@spacing, x, y)
  prove below + @layers == ((y / @spacing + 1) * @columns + x / @spacing + 1) * @layers + layer
  spec most = if @values.all(value => value.abs() <= 1 << 16) { 1 << 16 } else { 1 << 25 }
  proof blend_is_bounded(@values[above], @values[below], down, @spacing, most)
  proof blend_is_bounded(@values[above + @layers], @values[below + @layers], down, @spacing, most)
  left = @values[above] * (@spacing - down) + @values[below] * down
  right = @values[above + @layers] * (@spacing - down) + @values[below + @layers] * down
  proof blend_is_bounded(left, right, across, @spacing, most * @spacing)
  value = left * (@spacing - across) + right * across
  proof scaling_is_bounded(value, @spacing, fraction_bits, most)
  proof scaling_is_bounded(right - left, @spacing, fraction_bits, most)
  ((value << fraction_bits) >> (2 * shift), ((right - left) << fraction_bits) >> (2 * shift))
}

// Whether it has a value at each of the four nodes around a pixel.
pub spec fn Grid.surrounds(self, layer: Int, x: Int, y: Int) -> Bool {
  0 <= layer < @layers
    and x >= 0
    and y >= 0
    and ((y / @spacing + 1) * @columns + x / @spacing + 1) * @layers + layer < @values.size
}

pub proof fn surrounds_each_pixel(grid: Grid, shape: Shape, layers: Channels, x: Int, y: Int) {
  require grid.covers(shape, layers), 0 <= x < shape.width, 0 <= y < shape.height
  claim every layer in 0..layers { grid.surrounds(layer, x, y) }
}

pub data CodedGrid { spacing: Spacing, coded: List<u8> }

pub fn Grid.encode(self) -> CodedGrid {
  claim every shape: Shape {
    every layers: Channels {
      if @covers(shape, layers) { result.decode(shape, layers) == self }
    }
  }

  CodedGrid { spacing: @spacing, coded: encode_values(@values, @columns, @layers) }
}

pub fn CodedGrid.decode(self, shape: Shape, layers: Channels) -> Grid {
  claim never panics
  claim terminates
  claim if succeeds { result.covers(shape, layers) }

  columns = nodes_along(shape.width, @spacing)
  count = columns * nodes_along(shape.height, @spacing) * layers
  Grid { spacing: @spacing, columns, layers, values: decode_values(@coded, count, columns, layers) }
}

fn encode_values(values: [Value], columns: Side, layers: Channels) -> List<u8> {
  claim decode_values(result, values.size, columns, layers) == values

  var encoder = Encoder.new(), odds = [Odds.new(); 4]
  for at, value in values {
    invariant every coded: List<u8> {
      if encoder.reader(coded) is some(now) {
        decode_values.given(coded, values.size, columns, layers).after(at).decoder == now
          and decode_values.given(coded, values.size, columns, layers).after(at).odds == odds
          and decode_values.given(coded, values.size, columns, layers).after(at).values
            == values[..at]
      }
    }

    encoder.put(edit odds[at % layers], value - prediction(values[..at], columns, layers))
  }

  encoder.finish()
}

// The values grow as they're read, so that a false size can't claim memory by itself.
fn decode_values(coded: [u8], count: Size, columns: Side, layers: Channels) -> List<Value> {
  claim never panics
  claim terminates
  claim if succeeds { result.size == count }

  var decoder = Decoder.new(coded), odds = [Odds.new(); 4], values = List<Value>()
  for at in 0..count {
    invariant values.size == at

    value = prediction(values, columns, layers) + decoder.get(edit odds[at % layers])
    values.push(Value.of(value) else fail Damage.malformed)
  }

  decoder.finish()
  values
}

// Predicts the next value, by continuing the plane through the nodes to its left and above it.
fn prediction(values: [Value], columns: Side, layers: Channels) -> Int {
  claim never panics
  claim result.abs() <= 3 << 25

  at = values.size
  (left, above) = (at - layers, at - columns * layers)
  match (at / layers % columns > 0, above >= 0) {
    (true, true) => values[left] + values[above] - values[above - layers]
    (true, false) => values[left]
    (false, true) => values[above]
    (false, false) => 0
  }
}

test "values are interpolated between the nodes" {
  grid = Grid { spacing: 32, columns: 2, layers: 1, values: [0, 64, 32, 32] }
  expect grid.ramp(0, 0, 0, 0) == (0, 2)
  expect grid.ramp(0, 8, 16, 4) == (24 * 16, 16)
}

test "a grid reads back exactly" (values: [Value; 12]) {
  grid = Grid { spacing: 32, columns: 3, layers: 2, values: copy values[..] }
  expect grid.encode().decode(Shape { width: 40, height: 32, channels: 1 }, 2) == grid
}
