// The cloth as the repeat describes it: one tile, laid out along two directions, gently warped and
// shaded. Drawing it uses only integers, so that every machine draws the same pixels.
import ./grid { Grid, least_spacing, surrounds_each_pixel }
import ./picture { Picture, Shape, Side, max_side }
import ./vector { Vector, inverse }

// Places in the tile are counted in 65,536ths of its pixels.
pub const place_bits = 16

// The warp is counted in 16ths of the tile's pixels.
pub const warp_bits = 4

// The shading is counted in 256ths, and is less than 4.
pub const shading_bits = 8
pub const max_shading = (4 << shading_bits) - 1

// How far a step of one pixel in the picture moves across and down the tile.
pub data Step { across: i32, down: i32 }
pub data Layout { right: Step, down: Step }

// Returns the two moves in the picture that each cross the tile once, if there are such moves.
pub fn Layout.directions(self, tile_width: Int, tile_height: Int) -> (Vector, Vector)? {
  (width, height) = (F64(tile_width << place_bits), F64(tile_height << place_bits))
  inverse(
    Vector { x: F64(@right.across) / width, y: F64(@right.down) / height },
    Vector { x: F64(@down.across) / width, y: F64(@down.down) / height },
  )
}

// The tile's opposite edges join. The warp has a layer for each of the tile's axes, and the shading
// has one for each channel.
pub data Repeat { tile: Picture, layout: Layout, warp: Grid, shading: Grid }

// Whether it has all that it takes to draw a picture of this shape.
pub fn Repeat.can_draw(self, shape: Shape) -> Bool {
  @tile.shape.channels == shape.channels
    and @warp.covers(shape, 2)
    and @shading.covers(shape, shape.channels)
    and @shading.values.all(value => 0 <= value <= max_shading)
}

// A repeat that's ready to draw. `pixels` is the tile with four bytes a pixel, and with its first
// column and row again at the far edges, so that interpolation never has to wrap.
pub type Loom { repeat: read Repeat, pub readonly shape: Shape, pixels: List<u8> }
  claim @repeat.can_draw(@shape)
  claim @pixels.size == 4 * (@repeat.tile.shape.width + 1) * (@repeat.tile.shape.height + 1)

pub fn Loom.new(repeat: Repeat, shape: Shape) -> Loom {
  require repeat.can_draw(shape)
  claim never panics
  claim terminates
  claim result.shape == shape

  Shape { width, height, channels } = repeat.tile.shape
  var pixels = List.filled(4 * (width + 1) * (height + 1), u8(0))
  for y in 0..=height {
    for x in 0..=width {
      (from, to) = (((y % height) * width + x % width) * channels, 4 * (y * (width + 1) + x))
      pixels[to..to + channels].copy_from(repeat.tile.samples[from..from + channels])
    }
  }

  Loom { repeat, shape, pixels }
}

// Returns the samples of the rows from `top` up to `bottom`.
pub fn Loom.rows(self, top: Int, bottom: Int) -> List<u8> {
  require 0 <= top <= bottom <= @shape.height
  claim never panics
  claim terminates
  claim result.size == (bottom - top) * @shape.row_size()

  // Every pixel is stored as four bytes, so the last one needs room to spill into.
  size = (bottom - top) * @shape.row_size()
  var samples = List.filled(size + 3, u8(0))
  for y in top..bottom {
    for left in 0..@shape.width by least_spacing {
      start = (y - top) * @shape.row_size() + left * @shape.channels
      @draw_run(left, y, min(least_spacing, @shape.width - left), edit samples[start..])
    }
  }

  samples.truncate(size)
  samples
}

// A place along one of the tile's axes, which moves by the same step for each pixel of a run.
pub type Walk { pub readonly place: Int, step: Int, pub readonly period: Int }
  claim 0 <= @place < @period and 0 <= @step < @period and @period <= max_side << place_bits

pub inline fn Walk.new(place: Int, step: Int, side: Side) -> Walk {
  period = side << place_bits
  Walk { place: place.floor_mod(period), step: step.floor_mod(period), period }
}

pub inline fn Walk.jump_to(edit self, place: Int) { @place = place.floor_mod(@period) }

pub inline fn Walk.advance(edit self) {
  next = @place + @step
  @place = if next >= @period { next - @period } else { next }
}

// Draws pixels that are all between the same grid nodes.
simd fn Loom.draw_run(self, left: Int, y: Int, count: Int, edit out: [u8]) {
  proved require 0 <= left < @shape.width, 0 <= y < @shape.height, count >= 0
  proved require count * @shape.channels + 3 <= out.size
  claim never panics
  claim terminates

  Layout { right, down } = @repeat.layout
  tile = @repeat.tile.shape
  proof surrounds_each_pixel(@repeat.warp, @shape, 2, left, y)
  proof surrounds_each_pixel(@repeat.shading, @shape, @shape.channels, left, y)
  (s_warp, s_slope) = @repeat.warp.ramp(0, left, y, place_bits - warp_bits)
  (t_warp, t_slope) = @repeat.warp.ramp(1, left, y, place_bits - warp_bits)
  var s =
    Walk.new(left * right.across + y * down.across + s_warp, right.across + s_slope, tile.width)
  var t = Walk.new(left * right.down + y * down.down + t_warp, right.down + t_slope, tile.height)

  // The shading has 16 fraction bits here.
  var shade = [i32(0); 4], shade_step = [i32(0); 4]
  for channel in 0..tile.channels {
    (value, step) = @repeat.shading.ramp(channel, left, y, 16 - shading_bits)
    (shade[channel], shade_step[channel]) = (i32(value), i32(step))
  }

  stride = 4 * (tile.width + 1)
  for x in 0..count {
    proof mul_monotonic((t.place >> place_bits) + 1, tile.height, stride)
    at = (t.place >> place_bits) * stride + 4 * (s.place >> place_bits)
    (above, below) = (@pixels[at..at + 8], @pixels[at + stride..at + stride + 8])
    (across, downward) = (i32((s.place >> 8) & 255), i32((t.place >> 8) & 255))

    // A mix has 24 bits, and then 16 of them are multiplied by the shading's top 14. So nothing
    // here wraps, and the operators only keep overflow tests out of the vector code.
    var pixel = [u8(0); 4]
    for k in 0..4 {
      upper = i32(above[k]) *% (256 - across) +% i32(above[k + 4]) *% across
      lower = i32(below[k]) *% (256 - across) +% i32(below[k + 4]) *% across
      mixed = upper *% (256 - downward) +% lower *% downward
      pixel[k] = u8((((mixed >> 8) *% (shade[k] >> 4) +% (1 << 19)) >> 20).clamp(0, 255))
      shade[k] +%= shade_step[k]
    }

    out[x * tile.channels..x * tile.channels + 4].copy_from(pixel)
    s.advance()
    t.advance()
  }
}
