// The tile while it's being fitted: averaging aligned repeats into it, and comparing cloth with it.
import parallel
import ../picture { Area, Picture, Shape }
import ../repeat { Walk, place_bits }
import ../vector { Symmetric, Vector }
import ./lattice { Lattice }

// A value for each channel. Any that the picture doesn't have stay 0.
pub type Color = [F32; 4]

// How far the cloth has to move to lie on the lattice, at some point and as that changes nearby.
pub data Pull { offset: Vector = Vector {}, per_x: Vector = Vector {}, per_y: Vector = Vector {} }

pub fn Pull.at(self, from_center: Vector) -> Vector {
  @offset.plus(@per_x.times(from_center.x)).plus(@per_y.times(from_center.y))
}

pub fn Pull.plus(self, other: Pull) -> Pull {
  Pull {
    offset: @offset.plus(other.offset),
    per_x: @per_x.plus(other.per_x),
    per_y: @per_y.plus(other.per_y),
  }
}

// A piece of the picture that's small enough for its stretch and shading to count as even. `trust`
// goes from 1 for ordinary cloth to 0 for something else, such as a label.
pub data Cell { area: Area, center: Vector, pull: Pull, shade: Color = [1.0; 4], trust: F64 = 1.0 }

// `colors` has the first column and row again at its far edges.
pub type Tile {
  pub readonly lattice: Lattice,
  pub readonly width: Int,
  pub readonly height: Int,
  colors: List<Color>,
}

// The tile is even, with the color of a pixel from the middle of the picture.
pub fn Tile.new(picture: Picture, lattice: Lattice) -> Tile {
  (width, height) = (pixels_along(lattice.across, 1.0), pixels_along(lattice.down, 1.0))
  middle = picture.shape.height / 2 * picture.shape.width + picture.shape.width / 2
  color = color_at(picture, middle * picture.shape.channels)
  Tile { lattice, width, height, colors: List.filled((width + 1) * (height + 1), color) }
}

fn pixels_along(side: Vector, density: F64) -> Int {
  (side.length() * density + 0.9).to_int_clamped(2)
}

// Returns a copy that has `density` pixels each way for each of the picture's.
pub fn Tile.resampled(self, density: F64) -> Tile {
  (width, height) = (pixels_along(@lattice.across, density), pixels_along(@lattice.down, density))
  var colors = List<Color>()
  for y in 0..=height {
    for x in 0..=width {
      s = x % width * (@width << place_bits) / width
      t = y % height * (@height << place_bits) / height
      colors.push(@sample(@spot(s, t)).color)
    }
  }

  Tile { lattice: @lattice, width, height, colors }
}

pub fn Tile.picture(self, channels: Int, shade: Color = [1.0; 4]) -> Picture {
  var samples = List<u8>()
  for y in 0..@height {
    for color in @colors[y * (@width + 1)..y * (@width + 1) + @width] {
      for k in 0..channels {
        samples.push(u8((color[k] * shade[k] + 0.5).to_int_clamped(0, 255)))
      }
    }
  }

  Picture { shape: Shape { width: @width, height: @height, channels }, samples }
}

// Converts a move in the picture to one in the tile's pixels.
pub fn Tile.move(self, in_picture: Vector) -> Vector {
  repeats = @lattice.repeats_in(in_picture)
  Vector { x: repeats.x * F64(@width), y: repeats.y * F64(@height) }
}

inline fn color_at(picture: Picture, at: Int) -> Color {
  mask = u32.max_value() >> (32 - 8 * picture.shape.channels)
  bytes = u32.wrap(picture.samples[at..].load_le64_padded()) & mask
  var color = [F32(0); 4]
  for k in 0..4 { color[k] = F32(i32((bytes >> (8 * k)) & 255)) }
  color
}

// A place between four of the tile's pixels, of which `corner` is the top left.
data Spot { corner: Int, across: F32, down: F32 }

inline fn Tile.spot(self, s: Int, t: Int) -> Spot {
  Spot {
    corner: (t >> place_bits) * (@width + 1) + (s >> place_bits),
    across: F32(s & 0xFFFF) / 65536.0,
    down: F32(t & 0xFFFF) / 65536.0,
  }
}

// The tile's color at a spot, and its slope along each of the tile's axes.
data Sample { color: Color, across: Color, down: Color }

inline fn Tile.sample(self, spot: Spot) -> Sample {
  below = spot.corner + @width + 1
  (a, b, c, d) =
    (@colors[spot.corner], @colors[spot.corner + 1], @colors[below], @colors[below + 1])
  var color = [F32(0); 4], across = [F32(0); 4], down = [F32(0); 4]
  for k in 0..4 {
    (upper_slope, lower_slope) = (b[k] - a[k], d[k] - c[k])
    upper = a[k] + upper_slope * spot.across
    down[k] = c[k] + lower_slope * spot.across - upper
    across[k] = upper_slope + (lower_slope - upper_slope) * spot.down
    color[k] = upper + down[k] * spot.down
  }

  Sample { color, across, down }
}

// Calls `visit` with one in every `gap` pixels of each of the cell's rows, and its spot in the
// tile.
inline fn Tile.each_pixel(self, picture: Picture, cell: Cell, gap: Int, visit: fn(Color, Spot)) {
  Area { left, top, right, bottom } = cell.area
  corner = Vector.of(left, top)
  (s_start, t_start) = @places(corner.plus(cell.pull.at(corner.minus(cell.center))))
  (s_right, t_right) = @places(Vector.of(1, 0).plus(cell.pull.per_x))
  (s_down, t_down) = @places(Vector.of(0, 1).plus(cell.pull.per_y))
  var s = Walk.new(0, gap * s_right, @width), t = Walk.new(0, gap * t_right, @height)
  for row in 0..bottom - top {
    // Rows begin at different columns, so that the gaps can't line up with the weave.
    indent = (row + row / 2) & (gap - 1)
    s.jump_to(s_start + row * s_down + indent * s_right)
    t.jump_to(t_start + row * t_down + indent * t_right)
    var x = left + indent
    while x < right {
      at = ((top + row) * picture.shape.width + x) * picture.shape.channels
      visit(color_at(picture, at), @spot(s.place, t.place))
      s.advance()
      t.advance()
      x += gap
    }
  }
}

fn Tile.places(self, in_picture: Vector) -> (Int, Int) {
  scaled = @move(in_picture).times(F64(1 << place_bits))
  (scaled.x.round().to_int_clamped(), scaled.y.round().to_int_clamped())
}

data Total { difference: Color = [0.0; 4], weight: F32 = 0.0 }

// Moves each of the tile's pixels toward the mean of the cloth that lies over it. A `rate` of 1
// goes all the way, and later steps at higher rates undo the blur of interpolation. A pixel of the
// cloth counts for half if its squared difference is `outlier`, so flaws hardly mark the tile.
pub fn Tile.average(edit self, picture: Picture, cells: [Cell], rate: F32, outlier: F32) {
  for at, total in @totals(picture, cells, outlier) {
    for k in 0..4 {
      @colors[at][k] += rate * total.difference[k] / (total.weight + 0.000001)
    }
  }

  var colors = replace(edit @colors, [])
  @each_edge_pair((first, again) => { colors[again] = colors[first] })
  @colors = colors
}

// How unevenly the cells' pixels fall on the tile's, as a standard deviation over the mean.
pub fn Tile.unevenness(self, picture: Picture, cells: [Cell]) -> F64 {
  totals = @totals(picture, cells, 1e9)
  weights = List.filled_by(@width * @height, at => F64(totals[at + at / @width].weight))
  mean = weights.sum() / F64(weights.size)
  (weights.sum(weight => (weight - mean).powi(2)) / F64(weights.size)).sqrt() / mean
}

// How much cloth lies over each of the tile's pixels, and how it differs from them.
fn Tile.totals(self, picture: Picture, cells: [Cell], outlier: F32) -> List<Total> {
  var totals = parallel.fold(
    cells.size,
    if cells.size < 64 { 1 } else { 4 },
    List.filled(@colors.size, Total {}),
    (edit sums, at) => @add_differences(picture, cells[at], outlier, edit sums),
    (edit sums, take part) => {
      for at, total in part { sums[at].add(total.difference, 1.0, total.weight) }
    },
  )

  @each_edge_pair((first, again) => {
    total = totals[again]
    totals[first].add(total.difference, 1.0, total.weight)
  })

  totals
}

// Calls `visit` with the place of each pixel that's stored again at a far edge, and of that copy.
fn Tile.each_edge_pair(self, visit: fn(Int, Int)) {
  stride = @width + 1
  for y in 0..@height { visit(y * stride, y * stride + @width) }
  for x in 0..=@width { visit(x % @width, @height * stride + x) }
}

inline fn Total.add(edit self, difference: Color, factor: F32, weight: F32) {
  for k in 0..4 { @difference[k] += factor * difference[k] }
  @weight += weight
}

simd fn Tile.add_differences(
  self,
  picture: Picture,
  cell: Cell,
  outlier: F32,
  edit totals: [Total],
) {
  var unshade = [F32(0); 4]
  for k in 0..4 { unshade[k] = 1.0 / cell.shade[k] }
  trust = F32(cell.trust)
  @each_pixel(picture, cell, 1, (pixel, spot) => {
    color = @sample(spot).color
    var difference = [F32(0); 4], squares = [F32(0); 4]
    for k in 0..4 {
      difference[k] = pixel[k] * unshade[k] - color[k]
      squares[k] = difference[k] * difference[k]
    }

    weight = trust * outlier / (outlier + ((squares[0] + squares[2]) + (squares[1] + squares[3])))
    (upper, lower) = (weight * (1.0 - spot.down), weight * spot.down)
    (left, right) = (1.0 - spot.across, spot.across)
    below = spot.corner + @width + 1
    totals[spot.corner].add(difference, upper * left, upper * left)
    totals[spot.corner + 1].add(difference, upper * right, upper * right)
    totals[below].add(difference, lower * left, lower * left)
    totals[below + 1].add(difference, lower * right, lower * right)
  })
}

// How a cell compares with the tile, once it's shaded to match. `error` is the mean squared
// difference. Moving the cell by `stiffness.solve(force)` would make that least.
pub data Comparison { shade: Color, error: F64, stiffness: Symmetric, force: Vector }

// Anything darker or lighter than this isn't the same cloth in a different light.
const least_shade = F32(0.3)
const most_shade = F32(2.5)

// Sums over a cell, for each channel, of p from the picture, m from the tile, and the tile's slopes
// s and t.
data Moments {
  count: F32 = 0.0,
  p: Color = [0.0; 4],
  m: Color = [0.0; 4],
  pp: Color = [0.0; 4],
  pm: Color = [0.0; 4],
  mm: Color = [0.0; 4],
  sp: Color = [0.0; 4],
  sm: Color = [0.0; 4],
  tp: Color = [0.0; 4],
  tm: Color = [0.0; 4],
  ss: Color = [0.0; 4],
  st: Color = [0.0; 4],
  tt: Color = [0.0; 4],
}

simd fn Tile.moments(self, picture: Picture, cell: Cell) -> Moments {
  var sums = Moments {}
  @each_pixel(picture, cell, 4, (pixel, spot) => {
    sample = @sample(spot)
    sums.count += 1.0
    for k in 0..4 {
      (p, m, s, t) = (pixel[k], sample.color[k], sample.across[k], sample.down[k])
      sums.p[k] += p
      sums.m[k] += m
      sums.pp[k] += p * p
      sums.pm[k] += p * m
      sums.mm[k] += m * m
      sums.sp[k] += s * p
      sums.sm[k] += s * m
      sums.tp[k] += t * p
      sums.tm[k] += t * m
      sums.ss[k] += s * s
      sums.st[k] += s * t
      sums.tt[k] += t * t
    }
  })

  sums
}

// Returns none if the cell is too small to say anything.
pub fn Tile.compare(self, picture: Picture, cell: Cell) -> Comparison? {
  sums = @moments(picture, cell)
  if sums.count < 16.0 { return none }
  var shade = [F32(1); 4], squares = 0.0, stiffness = Symmetric {}, force = Vector {}
  for k in 0..picture.shape.channels {
    shade[k] =
      ((sums.p[k] + sums.count) / (sums.m[k].abs() + sums.count)).clamp(least_shade, most_shade)
    g = shade[k]
    squares += F64(sums.pp[k] - 2.0 * g * sums.pm[k] + g * g * sums.mm[k])
    stiffness =
      stiffness.plus(Symmetric { xx: sums.ss[k], xy: sums.st[k], yy: sums.tt[k] }.times(g * g))
    force =
      force.plus(Vector { x: sums.sp[k] - g * sums.sm[k], y: sums.tp[k] - g * sums.tm[k] }.times(g))
  }

  // So far those are along the tile's axes, and not the picture's.
  (right, down) = (@move(Vector.of(1, 0)), @move(Vector.of(0, 1)))
  Comparison {
    shade,
    error: max(squares, 0.0) / F64(sums.count),
    stiffness: Symmetric {
      xx: right.dot(stiffness.apply(right)),
      xy: right.dot(stiffness.apply(down)),
      yy: down.dot(stiffness.apply(down)),
    },
    force: Vector { x: right.dot(force), y: down.dot(force) },
  }
}
