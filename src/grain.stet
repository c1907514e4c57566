// Which way the lines of a cloth ran on the scanner, so that a length can have them straight.
import math { pi }
import ./picture { Picture, Shape }
import ./repeat { Layout }
import ./vector { Vector }

// Lines that are askew by less than this many radians, about 10 degrees, were meant to be straight.
const max_skew = 0.18

// Lines that are out of square by less than this, about 3 degrees, were pulled that way.
const max_shear = 0.06

// The ways that a line may run, in whole repeats across and down the tile, with the shortest first.
// It takes four repeats for a print with a quarter drop to come level again.
const line_moves = List
  .filled_by(5 * 9, at => (at / 9, at % 9 - 4))
  .filter(((a, b)) => a.gcd(b) == 1 and (a, b) != (0, -1))
  .sorted_by(((a, b)) => (a * a + b * b, -a, -b))

// With less of the tile's variance than this along it, a direction has no lines to speak of.
const least_boldness = 0.02

// A direction that's nearly upright or level, and how far clockwise it is from that.
data Direction { is_upright: Bool, skew: F64, boldness: F64, is_side: Bool }

fn Direction.has_lines(self) -> Bool { @boldness >= least_boldness }

// A pattern with no lines is still straightened by its repeat, if that's nearly straight.
fn Direction.may_be_grain(self) -> Bool {
  @has_lines() or (@is_side and @skew.abs() <= max_skew / 2.0)
}

fn Direction.shear_to(self, other: Direction) -> F64 {
  if @is_upright == other.is_upright { F64.infinity() } else { (@skew - other.skew).abs() }
}

// How far it's out of square with the squarest of some others, up to `max_shear`.
fn Direction.least_shear(self, others: [Direction]) -> F64 {
  var least = max_shear
  for other in others { least = min(least, @shear_to(other)) }
  least
}

// How far clockwise the cloth's level lines were turned, and how far its upright ones were.
//
// It goes by the cloth's lines. The tile's own sides may not follow them: across a striped twill,
// the shortest repeat can step a thread or two along the stripe. A print's motifs also line up
// along its drop, perhaps more boldly, so it prefers lines that the cloth repeats square to.
pub fn skews(tile: Picture, layout: Layout, resolution: Vector) -> (F64, F64) {
  // Mirror images, and a design on whole pixels, are drawn just as they were scanned.
  if layout.right.down == 0 and layout.down.across == 0 { return (0.0, 0.0) }
  (across, down) = layout.directions(tile.shape.width, tile.shape.height) else return (0.0, 0.0)
  directions = line_moves.filter_map(((a, b)) => {
    move = across.times(F64(a)).plus(down.times(F64(b)))
    (x, y) = (move.x / resolution.x, move.y / resolution.y)
    skew = (y.atan2(x) + pi / 4.0).floor_mod(pi / 2.0) - pi / 4.0
    if skew.abs() > max_skew { return none }
    is_side = max(a, b.abs()) == 1
    Direction { is_upright: y.abs() > x.abs(), skew, boldness: boldness(tile, a, b), is_side }
  })

  grains = directions.filter(one => one.may_be_grain())
  grain = grains.max_by(one => (one.has_lines(), -one.least_shear(directions), one.boldness))
    else return (0.0, 0.0)
  square = grains.filter(one => one.shear_to(grain) <= max_shear)
  crossing = square.max_by(one => (one.has_lines(), -one.shear_to(grain))) else grain
  if grain.is_upright { (crossing.skew, grain.skew) } else { (grain.skew, crossing.skew) }
}

// How much of the tile's variance is in lines that go `a` times across it for `b` times down.
fn boldness(tile: Picture, a: Int, b: Int) -> F64 {
  Shape { width, height, channels } = tile.shape
  area = width * height
  lanes = area.ceil_div(max(b.abs() * height, a.abs() * width))
  var totals = List.filled(lanes * channels, 0.0), sizes = List.filled(lanes, 0.0)
  for at in 0..area {
    lane = (b * (at % width) * height - a * (at / width) * width).floor_mod(area) * lanes / area
    sizes[lane] += 1.0
    for k in 0..channels {
      totals[lane * channels + k] += F64(tile.samples[at * channels + k])
    }
  }

  var spread = 0.0, variance = 1.0
  for sample in tile.samples { variance += F64(sample).powi(2) }
  for k in 0..channels {
    var total = 0.0
    for lane, size in sizes {
      total += totals[lane * channels + k]
      if size > 0.0 { spread += totals[lane * channels + k].powi(2) / size }
    }

    spread -= total * total / F64(area)
    variance -= total * total / F64(area)
  }

  spread / variance
}
