// Follows the cloth's stretch across the picture, and averages the repeats that it lines up.
//
// It works from the candidate's level of the pyramid down to the picture, so that a check is lined
// up before its weave. At each level it makes a rough tile from a few repeats, spreads outward from
// them a node at a time, and then improves the tile and the whole field in turn.
import parallel
import splitmix
import ../grid { least_spacing }
import ../picture { Picture }
import ../vector { Symmetric, Vector }
import ./field { Field, Node, Sighting, Spring, trend }
import ./lattice { Candidate, Lattice }
import ./lighting { keep_slow_light }
import ./pyramid { Pyramid }
import ./tile { Cell, Comparison, Tile }

// `usual_error` is the mean squared difference from the tile in an ordinary cell. A cell is still
// ordinary with `allowance` more than that.
pub data Fit { tile: Tile, field: Field, usual_error: F64, allowance: F64 = 0.0 }

// Tracking needs only a rough tile, so it averages this many repeats at most.
const tracking_repeats = 24

// Past this many repeats, the noise that's left in the tile costs only 1 or 2% of the patches'
// bytes.
pub const averaged_repeats = 32

// A vote on a small tile takes in this much cloth, so that a flaw can't win it by chance.
const voting_pixels = 1_500_000

// By chance alone, the cloth falls on a tile less unevenly than this.
const most_unevenness = 0.3

// The differences in a cell aren't independent, so they say this much less than they seem to.
const dependence = 16.0

// How firmly a new node is held to its neighbors' guess: 1 over a likely miss squared, in pixels.
const guess_stiffness = 4.0

// Below the level `finest`, the field is only enlarged, and the tile is left blank.
pub fn follow(
  pyramid: Pyramid,
  candidate: Candidate,
  finest: Int = 0,
  allowance: F64 = 0.0,
) -> Fit {
  var level = candidate.level
  var field = Field.new(pyramid.level(level).shape)
  var lattice = candidate.lattice.times(1.0 / F64(1 << level))
  var seed = best_seed(pyramid.level(level), lattice)
  loop {
    picture = pyramid.level(level)
    fit = if level >= finest {
      fit_level(picture, lattice, field, seed, allowance)
    } else {
      Fit { tile: Tile.new(picture, lattice), field, usual_error: 1e9 }
    }

    if level == 0 { return fit }
    level -= 1
    (field, lattice, seed) =
      (fit.field.doubled(pyramid.level(level).shape), lattice.times(2.0), seed.times(2.0))
  }
}

// The side of a square that holds a repeat with some to spare.
fn seed_side(lattice: Lattice) -> F64 {
  Lattice { across, down } = lattice
  max(1.5 * max(across.x.abs() + down.x.abs(), across.y.abs() + down.y.abs()), 64.0)
}

// Returns the middle of the square that repeats best, of 25 that are spread over the picture.
fn best_seed(picture: Picture, lattice: Lattice) -> Vector {
  size = Vector.of(picture.shape.width, picture.shape.height)
  side = Vector { x: min(seed_side(lattice), size.x), y: min(seed_side(lattice), size.y) }
  var best = size.times(0.5), least = F64.infinity()
  for down in [0.5, 0.3, 0.7, 0.1, 0.9] {
    for across in [0.5, 0.3, 0.7, 0.1, 0.9] {
      corner = Vector { x: (size.x - side.x) * across, y: (size.y - side.y) * down }
      score = mismatch(picture, lattice, corner, side)
      if score < 0.8 * least { (best, least) = (corner.plus(side.times(0.5)), score) }
    }
  }

  best
}

// How much pixels differ from those a repeat away, as a fraction of how much they differ from
// others.
fn mismatch(picture: Picture, lattice: Lattice, corner: Vector, side: Vector) -> F64 {
  var repeated = 1000.0, unrelated = 1000.0, last = corner
  for n in 0..1000 {
    // These two ratios spread the points evenly, and never in step with a pattern.
    point = corner.plus(Vector {
      x: side.x * (F64(n) * 0.7548777).floor_mod(1.0),
      y: side.y * (F64(n) * 0.5698403).floor_mod(1.0),
    })

    move = if n % 2 == 0 { lattice.across } else { lattice.down }
    repeated += difference(picture, point.minus(move.times(0.5)), point.plus(move.times(0.5)))
    unrelated += min(difference(picture, point, last), 150.0)
    last = point
  }

  repeated / unrelated
}

fn difference(picture: Picture, a: Vector, b: Vector) -> F64 {
  (first, second) = (nearest_pixel(picture, a), nearest_pixel(picture, b))
  var total = 0
  for channel, value in first { total += (Int(value) - Int(second[channel])).abs() }
  F64(total)
}

fn nearest_pixel(picture: Picture, point: Vector) -> [u8] {
  shape = picture.shape
  (x, y) = (point.x.to_int_clamped(0, shape.width - 1), point.y.to_int_clamped(0, shape.height - 1))
  picture.rows(y, y + 1)[x * shape.channels..(x + 1) * shape.channels]
}

fn fit_level(
  picture: Picture,
  lattice: Lattice,
  take field: Field,
  seed: Vector,
  allowance: F64,
) -> Fit {
  first = field.nearest(seed)
  reach = (0.5 * seed_side(lattice) / F64(least_spacing)).ceil().to_int_clamped()
  seed_cells = field.around(first, reach).map(at => field.cell(at))
  var fit = Fit { tile: Tile.new(picture, lattice), field, usual_error: 1e9, allowance }
  for _ in 0..2 {
    fit.tile.average(picture, seed_cells, 1.0, fit.outlier())
    fit.usual_error = median_error(seed_cells.map(cell => fit.tile.compare(picture, cell)))
  }

  fit.spread_from(picture, first)
  for rate in [F32(1.0), 1.5] {
    fit.average(picture, tracking_repeats, rate)
    fit.adjust(picture)
  }

  fit
}

// Returns the fit with a sharp tile that has `density` pixels each way for each of the picture's.
pub fn Fit.finished(self, picture: Picture, density: F64) -> Fit {
  var fit = Fit { ..self, tile: @tile.resampled(density) }
  fit.average(picture, averaged_repeats, 2.5)
  fit.average(picture, averaged_repeats, 1.0)
  fit.adjust(picture)
  fit.average(picture, averaged_repeats, 1.3)
  fit
}

// Returns the fit with a tile of what most of the repeats agree on, and with only the light as its
// shading. Each node's own shade would hide a band that the tile lacks. Whole cells vote, and so do
// single pixels if the threads are lined up.
pub fn Fit.agreed(self, picture: Picture, density: F64, by_pixel: Bool) -> Fit {
  // It starts again from a plain mean, since the first few repeats may have had a flaw in them.
  var fit = Fit { ..self, tile: @tile.resampled(density), usual_error: 1e9, allowance: 0.0 }
  for edit node in fit.field.nodes { node = Node { offset: node.offset } }
  repeats = max(averaged_repeats, voting_pixels / (fit.tile.width * fit.tile.height))

  // A flaw's trace in the tile fades with each round, so each can be stricter.
  for (allowance, doubtful, leniency) in [(300.0, 0.4, 4.0), (60.0, 0.2, 1.0), (10.0, 0.1, 0.3)] {
    fit.average(picture, repeats, 1.0)
    comparisons = fit.compare_all(picture)
    fit.usual_error = median_error(comparisons) + allowance
    for at, found in comparisons {
      trust = if found is some(seen) { fit.trust(seen).powi(2) } else { 0.0 }
      fit.field.nodes[at].trust = trust
      if found is some(seen) { fit.field.nodes[at].shade = seen.shade }
    }

    keep_slow_light(edit fit.field, doubtful)
    fit.usual_error = if by_pixel { leniency * fit.usual_error } else { 1e9 }
  }

  for rate in [F32(1.0), 1.5, 1.3] { fit.average(picture, repeats, rate) }
  for at, edit node in fit.field.nodes { node.trust = @field.nodes[at].trust }
  fit
}

// Whether the cloth would fall evenly on a tile of this density. If the repeat is a whole number of
// pixels, every repeat falls on the same few of a dense tile's. The rest could then hold anything,
// such as a label that lay half a pixel along, and the tile would still match the picture.
pub fn Fit.fills_tile(self, picture: Picture, density: F64) -> Bool {
  var fit = Fit { ..self, tile: @tile.resampled(density) }
  for edit node in fit.field.nodes { node.trust = 1.0 }
  fit.tile.unevenness(picture, fit.sampled_cells(averaged_repeats)) <= most_unevenness
}

fn Fit.compare_all(self, picture: Picture) -> List<Comparison?> {
  parallel.filled_by(@field.nodes.size, at => @tile.compare(picture, @field.cell(at)))
}

fn Fit.outlier(self) -> F32 { F32(9.0 * (@usual_error + @allowance) + 1.0) }

fn median_error(comparisons: [Comparison?]) -> F64 {
  errors = comparisons.filter_map(found => found?.error).sorted_by(error => error)
  errors.get(errors.size / 2) else 0.0
}

// Averages about this many repeats' worth of cells, picked from all over the picture, into the
// tile.
pub fn Fit.average(edit self, picture: Picture, repeats: Int, rate: F32) {
  cells = @sampled_cells(repeats)
  @tile.average(picture, cells, rate, @outlier())
}

fn Fit.sampled_cells(self, repeats: Int) -> List<Cell> {
  cell_area = F64(least_spacing * least_spacing)
  wanted = max(F64(repeats * @tile.width * @tile.height) / cell_area, 200.0)
  share = wanted / @field.nodes.sum(node => node.trust)
  var cells = List<Cell>()
  for at in 0..@field.nodes.size {
    if F64(splitmix.mix(u64(at)) >> 40) < share * F64(1 << 24) { cells.push(@field.cell(at)) }
  }

  cells
}

fn Fit.trust(self, comparison: Comparison) -> F64 {
  excess = comparison.error / (4.0 * (@usual_error + @allowance) + 4.0)
  1.0 / (1.0 + excess * excess)
}

fn Fit.spring(self, comparison: Comparison) -> Spring {
  weight = @trust(comparison) / (dependence * (comparison.error + 1.0))
  Spring { stiffness: comparison.stiffness.times(weight), force: comparison.force.times(weight) }
}

// Compares every cell with the tile, and updates the whole field at once.
fn Fit.adjust(edit self, picture: Picture) {
  comparisons = @compare_all(picture)
  var trusted = List<Comparison?>()
  for at, found in comparisons {
    if @field.nodes[at].trust >= 0.5 { trusted.push(found) }
  }

  if not trusted.is_empty() { @usual_error = median_error(trusted) }
  var springs = List.filled(comparisons.size, Spring {})
  for at, found in comparisons {
    @field.nodes[at].trust = 0.0
    comparison = found else continue
    springs[at] = @spring(comparison)
    @field.nodes[at].shade = comparison.shade
    @field.nodes[at].trust = @trust(comparison)
  }

  @field.relax(springs)
  shades = parallel.filled_by(springs.size, at => @field.shade_near(at, 1))
  for at, shade in shades { @field.nodes[at].shade = shade }
}

// Settles each node, starting from how the settled ones near it have moved, so that the cloth can
// drift by many repeats without slipping one. It goes around a doubtful place before it goes
// through.
fn Fit.spread_from(edit self, picture: Picture, first: Int) {
  before = copy @field
  var is_settled = List.filled(before.nodes.size, false)
  var sure = Deque<Int>()
  var doubtful = Deque<Int>()
  sure.push_back(first)
  while (sure.pop_front() else doubtful.pop_front()) is some(at) {
    if is_settled[at] { continue }
    var moves = List<Sighting>()
    for other in before.around(at, 2) {
      if not is_settled[other] { continue }
      node = @field.nodes[other]
      point = before.center(other).minus(before.center(at))
      moves.push(Sighting {
        point,
        offset: node.offset.minus(before.nodes[other].offset),
        weight: node.trust + 0.001,
      })
    }

    cell = before.cell(at)
    node = @settle(picture, Cell { ..cell, pull: cell.pull.plus(trend(moves)) })
    (@field.nodes[at], is_settled[at]) = (node, true)
    edit queue = if node.trust >= 0.5 { sure } else { doubtful }
    for other in before.around(at, 1) {
      if not is_settled[other] { queue.push_back(other) }
    }
  }
}

// Slides a cell from a guess to where it best matches the tile.
fn Fit.settle(self, picture: Picture, guess: Cell) -> Node {
  var cell = guess
  for _ in 0..4 {
    comparison = @tile.compare(picture, cell)
      else return Node { offset: cell.pull.offset, trust: 0.0 }
    spring = @spring(comparison)
    force = spring.force.plus(guess.pull.offset.minus(cell.pull.offset).times(guess_stiffness))
    move = spring.stiffness.plus(Symmetric.even(guess_stiffness)).solve(force) else Vector {}
    cell.pull.offset = cell.pull.offset.plus(move.at_most(1.0))
    (cell.shade, cell.trust) = (comparison.shade, @trust(comparison))
    if move.length() < 0.15 { break }
  }

  Node { offset: cell.pull.offset, shade: cell.shade, trust: cell.trust }
}
