// Finds pairs of directions in which a picture may repeat.
//
// A cloth often has several: the weave, a check, and perhaps an overcheck. Each is offered as a
// candidate, since only the size of the file can say which is best.
import parallel
import ../picture { Shape }
import ../vector { Symmetric, Vector }
import ./correlation { Correlation }
import ./pyramid { Pyramid }

// The picture matches itself when it's moved by either vector. They're never parallel.
pub data Lattice { across: Vector, down: Vector }

pub fn Lattice.times(self, factor: F64) -> Lattice {
  Lattice { across: @across.times(factor), down: @down.times(factor) }
}

pub fn Lattice.area(self) -> F64 { @across.cross(@down).abs() }

// Returns how many of each vector make up a move.
pub fn Lattice.repeats_in(self, move: Vector) -> Vector {
  Vector { x: move.cross(@down), y: @across.cross(move) }.times(1.0 / @across.cross(@down))
}

pub fn Lattice.narrowest(self) -> F64 { min(@across.length(), @down.length()) }

// Whether it's much larger than a weave both ways, as a check's is and a stripe's isn't.
pub fn Lattice.is_broad(self) -> Bool { @narrowest() >= 64.0 }

// With fewer repeats than this in a picture, part of the tile would be seen only once.
pub const fewest_repeats = 1.9

// A flaw is only kept out of a tile if there are about three repeats, so that two outvote it.
pub const repeats_to_outvote = 2.7

// Whether a picture has room for this many repeats each way.
pub fn Lattice.fits(self, shape: Shape, repeats: F64) -> Bool {
  all = @times(repeats)
  has_room(shape, all.across)
    and has_room(shape, all.down)
    and all.area() <= F64(shape.pixel_count())
}

fn has_room(shape: Shape, move: Vector) -> Bool {
  move.x.abs() <= F64(shape.width) and move.y.abs() <= F64(shape.height)
}

// Whether they have nearly the same points, even if by different vectors.
pub fn Lattice.is_like(self, other: Lattice) -> Bool {
  if @across.minus(other.across).length() + @down.minus(other.down).length() < 1.0 { return true }
  (across, down) = (@repeats_in(other.across), @repeats_in(other.down))
  (across.cross(down).abs() - 1.0).abs() < 0.1
    and [across.x, across.y, down.x, down.y].all(count => (count - count.round()).abs() < 0.03)
}

// The lattice is in the picture's own pixels. `level` is the copy in which it showed most clearly.
pub data Candidate { lattice: Lattice, level: Int, score: F64 }

// Chance matches score less than this, except in tiny pictures.
const least_score = 0.12

const shortest_repeat = 3.0

// A smaller copy adds nothing about a repeat that's under this many of its pixels.
const shortest_repeat_in_copy = 8.0

// A shorter shift is preferred if it scores this fraction of the best. The strictest finds the
// whole pattern, and the loosest finds a smaller one inside it.
const tolerances = [0.97, 0.85, 0.6]

// Returns the distinct candidates, with the clearest first.
pub fn candidates(pyramid: Pyramid) -> List<Candidate> { candidates_in(correlate(pyramid)) }

pub fn correlate(pyramid: Pyramid, unseen: F64 = 0.0) -> List<Correlation> {
  parallel.filled_by(pyramid.size(), level => Correlation.of(pyramid.level(level), unseen))
}

pub fn candidates_in(correlations: [Correlation]) -> List<Candidate> {
  var found = List<Candidate>()
  for level, correlation in correlations {
    all_peaks = peaks(correlation)
    if level > 0 and is_too_fine(all_peaks) { continue }
    for tolerance in tolerances {
      (first, second) = pick_pair(all_peaks, tolerance) else continue
      coarse = reduced(first.shift, second.shift)
      if level > 0 and is_short(coarse) { continue }
      across = sharpened(coarse.across, correlations[..=level])
      down = sharpened(coarse.down, correlations[..=level])
      if not are_independent(across, down) { continue }
      score = min(first.score, second.score)
      found.push(Candidate { lattice: Lattice { across, down }, level, score })
    }
  }

  found.sort_by(candidate => -candidate.score)
  var kept = List<Candidate>()
  for candidate in found {
    if not kept.any(other => is_redundant(candidate, other)) { kept.push(candidate) }
  }

  kept
}

// Returns candidates for a whole pattern, with the clearest first. Each level offers its
// commanding peaks, and for stripes, one of those with a repeat of the weave along them.
pub fn commanding_candidates(correlations: [Correlation], shape: Shape) -> List<Candidate> {
  all_peaks = parallel.map(correlations, peaks)
  along = pick_pair(all_peaks[0], 0.9).map(pair => sharpened(pair.0.shift, correlations[..1]))
  var found = List<Candidate>()
  for level, level_peaks in all_peaks {
    scale = F64(1 << level)
    long = commanding(level_peaks).filter(peak => {
      peak.shift.length() >= shortest_repeat_in_copy
        and has_room(shape, peak.shift.times(fewest_repeats * scale))
    })

    for tolerance in [0.9, 0.99] {
      (first, second) = pick_pair(long, tolerance) else continue
      coarse = reduced(first.shift, second.shift)
      lattice = Lattice {
        across: sharpened(coarse.across, correlations[..=level]),
        down: sharpened(coarse.down, correlations[..=level]),
      }

      found.push(Candidate { lattice, level, score: min(first.score, second.score) })
    }

    weave = along else continue
    crossing = long.filter(peak => are_independent(peak.shift, weave.times(4.0)))
    stripe = shortest_good(crossing, 0.9) else continue
    var lattice = reduced(weave, stripe.shift.times(scale))
    edit wide = if lattice.across.length() > lattice.down.length() {
      lattice.across
    } else {
      lattice.down
    }

    wide = sharpened(wide.times(1.0 / scale), correlations[..=level])

    // A check also has stripes, so it goes first unless they're plainly clearer.
    found.push(Candidate { lattice, level, score: stripe.score - 0.05 })
  }

  found
    .filter(candidate => are_independent(candidate.lattice.across, candidate.lattice.down))
    .sorted_by(candidate => -candidate.score)
}

// Returns the peaks that are the highest for a good way around, with the shortest first. The weave
// has a peak every few pixels, but most are beside a higher one, and a pattern's isn't.
fn commanding(all_peaks: [Peak]) -> List<Peak> {
  by_score = all_peaks.sorted_by(peak => -peak.score)

  // Even cloth has a peak at every shift, which is too many to compare in pairs. The landmarks are
  // far apart, so there are few of them, and they settle all the others.
  var kept = List<Peak>(), landmarks = List<Peak>()
  for at, peak in by_score {
    if peak.is_near_any(landmarks) { continue }
    landmarks.push(peak)
    if not peak.is_near_any(by_score[..at]) { kept.push(peak) }
  }

  kept.sorted_by(peak => peak.shift.length())
}

fn Peak.is_near_any(self, others: [Peak]) -> Bool {
  reach = 0.4 * @shift.length()
  others.any(other => {
    min(other.shift.minus(@shift).length(), other.shift.plus(@shift).length()) < reach
  })
}

fn is_short(lattice: Lattice) -> Bool {
  max(lattice.across.length(), lattice.down.length()) < shortest_repeat_in_copy
}

// Whether a copy mostly shows a repeat of a few pixels. Its best peaks are then just the multiples
// that happen to fall on whole pixels, and those make huge tiles that are slow to try.
fn is_too_fine(all_peaks: [Peak]) -> Bool {
  pick_pair(all_peaks, tolerances[1]) is some((first, second))
    and is_short(reduced(first.shift, second.shift))
}

data Peak { shift: Vector, score: F64 }

// Returns the shifts that score at least as well as their neighbors, with the shortest first.
fn peaks(correlation: Correlation) -> List<Peak> {
  var found = List<Peak>()
  for y in 0..correlation.y_reach {
    for x in 1 - correlation.x_reach..correlation.x_reach {
      score = correlation.score(x, y)
      if score < least_score or Vector.of(x, y).length() < shortest_repeat { continue }

      // Along a plain stripe, the scores differ only by rounding.
      is_top = every near in 0..9 {
        correlation.score(x + near % 3 - 1, y + near / 3 - 1) <= score + 0.00001
      }

      if is_top { found.push(peak_at(correlation, x, y)) }
    }
  }

  found.sorted_by(peak => peak.shift.length())
}

// Places a peak between the pixels, by a quadratic surface through the nine scores around it.
fn peak_at(correlation: Correlation, x: Int, y: Int) -> Peak {
  near = List.filled_by(9, at => correlation.score(x + at % 3 - 1, y + at / 3 - 1))
  slope = Vector { x: near[5] - near[3], y: near[7] - near[1] }.times(0.5)
  (x_bend, y_bend) = (2.0 * near[4] - near[3] - near[5], 2.0 * near[4] - near[1] - near[7])
  twist = 0.25 * (near[2] + near[6] - near[0] - near[8])

  // A ridge has no top. A little extra bend keeps the answer from sliding along it.
  extra = 0.01 * (x_bend + y_bend).abs() + 0.0001
  bend = Symmetric { xx: x_bend + extra, xy: twist, yy: y_bend + extra }
  offset = (bend.solve(slope) else Vector {}).at_most(1.0)
  Peak { shift: Vector.of(x, y).plus(offset), score: min(near[4] + 0.5 * slope.dot(offset), 1.0) }
}

fn pick_pair(all_peaks: [Peak], tolerance: F64) -> (Peak, Peak)? {
  first = try shortest_good(all_peaks, tolerance)
  others = all_peaks.filter(peak => are_independent(first.shift, peak.shift))
  (first, try shortest_good(others, tolerance))
}

fn shortest_good(some_peaks: [Peak], tolerance: F64) -> Peak? {
  best = try some_peaks.max_by(peak => peak.score)
  some_peaks.first_where(peak => peak.score >= tolerance * best.score)
}

// Whether they're more than about 20 degrees apart, and span enough to hold a tile.
pub fn are_independent(a: Vector, b: Vector) -> Bool {
  area = a.cross(b).abs()
  area > 0.35 * a.length() * b.length() and area > 2.0 * max(a.length(), b.length())
}

// Returns the same lattice by its two shortest vectors, pointing roughly right and down.
fn reduced(first: Vector, second: Vector) -> Lattice {
  var short = first, long = second
  loop {
    long = long.minus(short.times((long.dot(short) / short.dot(short)).round()))
    if long.length() >= short.length() { break }
    swap(edit short, edit long)
  }

  is_short_flatter = short.x.abs() * long.length() >= long.x.abs() * short.length()
  (across, down) = if is_short_flatter { (short, long) } else { (long, short) }
  Lattice {
    across: across.times(F64(1).copysign(across.x)),
    down: down.times(F64(1).copysign(down.y)),
  }
}

// Follows a shift from the last of these levels down to the picture itself. That makes it more
// exact, and makes a shift along a stripe a whole number of the weave's own repeats.
fn sharpened(coarse: Vector, correlations: [Correlation]) -> Vector {
  var shift = coarse
  for correlation in reverse correlations[..correlations.size - 1] {
    shift = peak_near(correlation, shift.times(2.0), 2) else shift.times(2.0)
  }

  // A short shift is measured best over several repeats.
  var count = 2.0
  while count * shift.length() <= 64.0
      and peak_near(correlations[0], shift.times(count), 1) is some(far) {
    shift = far.times(1.0 / count)
    count *= 2.0
  }

  shift
}

fn peak_near(correlation: Correlation, guess: Vector, radius: Int) -> Vector? {
  (center_x, center_y) = (try guess.x.round().to_int(), try guess.y.round().to_int())
  if not correlation.has(center_x.abs() + radius + 1, center_y.abs() + radius + 1) { return none }
  var best_x = center_x, best_y = center_y
  for y in center_y - radius..=center_y + radius {
    for x in center_x - radius..=center_x + radius {
      if correlation.score(x, y) > correlation.score(best_x, best_y) + 0.001 {
        (best_x, best_y) = (x, y)
      }
    }
  }

  peak = peak_at(correlation, best_x, best_y)
  if peak.score >= least_score { peak.shift } else { none }
}

// Whether a candidate adds nothing to a clearer one.
fn is_redundant(candidate: Candidate, clearer: Candidate) -> Bool {
  is_multiple = has_move(clearer.lattice, candidate.lattice.across)
    and has_move(clearer.lattice, candidate.lattice.down)
  if is_multiple and candidate.lattice.area() < 1.5 * clearer.lattice.area() { return true }

  // A smaller copy may show a faint overcheck that the weave hides in the clearer one's.
  if candidate.level > clearer.level { return false }

  // The picture's own faint repeats are kept, in case a copy's clear one is only moire.
  is_multiple or (candidate.level > 0 and candidate.score < 0.7 * clearer.score)
}

fn has_move(lattice: Lattice, move: Vector) -> Bool {
  repeats = lattice.repeats_in(move)

  // Stretch adds up over a long move.
  slack = min(0.05 + 0.015 * repeats.length(), 0.2)
  (repeats.x - repeats.x.round()).abs() < slack and (repeats.y - repeats.y.round()).abs() < slack
}
