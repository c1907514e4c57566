// Proposes lattices for a cloth's whole pattern. None of this has to be right, since each is
// checked.
//
// The weave usually makes a picture match itself far more than an overcheck does. So once a repeat
// has been tried, the best clue to the next is what it left over.
import parallel
import ../picture { Picture, Shape }
import ../vector { Vector }
import ./correlation { Correlation }
import ./field { Field }
import ./lattice {
  Candidate, Lattice, are_independent, candidates_in, correlate, commanding_candidates,
}
import ./misses { first_level }
import ./pyramid { Pyramid }

// A fainter repeat than this isn't one that anybody would see.
const least_score = 0.2

// Detail of under this many levels can't be seen in a drawn repeat, so any shift suits it.
const unseen_detail = 4.0

pub type Proposer { cloth: read Pyramid, correlations: List<Correlation> }

pub fn Proposer.new(cloth: Pyramid) -> Proposer {
  Proposer { cloth, correlations: correlate(cloth) }
}

// The clearest repeats in the cloth itself, of any size.
pub fn Proposer.first(self) -> List<Candidate> {
  usual = candidates_in(@correlations)
  all = usual.first_items(1) + commanding_candidates(@correlations, @cloth.level(0).shape) + usual
  all.filter(candidate => candidate.score >= least_score)
}

// What to try after a candidate, given its drawing and what that left over, at `first_level`. Most
// of these suit both pictures, and one is a smaller repeat inside the drawing, if it has one.
pub fn Proposer.after(
  self,
  tried: Candidate,
  field: Field,
  drawn: Picture,
  leftover: Picture,
) -> List<Candidate> {
  kept = @evenly(field, drawn, unseen_detail)
  fuller = @suiting_both(kept, @evenly(field, leftover))
  clearest = fuller.first() else return []
  smaller = @suiting_both(kept, kept).filter(candidate => {
    candidate.score > 0.95 and candidate.lattice.area() < 0.6 * tried.lattice.area()
  })

  fuller.first_items(1) + [joined(tried, clearest)] + smaller.first_items(1) + fuller[1..]
}

// Repeats of the cloth's texture. The blocks of a Glen check differ in nothing else.
pub fn Proposer.by_texture(self, field: Field) -> List<Candidate> {
  first = first_level(@cloth)
  cloth = @cloth.level(first)
  @suiting_both(@evenly(field, cloth), @evenly(field, texture(cloth)))
    .filter(candidate => candidate.level > first)
}

// Correlates a picture at `first_level` with its uneven stretch taken out. Left in, that blurs a
// long shift's peak until a near miss scores better.
fn Proposer.evenly(self, field: Field, picture: Picture, unseen: F64 = 0.0) -> List<Correlation> {
  shape = picture.shape
  (scale, stretch) = (F64(1 << first_level(@cloth)), field.mean_stretch())
  var samples = List.filled(shape.sample_count(), u8(0))
  samples.parallel_chunks(shape.row_size(), (start, edit row) => {
    for x in 0..shape.width {
      point = Vector.of(x, start / shape.row_size()).times(scale)
      from = point.minus(field.node_at(point).offset).plus(stretch.at(point))
      interpolate(picture, from.times(1.0 / scale), edit row[x * shape.channels..])
    }
  })

  even = Picture { shape, samples }
  correlate(Pyramid.of(even), unseen)
}

// Writes the color at a point, or at the nearest one that's in the picture.
fn interpolate(picture: Picture, point: Vector, edit pixel: [u8]) {
  Shape { width, height, channels } = picture.shape
  (left, top) = (point.x.to_int_clamped(0, width - 1), point.y.to_int_clamped(0, height - 1))
  (right, bottom) = (min(left + 1, width - 1), min(top + 1, height - 1))
  (across, down) = ((point.x - F64(left)).clamp(0.0, 1.0), (point.y - F64(top)).clamp(0.0, 1.0))
  for k in 0..channels {
    var value = 0.5
    for (y, weight) in [(top, 1.0 - down), (bottom, down)] {
      row = picture.rows(y, y + 1)
      value += weight * (1.0 - across) * F64(row[left * channels + k])
      value += weight * across * F64(row[right * channels + k])
    }

    pixel[k] = u8(value.to_int_clamped(0, 255))
  }
}

// Both lists start at `first_level`. The cloth's larger copies only serve to sharpen the result.
fn Proposer.suiting_both(self, one: [Correlation], other: [Correlation]) -> List<Candidate> {
  first = first_level(@cloth)
  both = @correlations[..first] + parallel.filled_by(one.size, at => one[at].averaged(other[at]))
  commanding_candidates(both, @cloth.level(0).shape).filter(candidate => candidate.level >= first)
}

// One lattice may have the overcheck's upright lines, and another its level ones.
fn joined(one: Candidate, other: Candidate) -> Candidate {
  (a, b) = (one.lattice, other.lattice)
  lattice = Lattice {
    across: if a.across.length() > b.across.length() { a.across } else { b.across },
    down: if a.down.length() > b.down.length() { a.down } else { b.down },
  }

  if not are_independent(lattice.across, lattice.down) { return other }
  Candidate { ..other, lattice, level: max(one.level, other.level) }
}

// How much each pixel differs from the next one across, down, and along each diagonal.
fn texture(picture: Picture) -> Picture {
  Shape { width, height, channels } = picture.shape
  var samples = List<u8>()
  for y in 0..height {
    for x in 0..width {
      (right, below) = (min(x + 1, width - 1), min(y + 1, height - 1))
      (a, b, c, d) = (y * width + x, y * width + right, below * width + x, below * width + right)
      for (from, to) in [(a, b), (a, c), (a, d), (b, c)] {
        (one, other) = (picture.samples[from * channels..], picture.samples[to * channels..])
        var total = 0
        for k in 0..channels { total += (Int(one[k]) - Int(other[k])).abs() }
        samples.push(u8(total / channels))
      }
    }
  }

  Picture { shape: Shape { width, height, channels: 4 }, samples }
}
