import ../cloth { Cloth, is_near, noise }
import ../picture { Picture, Shape }

fn lattices(picture: Picture) -> List<Lattice> {
  candidates(Pyramid.of(picture)).map(candidate => candidate.lattice)
}

test "finds an upright, a tilted and a slanted repeat to a tenth of a pixel" {
  lattice = each(
    Lattice { across: Vector.of(16, 0), down: Vector.of(0, 24) },
    Lattice { across: Vector { x: 18.4, y: 9.1 }, down: Vector { x: -7.7, y: 15.2 } },
    Lattice { across: Vector { x: 20.5, y: 0.0 }, down: Vector { x: 7.3, y: 19.8 } },
  )

  cloth = Cloth {
    shape: Shape { width: 96, height: 80, channels: 3 },
    lattice,
    shadow: 0.3,
    noise: 8,
  }

  expect lattices(cloth.picture()).any(found => is_near(found, lattice, 0.1))
}

test "finds a repeat that's too wide for one window" {
  lattice = Lattice { across: Vector.of(410, 0), down: Vector.of(0, 30) }
  cloth = Cloth { shape: Shape { width: 1000, height: 96, channels: 1 }, lattice }
  expect lattices(cloth.picture()).any(found => is_near(found, lattice, 3.0))
}

test "plain stripes get a short repeat along them" {
  shape = Shape { width: 80, height: 60, channels: 1 }
  samples = List.filled_by(shape.sample_count(), at => if at % 80 % 13 < 4 { u8(200) } else { 40 })
  expected = Lattice { across: Vector.of(13, 0), down: Vector.of(0, 3) }
  expect lattices(Picture { shape, samples }).any(found => is_near(found, expected, 0.1))
}

test "noise, and a picture of one row, have no repeat" {
  expect lattices(noise(Shape { width: 96, height: each(1, 80), channels: 3 }, 1)).is_empty()
}

expect reduced(Vector.of(-10, -8), Vector.of(-21, -8))
  == Lattice { across: Vector.of(11, 0), down: Vector.of(-1, 8) }

test "finds a faint overcheck as well as the bold weave under it" {
  shape = Shape { width: 400, height: 300, channels: 1 }
  samples = List.filled_by(shape.sample_count(), at => {
    (x, y) = (at % 400, at / 400)
    u8(100 + 90 * ((x / 3 + y / 3) % 2) + 12 * Int(x % 48 < 6) + 12 * Int(y % 48 < 6))
  })

  found = lattices(Picture { shape, samples })
  expect found.any(lattice => (lattice.area() - 18.0).abs() < 1.0)
  expect found.any(
    lattice => is_near(lattice, Lattice { across: Vector.of(48, 0), down: Vector.of(0, 48) }, 0.5)
  )
}

// A peak at every shift, as even cloth has, with the shortest first.
fn crowded_peaks(reach: Int, score: fn(Vector) -> F64) -> List<Peak> {
  List
    .filled_by(2 * reach * reach, at => Vector.of(at % (2 * reach) - reach, at / (2 * reach)))
    .filter(shift => shift.length() >= shortest_repeat)
    .sorted_by(shift => shift.length())
    .map(shift => Peak { shift, score: score(shift) })
}

type Scores = tied | rising | falling | ridged | scattered

fn Scores.at(self, shift: Vector) -> F64 {
  match self {
    :tied => 1.0
    :rising => shift.length()
    :falling => -shift.length()
    :ridged => shift.x.cos()
    :scattered => (1000.0 * shift.x + shift.y * shift.y).sin()
  }
}

test "a whole window of peaks is sifted quickly, however they score" {
  set_time_limit(60s)
  scores = each(Scores.all)
  expect 1 <= commanding(crowded_peaks(384, shift => scores.at(shift))).size < 500
}

test "a peak is kept just if it's the first of the highest for a good way around" {
  scores = each(Scores.all)
  all = crowded_peaks(24, shift => scores.at(shift))
  kept = commanding(all)
  for at, peak in all {
    is_beaten = any place, other in all {
      (other.score > peak.score or (other.score == peak.score and place < at))
        and [other.shift, other.shift.times(-1.0)].any(shift => {
          shift.minus(peak.shift).length() < 0.4 * peak.shift.length()
        })
    }

    expect kept.has(peak) != is_beaten
  }
}
