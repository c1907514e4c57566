import ../cloth { Cloth, paint }
import ../vector { Vector }

const weave = Cloth {
  shape: Shape { width: 240, height: 200, channels: 3 },
  lattice: Lattice { across: Vector.of(6, 0), down: Vector.of(0, 6) },
}

// Whether the bare weave accounts for the cloth, once these rectangles are painted on it.
fn is_only_weave(
  marks: [(Int, Int, Int, Int)],
  gray: u8,
  lattice: Lattice = weave.lattice,
) -> Bool {
  var (cloth, drawn) = (Cloth { ..weave, noise: 6 }.picture(), weave.picture())
  for (left, top, width, height) in marks { paint(edit cloth, left, top, width, height, gray) }
  Misses.of(Pyramid.of(cloth), Pyramid.of(drawn), lattice, true).is_whole
}

const upright = (100, 0, 3, 200)
const level = (0, 60, 240, 3)
const label = (130, 110, 80, 50)

test "noise, a flaw and a label aren't pattern" {
  expect is_only_weave([], 0)
  expect is_only_weave([each(upright, level, label)], each(10, 240))
  expect is_only_weave([level, label], 240)
}

test "a label may be 40% of the cloth each way, but not half of it" {
  (left, gray): (Int, u8) = (each(0, 41, 80), each(10, 240))
  expect is_only_weave([(left, left + 3, 96, 80)], gray)
  expect not is_only_weave([(left + 10, left + 10, 120, 100)], gray)
}

test "two lines, a broad band or scattered spots are pattern" {
  gray: u8 = each(10, 240)
  expect not is_only_weave([upright, level], gray)
  expect not is_only_weave([upright, (180, 0, 3, 200)], gray)
  expect not is_only_weave([(0, 80, 240, 40)], gray)
  expect not is_only_weave(
    List.filled_by(9, at => (20 + at % 3 * 90, 20 + at / 3 * 70, 12, 12)),
    gray,
  )
}

test "with only two repeats, a line may be one that the tile lacks or has taken in" {
  expect not is_only_weave([level], 240, weave.lattice.times(16.0))
}

test "soft bands that cover everything aren't taken for uneven yarn" {
  var (cloth, drawn) = (weave.picture(), weave.picture())
  for at, edit sample in cloth.samples {
    sample = u8(Int(sample) + (15.0 * (F64(at / 3 % 240) / 11.0).sin()).to_int_clamped(-15, 15))
  }

  expect not Misses.of(Pyramid.of(cloth), Pyramid.of(drawn), weave.lattice, true).is_whole
}
