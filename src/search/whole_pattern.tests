import ../cloth { Cloth, noise, paint }
import ./search { best_repeat }
import ../vector { Vector }

const weave = Cloth {
  shape: Shape { width: 340, height: 200, channels: 1 },
  lattice: Lattice { across: Vector.of(10, 0), down: Vector.of(0, 10) },
  noise: 2,
}

fn stored_weave() -> Repeat {
  (best_repeat(weave.picture(), 4) else panic("the weave repeats")).as_restored(weave.shape)
}

fn area_chosen(picture: Picture, stored: Repeat?) -> Int? {
  area(try whole_pattern(picture, stored)).round().to_int()
}

test "an overcheck that the stored repeat lacks is found" {
  var picture = weave.picture()
  for x in 0..340 by 60 { paint(edit picture, x, 0, 2, 200, 240) }
  for y in 0..200 by 60 { paint(edit picture, 0, y, 340, 2, 240) }
  expect area_chosen(picture, stored_weave()) is some(3590..=3610)
}

test "a single flaw isn't taken for an overcheck" {
  var picture = weave.picture()
  paint(edit picture, 100, 0, 2, 200, 240)
  stored = stored_weave()
  expect whole_pattern(picture, stored) == stored
}

test "with no stored repeat, the picture's own is found if it has one" {
  expect area_chosen(weave.picture(), none) == 100
  expect area_chosen(noise(weave.shape, 1), none) is none
}

test "lines that don't repeat leave the cloth with no repeat, though its weave has one" {
  var picture = weave.picture()
  for x in [31, 77, 190, 215, 302] { paint(edit picture, x, 0, 3, 200, 240) }
  expect area_chosen(picture, stored_weave()) is none
}

test "a larger repeat that has taken in a margin isn't preferred" {
  // The last three squares are margin. The larger repeat matches them, at the cost of two of cloth.
  smaller: [F32] = [1.0, 1.0, 1.0, 1.0, 200.0, 200.0, 200.0]
  expect not is_fuller([1.0, 1.0, 200.0, 200.0, 1.0, 1.0, 1.0], smaller)
  expect is_fuller([1.0, 1.0, 2.0, 2.0, 1.0, 1.0, 1.0], smaller)
}
