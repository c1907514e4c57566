import ../cloth { Cloth, noise, paint }
import ../picture { Channels, Shape }
import ../vector { Vector }

const weave = Cloth {
  shape: Shape { width: 340, height: 200, channels: 1 },
  lattice: Lattice { across: Vector.of(10, 0), down: Vector.of(0, 10) },
  noise: 2,
}

fn area_chosen(picture: Picture) -> Int? {
  repeat = try whole_pattern(picture)
  (across, down) = try repeat.layout.directions(repeat.tile.shape.width, repeat.tile.shape.height)
  Lattice { across, down }.area().round().to_int()
}

test "an overcheck is found, and not only the weave under it" {
  set_time_limit(120s)
  var picture = weave.picture()
  for x in 0..340 by 60 { paint(edit picture, x, 0, 2, 200, 240) }
  for y in 0..200 by 60 { paint(edit picture, 0, y, 340, 2, 240) }
  expect area_chosen(picture) is some(3590..=3610)
}

test "a single flaw isn't taken for an overcheck" {
  set_time_limit(120s)
  var picture = weave.picture()
  paint(edit picture, 100, 0, 2, 200, 240)
  expect area_chosen(picture) == 100
}

test "the picture's own repeat is found if it has one" {
  set_time_limit(120s)
  expect area_chosen(weave.picture()) == 100
  expect area_chosen(noise(weave.shape, 1)) is none
}

test "lines that don't repeat leave the cloth with no repeat, though its weave has one" {
  set_time_limit(120s)
  var picture = weave.picture()
  for x in [31, 77, 190, 215, 302] { paint(edit picture, x, 0, 3, 200, 240) }
  expect area_chosen(picture) is none
}

test "a design on whole pixels is copied exactly" {
  set_time_limit(120s)
  tile = noise(Shape { width: 12, height: 10, channels: 1 }, 1)
  shape = Shape { width: 90, height: 70, channels: 1 }
  samples = List.filled_by(90 * 70, at => tile.samples[at / 90 % 10 * 12 + at % 90 % 12])
  expect whole_pattern(Picture { shape, samples })?.tile == tile
}

test "a quarter drop isn't given a tile that's taller than the scan" {
  set_time_limit(120s)
  print = Cloth {
    shape: Shape { width: 160, height: 80, channels: 1 },
    lattice: Lattice { across: Vector.of(32, 0), down: Vector.of(8, 24) },
  }

  expect area_chosen(print.picture()) is some(760..=776)
}

test "a larger repeat that has taken in a margin isn't preferred" {
  // The last three squares are margin. The larger repeat matches them, at the cost of two of cloth.
  smaller: [F32] = [0.1, 0.1, 0.1, 0.1, 20.0, 20.0, 20.0]
  expect not is_fuller([0.1, 0.1, 20.0, 20.0, 0.1, 0.1, 0.1], smaller)
  expect is_fuller([0.1, 0.1, 0.2, 0.2, 0.1, 0.1, 0.1], smaller)
}

type SmallSide = Int where 1 <= it <= 40

test "any small picture has a repeat of its own channels or none" (
  width: SmallSide,
  height: SmallSide,
  channels: Channels,
  period: SmallSide,
  seed: u32,
) {
  shape = Shape { width, height, channels }
  stripes = noise(Shape { width: period, height: 1, channels }, seed).samples
  samples = List.filled_by(shape.sample_count(), at => stripes[at % stripes.size])
  if whole_pattern(Picture { shape, samples }) is some(repeat) {
    expect repeat.tile.shape.channels == channels
  }
}
