import ./cloth { Cloth, is_near, paint }
import ./repeat { Loom }
import ./search/lattice { Lattice, candidates }
import ./search/pyramid { Pyramid }
import ./search/search { best_repeat }

const same = Resolutions { scan: Vector.of(1, 1), length: Vector.of(1, 1) }

fn drawn(repeat: Repeat, shape: Shape, resolutions: Resolutions) -> Picture {
  laid = lay_out(repeat.tile, repeat.layout, shape, resolutions) else panic("the steps are small")
  Picture { shape, samples: Loom.new(laid, shape).rows(0, shape.height) }
}

// The largest difference between a sample and the one to its left or above it.
fn largest_jump(picture: Picture) -> Int {
  var largest = 0
  for at in picture.shape.row_size()..picture.samples.size {
    value = Int(picture.samples[at])
    largest = max(largest, (value - Int(picture.samples[at - picture.shape.row_size()])).abs())
    if at % picture.shape.row_size() >= picture.shape.channels {
      largest = max(largest, (value - Int(picture.samples[at - picture.shape.channels])).abs())
    }
  }

  largest
}

// The repeat is 30 by 24 pixels, turned by 3 degrees.
const askew = Cloth {
  shape: Shape { width: 180, height: 150, channels: 1 },
  lattice: Lattice {
    across: Vector { x: 29.959, y: 1.570 },
    down: Vector { x: -1.256, y: 23.967 },
  },
}

fn repeat_of(picture: Picture) -> Repeat {
  (best_repeat(picture, 2) else panic("the cloth repeats")).as_restored(picture.shape)
}

test "a length has no seam, and none of the swatch's flaws" {
  var picture = Cloth { ..askew, stretch: 1.0, shadow: 0.2 }.picture()
  paint(edit picture, 0, 70, 180, 2, 255)
  length = drawn(repeat_of(picture), Shape { width: 100, height: 400, channels: 1 }, same)
  expect largest_jump(length) <= largest_jump(askew.picture())
}

test "a length is straight, and its pattern is true to size at any resolution" {
  (across, down) = each((100, 100), (50, 50), (150, 100))
  resolutions = Resolutions { scan: Vector.of(100, 100), length: Vector.of(across, down) }
  length = drawn(repeat_of(askew.picture()), askew.shape, resolutions)
  expected = Lattice {
    across: Vector.of(30 * across / 100, 0),
    down: Vector.of(0, 24 * down / 100),
  }

  expect candidates(Pyramid.of(length)).any(found => is_near(found.lattice, expected, 0.1))
}

test "a weave that's too fine for the length's pixels becomes its mean color" {
  weave = Picture { shape: Shape { width: 2, height: 2, channels: 1 }, samples: [0, 200, 200, 0] }
  coarse = Resolutions { scan: Vector.of(41, 41), length: Vector.of(10, 10) }
  length = drawn(mirrored(weave), Shape { width: 20, height: 20, channels: 1 }, coarse)
  expect length.samples.all(sample => sample == 100)
}

test "mirror images meet edge to edge" {
  picture = Picture { shape: Shape { width: 2, height: 2, channels: 1 }, samples: [1, 2, 3, 4] }
  expect drawn(mirrored(picture), Shape { width: 5, height: 3, channels: 1 }, same).samples
    == [1, 2, 2, 1, 1, 3, 4, 4, 3, 3, 3, 4, 4, 3, 3]
}

test "mirror images keep their size when the scan's pixels are oblong" {
  shape = Shape { width: 3, height: 3, channels: 1 }
  slope = Picture { shape, samples: [0, 20, 40, 100, 120, 140, 200, 220, 240] }
  (scan, samples) = each(
    (Vector.of(200, 100), [0, 20, 40, 50, 70, 90, 100, 120, 140]),
    (Vector.of(100, 200), [0, 10, 20, 100, 110, 120, 200, 210, 220]),
  )

  square = Resolutions { scan, length: Vector.of(200, 200) }
  expect drawn(mirrored(slope), shape, square).samples.map(sample => Int(sample)) == samples
}
