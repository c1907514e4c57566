import ../cloth { Cloth, is_near, noise }
import ../picture { Picture, Shape }

fn lattices(picture: Picture) -> List<Lattice> {
  candidates(Pyramid.of(picture)).map(candidate => candidate.lattice)
}

test "finds an upright, a tilted and a slanted repeat to a tenth of a pixel" {
  lattice = each(
    Lattice { across: Vector.of(16, 0), down: Vector.of(0, 24) },
    Lattice { across: Vector { x: 18.4, y: 9.1 }, down: Vector { x: -7.7, y: 15.2 } },
    Lattice { across: Vector { x: 20.5, y: 0.0 }, down: Vector { x: 7.3, y: 19.8 } },
  )

  cloth = Cloth {
    shape: Shape { width: 96, height: 80, channels: 3 },
    lattice,
    shadow: 0.3,
    noise: 8,
  }

  expect lattices(cloth.picture()).any(found => is_near(found, lattice, 0.1))
}

test "finds a repeat that's too wide for one window" {
  lattice = Lattice { across: Vector.of(410, 0), down: Vector.of(0, 30) }
  cloth = Cloth { shape: Shape { width: 1000, height: 96, channels: 1 }, lattice }
  expect lattices(cloth.picture()).any(found => is_near(found, lattice, 3.0))
}

test "plain stripes get a short repeat along them" {
  shape = Shape { width: 80, height: 60, channels: 1 }
  samples = List.filled_by(shape.sample_count(), at => if at % 80 % 13 < 4 { u8(200) } else { 40 })
  expected = Lattice { across: Vector.of(13, 0), down: Vector.of(0, 3) }
  expect lattices(Picture { shape, samples }).any(found => is_near(found, expected, 0.1))
}

test "noise, and a picture of one row, have no repeat" {
  expect lattices(noise(Shape { width: 96, height: each(1, 80), channels: 3 }, 1)).is_empty()
}

expect reduced(Vector.of(-10, -8), Vector.of(-21, -8))
  == Lattice { across: Vector.of(11, 0), down: Vector.of(-1, 8) }

test "finds a faint overcheck as well as the bold weave under it" {
  shape = Shape { width: 400, height: 300, channels: 1 }
  samples = List.filled_by(shape.sample_count(), at => {
    (x, y) = (at % 400, at / 400)
    u8(100 + 90 * ((x / 3 + y / 3) % 2) + 12 * Int(x % 48 < 6) + 12 * Int(y % 48 < 6))
  })

  found = lattices(Picture { shape, samples })
  expect found.any(lattice => (lattice.area() - 18.0).abs() < 1.0)
  expect found.any(
    lattice => is_near(lattice, Lattice { across: Vector.of(48, 0), down: Vector.of(0, 48) }, 0.5)
  )
}
