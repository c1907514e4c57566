import ../cloth { Cloth, paint }
import ../picture { Shape }

// The worst miss at any trusted node that's well inside the picture. Moving the tile and every node
// together changes nothing, so offsets are compared with the first such node's.
fn worst_miss(fit: Fit, cloth: Cloth, least_trusted: Int) -> F64 {
  var misses = List<Vector>()
  for at, node in fit.field.nodes {
    (column, row) = fit.field.place(at)
    (x, y) = (column * least_spacing, row * least_spacing)
    is_inside = 0 < x < cloth.shape.width - 16 and 0 < y < cloth.shape.height - 16
    if is_inside and node.trust >= 0.5 { misses.push(node.offset.minus(cloth.pull(x, y))) }
  }

  expect misses.size >= least_trusted
  var worst = 0.0
  for miss in misses { worst = max(worst, miss.minus(misses[0]).length()) }
  worst
}

const stretched = Cloth {
  shape: Shape { width: 300, height: 220, channels: 3 },
  stretch: 2.5,
  shadow: 0.3,
  noise: 3,
}

test "follows a stretch to a quarter of a pixel, from the picture or from a smaller copy" {
  cloth = Cloth { ..stretched, shape: Shape { ..stretched.shape, width: 340 } }
  picture = cloth.picture()
  fit = follow(Pyramid.of(picture), Candidate {
    lattice: cloth.lattice,
    level: each(0, 1),
    score: 1.0,
  })

  expect worst_miss(fit, cloth, 60) < 0.25
}

test "goes around a label in the middle, and doesn't trust it" {
  var picture = stretched.picture()
  paint(edit picture, 110, 78, 100, 68, 250)
  fit = follow(Pyramid.of(picture), Candidate { lattice: stretched.lattice, level: 0, score: 1.0 })

  // The label touches 20 of the 48 inner cells.
  expect worst_miss(fit, stretched, 28) < 0.25
  expect fit.field.node_at(Vector.of(160, 96)).trust < 0.1
}

test "the agreed tile has no trace of a flaw or a label, with only three repeats each way" {
  cloth = Cloth {
    shape: Shape { width: 200, height: 200, channels: 1 },
    lattice: Lattice { across: Vector.of(64, 0), down: Vector.of(0, 64) },
  }

  var picture = Cloth { ..cloth, shadow: 0.1, noise: 2 }.picture()
  paint(edit picture, 0, 100, 200, 3, 255)
  paint(edit picture, 20, 140, 50, 40, 250)
  unwarped = Fit {
    tile: Tile.new(picture, cloth.lattice),
    field: Field.new(cloth.shape),
    usual_error: 1e9,
  }

  fit = unwarped.agreed(picture, 1.0, by_pixel: each(true, false))
  for at, sample in fit.tile.picture(1, fit.field.mean_shade()).samples {
    expect (F64(sample) - 0.95 * cloth.color(Vector.of(at % 64, at / 64), 0)).abs() < 5.0
  }
}
