import ../cloth { Cloth, paint }
import ../picture { Shape }

// The worst miss at any trusted node that's well inside the picture. Moving the tile and every node
// together changes nothing, so offsets are compared with the first such node's.
fn worst_miss(fit: Fit, cloth: Cloth, least_trusted: Int) -> F64 {
  var misses = List<Vector>()
  for at, node in fit.field.nodes {
    (column, row) = fit.field.place(at)
    (x, y) = (column * least_spacing, row * least_spacing)
    is_inside = 0 < x < cloth.shape.width - 16 and 0 < y < cloth.shape.height - 16
    if is_inside and node.trust >= 0.5 { misses.push(node.offset.minus(cloth.pull(x, y))) }
  }

  expect misses.size >= least_trusted
  var worst = 0.0
  for miss in misses { worst = max(worst, miss.minus(misses[0]).length()) }
  worst
}

const stretched = Cloth {
  shape: Shape { width: 300, height: 220, channels: 3 },
  stretch: 2.5,
  shadow: 0.3,
  noise: 3,
}

test "follows a stretch to a quarter of a pixel, from the picture or from a smaller copy" {
  cloth = Cloth { ..stretched, shape: Shape { ..stretched.shape, width: 340 } }
  picture = cloth.picture()
  fit = follow(Pyramid.of(picture), Candidate {
    lattice: cloth.lattice,
    level: each(0, 1),
    score: 1.0,
  })

  expect worst_miss(fit, cloth, 60) < 0.25
}

test "goes around a label in the middle, and doesn't trust it" {
  var picture = stretched.picture()
  paint(edit picture, 110, 78, 100, 68, 250)
  fit = follow(Pyramid.of(picture), Candidate { lattice: stretched.lattice, level: 0, score: 1.0 })

  // The label touches 20 of the 48 inner cells.
  expect worst_miss(fit, stretched, 28) < 0.25
  expect fit.field.node_at(Vector.of(160, 96)).trust < 0.1
}
