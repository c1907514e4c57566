import ../cloth { Cloth, paint }

fn whole(picture: Picture) -> Cell {
  area = Area { left: 0, top: 0, right: picture.shape.width, bottom: picture.shape.height }
  Cell { area, center: Vector {}, pull: Pull {} }
}

fn averaged(picture: Picture, lattice: Lattice) -> Tile {
  var tile = Tile.new(picture, lattice)
  tile.average(picture, [whole(picture)], 1.0, 1e9)
  for rate in [F32(1.0), 2.5, 1.0] { tile.average(picture, [whole(picture)], rate, 400.0) }
  tile
}

// The largest difference between the tile and the cloth's true pattern.
fn largest_error(tile: Tile, cloth: Cloth) -> F64 {
  var largest = 0.0
  for at, sample in tile.picture(3).samples {
    across = cloth.lattice.across.times(F64(at / 3 % tile.width) / F64(tile.width))
    down = cloth.lattice.down.times(F64(at / 3 / tile.width) / F64(tile.height))
    largest = max(largest, (F64(sample) - cloth.color(across.plus(down), at % 3)).abs())
  }

  largest
}

test "a repeat of whole pixels is recovered exactly, without its flaw" {
  cloth = Cloth { lattice: Lattice { across: Vector.of(20, 0), down: Vector.of(0, 16) } }
  var picture = cloth.picture()
  paint(edit picture, 0, 30, 160, 2, 255)
  expect largest_error(averaged(picture, cloth.lattice), cloth) <= 0.75
}

test "averaging a tilted repeat takes out most of the noise" {
  cloth = Cloth { noise: 16 }
  tile = averaged(cloth.picture(), cloth.lattice)
  expect largest_error(tile, cloth) <= 12.0
  expect largest_error(tile.resampled(2.0), cloth) <= 12.0
}

test "a comparison says how to move and shade a cell" {
  cloth = Cloth {}
  tile = averaged(cloth.picture(), cloth.lattice)
  dim = Cloth { ..cloth, shadow: 0.4 }.picture()
  area = Area { left: 64, top: 40, right: 96, bottom: 72 }
  cell = Cell { area, center: Vector.of(80, 56), pull: Pull { offset: Vector { x: 0.3, y: -0.2 } } }
  comparison = tile.compare(dim, cell) else panic("the cell is large enough")
  move = comparison.stiffness.solve(comparison.force) else panic("the cell has texture")
  expect move.plus(cell.pull.offset).length() < 0.1
  expect (comparison.shade[0] - 0.8).abs() < 0.02
}
