import math { tau }
import ./repeat { Step, place_bits }
import ./search/lattice { Lattice }

// The skews, in whole tenths of a degree, of a tile with lines of some boldness along each side.
fn skews_of(lattice: Lattice, along_across: F64, along_down: F64) -> (Int?, Int?) {
  shape = Shape { width: 16, height: 16, channels: 1 }
  samples = List.filled_by(256, at => {
    (s, t) = (tau * F64(at % 16) / 16.0, tau * F64(at / 16) / 16.0)
    value = 128.0 + along_down * s.sin() + along_across * t.sin() + 20.0 * (4.0 * (s + t)).sin()
    u8(value.to_int_clamped(0, 255))
  })

  skews_in(Picture { shape, samples }, lattice)
}

fn skews_in(tile: Picture, lattice: Lattice) -> (Int?, Int?) {
  pixel = lattice.times(1.0 / F64(tile.shape.width))
  layout = Layout { right: step(pixel, Vector.of(1, 0)), down: step(pixel, Vector.of(0, 1)) }
  (level, upright) = skews(tile, layout, Vector.of(1, 1))
  ((1800.0 * level / pi).round().to_int(), (1800.0 * upright / pi).round().to_int())
}

fn step(lattice: Lattice, move: Vector) -> Step {
  Vector { x, y } = lattice.repeats_in(move).times(F64(1 << place_bits))
  Step {
    across: i32(x.to_int_clamped(-99_999, 999_999)),
    down: i32(y.to_int_clamped(-99_999, 999_999)),
  }
}

// Its sides are turned clockwise by these many degrees.
fn turned(across: F64, down: F64) -> Lattice {
  (a, d) = (across.to_radians(), down.to_radians())
  Lattice {
    across: Vector { x: a.cos(), y: a.sin() }.times(50.0),
    down: Vector { x: -d.sin(), y: d.cos() }.times(50.0),
  }
}

test "stripes are straightened by the stripes, and not by the repeat across them" {
  expect skews_of(turned(4.5, -1.0), 0.0, 60.0) == (some(-10), some(-10))
  expect skews_of(turned(1.0, -4.5), 60.0, 0.0) == (some(10), some(10))
}

test "a check that was pulled out of square is straightened both ways" {
  expect skews_of(turned(8.0, 6.5), 30.0, 60.0) == (some(80), some(65))
}

test "a check on the bias, and a tilted pattern with no lines, are left as they are" {
  expect skews_of(turned(30.0, 30.0), 40.0, 40.0) == (some(0), some(0))
  expect skews_of(turned(8.0, 8.0), 0.0, 0.0) == (some(0), some(0))
}

// The skews of a print with an upright oval in each repeat, which lies turned by some degrees.
fn skews_of_ovals(design: Lattice, radii: Vector, degrees: F64) -> (Int?, Int?) {
  samples = List.filled_by(64 * 64, at => {
    (s, t) = (F64(at % 64 - 32) / 64.0, F64(at / 64 - 32) / 64.0)
    Vector { x, y } = design.across.times(s).plus(design.down.times(t))
    if (x / radii.x).hypot(y / radii.y) < 1.0 { u8(200) } else { 60 }
  })

  lattice = Lattice { across: rotated(design.across, degrees), down: rotated(design.down, degrees) }
  skews_in(Picture { shape: Shape { width: 64, height: 64, channels: 1 }, samples }, lattice)
}

fn rotated(move: Vector, degrees: F64) -> Vector {
  (cos, sin) = (degrees.to_radians().cos(), degrees.to_radians().sin())
  Vector { x: cos * move.x - sin * move.y, y: sin * move.x + cos * move.y }
}

test "a half-drop print that lies straight isn't turned" {
  half_drop = Lattice { across: Vector.of(90, 12), down: Vector.of(0, 24) }
  expect skews_of_ovals(half_drop, Vector.of(25, 4), 0.0) == (some(0), some(0))
}

test "a print with any drop is turned by just as much as it lay askew" {
  (parts, lean, degrees) = (each(2, 3, 4), each(-18.0, -9.0, -4.0, 5.0, 7.0, 15.0), each(-8, 0, 3))
  drop = 90.0 * lean.to_radians().tan()
  spacing = F64(parts) * drop.abs()
  radii = Vector { x: each(6.0, 30.0), y: each(0.1, 0.4) * spacing }
  (along_drop, along_columns) = if each(true, false) {
    design = Lattice { across: Vector { x: 90.0, y: drop }, down: Vector { y: spacing } }
    skews_of_ovals(design, radii, F64(degrees))
  } else {
    design = Lattice { across: Vector { x: spacing }, down: Vector { x: drop, y: 90.0 } }
    (level, upright) = skews_of_ovals(design, Vector { x: radii.y, y: radii.x }, F64(degrees))
    (upright, level)
  }

  // A row of motifs that's within about 3 degrees of square passes for a thread that was pulled.
  has_near_row = lean.abs() / F64(parts - 1) < 3.5
  expect along_columns == 10 * degrees
  expect along_drop is some(tenths)
    and (tenths - 10 * degrees).abs() <= if has_near_row { 35 } else { 0 }
}
