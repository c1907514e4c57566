// Cloth from a design program repeats on whole pixels, with no stretch or shading. A fit that
// follows it is only nearly right, but one that's held to the pixels is exact and needs no patches.
import ../picture { Picture }
import ../vector { Vector }
import ./field { Field }
import ./lattice { Lattice }
import ./tile { Tile }
import ./tracking { Fit, averaged_repeats }

// How far from a whole pixel a repeat may seem to be.
const tolerance = 0.06

// Returns an upright tile with no warp or shading, if the repeat is a whole number of pixels.
pub fn exact_fit(picture: Picture, measured: Lattice) -> Fit? {
  lattice = try upright(measured)
  if 2.0 * lattice.area() > F64(picture.shape.width * picture.shape.height) { return none }
  var fit = Fit {
    tile: Tile.new(picture, lattice),
    field: Field.new(picture.shape),
    usual_error: 0.0,
  }

  // Each round gives flaws less weight, until the tile has only what most of the repeats agree on.
  for usual_error in [1e9, 100.0, 4.0, 0.0] {
    fit.usual_error = usual_error
    fit.average(picture, averaged_repeats, 1.0)
  }

  fit
}

// The smallest upright rectangle that a lattice of whole pixels repeats in.
fn upright(lattice: Lattice) -> Lattice? {
  (a, b) = (try whole(lattice.across.x), try whole(lattice.across.y))
  (c, d) = (try whole(lattice.down.x), try whole(lattice.down.y))
  area = (a * d - b * c).abs()
  if area == 0 { return none }
  Lattice { across: Vector.of(area / b.gcd(d), 0), down: Vector.of(0, area / a.gcd(c)) }
}

fn whole(pixels: F64) -> Int? {
  if (pixels - pixels.round()).abs() <= tolerance {
    pixels.round().to_int(-(1 << 24), 1 << 24)
  } else {
    none
  }
}

expect upright(Lattice { across: Vector { x: 24.01, y: 0.0 }, down: Vector.of(-12, 16) })
  == Lattice { across: Vector.of(24, 0), down: Vector.of(0, 32) }

expect upright(Lattice { across: Vector { x: 24.3, y: 0.0 }, down: Vector.of(0, 16) }) is none
