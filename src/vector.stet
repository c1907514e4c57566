// Vectors in a plane.

pub data Vector { x: F64 = 0.0, y: F64 = 0.0 }

pub fn Vector.of(x: Int, y: Int) -> Vector { Vector { x: F64(x), y: F64(y) } }

pub fn Vector.plus(self, other: Vector) -> Vector { Vector { x: @x + other.x, y: @y + other.y } }

pub fn Vector.minus(self, other: Vector) -> Vector { Vector { x: @x - other.x, y: @y - other.y } }

pub fn Vector.times(self, factor: F64) -> Vector { Vector { x: @x * factor, y: @y * factor } }

pub fn Vector.dot(self, other: Vector) -> F64 { @x * other.x + @y * other.y }

pub fn Vector.cross(self, other: Vector) -> F64 { @x * other.y - @y * other.x }

pub fn Vector.length(self) -> F64 { @dot(self).sqrt() }

// Inverts the matrix that has these columns. Returns none if they're parallel.
pub fn inverse(first: Vector, second: Vector) -> (Vector, Vector)? {
  scale = 1.0 / first.cross(second)
  if not scale.is_finite() { return none }
  (
    Vector { x: second.y, y: -first.y }.times(scale),
    Vector { x: -second.x, y: first.x }.times(scale),
  )
}

expect inverse(Vector.of(2, 1), Vector.of(1, 1)) == (Vector.of(1, -1), Vector.of(-1, 2))
expect inverse(Vector.of(2, 1), Vector.of(4, 2)) is none
