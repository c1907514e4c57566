// Vectors in a plane.

pub data Vector { x: F64 = 0.0, y: F64 = 0.0 }

pub fn Vector.of(x: Int, y: Int) -> Vector { Vector { x: F64(x), y: F64(y) } }

pub fn Vector.plus(self, other: Vector) -> Vector { Vector { x: @x + other.x, y: @y + other.y } }

pub fn Vector.minus(self, other: Vector) -> Vector { Vector { x: @x - other.x, y: @y - other.y } }

pub fn Vector.times(self, factor: F64) -> Vector { Vector { x: @x * factor, y: @y * factor } }

pub fn Vector.dot(self, other: Vector) -> F64 { @x * other.x + @y * other.y }

pub fn Vector.cross(self, other: Vector) -> F64 { @x * other.y - @y * other.x }

pub fn Vector.length(self) -> F64 { @dot(self).sqrt() }

// Shortens it if it's longer than `length`.
pub fn Vector.at_most(self, length: F64) -> Vector {
  if @length() > length { @times(length / @length()) } else { self }
}

// A symmetric matrix, such as how sharply a bowl curves in each direction.
pub data Symmetric { xx: F64 = 0.0, xy: F64 = 0.0, yy: F64 = 0.0 }

pub fn Symmetric.even(value: F64) -> Symmetric { Symmetric { xx: value, yy: value } }

pub fn Symmetric.plus(self, other: Symmetric) -> Symmetric {
  Symmetric { xx: @xx + other.xx, xy: @xy + other.xy, yy: @yy + other.yy }
}

pub fn Symmetric.times(self, factor: F64) -> Symmetric {
  Symmetric { xx: @xx * factor, xy: @xy * factor, yy: @yy * factor }
}

pub fn Symmetric.apply(self, v: Vector) -> Vector {
  Vector { x: @xx * v.x + @xy * v.y, y: @xy * v.x + @yy * v.y }
}

// Returns the vector that this matrix takes to `target`, or none unless it's positive definite.
pub fn Symmetric.solve(self, target: Vector) -> Vector? {
  determinant = @xx * @yy - @xy * @xy
  if not (@xx > 0.0 and determinant > 0.0) { return none }
  Vector { x: @yy * target.x - @xy * target.y, y: @xx * target.y - @xy * target.x }.times(
    1.0 / determinant
  )
}

// Inverts the matrix that has these columns. Returns none if they're parallel.
pub fn inverse(first: Vector, second: Vector) -> (Vector, Vector)? {
  scale = 1.0 / first.cross(second)
  if not scale.is_finite() { return none }
  (
    Vector { x: second.y, y: -first.y }.times(scale),
    Vector { x: -second.x, y: first.x }.times(scale),
  )
}

expect inverse(Vector.of(2, 1), Vector.of(1, 1)) == (Vector.of(1, -1), Vector.of(-1, 2))
expect inverse(Vector.of(2, 1), Vector.of(4, 2)) is none
expect Symmetric { xx: 2.0, xy: 1.0, yy: 1.0 }.solve(Vector.of(4, 3)) == Vector.of(1, 2)
expect Symmetric { xx: 1.0, xy: 2.0, yy: 1.0 }.solve(Vector.of(4, 3)) is none
