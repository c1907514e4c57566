// A two-dimensional fast Fourier transform, for correlations.
//
// It transforms all of the columns at once, so that each butterfly is a vector loop over two rows.
// A spectrum is left transposed and in bit-reversed order, which is just how `backward` takes it.
import math { tau }

pub data Plane { width: Size, height: Size, real: List<F32>, imaginary: List<F32> }

pub fn Plane.new(width: Size, height: Size) -> Plane {
  require width.is_power_of_two(), height.is_power_of_two()

  zeros = List.filled(width * height, F32(0))
  Plane { width, height, real: zeros, imaginary: zeros }
}

pub fn Plane.forward(edit self) {
  for stage in reverse 0..@height.trailing_zeros() { @butterflies(1 << stage, :forward) }
  @transpose()
  for stage in reverse 0..@height.trailing_zeros() { @butterflies(1 << stage, :forward) }
}

// Undoes `forward`, except that each value is multiplied by the plane's area.
pub fn Plane.backward(edit self) {
  for stage in 0..@height.trailing_zeros() { @butterflies(1 << stage, :backward) }
  @transpose()
  for stage in 0..@height.trailing_zeros() { @butterflies(1 << stage, :backward) }
}

type Direction = forward | backward

// Combines each row with the one that's `span` rows away.
fn Plane.butterflies(edit self, span: Int, direction: Direction) {
  width = @width
  for first in 0..@height {
    if first & span != 0 { continue }
    angle = tau * F64(first % span) / F64(2 * span)
    (a, b) = (first * width, (first + span) * width)
    butterfly(
      direction,
      F32(angle.cos()),
      F32(angle.sin()),
      edit @real[a..b + width],
      edit @imaginary[a..b + width],
      width,
    )
  }
}

// The two rows are the first and last `width` values of each slice.
simd fn butterfly(
  direction: Direction,
  cos: F32,
  sin: F32,
  edit real: [F32],
  edit imaginary: [F32],
  width: Size,
) {
  require real.size >= 2 * width, imaginary.size == real.size

  far = real.size - width
  match direction {
    :forward => for x in 0..width {
      (re, im) = (real[x] - real[far + x], imaginary[x] - imaginary[far + x])
      real[x] += real[far + x]
      imaginary[x] += imaginary[far + x]
      (real[far + x], imaginary[far + x]) = (re * cos + im * sin, im * cos - re * sin)
    }
    :backward => for x in 0..width {
      re = real[far + x] * cos - imaginary[far + x] * sin
      im = imaginary[far + x] * cos + real[far + x] * sin
      (real[far + x], imaginary[far + x]) = (real[x] - re, imaginary[x] - im)
      real[x] += re
      imaginary[x] += im
    }
  }
}

fn Plane.transpose(edit self) {
  @real = transposed(@real, @width, @height)
  @imaginary = transposed(@imaginary, @width, @height)
  (@width, @height) = (@height, @width)
}

// It goes eight rows at a time, so that each cache line is used while it's loaded.
fn transposed(values: [F32], width: Int, height: Int) -> List<F32> {
  var out = List.filled(values.size, F32(0))
  for top in 0..height by 8 {
    for x in 0..width {
      for y in top..min(top + 8, height) { out[x * height + y] = values[y * width + x] }
    }
  }

  out
}

test "going forward and back multiplies by the area" (samples: [u8; 32]) {
  var plane = Plane.new(8, 4)
  plane.real = samples.map(sample => F32(sample))
  plane.forward()
  plane.backward()
  for at, sample in samples { expect (plane.real[at] / 32.0 - F32(sample)).abs() < 0.001 }
}
