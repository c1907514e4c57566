// Made-up cloth for the tests, whose true repeat is known.
import math { tau }
import random
import ./picture { Picture, Shape }
import ./search/lattice { Lattice }
import ./vector { Vector }

pub data Cloth {
  shape: Shape = Shape { width: 160, height: 128, channels: 3 },
  lattice: Lattice = Lattice {
    across: Vector { x: 21.3, y: 1.2 },
    down: Vector { x: -0.9, y: 17.6 },
  },
  stretch: F64 = 0.0,  // The furthest that the cloth is pulled out of place, in pixels.
  shadow: F64 = 0.0,   // How much darker the right edge is than the left.
  noise: Int = 0,
}

// The pattern has no symmetry, so nothing smaller than the lattice repeats.
pub fn Cloth.color(self, place: Vector, channel: Int) -> F64 {
  repeats = @lattice.repeats_in(place)
  (s, t, hue) = (tau * repeats.x, tau * repeats.y, F64(channel))
  120.0
    + 35.0 * (s + hue).sin()
    + 30.0 * (t - 2.0 * hue).cos()
    + 25.0 * (3.0 * s + 2.0 * t).sin()
    + 15.0 * (2.0 * s - 3.0 * t + hue).cos()
}

pub fn Cloth.pull(self, x: Int, y: Int) -> Vector {
  Vector { x: (F64(x + 2 * y) / 150.0).sin(), y: (F64(2 * x - y) / 170.0).cos() }.times(@stretch)
}

pub fn Cloth.picture(self) -> Picture {
  var rng = random.new(7), samples = List<u8>()
  for y in 0..@shape.height {
    for x in 0..@shape.width {
      place = Vector.of(x, y).plus(@pull(x, y))
      light = 1.0 - @shadow * F64(x) / F64(@shape.width)
      for channel in 0..@shape.channels {
        value = light * @color(place, channel) + F64(rng.between(-@noise, @noise))
        samples.push(u8((value + 0.5001).to_int_clamped(0, 255)))
      }
    }
  }

  Picture { shape: @shape, samples }
}

pub fn noise(shape: Shape, seed: u32) -> Picture {
  var rng = random.new(seed)
  Picture { shape, samples: rng.bytes(shape.sample_count()) }
}

// Paints a rectangle in one gray, as a stray thread or a label would.
pub fn paint(edit picture: Picture, left: Int, top: Int, width: Int, height: Int, gray: u8) {
  channels = picture.shape.channels
  for y in top..top + height {
    start = y * picture.shape.row_size() + left * channels
    picture.samples[start..start + width * channels].fill(gray)
  }
}

pub fn is_near(found: Lattice, expected: Lattice, pixels: F64) -> Bool {
  found.across.minus(expected.across).length() <= pixels
    and found.down.minus(expected.down).length() <= pixels
}
