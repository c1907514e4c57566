import random
import ../picture { Channels, Shape }

type SmallSide = Int where 4 <= it <= 12

fn plain_score(picture: Picture, shift_x: Int, shift_y: Int) -> F64 {
  Shape { width, height, channels } = picture.shape
  var product = 0.0, first_energy = 1.0, second_energy = 1.0
  for channel in 0..channels {
    values = detail(picture, Window { left: 0, top: 0, width, height }, channel)
    for at, value in values {
      (x, y) = (at % width + shift_x, at / width + shift_y)
      if not (0 <= x < width and 0 <= y < height) { continue }
      (first, second) = (F64(value), F64(values[y * width + x]))
      product += first * second
      first_energy += first * first
      second_energy += second * second
    }
  }

  product / (first_energy * second_energy).sqrt()
}

test "scores match a plain version" (
  width: SmallSide,
  height: SmallSide,
  channels: Channels,
  seed: u32,
) {
  var rng = random.new(seed)
  shape = Shape { width, height, channels }
  picture = Picture { shape, samples: rng.bytes(shape.sample_count()) }
  correlation = Correlation.of(picture)
  for _ in 0..8 {
    x = rng.between(-correlation.x_reach, correlation.x_reach)
    y = rng.between(-correlation.y_reach, correlation.y_reach)
    expect (correlation.score(x, y) - plain_score(picture, x, y)).abs() < 0.001
  }
}

test "a blank picture matches nowhere" {
  shape = Shape { width: 9, height: 9, channels: 1 }
  expect Correlation.of(Picture { shape, samples: List.filled(81, u8(200)) }).score(2, 3) == 0.0
}

test "the window avoids a blank middle" {
  shape = Shape { width: 2400, height: 8, channels: 1 }
  samples =
    List.filled_by(shape.sample_count(), at => if at % 2400 > 1700 { u8(at % 7 * 30) } else { 0 })
  expect busiest_window(Picture { shape, samples }).left > 1400
}
