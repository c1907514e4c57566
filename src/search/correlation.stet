// How well a picture matches itself when it's shifted.
import ../picture { Picture }
import ./fft { Plane }

// With shifts of up to 60% of this, the transform has sides of 1024.
const max_window = 640

// Anything broader than this is taken out, which removes shading and sharpens the peaks. Broad
// patterns are found in smaller copies of the picture.
const detail_radius = 8

// A score is 1 for a perfect match and about 0 for none. Opposite shifts score the same, so only
// those with a y of 0 or more are stored.
pub type Correlation { pub readonly x_reach: Int, pub readonly y_reach: Int, scores: List<F32> }

pub fn Correlation.has(self, x: Int, y: Int) -> Bool { x.abs() <= @x_reach and y.abs() <= @y_reach }

pub fn Correlation.score(self, x: Int, y: Int) -> F64 {
  require @has(x, y)

  @scores[y.abs() * (2 * @x_reach + 1) + @x_reach + if y < 0 { -x } else { x }]
}

// Scores each shift by two pictures of one size, which count equally.
pub fn Correlation.averaged(self, other: Correlation) -> Correlation {
  require @x_reach == other.x_reach, @y_reach == other.y_reach

  scores = List.filled_by(@scores.size, at => 0.5 * (@scores[at] + other.scores[at]))
  Correlation { x_reach: @x_reach, y_reach: @y_reach, scores }
}

data Window { left: Int, top: Int, width: Int, height: Int }

// Detail of under `unseen` levels counts as matching at any shift.
pub fn Correlation.of(picture: Picture, unseen: F64 = 0.0) -> Correlation {
  window = busiest_window(picture)
  Window { width, height, .. } = window
  (x_reach, y_reach) = (width * 3 / 5, height * 3 / 5)
  channels = List.filled_by(picture.shape.channels, channel => detail(picture, window, channel))
  products =
    shifted_products(channels, width, power_of_two(width + x_reach), power_of_two(height + y_reach))

  // Each sum of products is divided by the energy in the two parts that overlap.
  energy =
    Totals.of(List.filled_by(width * height, at => channels.sum(c => F64(c[at] * c[at]))), width)
  var scores = List<F32>()
  for y in 0..=y_reach {
    for x in -x_reach..=x_reach {
      upper = energy.inside(max(-x, 0), 0, width - max(x, 0), height - y)
      lower = energy.inside(max(x, 0), y, width - max(-x, 0), height)
      product = F64(products.real[y * products.width + x.floor_mod(products.width)])
      even = unseen * unseen * F64((width - x.abs()) * (height - y))
      scores.push(F32((product + even) / ((upper + even + 1.0) * (lower + even + 1.0)).sqrt()))
    }
  }

  Correlation { x_reach, y_reach, scores }
}

fn power_of_two(least: Int) -> Size { 1 << u64(least - 1).bit_width() }

// Picks a window with plenty of texture, since the middle of a scan may be a label or bare glass.
fn busiest_window(picture: Picture) -> Window {
  shape = picture.shape
  (width, height) = (min(shape.width, max_window), min(shape.height, max_window))
  var best = Window { left: 0, top: 0, width, height }, best_texture = -1
  for down in [3, 1, 5] {
    for across in [3, 1, 5] {
      (left, top) = ((shape.width - width) * across / 6, (shape.height - height) * down / 6)
      var texture = 0
      for y in top..top + height - 2 by 7 {
        for x in left..left + width - 2 by 7 {
          at = (y * shape.width + x) * shape.channels
          other = at + 2 * shape.row_size() + shape.channels
          texture += min((Int(picture.samples[at]) - Int(picture.samples[other])).abs(), 12)
        }
      }

      if texture * 10 > best_texture * 11 {
        (best, best_texture) = (Window { left, top, width, height }, texture)
      }
    }
  }

  best
}

// Returns how much each of a channel's samples differs from the mean of those around it.
fn detail(picture: Picture, window: Window, channel: Int) -> List<F32> {
  Window { left, top, width, height } = window
  var values = List<F64>()
  for y in top..top + height {
    row = picture.rows(y, y + 1)
    for x in left..left + width { values.push(F64(row[x * picture.shape.channels + channel])) }
  }

  totals = Totals.of(values, width)
  var out = List<F32>()
  for y in 0..height {
    (y0, y1) = (max(y - detail_radius, 0), min(y + detail_radius + 1, height))
    for x in 0..width {
      (x0, x1) = (max(x - detail_radius, 0), min(x + detail_radius + 1, width))
      mean = totals.inside(x0, y0, x1, y1) / F64((x1 - x0) * (y1 - y0))
      out.push(F32(values[y * width + x] - mean))
    }
  }

  out
}

// For every shift, adds up each sample times its shifted partner, over all of the channels. That's
// the transform of their power. One transform serves two channels, as its real and imaginary parts.
fn shifted_products(
  channels: [List<F32>],
  width: Int,
  plane_width: Size,
  plane_height: Size,
) -> Plane {
  var power = Plane.new(plane_height, plane_width)
  scale = 1.0 / F32(plane_width * plane_height)
  for pair in channels.chunks(2) {
    var plane = Plane.new(plane_width, plane_height)
    for y in 0..pair[0].size / width {
      (from, to) = (y * width, y * plane_width)
      plane.real[to..to + width].copy_from(pair[0][from..from + width])
      if pair.size == 2 {
        plane.imaginary[to..to + width].copy_from(pair[1][from..from + width])
      }
    }

    plane.forward()
    for at, edit total in power.real {
      total += scale * (plane.real[at] * plane.real[at] + plane.imaginary[at] * plane.imaginary[at])
    }
  }

  power.backward()
  power
}

// A summed-area table, which gives the total of any rectangle in four lookups.
type Totals { stride: Int, sums: List<F64> }

fn Totals.of(values: [F64], width: Int) -> Totals {
  stride = width + 1
  var sums = List.filled(stride, 0.0)
  for row in values.chunks(width) {
    var row_total = 0.0
    sums.push(0.0)
    for value in row {
      row_total += value
      sums.push(sums[sums.size - stride] + row_total)
    }
  }

  Totals { stride, sums }
}

fn Totals.inside(self, left: Int, top: Int, right: Int, bottom: Int) -> F64 {
  (@sums[bottom * @stride + right] - @sums[bottom * @stride + left])
    - (@sums[top * @stride + right] - @sums[top * @stride + left])
}
