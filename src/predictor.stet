// Predicts each sample of a band from those that have already been restored, and from the repeat.
//
// The encoder and the decoder run this same code on the same restored samples, so they make the
// same predictions. It only uses float operations that IEEE 754 defines exactly.
import arrays
import ./entropy { Odds }
import ./limit { Correction, Limit, corrected }
import ./picture { Shape }

// Six neighbors in the same channel, and the corrections to this pixel's last two channels.
const taps = 8

// Spare pixels at the ends of each row let a pixel at an edge be treated like any other.
const left_margin = 2
const right_margin = 1

const learning_rate = F32(0.008)

// This keeps a surprise in a very smooth area from throwing the weights off.
const least_energy = F32(32)

// The size of the nearby corrections picks the odds. These are the levels' lower bounds.
const activity_levels = [0, 1, 2, 3, 5, 7, 10, 14, 19, 26, 36, 50, 72, 108, 164, 255]

const level_of_activity: [u8; 256] =
  arrays.filled_by(activity => { u8(activity_levels.count(level => level <= activity) - 1) })

// What a prediction starts from. Its neighbors' differences from that are then weighed and added.
pub type Basis = neighbors | repeat

// What's been learned about one channel, on one basis.
type Learner { weights: [F32; taps], odds: [Odds; 16] }

fn Learner.new() -> Learner { Learner { weights: [0.0; taps], odds: [Odds.new(); 16] } }

pub type Predictor {
  shape: Shape,
  limit: Limit,
  stride: Size,
  is_top_row: Bool,
  learners: List<Learner>,
  // Each of these holds two finished rows and then the current one.
  expected: List<i16>,
  restored: List<i16>,
  step_sizes: List<i16>,
}

pub fn Predictor.new(shape: Shape, limit: Limit) -> Predictor {
  stride = (left_margin + shape.width + right_margin) * shape.channels
  Predictor {
    shape,
    limit,
    stride,
    is_top_row: true,
    learners: List.filled(Basis.all.size * shape.channels, Learner.new()),
    expected: List.filled(3 * stride, i16(0)),
    restored: List.filled(3 * stride, i16(0)),
    step_sizes: List.filled(3 * stride, i16(0)),
  }
}

fn Predictor.row_start(self) -> Int { 2 * @stride + left_margin * @shape.channels }

// Gives the samples that the repeat has for the current row.
pub simd fn Predictor.set_expected(edit self, samples: [u8]) {
  start = @row_start()
  edit row = @expected[start..start + samples.size]
  for at, sample in samples { row[at] = i16(sample) }
}

// Restores the pixels from `left` up to `right` in the current row as the repeat has them.
pub inline fn Predictor.keep_expected(edit self, left: Int, right: Int) {
  (from, to) = (@row_start() + left * @shape.channels, @row_start() + right * @shape.channels)
  @restored[from..to].copy_from(@expected[from..to])
  @step_sizes[from..to].fill(0)
}

// Records a sample of the current row that needs no correction.
pub inline fn Predictor.keep(edit self, sample: Int, value: u8) {
  at = @row_start() + sample
  @restored[at] = i16(value)
  @step_sizes[at] = 0
}

// Restores the pixels from `left` up to `right` in the current row. `correct` is given a sample's
// place in the row, its prediction and the odds to code it by, and returns its correction.
pub inline fn Predictor.restore<E>(
  edit self,
  basis: Basis,
  left: Int,
  right: Int,
  correct: fn(Int, u8, edit Odds) -> Correction fails E,
) {
  channels = @shape.channels
  start = @row_start()

  // How far back each neighbor is. The top row has none above it, so it uses the one on its left.
  (west, far_west) = (channels, 2 * channels)
  (north, far_north) = if @is_top_row { (west, west) } else { (@stride, 2 * @stride) }
  (north_west, north_east) = if @is_top_row { (west, west) } else { (north + west, north - west) }
  reach = [west, north, north_west, north_east, far_west, far_north]

  for x in left..right {
    var last_error = F32(0), earlier_error = F32(0), last_steps = 0
    for channel in 0..channels {
      sample = x * channels + channel
      at = start + sample
      center = match basis {
        :neighbors => (F32(@restored[at - west]) + F32(@restored[at - north])) * 0.5
        :repeat => F32(@expected[at])
      }

      var inputs = [F32(0); taps], activity = 3 * last_steps
      for k in 0..6 {
        origin = if basis is :repeat { F32(@expected[at - reach[k]]) } else { center }
        inputs[k] = F32(@restored[at - reach[k]]) - origin
        activity += Int(@step_sizes[at - reach[k]]) * if k < 2 { 2 } else { 1 }
      }

      (inputs[6], inputs[7]) = (last_error, earlier_error)
      edit learner = @learners[Int(basis) * channels + channel]
      predicted = u8((center + 0.5 + dot(learner.weights, inputs)).to_int_clamped(0, 255))
      level = level_of_activity[min(activity, 255)]
      steps = correct(sample, predicted, edit learner.odds[level])
      value = corrected(predicted, steps, @limit)
      error = F32(Int(value) - Int(predicted))
      if steps != 0 { learner.adjust(inputs, error) }
      @restored[at] = i16(value)
      @step_sizes[at] = i16(steps.abs())
      (last_error, earlier_error, last_steps) = (error, last_error, steps.abs())
    }
  }
}

inline fn dot(a: [F32; taps], b: [F32; taps]) -> F32 {
  var products = [F32(0); taps]
  for k in 0..taps { products[k] = a[k] * b[k] }
  ((products[0] + products[4]) + (products[2] + products[6]))
    + ((products[1] + products[5]) + (products[3] + products[7]))
}

// One step of normalized least mean squares.
inline fn Learner.adjust(edit self, inputs: [F32; taps], error: F32) {
  step = learning_rate * error / (least_energy + dot(inputs, inputs))
  for k in 0..taps { @weights[k] += step * inputs[k] }
}

// Copies out the current row.
pub fn Predictor.copy_row(self, edit out: [u8]) {
  row = @restored[@row_start()..@row_start() + out.size]
  for at in 0..out.size { out[at] = u8(row[at]) }
}

pub fn Predictor.next_row(edit self) {
  scroll(edit @expected, @shape.channels, @is_top_row)
  scroll(edit @restored, @shape.channels, @is_top_row)
  scroll(edit @step_sizes, @shape.channels, @is_top_row)
  @is_top_row = false
}

// Fills the current row's margins from its end pixels, and moves the rows up. The new current row
// starts as a copy of the last, so its left margin repeats the pixel above its first.
fn scroll(edit rows: [i16], channels: Int, is_top_row: Bool) {
  stride = rows.size / 3
  first = 2 * stride + left_margin * channels
  for pixel in 1..=left_margin { rows.copy_items(first, first - pixel * channels, channels) }
  rows.copy_items(rows.size - 2 * channels, rows.size - channels, channels)
  rows.copy_items(if is_top_row { 2 * stride } else { stride }, 0, stride)
  rows.copy_items(2 * stride, stride, stride)
}
