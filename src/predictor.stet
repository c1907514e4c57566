// Predicts each sample of a band from those that have already been restored, and from the repeat.
//
// It works on a run of 16 pixels in one channel at a time. All but the two neighbors on the left
// are known before the run starts, so most of the predicting and all of the learning is vector
// code.
//
// The encoder and the decoder run this same code on the same restored samples, so they make the
// same predictions. It only uses float operations that IEEE 754 defines exactly.
import crc
import ./entropy { Odds }
import ./limit { Correction, Limit, corrected }
import ./picture { Shape }

pub const run_length = 16

type Run = [F32; run_length]

// Six neighbors in the same channel, and the corrections to the same pixel's last two channels. The
// first two are the neighbors on the left.
const neighbors = 6
const taps = 8

// Spare samples at the ends of each row let a pixel at an edge be treated like any other.
const left_margin = 2
const right_margin = 1

const learning_rate = F32(0.128)

// This keeps a surprise in a very smooth run from throwing the weights off.
const least_energy = F32(512)

// The size of the nearby corrections picks the odds. These are the levels' lower bounds.
const activity_levels = [0, 1, 2, 3, 5, 7, 10, 14, 19, 26, 36, 50, 72, 108, 164, 255]

const level_of_activity: List<u8> =
  List.filled_by(256, activity => u8(activity_levels.count(level => level <= activity) - 1))

// What a prediction starts from: the sample above, or the repeat's. The neighbors' differences from
// the same thing are then weighed and added.
pub table Basis | first_weight: F32 {
  neighbors     | 0.5
  repeat        | 0.0
}

// What's been learned about one channel, on one basis.
type Learner { weights: [F32; taps], odds: [Odds; 16] }

fn Learner.new(basis: Basis) -> Learner {
  var learner = Learner { weights: [0.0; taps], odds: [Odds.new(); 16] }
  learner.weights[0] = basis.first_weight
  learner
}

// The top row has nothing above it, so it's predicted from the left alone.
const top_row_weights: [F32; taps] = [1.0, 0.0, 0.0, 0.0, 0.0, 0.0, 0.0, 0.0]

pub type Predictor {
  shape: Shape,
  limit: Limit,
  stride: Size,
  is_top_row: Bool,
  pub readonly checksum: u32 = 0,  // This covers the restored samples of the finished rows.
  learners: List<Learner>,
  // For each channel in turn, each of these holds two finished rows and then the current one.
  expected: List<u8>,
  restored: List<u8>,
  step_sizes: List<u8>,
}

pub fn Predictor.new(shape: Shape, limit: Limit) -> Predictor {
  stride = left_margin + shape.width.round_up(run_length) + right_margin
  rows = List.filled(3 * stride * shape.channels, u8(0))
  Predictor {
    shape,
    limit,
    stride,
    is_top_row: true,
    learners: Basis.all.flat_map(basis => List.filled(shape.channels, Learner.new(basis))),
    expected: rows,
    restored: rows,
    step_sizes: rows,
  }
}

// Where a channel's current row begins.
fn Predictor.row_start(self, channel: Int) -> Int { (3 * channel + 2) * @stride + left_margin }

// Gives the samples that the repeat has for the current row.
pub fn Predictor.set_expected(edit self, samples: [u8]) {
  Shape { width, channels, .. } = @shape
  for channel in 0..channels {
    start = @row_start(channel)
    edit row = @expected[start..start + width]
    for x in 0..width { row[x] = samples[x * channels + channel] }
  }
}

// Copies out the current row.
pub fn Predictor.copy_row(self, edit out: [u8]) {
  Shape { width, channels, .. } = @shape
  for channel in 0..channels {
    start = @row_start(channel)
    for x, value in @restored[start..start + width] { out[x * channels + channel] = value }
  }
}

// Restores the run that starts at `left` as the repeat has it.
pub inline fn Predictor.keep_expected(edit self, left: Int) {
  for channel in 0..@shape.channels {
    at = @row_start(channel) + left
    @restored[at..at + run_length].copy_from(@expected[at..at + run_length])
    @step_sizes[at..at + run_length].fill(0)
  }
}

// Restores the run that starts at `left` in one color.
pub inline fn Predictor.fill(edit self, left: Int, color: [u8; 4]) {
  for channel in 0..@shape.channels {
    at = @row_start(channel) + left
    @restored[at..at + run_length].fill(color[channel])
    @step_sizes[at..at + run_length].fill(0)
  }
}

inline fn run_at(samples: [u8], at: Int) -> Run {
  bytes = samples[at..at + run_length]
  var run = [F32(0); run_length]
  for k in 0..run_length { run[k] = F32(bytes[k]) }
  run
}

// Restores the run that starts at `left`. `correct` is given a sample's place in the row, its
// prediction and the odds to code it by, and returns its correction.
pub inline fn Predictor.restore<E>(
  edit self,
  basis: Basis,
  left: Int,
  correct: fn(Int, u8, edit Odds) -> Correction fails E,
) {
  (channels, limit, stride) = (@shape.channels, @limit, @stride)
  count = min(run_length, @shape.width - left)
  reach = [1, 2, stride, stride + 1, stride - 1, 2 * stride]
  has_fixed_weights = @is_top_row and basis is :neighbors
  var inputs = [[F32(0); run_length]; taps], steps_before = [u8(0); run_length]
  for channel in 0..channels {
    at = @row_start(channel) + left
    edit learner = @learners[Int(basis) * channels + channel]
    weights = if has_fixed_weights { top_row_weights } else { learner.weights }

    // The neighbors on the left aren't restored yet, so for now they count as 0.
    center = if basis is :repeat { run_at(@expected, at) } else { run_at(@restored, at - stride) }
    for tap in 0..neighbors {
      origin = if basis is :repeat { run_at(@expected, at - reach[tap]) } else { center }
      known = if tap < 2 { [F32(0); run_length] } else { run_at(@restored, at - reach[tap]) }
      for k in 0..run_length { inputs[tap][k] = known[k] - origin[k] }
    }

    var partial = [F32(0); run_length]
    for k in 0..run_length { partial[k] = center[k] + 0.5 }
    for tap in 0..taps {
      for k in 0..run_length { partial[k] += weights[tap] * inputs[tap][k] }
    }

    activity = activity_above(@step_sizes, at, stride, steps_before)
    var errors = [F32(0); run_length]
    edit values = @restored[at - 2..at + run_length]
    edit sizes = @step_sizes[at - 2..at + run_length]
    var west = F32(values[1]), far_west = F32(values[0])
    for k in 0..count {
      predicted =
        u8((partial[k] + weights[1] * far_west + weights[0] * west).to_int_clamped(0, 255))
      level = level_of_activity[min(Int(activity[k]) + 2 * Int(sizes[k + 1]) + Int(sizes[k]), 255)]
      steps = correct((left + k) * channels + channel, predicted, edit learner.odds[level])
      value = corrected(predicted, steps, limit)
      (values[k + 2], sizes[k + 2]) = (value, u8(steps.abs()))
      errors[k] = F32(Int(value) - Int(predicted))
      (west, far_west) = (F32(value), west)
    }

    for tap in 0..2 {
      known = run_at(values, 1 - tap)
      for k in 0..run_length { inputs[tap][k] += known[k] }
    }

    if not has_fixed_weights { learn(edit learner.weights, inputs, errors) }
    steps_before[..].copy_from(sizes[2..])
    (inputs[neighbors], inputs[neighbors + 1]) = (errors, inputs[neighbors])
  }
}

// Weighs the corrections above each sample of a run, and the one in the channel before.
inline fn activity_above(
  sizes: [u8],
  at: Int,
  stride: Int,
  before: [u8; run_length],
) -> [u16; run_length] {
  above = sizes[at - stride - 1..at - stride + run_length + 1]
  far_above = sizes[at - 2 * stride..at - 2 * stride + run_length]
  var activity = [u16(0); run_length]
  for k in 0..run_length {
    activity[k] = u16(above[k])
      + 2 * u16(above[k + 1])
      + u16(above[k + 2])
      + u16(far_above[k])
      + 3 * u16(before[k])
  }

  activity
}

// One step of normalized least mean squares, for a whole run.
inline fn learn(edit weights: [F32; taps], inputs: [Run; taps], errors: Run) {
  var energy = [F32(0); run_length], gradient = [F32(0); taps]
  for tap in 0..taps {
    var products = [F32(0); run_length]
    for k in 0..run_length {
      energy[k] += inputs[tap][k] * inputs[tap][k]
      products[k] = inputs[tap][k] * errors[k]
    }

    gradient[tap] = total(products)
  }

  rate = learning_rate / (least_energy + total(energy))
  for tap in 0..taps { weights[tap] += rate * gradient[tap] }
}

inline fn total(run: Run) -> F32 {
  var eight = [F32(0); 8], four = [F32(0); 4]
  for k in 0..8 { eight[k] = run[k] + run[k + 8] }
  for k in 0..4 { four[k] = eight[k] + eight[k + 4] }
  (four[0] + four[2]) + (four[1] + four[3])
}

pub fn Predictor.next_row(edit self) {
  for channel in 0..@shape.channels {
    start = @row_start(channel)
    @checksum = crc.crc32(@checksum, @restored[start..start + @shape.width])
    (from, to) = (3 * channel * @stride, 3 * (channel + 1) * @stride)
    scroll(edit @expected[from..to], @shape.width, @is_top_row)
    scroll(edit @restored[from..to], @shape.width, @is_top_row)
    scroll(edit @step_sizes[from..to], @shape.width, @is_top_row)
  }

  @is_top_row = false
}

// Fills the current row's margins from its end pixels, and moves the rows up. The new current row
// starts as a copy of the last, so its left margin repeats the pixel above its first.
fn scroll(edit rows: [u8], width: Int, is_top_row: Bool) {
  stride = rows.size / 3
  first = 2 * stride + left_margin
  (leftmost, rightmost) = (rows[first], rows[first + width - 1])
  rows[2 * stride..first].fill(leftmost)
  rows[first + width..].fill(rightmost)
  rows.copy_items(if is_top_row { 2 * stride } else { stride }, 0, stride)
  rows.copy_items(2 * stride, stride, stride)
}
