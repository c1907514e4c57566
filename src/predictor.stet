// Predicts each sample of a band from those that have already been restored, and from the repeat.
//
// It works on a run of 16 pixels in one channel at a time. All but the two neighbors on the left
// are known before the run starts, so most of the predicting and all of the learning is vector
// code.
//
// The encoder and the decoder run this same code on the same restored samples, so they make the
// same predictions. It only uses float operations that IEEE 754 defines exactly.
import ./limit { Correction, Limit, corrected }
import ./picture { Channels, Side, sample_at }

pub const run_length = 16

type Lanes = [F32; run_length]

// Six neighbors in the same channel, and the corrections to the same pixel's last two channels. The
// first two are the neighbors on the left.
const neighbors = 6
const taps = 8

// Spare samples at the ends of each row let a pixel at an edge be treated like any other.
const left_margin = 2
const right_margin = 1

const learning_rate = F32(0.128)

// This keeps a surprise in a very smooth run from throwing the weights off.
const least_energy = F32(512)

// The size of the nearby corrections picks the odds. These are the levels' lower bounds.
const activity_levels = [0, 1, 2, 3, 5, 7, 10, 14, 19, 26, 36, 50, 72, 108, 164, 255]

type Level = u8 where it < 16

const level_of_activity: List<Level> =
  List.filled_by(256, activity => u8(activity_levels.count(level => level <= activity) - 1))

// What a prediction starts from: the sample above, or the repeat's. The neighbors' differences from
// the same thing are then weighed and added.
pub table Basis | first_weight: F32 {
  neighbors     | 0.5
  repeat        | 0.0
}

type Weights = [F32; taps]

fn first_weights(basis: Basis) -> Weights {
  var weights = [F32(0); taps]
  weights[0] = basis.first_weight
  weights
}

// The top row has nothing above it, so it's predicted from the left alone.
const top_row_weights: Weights = [1.0, 0.0, 0.0, 0.0, 0.0, 0.0, 0.0, 0.0]

// One channel of a band.
pub type Plane {
  pub readonly width: Side,
  stride: Size,
  is_top_row: Bool,
  weights: [Weights; 2],  // For each basis.
  // Each of these holds two finished rows and then the current one.
  expected: List<u8>,
  restored: List<u8>,
  step_sizes: List<u8>,
}
  claim @stride == left_margin + (@width + run_length - 1) / run_length * run_length + right_margin
  claim @expected.size == 3 * @stride
  claim @restored.size == 3 * @stride
  claim @step_sizes.size == 3 * @stride

pub fn Plane.new(width: Side) -> Plane {
  claim result.width == width

  stride = left_margin + width.round_up(run_length) + right_margin
  rows = List.filled(3 * stride, u8(0))
  Plane {
    width,
    stride,
    is_top_row: true,
    weights: [first_weights(:neighbors), first_weights(:repeat)],
    expected: rows,
    restored: rows,
    step_sizes: rows,
  }
}

inline fn Plane.row_start(self) -> Int { 2 * @stride + left_margin }

// The current row, as far as it's been restored.
pub inline fn Plane.row(self) -> [u8] { @restored[@row_start()..@row_start() + @width] }

// The current row, as the repeat has it.
pub spec fn Plane.expected_row(self) -> [u8] { @expected[@row_start()..@row_start() + @width] }

pub spec fn Plane.has_run_at(self, left: Int) -> Bool {
  0 <= left < @width and left % run_length == 0
}

// Whether nothing has changed in the current row before `left`.
pub spec fn Plane.continues(self, before: Plane, left: Int) -> Bool {
  @width == before.width
    and @expected_row() == before.expected_row()
    and every x in 0..min(left, @width) { @row()[x] == before.row()[x] }
}

// Takes this channel of the pixels that the repeat has for the current row.
pub fn Plane.set_expected(edit self, pixels: [u8], channel: Int, channels: Channels) {
  require 0 <= channel < channels, pixels.size == @width * channels
  claim never panics
  claim @width == old @width
  claim every x in 0..@width {
    @expected_row()[x] == sample_at(pixels, channels, x, channel)
  }

  (start, width) = (@row_start(), @width)
  edit row = @expected[start..start + width]
  for x in 0..width { row[x] = pixels[x * channels + channel] }
}

// Restores the run that starts at `left` as the repeat has it.
pub inline fn Plane.keep_expected(edit self, left: Int) {
  proved require @has_run_at(left)
  claim never panics
  claim @continues(old self, left)
  claim every x in left..min(left + run_length, @width) { @row()[x] == @expected_row()[x] }

  at = @row_start() + left
  @restored[at..at + run_length].copy_from(@expected[at..at + run_length])
  @step_sizes[at..at + run_length].fill(0)
}

// Restores the run that starts at `left` to one value.
pub inline fn Plane.fill(edit self, left: Int, value: u8) {
  proved require @has_run_at(left)
  claim never panics
  claim @continues(old self, left)
  claim every x in left..min(left + run_length, @width) { @row()[x] == value }

  at = @row_start() + left
  @restored[at..at + run_length].fill(value)
  @step_sizes[at..at + run_length].fill(0)
}

inline fn lanes_at(samples: [u8], at: Int) -> Lanes {
  bytes = samples[at..at + run_length]
  var lanes = [F32(0); run_length]
  for k in 0..run_length { lanes[k] = F32(bytes[k]) }
  lanes
}

// What a run's earlier channels tell about the next one.
pub type Earlier {
  step_sizes: [u8; run_length] = [0; run_length],
  errors: [Lanes; 2] = [[0.0; run_length]; 2],  // The last channel's come first.
}

pub fn Earlier.new() -> Earlier { Earlier {} }

type Place = Int where 0 <= it < run_length

// A run while it's being restored. `values` and `step_sizes` begin with the two on its left.
pub type Run {
  pub readonly count: Int,
  weights: Weights,
  inputs: [Lanes; taps],
  partial: Lanes,
  activity: [u16; run_length],
  errors: Lanes,
  values: [u8; run_length + 2],
  step_sizes: [u8; run_length + 2],
  west: F32,
  far_west: F32,
} where 1 <= count <= run_length

pub spec fn Run.value(self, k: Place) -> u8 { @values[k + 2] }

inline fn Plane.has_fixed_weights(self, basis: Basis) -> Bool {
  @is_top_row and basis is :neighbors
}

// Does all the predicting that doesn't depend on the run's own samples.
pub inline fn Plane.start_run(self, basis: Basis, left: Int, earlier: Earlier) -> Run {
  proved require @has_run_at(left)
  claim never panics
  claim terminates
  claim result.count == min(run_length, @width - left)

  (at, stride) = (@row_start() + left, @stride)
  reach = [1, 2, stride, stride + 1, stride - 1, 2 * stride]
  weights = if @has_fixed_weights(basis) { top_row_weights } else { @weights[Int(basis)] }

  // The neighbors on the left aren't restored yet, so for now they count as 0.
  var inputs = [[F32(0); run_length]; taps]
  center = if basis is :repeat { lanes_at(@expected, at) } else { lanes_at(@restored, at - stride) }
  for tap in 0..neighbors {
    origin = if basis is :repeat { lanes_at(@expected, at - reach[tap]) } else { center }
    known = if tap < 2 { [F32(0); run_length] } else { lanes_at(@restored, at - reach[tap]) }
    for k in 0..run_length { inputs[tap][k] = known[k] - origin[k] }
  }

  (inputs[neighbors], inputs[neighbors + 1]) = (earlier.errors[0], earlier.errors[1])
  var partial = [F32(0); run_length]
  for k in 0..run_length { partial[k] = center[k] + 0.5 }
  for tap in 0..taps {
    for k in 0..run_length { partial[k] += weights[tap] * inputs[tap][k] }
  }

  var values = [u8(0); run_length + 2], step_sizes = [u8(0); run_length + 2]
  values[..].copy_from(@restored[at - 2..at + run_length])
  step_sizes[..].copy_from(@step_sizes[at - 2..at + run_length])
  Run {
    count: min(run_length, @width - left),
    weights,
    inputs,
    partial,
    activity: activity_above(@step_sizes, at, stride, earlier.step_sizes),
    errors: [0.0; run_length],
    values,
    step_sizes,
    west: F32(values[1]),
    far_west: F32(values[0]),
  }
}

// The prediction for the run's next sample, which is at `k`.
pub inline fn Run.predicted(self, k: Place) -> u8 {
  u8((@partial[k] + @weights[1] * @far_west + @weights[0] * @west).to_int_clamped(0, 255))
}

// Which odds to code that sample's correction by.
pub inline fn Run.level(self, k: Place) -> Level {
  nearby = Int(@activity[k]) + 2 * Int(@step_sizes[k + 1]) + Int(@step_sizes[k])
  level_of_activity[min(nearby, 255)]
}

pub inline fn Run.restore(edit self, k: Place, predicted: u8, steps: Correction, limit: Limit) {
  claim never panics
  claim @count == old @count and @value(k) == corrected(predicted, steps, limit)
  claim every j in 0..k { @value(j) == (old self).value(j) }

  value = corrected(predicted, steps, limit)
  (@values[k + 2], @step_sizes[k + 2]) = (value, u8(steps.abs()))
  @errors[k] = F32(Int(value) - Int(predicted))
  (@west, @far_west) = (F32(value), @west)
}

// Stores a run that's been restored, and learns from it.
pub inline fn Plane.finish_run(
  edit self,
  basis: Basis,
  left: Int,
  edit run: Run,
  edit earlier: Earlier,
) {
  proved require @has_run_at(left)
  claim never panics
  claim terminates
  claim @continues(old self, left)
  claim every x in left..min(left + run_length, @width) { @row()[x] == (old run).value(x - left) }

  at = @row_start() + left
  @restored[at..at + run_length].copy_from(run.values[2..])
  @step_sizes[at..at + run_length].copy_from(run.step_sizes[2..])
  for tap in 0..2 {
    known = lanes_at(run.values, 1 - tap)
    for k in 0..run_length { run.inputs[tap][k] += known[k] }
  }

  if not @has_fixed_weights(basis) { learn(edit @weights[Int(basis)], run.inputs, run.errors) }
  earlier.step_sizes[..].copy_from(run.step_sizes[2..])
  earlier.errors = [run.errors, earlier.errors[0]]
}

// Weighs the corrections above each sample of a run, and the one in the channel before.
inline fn activity_above(
  sizes: [u8],
  at: Int,
  stride: Int,
  before: [u8; run_length],
) -> [u16; run_length] {
  above = sizes[at - stride - 1..at - stride + run_length + 1]
  far_above = sizes[at - 2 * stride..at - 2 * stride + run_length]
  var activity = [u16(0); run_length]
  for k in 0..run_length {
    activity[k] = u16(above[k])
      + 2 * u16(above[k + 1])
      + u16(above[k + 2])
      + u16(far_above[k])
      + 3 * u16(before[k])
  }

  activity
}

// One step of normalized least mean squares, for a whole run.
inline fn learn(edit weights: Weights, inputs: [Lanes; taps], errors: Lanes) {
  var energy = [F32(0); run_length], gradient = [F32(0); taps]
  for tap in 0..taps {
    var products = [F32(0); run_length]
    for k in 0..run_length {
      energy[k] += inputs[tap][k] * inputs[tap][k]
      products[k] = inputs[tap][k] * errors[k]
    }

    gradient[tap] = total(products)
  }

  rate = learning_rate / (least_energy + total(energy))
  for tap in 0..taps { weights[tap] += rate * gradient[tap] }
}

inline fn total(lanes: Lanes) -> F32 {
  var eight = [F32(0); 8], four = [F32(0); 4]
  for k in 0..8 { eight[k] = lanes[k] + lanes[k + 8] }
  for k in 0..4 { four[k] = eight[k] + eight[k + 4] }
  (four[0] + four[2]) + (four[1] + four[3])
}

pub fn Plane.next_row(edit self) {
  claim never panics
  claim @width == old @width

  scroll(edit @expected, @width, @is_top_row)
  scroll(edit @restored, @width, @is_top_row)
  scroll(edit @step_sizes, @width, @is_top_row)
  @is_top_row = false
}

// Fills the current row's margins from its end pixels, and moves the rows up. The new current row
// starts as a copy of the last, so its left margin repeats the pixel above its first.
fn scroll(edit rows: [u8], width: Int, is_top_row: Bool) {
  stride = rows.size / 3
  first = 2 * stride + left_margin
  (leftmost, rightmost) = (rows[first], rows[first + width - 1])
  rows[2 * stride..first].fill(leftmost)
  rows[first + width..].fill(rightmost)
  rows.copy_items(if is_top_row { 2 * stride } else { stride }, 0, stride)
  rows.copy_items(2 * stride, stride, stride)
}
