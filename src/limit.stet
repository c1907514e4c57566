// The error limit, and the corrections that bring a predicted sample within it.
must not panic

// How many levels a restored sample may be from the scanned one.
pub type Limit = Int where 0 <= it <= 255

// Alpha is the last of two or four channels.
inline fn is_alpha(channel: Int, channels: Size) -> Bool { (channel, channels) is (1, 2) | (3, 4) }

// The limits on a pixel's channels. Older files held alpha only to the colors' limit.
pub data Limits { color: Limit, is_alpha_exact: Bool }

// The limit is for gray and colors alone, since an error in alpha lets the page show through.
pub fn Limits.new(color: Limit, channels: Size) -> Limits {
  Limits { color, is_alpha_exact: is_alpha(channels - 1, channels) }
}

pub inline fn Limits.at(self, channel: Int, channels: Size) -> Limit {
  if @is_alpha_exact and is_alpha(channel, channels) { 0 } else { @color }
}

// A file has the colors' limit, plus 256 if alpha is exact. A field for that would change the files
// of scans with no alpha too, and the releases that customers have couldn't open them.
pub type StoredLimits = Int where 0 <= it <= 511

pub fn Limits.stored(self) -> StoredLimits {
  claim Limits.from_stored(result) == self

  @color + 256 * Int(@is_alpha_exact)
}

pub fn Limits.from_stored(stored: StoredLimits) -> Limits {
  Limits { color: stored % 256, is_alpha_exact: stored >= 256 }
}

// A number of steps of 2 * limit + 1 levels.
pub type Correction = Int where -255 <= it <= 255

// Returns the correction that takes a prediction to within the limit of the scanned sample.
pub fn correction(scanned: u8, predicted: u8, limit: Limit) -> Correction {
  // However bad the prediction is, as it will be at a flaw, the restored sample meets the limit.
  claim (Int(corrected(predicted, result, limit)) - Int(scanned)).abs() <= limit

  // A prediction is left alone exactly when it's good enough.
  claim (result == 0) == ((Int(predicted) - Int(scanned)).abs() <= limit)

  // Adding 255 steps makes the division round down for either sign, with no branch.
  step = 2 * limit + 1
  Int(u32(Int(scanned) - Int(predicted) + limit + 255 * step) / u32(step)) - 255
}

// A step can pass black or white. Stopping there only brings it closer to the scanned sample.
pub fn corrected(predicted: u8, steps: Correction, limit: Limit) -> u8 {
  u8((Int(predicted) + steps * (2 * limit + 1)).clamp(0, 255))
}

// Whether there's a restored sample for each scanned one, and each of them meets its limit.
pub simd fn is_within(restored: [u8], scanned: [u8], channels: Size, limits: Limits) -> Bool {
  proved require channels > 0
  claim result == meets_limits(restored, scanned, channels, limits)

  if restored.size != scanned.size { return false }
  var largest = u8(0)
  for at in 0..scanned.size {
    invariant (largest <= limits.color)
      == every i in 0..at { (Int(restored[i]) - Int(scanned[i])).abs() <= limits.color }

    largest = max(largest, max(restored[at], scanned[at]) - min(restored[at], scanned[at]))
  }

  if largest > limits.color { return false }
  if limits.at(channels - 1, channels) == limits.color { return true }
  for pixel in 0..scanned.size / channels {
    invariant meets_limits(
      restored[..pixel * channels],
      scanned[..pixel * channels],
      channels,
      limits,
    )

    alpha = (pixel + 1) * channels - 1
    if restored[alpha] != scanned[alpha] { return false }
  }

  true
}

pub spec fn meets_limits(restored: [u8], scanned: [u8], channels: Size, limits: Limits) -> Bool {
  require channels > 0

  restored.size == scanned.size and every i in 0..scanned.size {
    (Int(restored[i]) - Int(scanned[i])).abs() <= limits.at(i % channels, channels)
  }
}

test correction {
  100, 100, 0 => 0
  104, 100, 4 => 0
  105, 100, 4 => 1
  86, 100, 4  => -2
  255, 0, 0   => 255
  0, 255, 255 => 0
}

expect corrected(250, 1, 4) == 255
expect is_within([10, 20], [12, 18], 1, Limits(2, 1))
expect not is_within([10, 20], [12, 17], 1, Limits(2, 1))
expect not is_within([10], [10, 20], 1, Limits(255, 1))
expect is_within([10, 20], [12, 20], 2, Limits(2, 2))
expect not is_within([10, 20], [10, 21], 2, Limits(255, 2))
