// The error limit, and the corrections that bring a predicted sample within it.
must not panic

// How many levels a restored sample may be from the scanned one.
pub type Limit = Int where 0 <= it <= 255

// A number of steps of 2 * limit + 1 levels.
pub type Correction = Int where -255 <= it <= 255

// Returns the correction that takes a prediction to within the limit of the scanned sample.
pub fn correction(scanned: u8, predicted: u8, limit: Limit) -> Correction {
  // However bad the prediction is, as it will be at a flaw, the restored sample meets the limit.
  claim (Int(corrected(predicted, result, limit)) - Int(scanned)).abs() <= limit

  // A prediction is left alone exactly when it's good enough.
  claim (result == 0) == ((Int(predicted) - Int(scanned)).abs() <= limit)

  // Adding 255 steps makes the division round down for either sign, with no branch.
  step = 2 * limit + 1
  Int(u32(Int(scanned) - Int(predicted) + limit + 255 * step) / u32(step)) - 255
}

// A step can pass black or white. Stopping there only brings it closer to the scanned sample.
pub fn corrected(predicted: u8, steps: Correction, limit: Limit) -> u8 {
  u8((Int(predicted) + steps * (2 * limit + 1)).clamp(0, 255))
}

// Whether there's a restored sample for each scanned one, and each of them meets the limit.
pub simd fn is_within(restored: [u8], scanned: [u8], limit: Limit) -> Bool {
  claim result == meets_limit(restored, scanned, limit)

  if restored.size != scanned.size { return false }
  var largest = u8(0)
  for at in 0..scanned.size {
    largest = max(largest, max(restored[at], scanned[at]) - min(restored[at], scanned[at]))
  }

  largest <= limit
}

pub spec fn meets_limit(restored: [u8], scanned: [u8], limit: Int) -> Bool {
  restored.size == scanned.size
    and every i in 0..scanned.size { (Int(restored[i]) - Int(scanned[i])).abs() <= limit }
}

test correction {
  100, 100, 0 => 0
  104, 100, 4 => 0
  105, 100, 4 => 1
  86, 100, 4  => -2
  255, 0, 0   => 255
  0, 255, 255 => 0
}

expect corrected(250, 1, 4) == 255
expect is_within([10, 20], [12, 18], 2)
expect not is_within([10, 20], [12, 17], 2)
expect not is_within([10], [10, 20], 255)
