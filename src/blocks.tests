import random
import ./limit { Limit }
import ./picture { Channels }

type SmallSide = Int where 1 <= it <= 36

// Returns the largest error after a round trip, which has to keep alpha exactly.
fn largest_error(shape: Shape, scanned: [u8], expected: [u8]?, limit: Limit) -> Int {
  limits = Limits(limit, shape.channels)
  restored = decode(shape, encode(shape, scanned, expected, limits), expected, limits)
  var largest = 0
  for at, sample in scanned {
    if (at % shape.channels, shape.channels) is (1, 2) | (3, 4) { expect restored[at] == sample }
    largest = max(largest, (Int(sample) - Int(restored[at])).abs())
  }

  largest
}

test "any band is restored to within the limit" (
  width: SmallSide,
  height: SmallSide,
  channels: Channels,
  limit: Limit,
  contrast: u8,
  seed: u32,
) {
  shape = Shape { width, height, channels }
  var rng = random.new(seed), scanned = List<u8>()
  base = rng.below(256 - Int(contrast))
  for _ in 0..shape.sample_count() { scanned.push(u8(base + rng.between(0, contrast))) }
  expect largest_error(shape, scanned, none, limit) <= limit

  // The repeat is right, nearly right or useless, in turn along each row.
  var expected = copy scanned
  for at, edit sample in expected {
    spread = [0, 3, 255][at % shape.row_size() / channels / block_side]
    sample = u8((Int(sample) + rng.between(-spread, spread)).clamp(0, 255))
  }

  expect largest_error(shape, scanned, expected, limit) <= limit
}

test "black next to white is restored to within the limit" {
  shape = Shape { width: 19, height: 17, channels: 3 }
  scanned = List.filled_by(shape.sample_count(), at => if at % 7 < 3 { u8(0) } else { 255 })
  limit = each(0, 1, 100, 127, 128, 255)
  expect largest_error(shape, scanned, none, limit) <= limit
}

test "a plain band takes a few bytes" {
  shape = Shape { width: 100, height: 40, channels: 3 }
  expect encode(shape, List.filled(shape.sample_count(), u8(77)), none, Limits(0, 3)).size <= 20
}

test "a smooth slope takes under a bit a sample" {
  shape = Shape { width: 100, height: 60, channels: 1 }
  scanned = List.filled_by(shape.sample_count(), at => u8(at % 100 + 2 * (at / 100)))
  expect encode(shape, scanned, none, Limits(0, 1)).size * 8 < scanned.size
}

test "only the block with a flaw is patched" {
  shape = Shape { width: 64, height: 48, channels: 3 }
  var rng = random.new(1)
  expected = rng.bytes(shape.sample_count())
  expect encode(shape, expected, expected, Limits(2, 3)).size <= 8

  var scanned = copy expected
  scanned[each(0, 4000, scanned.size - 1)] ^= 128
  expect encode(shape, scanned, expected, Limits(2, 3)).size <= 40
  expect largest_error(shape, scanned, expected, 2) <= 2
}

test "a band that's restored differently than it was coded is refused" {
  shape = Shape { width: 2, height: 1, channels: 1 }
  exact = Limits(0, 1)
  expect decode(shape, encode(shape, [1, 9], [1, 9], exact), [1, 8], exact) fails :malformed
}

test "a band that needs a repeat is refused without one" {
  shape = Shape { width: 2, height: 1, channels: 1 }
  exact = Limits(0, 1)
  expect decode(shape, encode(shape, [1, 9], [1, 9], exact), none, exact) fails :malformed
}

test "any input is decoded or refused" (coded: List<u8>, limits: Limits) {
  shape = Shape { width: 18, height: 3, channels: 2 }
  expected = List.filled(shape.sample_count(), u8(0))
  _ = decode(shape, coded, expected, limits) catch damage {
    expect damage == :malformed
    return
  }
}
