// Codes a band of rows in blocks, so that each sample is restored to within the error limit.
//
// A band is one stream from the range coder. For each row of blocks, it has how each block is
// coded, and then the corrections in ordinary row order, so that every pixel can use those above
// it. `expected` is the band as the repeat draws it, or none for direct block coding.
//
// After the stream is a checksum of the restored samples. A decoder that predicted even one sample
// differently would draw nonsense from there on, so it has to be able to tell.
part proofs/blocks

import ./damage { Damage }
import ./entropy { Decoder, Encoder }
import ./headers { Block, Color, Headers, block_side }
import ./limit { Limits, is_within, meets_limits }
import ./picture { Shape, sample_at }
import ./rows { RowCoder, suits }

data Area { left: Int, top: Int, right: Int, bottom: Int }

fn block_area(shape: Shape, left: Int, top: Int) -> Area {
  Area {
    left,
    top,
    right: min(left + block_side, shape.width),
    bottom: min(top + block_side, shape.height),
  }
}

// Whether the repeat, if there is one, has been drawn for the whole band.
fn fits(shape: Shape, expected: [u8]?) -> Bool {
  if expected is some(samples) { samples.size == shape.sample_count() } else { true }
}

pub simd fn encode(shape: Shape, scanned: [u8], expected: [u8]?, limits: Limits) -> List<u8> {
  require scanned.size == shape.sample_count(), fits(shape, expected)
  claim never panics
  claim terminates

  // The decoder accepts every band that this codes, and restores it to within the limit.
  claim decode(shape, result, expected, limits) returns restored
    and meets_limits(restored, scanned, shape.channels, limits)

  var encoder = Encoder.new(), headers = Headers.new(shape), coder = RowCoder.new(shape, limits)
  var blocks = List<Block>()
  for y in 0..shape.height {
    invariant coder.shape == shape and coder.limits == limits and headers.channels == shape.channels
    invariant y % block_side == 0
      or all_suit(blocks, y / block_side * block_side, shape, scanned, expected, limits)

    // Whatever these bytes go on to become, their decoder is in step so far.
    invariant every coded: List<u8> {
      if coded.size >= 4 and encoder.reader(coded[..coded.size - 4]) is some(now) {
        decode.given(shape, coded, expected, limits).after(y).decoder == now
          and decode.given(shape, coded, expected, limits).after(y).headers == headers
          and decode.given(shape, coded, expected, limits).after(y).blocks == blocks
          and identical(decode.given(shape, coded, expected, limits).after(y).coder, coder)
          and meets_limits(
            decode.given(shape, coded, expected, limits).after(y).restored,
            scanned[..y * shape.row_size()],
            shape.channels,
            limits,
          )
      }
    }

    if y % block_side == 0 {
      blocks = put_blocks(edit encoder, edit headers, y, shape, scanned, expected, limits)
    }

    coder.put_row(edit encoder, blocks, row_of(shape, scanned, y), expected_row(shape, expected, y))
  }

  stream = encoder.finish()
  coded = concat([stream, coder.checksum.le_bytes()])
  prove coded[..coded.size - 4] == stream and coded.le32(coded.size - 4) == coder.checksum
  coded
}

// The samples grow as they're read, so that a false size can't claim memory by itself.
pub simd fn decode(shape: Shape, coded: [u8], expected: [u8]?, limits: Limits) -> List<u8> {
  require fits(shape, expected)
  claim never panics
  claim terminates
  claim if succeeds { result.size == shape.sample_count() }

  stream_size = coded.size - 4
  checksum = coded.le32(stream_size) else fail Damage.malformed
  var decoder = Decoder.new(coded[..stream_size])
  var headers = Headers.new(shape), coder = RowCoder.new(shape, limits)
  var blocks = List<Block>(), restored = List<u8>()
  for y in 0..shape.height {
    invariant y == 0 or blocks.size == shape.width.ceil_div(block_side)

    if y % block_side == 0 {
      blocks = get_blocks(edit decoder, edit headers, shape, expected is not none)
    }

    restored.append(coder.get_row(edit decoder, blocks, expected_row(shape, expected, y)))
  }

  decoder.finish()
  if coder.checksum != checksum { fail Damage.malformed }
  restored
}

// Chooses how to code each block in the row of them that starts at `top`.
inline fn put_blocks(
  edit encoder: Encoder,
  edit headers: Headers,
  top: Int,
  shape: Shape,
  scanned: [u8],
  expected: [u8]?,
  limits: Limits,
) -> List<Block> {
  proved require scanned.size == shape.sample_count(),
    fits(shape, expected),
    0 <= top < shape.height
  proved require headers.channels == shape.channels
  claim headers.channels == shape.channels
    and all_suit(result, top, shape, scanned, expected, limits)
  claim every input: List<u8> {
    if encoder.reader(input) is some(after) {
      (old encoder).reader(input) is some(before)
        and got_blocks(before, old headers, shape, expected is not none) returns _
        and got_blocks(before, old headers, shape, expected is not none) is some(got)
        and got == (result, headers, after)
    }
  }

  var blocks = List<Block>()
  for column in 0..shape.width.ceil_div(block_side) {
    invariant headers.channels == shape.channels and blocks.size == column
    invariant every at, block in blocks {
      suits_area(block, at * block_side, top, shape, scanned, expected, limits)
    }

    invariant every input: List<u8> {
      if encoder.reader(input) is some(now) {
        (old encoder).reader(input) is some(before)
          and get_blocks.given(before, old headers, shape, expected is not none)
              .after(column).decoder
            == now
          and get_blocks.given(before, old headers, shape, expected is not none)
              .after(column).headers
            == headers
          and get_blocks.given(before, old headers, shape, expected is not none)
              .after(column).blocks
            == blocks
      }
    }

    block = choose(shape, scanned, expected, column * block_side, top, headers.last.color, limits)
    headers.put(edit encoder, block)
    blocks.push(block)
  }

  prove every input: List<u8> {
    if encoder.reader(input) is not none {
      (old encoder).reader(input) is some(before)
        and get_blocks.given(before, old headers, shape, expected is not none).passes()
          == blocks.size
    }
  }

  blocks
}

fn get_blocks(
  edit decoder: Decoder,
  edit headers: Headers,
  shape: Shape,
  has_repeat: Bool,
) -> List<Block> {
  claim never panics
  claim terminates
  claim if succeeds { result.size == shape.width.ceil_div(block_side) }

  var blocks = List<Block>()
  for column in 0..shape.width.ceil_div(block_side) {
    invariant blocks.size == column

    block = headers.get(edit decoder)
    if block.kind is :clean | :patch and not has_repeat { fail Damage.malformed }
    blocks.push(block)
  }

  blocks
}

fn row_of(shape: Shape, samples: [u8], y: Int) -> [u8] {
  proved require samples.size == shape.sample_count(), 0 <= y < shape.height
  claim never panics
  claim result.size == shape.row_size()

  samples[y * shape.row_size()..(y + 1) * shape.row_size()]
}

fn expected_row(shape: Shape, expected: [u8]?, y: Int) -> [u8]? {
  proved require fits(shape, expected), 0 <= y < shape.height

  row_of(shape, try expected, y)
}

fn choose(
  shape: Shape,
  scanned: [u8],
  expected: [u8]?,
  left: Int,
  top: Int,
  last_color: Color,
  limits: Limits,
) -> Block {
  proved require scanned.size == shape.sample_count(), fits(shape, expected)
  proved require 0 <= left < shape.width, 0 <= top < shape.height
  claim suits_area(result, left, top, shape, scanned, expected, limits)
  claim if result.kind is :clean | :patch { expected is not none }
  claim every channel in 0..4 {
    (result.kind is :flat and channel < shape.channels)
      or result.color[channel] == last_color[channel]
  }

  area = block_area(shape, left, top)
  if expected is some(samples) and is_clean(shape, scanned, samples, area, limits) {
    return Block { kind: :clean, color: last_color }
  }

  if flat_color(shape, scanned, area, last_color, limits) is some(color) {
    return Block { kind: :flat, color }
  }

  is_patch = expected is some(samples) and does_repeat_help(shape, scanned, samples, area)
  Block { kind: if is_patch { :patch } else { :direct }, color: last_color }
}

fn Area.row(self, shape: Shape, samples: [u8], y: Int) -> [u8] {
  proved require samples.size == shape.sample_count(), 0 <= y < shape.height, @is_in(shape)

  row_of(shape, samples, y)[@left * shape.channels..@right * shape.channels]
}

fn is_clean(shape: Shape, scanned: [u8], expected: [u8], area: Area, limits: Limits) -> Bool {
  proved require scanned.size == shape.sample_count(),
    expected.size == shape.sample_count(),
    area.is_in(shape)
  claim if result {
    every y in area.top..area.bottom {
      every channel in 0..shape.channels {
        every x in area.left..area.right {
          (
            sample_at(row_of(shape, expected, y), shape.channels, x, channel)
              - sample_at(row_of(shape, scanned, y), shape.channels, x, channel)
          ).abs() <= limits.at(channel, shape.channels)
        }
      }
    }
  }

  every y in area.top..area.bottom {
    is_within(area.row(shape, expected, y), area.row(shape, scanned, y), shape.channels, limits)
  }
}

// Compares rough versions of the two predictions, which is far quicker than coding the block twice.
simd fn does_repeat_help(shape: Shape, scanned: [u8], expected: [u8], area: Area) -> Bool {
  proved require scanned.size == shape.sample_count(),
    expected.size == shape.sample_count(),
    area.is_in(shape)
  claim never panics

  var alone = 0, direct = 0, patched = 0
  for y in area.top..area.bottom {
    invariant every total in [alone, direct, patched] { 0 <= total <= (y - area.top) << 32 }

    (row, above) = (area.row(shape, scanned, y), area.row(shape, scanned, max(y - 1, 0)))
    (model, model_above) = (area.row(shape, expected, y), area.row(shape, expected, max(y - 1, 0)))
    for at in shape.channels..row.size {
      invariant every total in [alone, direct, patched] {
        0 <= total <= ((y - area.top) << 32) + (at << 10)
      }

      left = at - shape.channels
      bend = 2 * i32(row[at]) - i32(row[left]) - i32(above[at])
      model_bend = 2 * i32(model[at]) - i32(model[left]) - i32(model_above[at])
      alone += 2 * (i32(row[at]) - i32(model[at])).abs()
      direct += bend.abs()
      patched += (bend - model_bend).abs()
    }
  }

  min(alone, patched) <= direct
}

// Returns a color that meets the limit all over the area, as like the last one as it can be.
fn flat_color(
  shape: Shape,
  scanned: [u8],
  area: Area,
  last_color: Color,
  limits: Limits,
) -> Color? {
  proved require scanned.size == shape.sample_count(), area.is_in(shape)
  claim if result is some(color) {
    every channel in 0..4 {
      if channel < shape.channels {
        limit = limits.at(channel, shape.channels)
        lies_between(shape, scanned, area, channel, color[channel] - limit, color[channel] + limit)
      } else {
        color[channel] == last_color[channel]
      }
    }
  }

  var color = last_color
  for channel in 0..shape.channels {
    limit = limits.at(channel, shape.channels)
    (darkest, lightest) = try narrow_range(shape, scanned, area, channel, 2 * limit)

    // Where there's a choice, the middle looks best, but the last color costs least.
    middle = (darkest + lightest) / 2
    last = Int(last_color[channel])
    is_last_close =
      lightest - limit <= last <= darkest + limit and (last - middle).abs() <= limit / 4
    if not is_last_close { color[channel] = u8(middle) }
  }

  color
}

// The darkest and the lightest of a channel's samples in an area, unless they're further apart than
// `most`.
inline fn narrow_range(
  shape: Shape,
  scanned: [u8],
  area: Area,
  channel: Int,
  most: Int,
) -> (Int, Int)? {
  proved require scanned.size == shape.sample_count(),
    area.is_in(shape),
    0 <= channel < shape.channels
  claim if result is some((darkest, lightest)) {
    0 <= darkest <= lightest <= 255
      and lightest - darkest <= most
      and lies_between(shape, scanned, area, channel, darkest, lightest)
  }

  var darkest = 255, lightest = 0
  for y in area.top..area.bottom {
    invariant y == area.top or (darkest <= lightest and lightest - darkest <= most)
    invariant every above in area.top..y {
      every x in area.left..area.right {
        darkest <= sample_at(row_of(shape, scanned, above), shape.channels, x, channel) <= lightest
      }
    }

    row = row_of(shape, scanned, y)
    spec earlier = (darkest, lightest)
    for x in area.left..area.right {
      invariant 0 <= darkest <= earlier.0
        and earlier.1 <= lightest <= 255
        and (x == area.left or darkest <= lightest)

      value = Int(row[x * shape.channels + channel])
      (darkest, lightest) = (min(darkest, value), max(lightest, value))
    }

    if lightest - darkest > most { return none }
  }

  (darkest, lightest)
}
