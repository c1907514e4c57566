// Codes a band's rows, once it's known how each of their blocks is to be coded.
//
// Each `put` has a `get` with the same loop, and claims that it leaves the coder just as that `get`
// would. Its invariant compares the two pass by pass. It also claims that what it restores meets
// the limit.
part proofs/rows

import crc
import ./damage { Damage }
import ./entropy { Decoder, Encoder, Odds }
import ./headers { Block, block_side }
import ./limit { Correction, Limit, Limits, correction, meets_limits }
import ./picture { Channels, Shape, sample_at }
import ./predictor { Basis, Earlier, Plane, Run }

// The odds of a correction, at each level of activity.
type LevelOdds = [Odds; 16]

// A channel's rows, and its odds on each basis.
type Channel { plane: Plane, odds: [LevelOdds; 2] }

pub type RowCoder {
  pub readonly shape: Shape,
  pub readonly limits: Limits,
  pub readonly checksum: u32,  // This covers the restored samples of the finished rows.
  channels: List<Channel>,
}
  claim @channels.size == @shape.channels
  claim every channel in @channels { channel.plane.width == @shape.width }

pub fn RowCoder.new(shape: Shape, limits: Limits) -> RowCoder {
  claim result.shape == shape and result.limits == limits

  channel = Channel { plane: Plane.new(shape.width), odds: [[Odds.new(); 16]; 2] }
  RowCoder { shape, limits, checksum: 0, channels: List.filled(shape.channels, channel) }
}

inline fn RowCoder.limit(self, channel: Int) -> Limit { @limits.at(channel, @shape.channels) }

pub spec fn is_near(restored: Int, scanned: Int, limit: Int) -> Bool {
  (restored - scanned).abs() <= limit
}

// Whether a row of the block that starts at `left` meets the limit if it's coded as `block` says.
pub spec fn suits(
  block: Block,
  left: Int,
  shape: Shape,
  scanned: [u8],
  expected: [u8]?,
  limits: Limits,
) -> Bool {
  every channel in 0..shape.channels {
    limit = limits.at(channel, shape.channels)
    every x in left..min(left + block_side, shape.width) {
      sample = sample_at(scanned, shape.channels, x, channel)
      match block.kind {
        :clean => expected is some(row)
          and is_near(sample_at(row, shape.channels, x, channel), sample, limit)
        :flat => is_near(block.color[channel], sample, limit)
        :patch | :direct => true
      }
    }
  }
}

// ## A row

pub inline fn RowCoder.put_row(
  edit self,
  edit encoder: Encoder,
  blocks: [Block],
  scanned: [u8],
  expected: [u8]?,
) {
  proved require blocks.size == @shape.width.ceil_div(block_side), scanned.size == @shape.row_size()
  proved require if expected is some(row) { row.size == @shape.row_size() }
  proved require every column, block in blocks {
    suits(block, column * block_side, @shape, scanned, expected, @limits)
  }

  claim @shape == old @shape and @limits == old @limits
  claim every input: List<u8> {
    if encoder.reader(input) is some(after) {
      (old encoder).reader(input) is some(before)
        and (old self).got_row(before, blocks, expected) returns _
        and (old self).got_row(before, blocks, expected) is some((row, coder, decoder))
        and identical(coder, self)
        and decoder == after
        and meets_limits(row, scanned, @shape.channels, @limits)
    }
  }

  @start_row(expected)
  @put_runs(edit encoder, blocks, scanned, proof_only(expected))
  prove if @pixels() returns row { meets_limits(row, scanned, @shape.channels, @limits) }
  @next_row()
}

pub inline fn RowCoder.get_row(
  edit self,
  edit decoder: Decoder,
  blocks: [Block],
  expected: [u8]?,
) -> List<u8> {
  proved require blocks.size == @shape.width.ceil_div(block_side)
  proved require if expected is some(row) { row.size == @shape.row_size() }
  claim never panics
  claim terminates
  claim @shape == old @shape
  claim if succeeds { result.size == @shape.row_size() }

  @start_row(expected)
  @get_runs(edit decoder, blocks)
  row = @pixels()
  @next_row()
  row
}

// For claims: what `get_row` returns, and how it leaves its arguments.
pub fn RowCoder.got_row(
  self,
  decoder: Decoder,
  blocks: [Block],
  expected: [u8]?,
) -> (List<u8>, RowCoder, Decoder)? {
  proved require blocks.size == @shape.width.ceil_div(block_side)
  proved require if expected is some(row) { row.size == @shape.row_size() }

  var coder = self, after = decoder
  row = coder.get_row(edit after, blocks, expected) catch _ { return none }
  (row, coder, after)
}

fn RowCoder.start_row(edit self, expected: [u8]?) {
  proved require if expected is some(row) { row.size == @shape.row_size() }
  claim never panics
  claim terminates
  claim @is_like(old self) and @expects(expected)

  row = expected else return
  for k in 0..@shape.channels { @channels[k].plane.set_expected(row, k, @shape.channels) }
}

// The current row, with each pixel's channels together.
fn RowCoder.pixels(self) -> List<u8> {
  claim never panics
  claim terminates
  claim result.size == @shape.row_size()
  claim every at, sample in result {
    sample == @channels[at % @shape.channels].plane.row()[at / @shape.channels]
  }

  count = @shape.channels
  var pixels = List.filled(@shape.row_size(), u8(0))
  for k, channel in @channels {
    for x, value in channel.plane.row() { pixels[x * count + k] = value }
  }

  pixels
}

fn RowCoder.next_row(edit self) {
  claim never panics
  claim terminates
  claim @is_like(old self)

  for k in 0..@shape.channels {
    @checksum = crc.crc32(@checksum, @channels[k].plane.row())
    @channels[k].plane.next_row()
  }
}

// ## Its runs

inline fn RowCoder.put_runs(
  edit self,
  edit encoder: Encoder,
  blocks: [Block],
  scanned: [u8],
  expected: ProofOnly<[u8]?>,
) {
  proved require blocks.size == @shape.width.ceil_div(block_side), scanned.size == @shape.row_size()
  proved require @expects(expected)
  proved require every column, block in blocks {
    suits(block, column * block_side, @shape, scanned, expected, @limits)
  }

  claim @is_like(old self) and @is_close(scanned, @shape.width)
  claim every input: List<u8> {
    if encoder.reader(input) is some(after) {
      (old encoder).reader(input) is some(before)
        and (old self).got_runs(before, blocks) returns _
        and (old self).got_runs(before, blocks) is some((coder, decoder))
        and identical(coder, self)
        and decoder == after
    }
  }

  for column, block in blocks {
    invariant @is_like(old self) and @expects(expected) and @is_close(scanned, column * block_side)
    invariant every input: List<u8> {
      if encoder.reader(input) is some(now) {
        (old encoder).reader(input) is some(before)
          and identical(RowCoder.get_runs.given(old self, before, blocks).after(column).self, self)
          and RowCoder.get_runs.given(old self, before, blocks).after(column).decoder == now
      }
    }

    left = column * block_side
    match block.kind {
      :clean => @keep_expected(left)
      :flat => @fill(left, block.color)
      :patch => @put_run(edit encoder, :repeat, left, scanned)
      :direct => @put_run(edit encoder, :neighbors, left, scanned)
    }
  }
}

inline fn RowCoder.get_runs(edit self, edit decoder: Decoder, blocks: [Block]) {
  proved require blocks.size == @shape.width.ceil_div(block_side)
  claim never panics
  claim terminates
  claim @is_like(old self)

  for column, block in blocks {
    left = column * block_side
    match block.kind {
      :clean => @keep_expected(left)
      :flat => @fill(left, block.color)
      :patch => @get_run(edit decoder, :repeat, left)
      :direct => @get_run(edit decoder, :neighbors, left)
    }
  }
}

// ## One run

inline fn RowCoder.keep_expected(edit self, left: Int) {
  proved require @has_run_at(left)
  claim never panics
  claim terminates
  claim @continues(old self, left)
  claim every channel in @channels {
    every x in left..min(left + block_side, @shape.width) {
      channel.plane.row()[x] == channel.plane.expected_row()[x]
    }
  }

  for k in 0..@shape.channels { @channels[k].plane.keep_expected(left) }
}

inline fn RowCoder.fill(edit self, left: Int, color: [u8; 4]) {
  proved require @has_run_at(left)
  claim never panics
  claim terminates
  claim @continues(old self, left)
  claim every k, channel in @channels {
    every x in left..min(left + block_side, @shape.width) { channel.plane.row()[x] == color[k] }
  }

  for k in 0..@shape.channels { @channels[k].plane.fill(left, color[k]) }
}

inline fn RowCoder.put_run(
  edit self,
  edit encoder: Encoder,
  basis: Basis,
  left: Int,
  scanned: [u8],
) {
  proved require @has_run_at(left), scanned.size == @shape.row_size()
  claim @continues(old self, left)
  claim every k, channel in @channels {
    every x in left..min(left + block_side, @shape.width) {
      is_near(channel.plane.row()[x], sample_at(scanned, @shape.channels, x, k), @limit(k))
    }
  }

  claim every input: List<u8> {
    if encoder.reader(input) is some(after) {
      (old encoder).reader(input) is some(before)
        and (old self).got_run(before, basis, left) returns _
        and (old self).got_run(before, basis, left) is some((coder, decoder))
        and identical(coder, self)
        and decoder == after
    }
  }

  var earlier = Earlier.new()
  for k in 0..@shape.channels {
    invariant @continues(old self, left)
    invariant every j in 0..k {
      every x in left..min(left + block_side, @shape.width) {
        is_near(@channels[j].plane.row()[x], sample_at(scanned, @shape.channels, x, j), @limit(j))
      }
    }

    invariant every input: List<u8> {
      if encoder.reader(input) is some(now) {
        (old encoder).reader(input) is some(before)
          and identical(RowCoder.get_run.given(old self, before, basis, left).after(k).self, self)
          and identical(
            RowCoder.get_run.given(old self, before, basis, left).after(k).earlier,
            earlier,
          )
          and RowCoder.get_run.given(old self, before, basis, left).after(k).decoder == now
      }
    }

    @channels[k].put(
      edit encoder,
      edit earlier,
      basis,
      left,
      @limit(k),
      scanned,
      @shape.channels,
      k,
    )
  }
}

inline fn RowCoder.get_run(edit self, edit decoder: Decoder, basis: Basis, left: Int) {
  proved require @has_run_at(left)
  claim never panics
  claim terminates
  claim @is_like(old self)

  var earlier = Earlier.new()
  for k in 0..@shape.channels {
    @channels[k].get(edit decoder, edit earlier, basis, left, @limit(k))
  }
}

// ## One channel of a run

inline fn Channel.put(
  edit self,
  edit encoder: Encoder,
  edit earlier: Earlier,
  basis: Basis,
  left: Int,
  limit: Limit,
  scanned: [u8],
  channels: Channels,
  channel: Int,
) {
  proved require @plane.has_run_at(left),
    0 <= channel < channels,
    scanned.size == @plane.width * channels
  claim @plane.continues(old @plane, left)
  claim every x in left..min(left + block_side, @plane.width) {
    is_near(@plane.row()[x], sample_at(scanned, channels, x, channel), limit)
  }

  claim every input: List<u8> {
    if encoder.reader(input) is some(after) {
      (old encoder).reader(input) is some(before)
        and (old self).got(before, old earlier, basis, left, limit) returns _
        and (old self).got(before, old earlier, basis, left, limit) is some(got)
        and identical(got, (self, after, earlier))
    }
  }

  var run = @plane.start_run(basis, left, earlier)
  count = run.count
  for k in 0..count {
    invariant run.count == count and identical(@plane, old @plane)
    invariant every x in left..left + k {
      is_near(run.value(x - left), sample_at(scanned, channels, x, channel), limit)
    }

    invariant every input: List<u8> {
      if encoder.reader(input) is some(now) {
        (old encoder).reader(input) is some(before)
          and identical(
            Channel.get.given(old self, before, old earlier, basis, left, limit).after(k).self,
            self,
          )
          and identical(
            Channel.get.given(old self, before, old earlier, basis, left, limit).after(k).run,
            run,
          )
          and Channel.get.given(old self, before, old earlier, basis, left, limit).after(k).decoder
            == now
      }
    }

    predicted = run.predicted(k)
    steps = correction(scanned[(left + k) * channels + channel], predicted, limit)
    encoder.put(edit @odds[Int(basis)][run.level(k)], steps)
    run.restore(k, predicted, steps, limit)
  }

  @plane.finish_run(basis, left, edit run, edit earlier)
}

inline fn Channel.get(
  edit self,
  edit decoder: Decoder,
  edit earlier: Earlier,
  basis: Basis,
  left: Int,
  limit: Limit,
) {
  proved require @plane.has_run_at(left)
  claim never panics
  claim terminates
  claim @plane.width == old @plane.width

  var run = @plane.start_run(basis, left, earlier)
  count = run.count
  for k in 0..count {
    predicted = run.predicted(k)
    steps =
      Correction.of(decoder.get(edit @odds[Int(basis)][run.level(k)])) else fail Damage.malformed
    run.restore(k, predicted, steps, limit)
  }

  @plane.finish_run(basis, left, edit run, edit earlier)
}
