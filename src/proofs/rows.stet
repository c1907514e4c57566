// Terms for the proof that a row is read back as it was written.
part of rows

spec fn RowCoder.is_like(self, other: RowCoder) -> Bool {
  @shape == other.shape and @limits == other.limits
}

spec fn RowCoder.has_run_at(self, left: Int) -> Bool {
  0 <= left < @shape.width and left % block_side == 0
}

// Whether nothing has changed in the current row before `left`.
spec fn RowCoder.continues(self, earlier: RowCoder, left: Int) -> Bool {
  @is_like(earlier)
    and every k, channel in @channels { channel.plane.continues(earlier.channels[k].plane, left) }
}

// Whether the planes have the repeat's row, if there is one.
spec fn RowCoder.expects(self, expected: [u8]?) -> Bool {
  if expected is some(row) {
    every k, channel in @channels {
      every x in 0..@shape.width {
        channel.plane.expected_row()[x] == sample_at(row, @shape.channels, x, k)
      }
    }
  } else {
    true
  }
}

// Whether one channel of the current row meets the limit as far as `end`.
spec fn is_close(plane: Plane, scanned: [u8], channels: Int, k: Int, end: Int, limit: Int) -> Bool {
  every x in 0..min(end, plane.width) {
    is_near(plane.row()[x], sample_at(scanned, channels, x, k), limit)
  }
}

spec fn RowCoder.is_close(self, scanned: [u8], end: Int) -> Bool {
  every k, channel in @channels {
    is_close(channel.plane, scanned, @shape.channels, k, end, @limit(k))
  }
}

// ## How each `get` leaves its arguments
//
// These are ordinary functions, since a claim can say that one of those returns.

fn RowCoder.got_runs(self, decoder: Decoder, blocks: [Block]) -> (RowCoder, Decoder)? {
  proved require blocks.size == @shape.width.ceil_div(block_side)

  var coder = self, after = decoder
  coder.get_runs(edit after, blocks) catch _ { return none }
  (coder, after)
}

fn RowCoder.got_run(self, decoder: Decoder, basis: Basis, left: Int) -> (RowCoder, Decoder)? {
  proved require @has_run_at(left)

  var coder = self, after = decoder
  coder.get_run(edit after, basis, left) catch _ { return none }
  (coder, after)
}

fn Channel.got(
  self,
  decoder: Decoder,
  earlier: Earlier,
  basis: Basis,
  left: Int,
  limit: Limit,
) -> (Channel, Decoder, Earlier)? {
  proved require @plane.has_run_at(left)

  var channel = self, after = decoder, told = earlier
  channel.get(edit after, edit told, basis, left, limit) catch _ { return none }
  (channel, after, told)
}
