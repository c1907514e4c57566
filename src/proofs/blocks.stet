// Terms for the proof that a band is restored to within the limit.
part of blocks

spec fn Area.is_in(self, shape: Shape) -> Bool {
  0 <= @left < @right <= shape.width and 0 <= @top < @bottom <= shape.height
}

// Whether a block meets the limit all over, if it's coded as it says.
spec fn suits_area(
  block: Block,
  left: Int,
  top: Int,
  shape: Shape,
  scanned: [u8],
  expected: [u8]?,
  limits: Limits,
) -> Bool {
  require scanned.size == shape.sample_count(), fits(shape, expected), top >= 0

  every y in top..min(top + block_side, shape.height) {
    suits(block, left, shape, row_of(shape, scanned, y), expected_row(shape, expected, y), limits)
  }
}

// The same, for the row of blocks that starts at `top`.
spec fn all_suit(
  blocks: [Block],
  top: Int,
  shape: Shape,
  scanned: [u8],
  expected: [u8]?,
  limits: Limits,
) -> Bool {
  require scanned.size == shape.sample_count(), fits(shape, expected), top >= 0

  blocks.size == shape.width.ceil_div(block_side) and every column, block in blocks {
    suits_area(block, column * block_side, top, shape, scanned, expected, limits)
  }
}

spec fn lies_between(
  shape: Shape,
  scanned: [u8],
  area: Area,
  channel: Int,
  low: Int,
  high: Int,
) -> Bool {
  require scanned.size == shape.sample_count(), area.top >= 0, area.bottom <= shape.height

  every y in area.top..area.bottom {
    every x in area.left..area.right {
      low <= sample_at(row_of(shape, scanned, y), shape.channels, x, channel) <= high
    }
  }
}

// What `get_blocks` returns, and how it leaves its arguments.
fn got_blocks(
  decoder: Decoder,
  headers: Headers,
  shape: Shape,
  has_repeat: Bool,
) -> (List<Block>, Headers, Decoder)? {
  var after = decoder, learned = headers
  blocks = get_blocks(edit after, edit learned, shape, has_repeat) catch _ { return none }
  (blocks, learned, after)
}
