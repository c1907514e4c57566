// Codes a band of rows in blocks, so that each sample is restored to within the error limit.
//
// A band is one stream from the range coder. For each row of blocks, it has how each block is
// coded, and then the corrections in ordinary row order, so that every pixel can use those above
// it. `expected` is the band as the repeat draws it, or none for direct block coding.
//
// After the stream is a checksum of the restored samples. A decoder that predicted even one sample
// differently would draw nonsense from there on, so it has to be able to tell.
import ./damage { Damage }
import ./entropy { Decoder, Encoder, Odds }
import ./limit { Correction, Limit, correction, is_within }
import ./picture { Shape }
import ./predictor { Predictor, run_length }

pub const block_side = run_length

type Kind =
  | clean   // The repeat meets the limit everywhere.
  | patch   // Each sample is predicted from the repeat, and corrected.
  | direct  // Each sample is predicted from its neighbors, and corrected.
  | flat    // One color meets the limit everywhere.

type Color = [u8; 4]

// The color only matters if the block is flat.
data Block { kind: Kind, color: Color }

data Area { left: Int, top: Int, right: Int, bottom: Int }

fn block_area(shape: Shape, left: Int, top: Int) -> Area {
  Area {
    left,
    top,
    right: min(left + block_side, shape.width),
    bottom: min(top + block_side, shape.height),
  }
}

pub simd fn encode(shape: Shape, scanned: [u8], expected: [u8]?, limit: Limit) -> List<u8> {
  require scanned.size == shape.sample_count()

  var encoder = Encoder.new(), headers = Headers.new(shape), predictor = Predictor.new(shape, limit)
  for top in 0..shape.height by block_side {
    var blocks = List<Block>()
    for left in 0..shape.width by block_side {
      area = block_area(shape, left, top)
      block = choose(shape, scanned, expected, area, headers.last.color, limit)
      headers.put(edit encoder, block)
      blocks.push(block)
    }

    for y in top..min(top + block_side, shape.height) {
      row = row_of(shape, scanned, y)
      if expected is some(samples) { predictor.set_expected(row_of(shape, samples, y)) }
      restore_row(blocks, edit predictor, (sample, predicted, edit odds) => {
        steps = correction(row[sample], predicted, limit)
        encoder.put(edit odds, steps)
        steps
      })

      predictor.next_row()
    }
  }

  concat([encoder.finish(), predictor.checksum.le_bytes()])
}

pub simd fn decode(shape: Shape, coded: [u8], expected: [u8]?, limit: Limit, edit restored: [u8]) {
  require restored.size == shape.sample_count()

  stream_size = coded.size - 4
  checksum = coded.le32(stream_size) else fail Damage.malformed
  var decoder = Decoder.new(coded[..stream_size])
  var headers = Headers.new(shape)
  var predictor = Predictor.new(shape, limit)
  for top in 0..shape.height by block_side {
    var blocks = List<Block>()
    for _ in 0..shape.width by block_side { blocks.push(headers.get(edit decoder)) }
    if expected is none and blocks.any(block => block.kind is :clean | :patch) {
      fail Damage.malformed
    }

    for y in top..min(top + block_side, shape.height) {
      if expected is some(samples) { predictor.set_expected(row_of(shape, samples, y)) }
      restore_row(blocks, edit predictor, (_, _, edit odds) => {
        Correction.of(decoder.get(edit odds)) else fail Damage.malformed
      })

      predictor.copy_row(edit restored[y * shape.row_size()..(y + 1) * shape.row_size()])
      predictor.next_row()
    }
  }

  decoder.finish()
  if predictor.checksum != checksum { fail Damage.malformed }
}

fn row_of(shape: Shape, samples: [u8], y: Int) -> [u8] {
  samples[y * shape.row_size()..(y + 1) * shape.row_size()]
}

inline fn restore_row<E>(
  blocks: [Block],
  edit predictor: Predictor,
  correct: fn(Int, u8, edit Odds) -> Correction fails E,
) {
  for column, block in blocks {
    left = column * block_side
    match block.kind {
      :clean => predictor.keep_expected(left)
      :patch => predictor.restore(:repeat, left, correct)
      :direct => predictor.restore(:neighbors, left, correct)
      :flat => predictor.fill(left, block.color)
    }
  }
}

fn choose(
  shape: Shape,
  scanned: [u8],
  expected: [u8]?,
  area: Area,
  last_color: Color,
  limit: Limit,
) -> Block {
  if expected is some(samples) and is_clean(shape, scanned, samples, area, limit) {
    return Block { kind: :clean, color: last_color }
  }

  if flat_color(shape, scanned, area, last_color, limit) is some(color) {
    return Block { kind: :flat, color }
  }

  is_patch = expected is some(samples) and does_repeat_help(shape, scanned, samples, area)
  Block { kind: if is_patch { :patch } else { :direct }, color: last_color }
}

fn Area.row(self, shape: Shape, samples: [u8], y: Int) -> [u8] {
  row_of(shape, samples, y)[@left * shape.channels..@right * shape.channels]
}

fn is_clean(shape: Shape, scanned: [u8], expected: [u8], area: Area, limit: Limit) -> Bool {
  every y in area.top..area.bottom {
    is_within(area.row(shape, expected, y), area.row(shape, scanned, y), limit)
  }
}

// Compares rough versions of the two predictions, which is far quicker than coding the block twice.
simd fn does_repeat_help(shape: Shape, scanned: [u8], expected: [u8], area: Area) -> Bool {
  var alone = 0, direct = 0, patched = 0
  for y in area.top..area.bottom {
    (row, above) = (area.row(shape, scanned, y), area.row(shape, scanned, max(y - 1, 0)))
    (model, model_above) = (area.row(shape, expected, y), area.row(shape, expected, max(y - 1, 0)))
    for at in shape.channels..row.size {
      left = at - shape.channels
      bend = 2 * i32(row[at]) - i32(row[left]) - i32(above[at])
      model_bend = 2 * i32(model[at]) - i32(model[left]) - i32(model_above[at])
      alone += 2 * (i32(row[at]) - i32(model[at])).abs()
      direct += bend.abs()
      patched += (bend - model_bend).abs()
    }
  }

  min(alone, patched) <= direct
}

// Returns a color that meets the limit all over the area, as like the last one as it can be.
fn flat_color(shape: Shape, scanned: [u8], area: Area, last_color: Color, limit: Limit) -> Color? {
  var color = last_color
  for channel in 0..shape.channels {
    var darkest = 255, lightest = 0
    for y in area.top..area.bottom {
      for x in area.left..area.right {
        value = Int(scanned[(y * shape.width + x) * shape.channels + channel])
        (darkest, lightest) = (min(darkest, value), max(lightest, value))
      }

      if lightest - darkest > 2 * limit { return none }
    }

    // Where there's a choice, the middle looks best, but the last color costs least.
    middle = (darkest + lightest) / 2
    last = Int(last_color[channel])
    is_last_close =
      lightest - limit <= last <= darkest + limit and (last - middle).abs() <= limit / 4
    if not is_last_close { color[channel] = u8(middle) }
  }

  color
}

// Codes each block's kind by the kinds to its left and above it, and a color by the last color.
type Headers {
  channels: Int,
  last: Block,
  column: Int,
  above: List<Kind>,
  kind_odds: List<Odds>,
  color_odds: Odds,
}

fn Headers.new(shape: Shape) -> Headers {
  Headers {
    channels: shape.channels,
    last: Block { kind: :direct, color: [255; 4] },
    column: 0,
    above: List.filled(shape.width.ceil_div(block_side), Kind.direct),
    kind_odds: List.filled(Kind.all.size * Kind.all.size, Odds.new()),
    color_odds: Odds.new(),
  }
}

fn Headers.context(self) -> Int { Int(@last.kind) * Kind.all.size + Int(@above[@column]) }

fn Headers.advance(edit self, block: Block) {
  @above[@column] = block.kind
  @column = (@column + 1) % @above.size
  @last = block
}

fn Headers.put(edit self, edit encoder: Encoder, block: Block) {
  context = @context()
  encoder.put(edit @kind_odds[context], Int(block.kind))
  if block.kind is :flat {
    for channel in 0..@channels {
      encoder.put(edit @color_odds, Int(block.color[channel]) - Int(@last.color[channel]))
    }
  }

  @advance(block)
}

fn Headers.get(edit self, edit decoder: Decoder) -> Block {
  context = @context()
  kind = Kind.all.get(decoder.get(edit @kind_odds[context])) else fail Damage.malformed
  var color = @last.color
  if kind is :flat {
    for channel in 0..@channels {
      value = Int(color[channel]) + decoder.get(edit @color_odds)
      color[channel] = u8.of(value) else fail Damage.malformed
    }
  }

  block = Block { kind, color }
  @advance(block)
  block
}
