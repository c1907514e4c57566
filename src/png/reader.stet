// Reads a PNG file of up to 8 bits a sample, with its physical scale and its color chunks.
import crc
import cursor
import ../picture { ColorChunk, ColorChunkKind, Details, Picture, Scale, Scan, Shape, Side }
import ./filters { Filter, unfilter }
import ./inflate { inflate }

pub const signature: [u8; 8] = [0x89, 'P', 'N', 'G', '\r', '\n', 0x1A, '\n']

pub table Unreadable | message: LogLine {
  not_png            | "it isn't a PNG file"
  damaged            | "the PNG file is damaged or incomplete"
  sixteen_bits       | "it has 16 bits a sample; save the scan with 8"
  too_large          | "a side of the picture is over 1,048,576 pixels"
}

pub table ColorType | number: u8 | channels: Int {
  gray              | 0          | 1
  gray_alpha        | 4          | 2
  rgb               | 2          | 3
  rgb_alpha         | 6          | 4
  indexed           | 3          | 1
}

data Header { width: Side, height: Side, depth: Int, color_type: ColorType, is_interlaced: Bool }

data Chunks {
  header: Header,
  palette: List<u8> = [],
  transparency: List<u8>? = none,
  compressed: List<u8> = [],
  details: Details = Details {},
}

pub fn read(file: [u8]) -> Scan fails Unreadable {
  body = file.strip_prefix(signature) else fail Unreadable.not_png
  chunks = read_chunks(body) catch cursor.Error(_) { fail Unreadable.damaged }
  stored = stored_samples(chunks.header, chunks.compressed)
  Scan { picture: expand(chunks, stored), details: chunks.details }
}

fn next_chunk(edit input: cursor.Cursor) -> [u8] {
  size = input.be32()
  tagged = input.bytes(4 + Int(size))
  if input.be32() != crc.crc32(0, tagged) { fail Unreadable.damaged }
  tagged
}

fn read_chunks(body: [u8]) -> Chunks {
  var input = cursor.new(body)
  first = next_chunk(edit input).strip_prefix("IHDR") else fail Unreadable.damaged
  var chunks = Chunks { header: read_header(first) }
  loop {
    chunk = next_chunk(edit input)
    (tag, contents) = (chunk[..4].utf8() else fail Unreadable.damaged, chunk[4..])
    match tag {
      "IEND" => return chunks
      "IDAT" => chunks.compressed.extend(contents)
      "PLTE" => chunks.palette = copy contents
      "tRNS" => chunks.transparency = copy contents
      "pHYs" => chunks.details.scale = read_scale(contents)
      else => if ColorChunkKind.all.first_where(kind => kind.tag == tag) is some(kind) {
        chunks.details.color_chunks.push(ColorChunk { kind, body: copy contents })
      } else if tag[0] is 'A'..='Z' {
        fail Unreadable.damaged  // A capital marks a chunk that a reader may not skip.
      }
    }
  }
}

fn read_header(contents: [u8]) -> Header {
  if contents.size != 13 { fail Unreadable.damaged }
  (width, height) = (contents.load_be32(0), contents.load_be32(4))
  [depth, number, 0, 0, interlace] = contents[8..] else fail Unreadable.damaged
  color_type = ColorType.all.first_where(it => it.number == number) else fail Unreadable.damaged
  if depth == 16 { fail Unreadable.sixteen_bits }
  is_packed = depth is 1 | 2 | 4 and color_type.channels == 1
  if not (depth == 8 or is_packed) or interlace > 1 or width == 0 or height == 0 {
    fail Unreadable.damaged
  }

  Header {
    width: Side.of(width) else fail Unreadable.too_large,
    height: Side.of(height) else fail Unreadable.too_large,
    depth,
    color_type,
    is_interlaced: interlace == 1,
  }
}

fn read_scale(contents: [u8]) -> Scale {
  if contents.size != 9 or contents[8] > 1 { fail Unreadable.damaged }
  Scale { across: contents.load_be32(0), down: contents.load_be32(4), is_metric: contents[8] == 1 }
}

// A pass holds every `x_step`th pixel from `left`, in every `y_step`th row from `top`.
data Pass { left: Int, top: Int, x_step: Int, y_step: Int, columns: Int, rows: Int, row_size: Int }

const adam7 = [
  (0, 0, 8, 8),
  (4, 0, 8, 8),
  (0, 4, 4, 8),
  (2, 0, 4, 4),
  (0, 2, 2, 4),
  (1, 0, 2, 2),
  (0, 1, 1, 2),
]

fn Header.passes(self) -> List<Pass> {
  var passes = List<Pass>()
  whole = [(0, 0, 1, 1)]
  for (left, top, x_step, y_step) in if @is_interlaced { adam7[..] } else { whole[..] } {
    if left >= @width or top >= @height { continue }
    (columns, rows) = ((@width - left).ceil_div(x_step), (@height - top).ceil_div(y_step))
    row_size = (columns * @color_type.channels * @depth).ceil_div(8)
    passes.push(Pass { left, top, x_step, y_step, columns, rows, row_size })
  }

  passes
}

// Returns a byte for each sample or palette index, in row order.
fn stored_samples(header: Header, compressed: [u8]) -> List<u8> {
  passes = header.passes()
  size = passes.sum(pass => pass.rows * (1 + pass.row_size))
  var raw = inflate(compressed, size) catch _ { fail Unreadable.damaged }
  channels = header.color_type.channels
  var samples = List.filled(header.width * header.height * channels, u8(0)), at = 0
  for pass in passes {
    var above = List.filled(pass.row_size, u8(0))
    for row_number in 0..pass.rows {
      filter = Filter.all.get(raw[at]) else fail Unreadable.damaged
      edit row = raw[at + 1..at + 1 + pass.row_size]
      unfilter(filter, channels, above, edit row)
      above[..].copy_from(row)
      start = (pass.top + row_number * pass.y_step) * header.width * channels
      spread(header, pass, row, edit samples[start..start + header.width * channels])
      at += 1 + pass.row_size
    }
  }

  samples
}

// Puts the samples from one row of a pass in their places in a row of the picture.
fn spread(header: Header, pass: Pass, row: [u8], edit out: [u8]) {
  if header.depth == 8 and pass.x_step == 1 { return out.copy_from(row) }
  channels = header.color_type.channels
  for column in 0..pass.columns {
    for channel in 0..channels {
      bit = (column * channels + channel) * header.depth
      value = (row[bit / 8] <<% (bit % 8)) >> (8 - header.depth)
      out[(pass.left + column * pass.x_step) * channels + channel] = value
    }
  }
}

// Looks up a palette's colors, widens grays to 8 bits, and makes transparency an alpha channel.
fn expand(chunks: Chunks, take stored: List<u8>) -> Picture {
  Header { width, height, depth, color_type, .. } = chunks.header
  transparency = if color_type is :gray_alpha | :rgb_alpha { none } else { chunks.transparency }
  if color_type is not :indexed and depth == 8 and transparency is none {
    return Picture {
      shape: Shape { width, height, channels: color_type.channels },
      samples: stored,
    }
  }

  var samples = List<u8>()
  for pixel in stored.chunks(color_type.channels) {
    if color_type is :indexed {
      index = Int(pixel[0])
      samples.extend(chunks.palette.slice(3 * index, 3 * index + 3) else fail Unreadable.damaged)
      if transparency is some(alphas) { samples.push(alphas.get(index) else 255) }
    } else {
      for value in pixel { samples.push(u8(Int(value) * 255 / ((1 << depth) - 1))) }
      if transparency is some(key) {
        samples.push(if matches_key(pixel, key) { 0 } else { 255 })
      }
    }
  }

  Picture { shape: Shape { width, height, channels: samples.size / (width * height) }, samples }
}

fn matches_key(pixel: [u8], key: [u8]) -> Bool {
  if key.size != 2 * pixel.size { fail Unreadable.damaged }
  every channel in 0..pixel.size { key.load_be16(2 * channel) == pixel[channel] }
}
