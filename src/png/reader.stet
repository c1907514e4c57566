// Reads a PNG file of up to 8 bits a sample, with its physical scale and its color chunks.
import crc
import cursor
import ../picture {
  Channels, ColorChunk, ColorChunkKind, Details, Picture, Scale, Scan, Shape, Side,
}
import ./filters { RowSize, stores, unfilter_band }
import ./inflate { inflate }
import ./layout { records, scale_in }

pub const signature: [u8; 8] = [0x89, 'P', 'N', 'G', '\r', '\n', 0x1A, '\n']

pub table Unreadable | message: LogLine {
  not_png            | "it isn't a PNG file"
  damaged            | "the PNG file is damaged or incomplete"
  sixteen_bits       | "it has 16 bits a sample; save the scan with 8"
  too_large          | "a side of the picture is over 1,048,576 pixels"
}

pub table ColorType | number: u8 | channels: Channels {
  gray              | 0          | 1
  gray_alpha        | 4          | 2
  rgb               | 2          | 3
  rgb_alpha         | 6          | 4
  indexed           | 3          | 1
}

data Header { width: Side, height: Side, depth: Int, color_type: ColorType, is_interlaced: Bool }
  where depth == 8 or (depth is 1 | 2 | 4 and color_type.channels == 1)

spec fn Header.fits(self, samples: [u8]) -> Bool {
  every sample in samples { sample < 1 << @depth }
}

fn Header.sample_count(self) -> Size { @width * @color_type.channels * @height }

data Chunks {
  header: Header,
  palette: List<u8> = [],
  transparency: List<u8>? = none,
  compressed: List<u8> = [],
  details: Details = Details {},
}

pub fn read(file: [u8]) -> Scan fails Unreadable {
  // No file can crash it or hang it.
  claim never panics
  claim terminates

  // The scan has the size and the scale that the file records.
  claim if succeeds { records(file, result.picture.shape, result.details.scale) }

  body = file.strip_prefix(signature) else fail Unreadable.not_png
  chunks = read_chunks(body) catch cursor.Error(_) { fail Unreadable.damaged }
  stored = stored_samples(chunks.header, chunks.compressed)
  Scan { picture: expand(chunks, stored), details: chunks.details }
}

fn next_chunk(edit input: cursor.Cursor) -> [u8] {
  claim if succeeds {
    rest = old input.rest
    rest.be32(0) is some(size)
      and rest.size >= 12 + size
      and result == rest[4..8 + size]
      and input.rest == rest[12 + size..]
  }

  size = input.be32()
  tagged = input.bytes(4 + Int(size))
  if input.be32() != crc.crc32(0, tagged) { fail Unreadable.damaged }
  tagged
}

fn read_chunks(body: [u8]) -> Chunks {
  claim never panics
  claim terminates
  claim if succeeds {
    body.be32(8) is some(width)
      and width == result.header.width
      and body.be32(12) is some(height)
      and height == result.header.height
      and scale_in(body, none) == result.details.scale
  }

  var input = cursor.new(body)
  first = next_chunk(edit input).strip_prefix("IHDR") else fail Unreadable.damaged
  var chunks = Chunks { header: read_header(first) }
  loop {
    invariant scale_in(input.rest, chunks.details.scale) == scale_in(body, none)

    chunk = next_chunk(edit input)
    (tag, contents) = (chunk[..4].utf8() else fail Unreadable.damaged, chunk[4..])
    match tag {
      "IEND" => return chunks
      "IDAT" => chunks.compressed.extend(contents)
      "PLTE" => chunks.palette = copy contents
      "tRNS" => chunks.transparency = copy contents
      "pHYs" => chunks.details.scale = read_scale(contents)
      else => if ColorChunkKind.all.first_where(kind => kind.tag == tag) is some(kind) {
        chunks.details.color_chunks.push(ColorChunk { kind, body: copy contents })
      } else if tag[0] is 'A'..='Z' {
        fail Unreadable.damaged  // A capital marks a chunk that a reader may not skip.
      }
    }
  }
}

fn read_header(contents: [u8]) -> Header {
  if contents.size != 13 { fail Unreadable.damaged }
  (width, height) = (contents.load_be32(0), contents.load_be32(4))
  [depth, number, 0, 0, interlace] = contents[8..] else fail Unreadable.damaged
  color_type = ColorType.all.first_where(it => it.number == number) else fail Unreadable.damaged
  if depth == 16 { fail Unreadable.sixteen_bits }
  is_packed = depth is 1 | 2 | 4 and color_type.channels == 1
  if not (depth == 8 or is_packed) or interlace > 1 or width == 0 or height == 0 {
    fail Unreadable.damaged
  }

  Header {
    width: Side.of(width) else fail Unreadable.too_large,
    height: Side.of(height) else fail Unreadable.too_large,
    depth,
    color_type,
    is_interlaced: interlace == 1,
  }
}

fn read_scale(contents: [u8]) -> Scale {
  if contents.size != 9 or contents[8] > 1 { fail Unreadable.damaged }
  Scale { across: contents.load_be32(0), down: contents.load_be32(4), is_metric: contents[8] == 1 }
}

// A pass holds every `x_step`th pixel from `left`, in every `y_step`th row from `top`.
data Pass { left: Int, top: Int, x_step: Int, y_step: Int }
  where 0 <= left < x_step <= 8 and 0 <= top < y_step <= 8

const adam7 = [
  Pass { left: 0, top: 0, x_step: 8, y_step: 8 },
  Pass { left: 4, top: 0, x_step: 8, y_step: 8 },
  Pass { left: 0, top: 4, x_step: 4, y_step: 8 },
  Pass { left: 2, top: 0, x_step: 4, y_step: 4 },
  Pass { left: 0, top: 2, x_step: 2, y_step: 4 },
  Pass { left: 1, top: 0, x_step: 2, y_step: 2 },
  Pass { left: 0, top: 1, x_step: 1, y_step: 2 },
]

const whole = [Pass { left: 0, top: 0, x_step: 1, y_step: 1 }]

// How many of a pass's rows are in the picture, and their size. A small picture has empty passes.
fn Pass.extent(self, header: Header) -> (Side, RowSize)? {
  claim never panics
  claim if result is some((rows, row_size)) {
    @top + (rows - 1) * @y_step < header.height
      and 8 * row_size >= @columns(header) * header.color_type.channels * header.depth
      and row_size >= header.color_type.channels
  }

  if @left >= header.width or @top >= header.height { return none }
  bits = @columns(header) * header.color_type.channels * header.depth
  ((header.height - @top).ceil_div(@y_step), bits.ceil_div(8))
}

fn Pass.columns(self, header: Header) -> Size { max(header.width - @left, 0).ceil_div(@x_step) }

// Returns a byte for each sample or palette index, in row order.
fn stored_samples(header: Header, compressed: [u8]) -> List<u8> {
  claim never panics
  claim terminates
  claim if succeeds { result.size == header.sample_count() and header.fits(result) }

  // An ordinary scan's samples are those that its inflated bytes stand for.
  claim if succeeds and header.depth == 8 and not header.is_interlaced {
    (step, size) = (header.color_type.channels, header.width * header.color_type.channels)
    inflate(compressed, header.height * (size + 1)) returns filtered
      and stores(filtered, result, header.height, size, step, repeated_byte(0, size))
  }

  if header.depth < 8 or header.is_interlaced { return scattered_samples(header, compressed) }
  channels = header.color_type.channels
  row_size = header.width * channels
  filtered = inflate(compressed, header.height * (row_size + 1)) catch _ { fail Unreadable.damaged }
  unfilter_band(filtered, header.height, row_size, channels) else fail Unreadable.damaged
}

// The same, for samples that are packed into bytes or stored in several passes.
fn scattered_samples(header: Header, compressed: [u8]) -> List<u8> {
  claim never panics
  claim terminates
  claim if succeeds { result.size == header.sample_count() and header.fits(result) }

  passes = if header.is_interlaced { adam7[..] } else { whole[..] }
  var size = 0
  for pass in passes {
    if pass.extent(header) is some((count, row_size)) { size += count * (row_size + 1) }
  }

  filtered = inflate(compressed, size) catch _ { fail Unreadable.damaged }
  var input = cursor.new(filtered), samples = List.filled(header.sample_count(), u8(0))
  (channels, stride) = (header.color_type.channels, header.width * header.color_type.channels)
  for pass in passes {
    (count, row_size) = pass.extent(header) else continue
    band = input.bytes(count * (row_size + 1)) catch _ { fail Unreadable.damaged }
    rows = unfilter_band(band, count, row_size, channels) else fail Unreadable.damaged
    for number in 0..count {
      y = pass.top + number * pass.y_step
      row = rows[number * row_size..(number + 1) * row_size]
      spread(header, pass, row, edit samples[y * stride..(y + 1) * stride])
    }
  }

  samples
}

// Puts the samples from one row of a pass in their places in a row of the picture.
fn spread(header: Header, pass: Pass, row: [u8], edit out: [u8]) {
  proved require 8 * row.size >= pass.columns(header) * header.color_type.channels * header.depth
  proved require out.size == header.width * header.color_type.channels, header.fits(out)
  claim never panics
  claim header.fits(out)

  channels = header.color_type.channels
  for column in 0..pass.columns(header) {
    x = pass.left + column * pass.x_step
    for channel in 0..channels {
      bit = (column * channels + channel) * header.depth
      out[x * channels + channel] = (row[bit / 8] <<% (bit % 8)) >> (8 - header.depth)
    }
  }
}

// Looks up a palette's colors, widens grays to 8 bits, and makes transparency an alpha channel.
fn expand(chunks: Chunks, take stored: List<u8>) -> Picture {
  proved require stored.size == chunks.header.sample_count(), chunks.header.fits(stored)
  claim never panics
  claim terminates
  claim if succeeds {
    result.shape.width == chunks.header.width and result.shape.height == chunks.header.height
  }

  Header { width, height, depth, color_type, .. } = chunks.header
  transparency = if color_type is :gray_alpha | :rgb_alpha { none } else { chunks.transparency }
  if color_type is not :indexed and depth == 8 and transparency is none {
    return Picture {
      shape: Shape { width, height, channels: color_type.channels },
      samples: stored,
    }
  }

  colors = if color_type is :indexed { 3 } else { color_type.channels }
  shape = Shape { width, height, channels: colors + Int(transparency is not none) }
  var samples = List<u8>()
  for at in 0..shape.pixel_count() {
    invariant samples.size == at * shape.channels

    pixel = stored[at * color_type.channels..(at + 1) * color_type.channels]
    if color_type is :indexed {
      index = Int(pixel[0])
      samples.extend(chunks.palette.slice(3 * index, 3 * index + 3) else fail Unreadable.damaged)
      if transparency is some(alphas) { samples.push(alphas.get(index) else 255) }
    } else {
      for value in pixel { samples.push(u8(Int(value) * 255 / ((1 << depth) - 1))) }
      if transparency is some(key) {
        samples.push(if matches_key(pixel, key, depth) { 0 } else { 255 })
      }
    }
  }

  Picture { shape, samples }
}

// A key's samples have 16 bits, but only the lowest `depth` of them count.
fn matches_key(pixel: [u8], key: [u8], depth: Int) -> Bool {
  if key.size != 2 * pixel.size { fail Unreadable.damaged }
  every channel in 0..pixel.size {
    Int(key.load_be16(2 * channel)) % (1 << depth) == pixel[channel]
  }
}
