import ./deflate
import ./writer { chunk }
import ./zlib { Adler }

// `format` is the depth, the color type and the interlace method. `raw` has the filtered rows.
fn png(width: u32, height: u32, format: [u8; 3], raw: [u8], extra: [u8] = []) -> List<u8> {
  header = concat([width.be_bytes(), height.be_bytes(), format[..2], [0, 0], format[2..]])
  stream =
    concat([deflate.stream_start, deflate.compress_piece(raw), deflate.stream_end(Adler.of(raw))])
  pixels = chunk("IDAT", stream[..5]) + chunk("IDAT", stream[5..])
  concat([signature, chunk("IHDR", header), extra, pixels, chunk("IEND", [])])
}

test "each filter, worked by hand" {
  raw: [u8] = [0, 10, 20, 1, 5, 5, 2, 1, 255, 3, 7, 1, 4, 2, 3]
  expect read(png(2, 5, [8, 0, 0], raw)).picture.samples == [10, 20, 5, 10, 6, 9, 10, 10, 12, 15]
}

test "an interlaced picture" {
  raw: [u8] = [0, 1, 0, 3, 0, 7, 9, 0, 2, 0, 8, 0, 4, 5, 6]
  expect read(png(3, 3, [8, 0, 1], raw)).picture.samples == [1, 2, 3, 4, 5, 6, 7, 8, 9]
}

test "packed grays are widened" {
  expect read(png(3, 1, [2, 0, 0], [0, 0b11_01_00_00])).picture.samples == [255, 85, 0]
}

test "a palette is looked up, and its transparency becomes alpha" {
  palette = chunk("PLTE", [1, 2, 3, 4, 5, 6])
  expect read(png(2, 1, [4, 3, 0], [0, 0x10], palette)).picture.samples == [4, 5, 6, 1, 2, 3]
  with_alpha = read(png(2, 1, [4, 3, 0], [0, 0x10], palette + chunk("tRNS", [9]))).picture
  expect with_alpha.samples == [4, 5, 6, 255, 1, 2, 3, 9]
  expect read(png(2, 1, [4, 3, 0], [0, 0x20], palette)) fails :damaged
}

test "a transparent color becomes alpha" {
  key = chunk("tRNS", [0, 1, 0, 2, 0, 3])
  picture = read(png(2, 1, [8, 2, 0], [0, 1, 2, 3, 1, 2, 4], key)).picture
  expect picture.samples == [1, 2, 3, 0, 1, 2, 4, 255]
}

test "only as many bits of a transparent color count as a sample has" (spare: u16) {
  depth = each(u8(1), 2, 4, 8)
  key = chunk("tRNS", ((spare <<% depth) | 1).be_bytes())
  picture = read(png(1, 1, [depth, 0, 0], [0, 1 << (8 - depth)], key)).picture
  expect picture.samples[1] == 0
}

test "the scale and color chunks are kept, and comments aren't" {
  scale = chunk("pHYs", [0, 0, 0x2E, 0x23, 0, 0, 0x5C, 0x46, 1])
  extra = scale + chunk("sRGB", [0]) + chunk("tEXt", "a")
  expect read(png(1, 1, [8, 0, 0], [0, 0], extra)).details == Details {
    scale: Scale { across: 11811, down: 23622, is_metric: true },
    color_chunks: [ColorChunk { kind: :srgb, body: [0] }],
  }
}

test "what can't be read is refused, with the reason" {
  expect read("GIF89a") fails :not_png
  expect read(png(1, 1, [16, 0, 0], [0, 0, 0])) fails :sixteen_bits
  expect read(png(1 << 21, 1, [8, 0, 0], [])) fails :too_large
  expect read(png(1 << 20, 1 << 20, [8, 6, 0], [0])) fails :damaged
  expect read(png(0, 1, [8, 0, 0], [0])) fails :damaged
  expect read(png(1, 1, [8, 0, 0], [5, 0])) fails :damaged
  expect read(png(1, 1, [8, 0, 0], [0, 0], chunk("ODDS", []))) fails :damaged
}

test "a file that's cut short or changed is refused" {
  file = png(2, 1, [8, 0, 0], [0, 1, 2])
  for at in signature.size..file.size {
    var changed = copy file
    changed[at] ^= 4
    expect read(changed) fails :damaged
    expect read(file[..at]) fails :damaged
  }
}

test "any header and rows give a picture or are refused" (width: u8, height: u8, raw: List<u8>) {
  format: [u8; 3] = [each(1, 4, 8), each(0, 2, 3, 4), each(0, 1)]
  scan = read(png(width % 4, height % 3, format, raw, chunk("PLTE", [1, 2, 3]))) catch _ { return }
  expect scan.picture.shape.width == width % 4
}
