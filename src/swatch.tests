import crc
import random
import ./cloth { Cloth, noise, paint }
import ./grid { Grid, Value }
import ./picture { Channels, ColorChunk, Scale, Shape }
import ./repeat { Layout, Repeat, Step, max_shading }

type SmallSide = Int where 1 <= it <= 24

fn file_with(scan: Scan, repeat: CodedRepeat?, limit: Limit) -> List<u8> {
  pack(Stored { whole: coded_with(scan, repeat, limit) })
}

// This compares the scans without the encoder's own check.
fn expect_restored(file: [u8], scan: Scan, limit: Limit, close_ups: CloseUps = CloseUps {}) {
  restored = restore(file)
  expect restored.details == scan.details
  expect restored.picture.shape == scan.picture.shape
  channels = scan.picture.shape.channels
  for at, sample in scan.picture.samples {
    is_alpha = (at % channels, channels) is (1, 2) | (3, 4)
    error = (Int(restored.picture.samples[at]) - Int(sample)).abs()
    expect error <= if is_alpha { 0 } else { limit }
    (x, y) = (at / channels % scan.picture.shape.width, at / scan.picture.shape.row_size())
    if close_ups.areas.any(area => area.left <= x < area.right and area.top <= y < area.bottom) {
      expect error <= close_ups.limit
    }
  }
}

test "any scan is restored to within the limit, with its transparency, size and scale" (
  width: SmallSide,
  height: SmallSide,
  channels: Channels,
  details: Details,
  limit: Limit,
  seed: u32,
) {
  scan = Scan { picture: noise(Shape { width, height, channels }, seed), details }
  expect_restored(encode(scan, limit), scan, limit)
}

// A repeat that has nothing to do with any scan.
fn wild_repeat(shape: Shape, layout: Layout, warp: [Value; 8], seed: u32) -> Repeat {
  var rng = random.new(seed), shading = Grid.filled(shape, 32, shape.channels, 0)
  for edit value in shading.values { value = Value(rng.between(0, max_shading)) }
  Repeat {
    tile: noise(Shape { width: 5, height: 3, channels: shape.channels }, seed),
    layout,
    warp: Grid { spacing: 32, columns: 2, layers: 2, values: copy warp[..] },
    shading,
  }
}

test "the limit is met however wrong the repeat is" (
  side: SmallSide,
  channels: Channels,
  layout: Layout,
  warp: [Value; 8],
  limits: (Limit, Limit),
  seed: u32,
) {
  shape = Shape { width: side, height: 18, channels }
  scan = Scan { picture: noise(shape, seed), details: Details {} }
  repeat = CodedRepeat.of(wild_repeat(shape, layout, warp, seed), limits.0)
  expect_restored(file_with(scan, repeat, limits.1), scan, limits.1)
}

test "a forged file with a right checksum is refused, or still shows the same cloth" (
  byte: u8,
  seed: u32,
) {
  shape = Shape { width: 20, height: 6, channels: 3 }
  layout = Layout {
    right: Step { across: 70_000, down: 900 },
    down: Step { across: -900, down: 60_000 },
  }

  repeat = wild_repeat(shape, layout, [0, 1, 2, 3, 4, 5, 6, 7], seed)
  scan = Scan {
    picture: Picture { shape, samples: Loom.new(repeat, shape).rows(0, 6) },
    details: Details { scale: Scale { across: 11811, down: 11811, is_metric: true } },
  }

  var file = file_with(scan, CodedRepeat.of(repeat, 3), 1)
  body_end = file.size - 4
  var rng = random.new(seed)
  file[rng.between(6, body_end - 1)] = byte
  file.store_le32(body_end, crc.crc32(0, file[6..body_end]))
  restored = restore(file) catch damage {
    expect damage == :malformed
    return
  }

  expect is_within(restored.picture.samples, scan.picture.samples, 3, Limits(1, 3))
}

test "a scan that ends at or near the end of a band" {
  shape = Shape { width: 3, height: each(255, 256, 257, 513), channels: 3 }
  scan = Scan { picture: noise(shape, 1), details: Details {} }
  expect_restored(encode(scan, 2), scan, 2)
}

test "the final check refuses a looser file, another shape and another scale" {
  scan = Scan { picture: noise(Shape { width: 6, height: 4, channels: 1 }, 1), details: Details {} }
  file = encode(scan, 9)
  turned = Picture { ..scan.picture, shape: Shape { width: 4, height: 6, channels: 1 } }
  scaled = Details { scale: Scale { across: 1, down: 1, is_metric: true } }
  expect restores(file, scan, 9)
  expect not restores(file, scan, 2)
  expect not restores(file, Scan { ..scan, picture: turned }, 255)
  expect not restores(file, Scan { ..scan, details: scaled }, 9)
  expect not restores(file[1..], scan, 9)
}

fn scan_of(picture: Picture) -> Scan { Scan { picture, details: Details {} } }

test "stretched, shaded and flawed cloth is coded by its repeat, in under a third of the bytes" {
  cloth = Cloth { stretch: 2.0, shadow: 0.3, noise: 2 }
  var picture = cloth.picture()
  paint(edit picture, 0, 100, 160, 1, 255)
  paint(edit picture, 20, 20, 1, 1, 0)
  scan = scan_of(picture)
  file = encode(scan, 6)
  expect_restored(file, scan, 6)
  expect unpack(file).whole.repeat is not none
  expect file.size * 3 < file_with(scan, none, 6).size
}

test "a design that repeats on whole pixels is stored once, even at a limit of 0" {
  tile = noise(Shape { width: 12, height: 10, channels: 3 }, 1)
  shape = Shape { width: 150, height: 110, channels: 3 }
  drop = each(0, 6)
  samples = List.filled_by(shape.sample_count(), at => {
    (x, y) = (at / 3 % 150, at / 3 / 150)
    tile.samples[(y % 10 * 12 + (x + y / 10 * drop) % 12) * 3 + at % 3]
  })

  var picture = Picture { shape, samples }
  paint(edit picture, 70, 50, 3, 1, 0)
  file = encode(scan_of(picture), 0)
  expect_restored(file, scan_of(picture), 0)
  expect file.size < 2 * tile.samples.size + 400
}

test "noise is coded directly" {
  scan = scan_of(noise(Shape { width: 64, height: 64, channels: 3 }, 1))
  expect encode(scan, 4) == file_with(scan, none, 4)
}

test "a true repeat that saves nothing is dropped" {
  // At this limit, one flat color is enough for the whole cloth.
  scan = scan_of(Cloth { shape: Shape { width: 80, height: 64, channels: 1 } }.picture())
  expect best_repeat(scan.picture, 120) is not none
  expect encode(scan, 120) == file_with(scan, none, 120)
}

// Customers keep their files, so a change to the predictor, the range coder or the drawing of a
// repeat is a change to the format. This file has a repeat, a flaw, a plain corner and a foreign
// one.
const saved_swatch: [u8] = embed "golden/flawed.swatch"

test "a file from the first release is still restored to the same pixels" {
  expect crc.crc32(0, restore(saved_swatch).picture.samples) == 0xd936fa66
}

// The first release made these too. They have the other numbers of channels, a second band, flat
// blocks, a limit of 0 and a repeat on whole pixels.
const gray_lossless: [u8] = embed "golden/gray-lossless.swatch"
const gray_alpha: [u8] = embed "golden/gray-alpha.swatch"
const tartan_alpha: [u8] = embed "golden/tartan-alpha.swatch"
const design: [u8] = embed "golden/design.swatch"

test "each kind of file from the first release is still restored to the same pixels" {
  (file, width, height, channels, checksum) = each(
    (gray_lossless, 19, 270, 1, 0xc192e11b),
    (gray_alpha, 35, 70, 2, 0x403a045c),
    (design, 150, 110, 3, 0xd0eadb61),
    (tartan_alpha, 170, 270, 4, 0xd6f3cf22),
  )

  picture = restore(file).picture
  expect picture.shape == Shape { width, height, channels }
  expect crc.crc32(0, picture.samples) == checksum
}

test "a file from the first release keeps its scale and color chunks" {
  expect restore(gray_lossless).details == Details {}
  expect restore(gray_alpha).details == Details {
    scale: Scale { across: 11811, down: 23622, is_metric: true },
    color_chunks: [
      ColorChunk { kind: :gamma, body: [0, 0, 0xb1, 0x8f] },
      ColorChunk { kind: :srgb, body: [0] },
    ],
  }
}

// This is cloth that's cut out on a clear ground, from the first release that kept alpha exactly.
const exact_alpha: [u8] = embed "golden/exact-alpha.swatch"

test "a file with exact alpha is still restored to the same pixels" {
  expect crc.crc32(0, restore(exact_alpha).picture.samples) == 0x884faf86
}

test "a scan with no alpha has its limit stored as every release can read it" (limit: Limit) {
  picture = noise(Shape { width: 2, height: 2, channels: each(1, 3) }, 1)
  expect unpack(encode(scan_of(picture), limit)).whole.limit == limit
}

type Corners = List<[u8; 4]> where it.size <= 8

fn close_ups_in(shape: Shape, corners: Corners, limit: Limit) -> CloseUps {
  areas = corners.map(corner => {
    (x, y) = (Int(corner[0]) % shape.width, Int(corner[1]) % shape.height)
    (other_x, other_y) = (Int(corner[2]) % shape.width, Int(corner[3]) % shape.height)
    Area {
      left: min(x, other_x),
      top: min(y, other_y),
      right: max(x, other_x) + 1,
      bottom: max(y, other_y) + 1,
    }
  })

  CloseUps { areas, limit }
}

test "a fitted file is that of a limit that just fits, or else the worst limit's is too large" (
  side: SmallSide,
  channels: Channels,
  worst: Limit,
  near: Limit,
  spare: i8,
  corners: Corners,
  sharp: Limit,
  name: Name?,
) {
  scan = scan_of(noise(Shape { width: side, height: 7, channels }, 1))
  close_ups = close_ups_in(scan.picture.shape, corners, sharp)
  most = max(encode(scan, near, close_ups, name).size + spare / 32, 1)
  file = encode_to_fit(scan, worst, most, close_ups, name) catch refused {
    expect refused == DoesNotFit { limit: worst, bytes: encode(scan, worst, close_ups, name).size }
    expect refused.bytes > most
    return
  }

  limit = unpack(file).whole.color_limit()
  expect file.size <= most and limit <= worst and file == encode(scan, limit, close_ups, name)
  expect limit == 0 or encode(scan, limit - 1, close_ups, name).size > most
}

test "a name keeps the limit that's fitted without it, if there's room for it" {
  scan = scan_of(Cloth { shape: Shape { width: 48, height: 48, channels: 3 } }.picture())
  name = Name { text: "7" }

  // The search tries 11 first, where only the unnamed file fits. But the file at 10 is smaller.
  (most, at_ten) = (encode(scan, 11).size, encode(scan, 10, name: name))
  expect at_ten.size <= most and encode_to_fit(scan, 22, most) == encode(scan, 10)
  expect encode_to_fit(scan, 22, most, name: name) == at_ten
}

test "with no room for a name the limit rises, as far as it has to but not past the worst" {
  scan = scan_of(noise(Shape { width: 24, height: 24, channels: 3 }, 1))
  (name, most) = (Name { text: "x".repeat(each(1, 100, 200)) }, encode(scan, 4).size)
  var needed = 5
  while encode(scan, needed, name: name).size > most { needed += 1 }
  expect encode_to_fit(scan, each(needed, 16), most, name: name) == encode(scan, needed, name: name)
  expect encode_to_fit(scan, needed - 1, most, name: name) fails DoesNotFit { .. }
}

test "a close-up's piece is restored in its place" {
  shape = Shape { width: 3, height: 3, channels: 1 }
  whole = unpack(encode(scan_of(Picture { shape, samples: List.filled(9, u8(0)) }), 0)).whole
  piece = Picture { shape: Shape { ..shape, width: 2, height: 2 }, samples: [1, 2, 3, 4] }
  close_up = CodedCloseUp {
    area: Area { left: 1, top: 1, right: 3, bottom: 3 },
    piece: unpack(encode(scan_of(piece), 0)).whole,
  }

  file = pack(Stored { whole, close_ups: [close_up] })
  expect restore(file).picture.samples == [0, 0, 0, 0, 1, 2, 0, 3, 4]
}

test "close-ups meet their limit, cost no more than they do alone, and leave the whole as it was" (
  width: SmallSide,
  height: SmallSide,
  channels: Channels,
  details: Details,
  limit: Limit,
  corners: Corners,
  sharp: Limit,
) {
  scan = Scan { picture: noise(Shape { width, height, channels }, 1), details }
  close_ups = close_ups_in(scan.picture.shape, corners, sharp)
  (file, plain) = (encode(scan, limit, close_ups), encode(scan, limit))
  expect_restored(file, scan, limit, close_ups)
  stored = unpack(file)
  expect stored.whole == unpack(plain).whole
  expect stored.close_ups.map(close_up => close_up.area) == close_ups.areas
  expect stored.close_ups.all(close_up => stored.limit_of(close_up) == min(limit, sharp))
  alone = close_ups.areas.sum(area => encode(scan_of(scan.picture.cropped(area)), sharp).size + 16)
  expect file.size <= plain.size + alone
}

test "a close-up uses a repeat of its own, but only if that saves bytes" {
  scan = scan_of(Cloth { stretch: 1.0, noise: 2 }.picture())
  large = Area { left: 10, top: 5, right: 150, bottom: 120 }
  small = Area { left: 60, top: 50, right: 80, bottom: 70 }
  file = encode(scan, 12, CloseUps { areas: [large, small] })
  expect_restored(file, scan, 12, CloseUps { areas: [large, small] })
  expect unpack(file).close_ups.map(close_up => close_up.piece?.repeat is none) == [false, true]
  close_ups = [large, small].map(area => {
    CodedCloseUp { area, piece: coded_with(scan_of(scan.picture.cropped(area)), none, 2) }
  })

  expect file.size < pack(Stored { whole: coded_with(scan, none, 12), close_ups }).size
}

test "the final check refuses a close-up that's looser than was asked" {
  scan = scan_of(noise(Shape { width: 6, height: 4, channels: 1 }, 1))
  close_ups = CloseUps { areas: [Area { left: 1, top: 1, right: 5, bottom: 3 }], limit: 5 }
  file = encode(scan, 9, close_ups)
  expect restores(file, scan, 9, close_ups)
  expect not restores(file, scan, 9, CloseUps { ..close_ups, limit: 1 })
  expect not restores(encode(scan, 9), scan, 9, close_ups)
}

// The first release that had close-ups made this. They overlap, and the first has its own repeat.
const two_close_ups: [u8] = embed "golden/close-ups.swatch"

test "a file with close-ups is still restored to the same pixels" {
  expect unpack(two_close_ups).close_ups[0].piece?.repeat is not none
  expect crc.crc32(0, restore(two_close_ups).picture.samples) == 0xc0b25d39
}

test "a file with no close-ups has the bytes that it had before there were any" {
  (channels, size, checksum) = each((3, 104, 0x687c9489), (4, 130, 0x34cb50b6))
  shape = Shape { width: 6, height: 3, channels }
  scan = Scan {
    picture: Picture { shape, samples: List.filled_by(18 * channels, at => u8(at * at % 251)) },
    details: Details { scale: Scale { across: 11811, down: 11811, is_metric: true } },
  }

  file = encode(scan, 4)
  expect file.size == size and crc.crc32(0, file[..size - 4]) == checksum
  expect pack(unpack(exact_alpha)) == exact_alpha
}

test "files from before there were names have none, and are packed to the same bytes" {
  file = each(saved_swatch, gray_lossless, gray_alpha, design, exact_alpha, two_close_ups)
  expect unpack(file).name is none and pack(unpack(file)) == file
}

// The first release that had names made this.
const named_swatch: [u8] = embed "golden/named.swatch"

test "a named file still has its name, and is restored to the same pixels" {
  expect unpack(named_swatch).name == Name { text: " Écossais  格子 №7 " }
  expect crc.crc32(0, restore(named_swatch).picture.samples) == 0x9581ba52
}
