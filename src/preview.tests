import ./cloth { Cloth, noise, paint }
import ./distance { Distance }
import ./limit { Limit }
import ./picture { Scale, Scan }
import ./repeat { Loom }
import ./search/lattice { Lattice }
import ./sheet { Dpi }
import ./swatch_file { unpack }

test "cloth with no repeat is mirrored without its lid" {
  var scan = noise(Shape { width: 120, height: 100, channels: 1 }, 1)
  for edit sample in scan.samples { sample /= 2 }
  paint(edit scan, 0, 0, 120, 22, 245)
  paint(edit scan, 91, 0, 29, 100, 245)
  (source, is_mirrored) = source_of(scan, find_border(scan, none, 0))
  expect is_mirrored and source.tile.samples.all(sample => sample < 128)
}

test "a check on a ground as white as the lid is still found" {
  shape = Shape { width: 300, height: 260, channels: 1 }
  var scan = Picture { shape, samples: List.filled(shape.sample_count(), u8(245)) }
  for x in 64..240 by 36 { paint(edit scan, x, 40, 4, 180, 30) }
  for y in 52..220 by 36 { paint(edit scan, 52, y, 196, 4, 30) }
  (source, is_mirrored) = source_of(scan, find_border(scan, none, 0))
  expect not is_mirrored and source.tile.shape == Shape { width: 36, height: 36, channels: 1 }
}

// The first release made these. test/saved_files.py judges larger ones.
const flawed: [u8] = embed "golden/flawed.swatch"
const design: [u8] = embed "golden/design.swatch"

fn planned(file: [u8], length: Str) -> Preview {
  distance = Distance.read(length) else panic("it's a distance")
  plan(unpack(file).whole, Request { length: distance, width: none, dpi: none })
}

test "a length from a saved file has its repeat, and not its white flaw or corner" {
  Preview { shape, repeat, is_mirrored, .. } = planned(flawed, "1cm")
  expect not is_mirrored and shape == Shape { width: 96, height: 118, channels: 3 }
  tile = repeat.tile.shape
  (across, down) = repeat.layout.directions(tile.width, tile.height) else panic("it has an area")
  expect (across.length() - 7.6).abs() < 0.1 and (down.length() - 8.9).abs() < 0.1
  pixels = Loom.new(repeat, shape).rows(0, 118)
  expect pixels.chunks(3).all(pixel => pixel.any(sample => sample < 200))
}

test "a length from a saved design is that design, without its flaw" {
  swatch_rows = swatch.restore(design).picture
  Preview { shape, repeat, .. } = planned(design, "200px")
  loom = Loom.new(repeat, shape)
  for y in 0..200 {
    expect loom.rows(y, y + 1) == swatch_rows.rows(y % 10, y % 10 + 1)
  }
}

test "a file with any scale gives a length at any resolution, or is refused" (
  scale: Scale?,
  dpi: Dpi?,
) {
  contents = Contents { ..unpack(each(flawed, design)).whole, details: Details { scale } }
  side = Distance.read("5px") else panic("it's a distance")
  made = plan(contents, Request { length: side, width: side, dpi }) catch Impossible(reason) {
    expect dpi is not none and reason is :no_scale | :too_coarse
    return
  }

  expect Loom.new(made.repeat, made.shape).rows(0, 5).size == 5 * 5 * 3
}

// Cloth that lay 3 degrees askew, on a scanner whose pixels are half as tall as they're wide.
fn oblong_plan(scale: Scale) -> Preview {
  cloth = Cloth {
    shape: Shape { width: 110, height: 130, channels: 1 },
    lattice: Lattice { across: Vector { x: 19.97, y: 2.09 }, down: Vector { x: -0.84, y: 31.96 } },
  }

  file = swatch.encode(Scan { picture: cloth.picture(), details: Details { scale } }, 2)
  planned(file, "5px")
}

test "a length is straight when the scan only records the proportions of its pixels" {
  repeat = oblong_plan(Scale { across: 1, down: 2, is_metric: false }).repeat
  expect repeat.layout.right.down == 0 and repeat.layout.down.across == 0
}

test "a length is laid out the same whether or not the scale is physical" {
  scale = Scale { across: each(1, 2, 3), down: each(1, 2, 4), is_metric: true }
  expect oblong_plan(Scale { ..scale, is_metric: false }).repeat == oblong_plan(scale).repeat
}

test "a length of opaque cloth is opaque" (
  is_gray: Bool,
  limit: Limit,
  roughness: u8,
  mark: (u8, u8),
  is_coarser: Bool,
) {
  set_time_limit(120s)
  shape = Shape { width: 80, height: 64, channels: if is_gray { 2 } else { 4 } }
  var picture = Cloth { shape, stretch: 1.0, shadow: 0.3, noise: roughness / 4 }.picture()
  paint(edit picture, 0, 30, 1 + mark.0 % 80, 1 + mark.1 % 30, mark.1)
  for at in 1..=shape.pixel_count() { picture.samples[at * shape.channels - 1] = 255 }
  details = Details { scale: Scale { across: 11811, down: 11811, is_metric: true } }
  side = Distance.read("50px") else panic("it's a distance")
  request = Request { length: side, width: side, dpi: if is_coarser { 130 } else { 300 } }
  made = plan(unpack(swatch.encode(Scan { picture, details }, limit)).whole, request)
  pixels = Loom.new(made.repeat, made.shape).rows(0, 50)
  expect pixels.chunks(shape.channels).all(pixel => pixel.last() == 255)
}

test "solid stripes that lie exactly straight get no lines that they don't have" {
  set_time_limit(120s)
  shape = Shape { width: 434, height: 351, channels: 3 }
  (navy, tan): ([u8; 3], [u8; 3]) = ([30, 40, 100], [190, 175, 140])
  samples = List.filled_by(shape.sample_count(), at => {
    if at / 3 % 434 % 57 < 30 { navy[at % 3] } else { tan[at % 3] }
  })

  scan = Scan { picture: Picture { shape, samples }, details: Details {} }
  made = planned(swatch.encode(scan, 4), "351px")

  // A stripe's edge may be a tenth of a pixel out of place.
  for at, sample in Loom.new(made.repeat, made.shape).rows(0, 351) {
    expect (Int(sample) - Int(samples[at])).abs() <= 16
  }
}
