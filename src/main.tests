// These tests run the real main on a simulated machine.
import server/scenarios {
  CommandResult, check_all_or_nothing, read_file_bytes, run_command, write_file,
}
import shlex
import ./cloth { Cloth, noise, paint }
import ./coded_repeat { CodedRepeat }
import ./grid { Grid }
import ./picture { Area, Channels, ColorChunk, Details, Scale, Shape, Side }
import ./repeat { Layout, Step }
import ./search/lid { find_border }
import ./swatch_file { CodedCloseUp, Contents }

fn png_of(scan: Scan) -> List<u8> {
  var file = List<u8>()
  writer.write(
    scan.picture.shape,
    scan.details,
    (top, bottom) => copy scan.picture.rows(top, bottom),
    piece => file.extend(piece),
  )

  file
}

fn small_scan() -> Scan {
  shape = Shape { width: 6, height: 3, channels: 3 }
  Scan {
    picture: Picture { shape, samples: List.filled_by(54, at => u8(at * at % 251)) },
    details: Details { scale: Scale { across: 11811, down: 11811, is_metric: true } },
  }
}

fn with_scan(scan: Scan, scene: fn()) {
  scenarios.run(main, autostart: false, () => {
    write_file("scan.png", png_of(scan))
    scene()
  })
}

fn saved(name: Str) -> List<u8> { read_file_bytes(name) else panic("the file wasn't saved") }

fn refusal(exit_code: u8, message: Str) -> CommandResult {
  CommandResult { exit_code, stderr: "swatch: {message}\n" }
}

test "a limit of 0 restores the scan exactly" with scenarios {
  with_scan(small_scan(), () => {
    expect run_command("encode scan.png a.swatch --limit 0").exit_code == 0
    expect run_command("restore a.swatch a.png") == CommandResult {}
    expect reader.read(saved("a.png")) == small_scan()
  })
}

test "encode and info describe the file" with scenarios {
  with_scan(small_scan(), () => {
    encoded = run_command("encode scan.png a.swatch")
    size = saved("a.swatch").size
    expect encoded.stdout.lines() == [
      "pixels:  6 x 3, RGB",
      "scale:   300 dpi, 0.5 x 0.3 mm",
      "limit:   4 levels in each channel",
      "coding:  direct blocks",
      "file:    {size} bytes, {(F64(8 * size) / 18.0).to_fixed(3)} bits a pixel",
    ]

    expect run_command("info a.swatch") == encoded
  })
}

test "a length has the size and the scale that were asked for" with scenarios {
  cloth = Cloth { shape: Shape { width: 96, height: 80, channels: 3 } }
  with_scan(Scan { ..small_scan(), picture: cloth.picture() }, () => {
    expect run_command("encode scan.png a.swatch").stdout
      .contains("a repeat of 21.3 px at 3.2 degrees by 17.6 px")
    (options, width, height, per_meter) = each(
      ("--length 1cm", 96, 118, 11811),
      ("--length 1in --width 20px --dpi 100", 20, 100, 3937),
      ("--length 30px --dpi 150", 48, 30, 5906),
    )

    expect run_command("length a.swatch a.png {options}") == CommandResult {}
    made = reader.read(saved("a.png"))
    expect made.picture.shape == Shape { width, height, channels: 3 }
    expect made.details.scale
      == Scale { across: u32(per_meter), down: u32(per_meter), is_metric: true }
  })
}

test "with no scale a length is measured in pixels, and with no repeat it's mirrored"
    with scenarios {
  with_scan(Scan { ..small_scan(), details: Details {} }, () => {
    _ = run_command("encode scan.png a.swatch --limit 0")
    no_scale =
      "a.swatch: the scan recorded no physical scale, so give sizes in px and leave out --dpi"
    bad_size = "a.swatch: each side of the length has to be from 1 to 1,048,576 pixels"
    expect run_command("length a.swatch a.png --length 1m") == refusal(2, no_scale)
    expect run_command("length a.swatch a.png --length 5px --dpi 72") == refusal(2, no_scale)
    expect run_command("length a.swatch a.png --length 0.1px") == refusal(2, bad_size)
    expect run_command("length a.swatch a.png --length 1e30px") == refusal(2, bad_size)
    expect read_file_bytes("a.png") is none
    expect run_command("length a.swatch a.png --length 4px")
      == refusal(0, "this cloth has no repeat, so the length mirrors the whole swatch")
    expect reader.read(saved("a.png")).picture.samples
      == small_scan().picture.samples + small_scan().picture.rows(2, 3)
  })
}

test "a bad input is refused, and nothing is written" with scenarios {
  with_scan(small_scan(), () => {
    _ = run_command("encode scan.png a.swatch")
    write_file("cut.swatch", saved("a.swatch")[..40])
    expect run_command("encode a.swatch out") == refusal(1, "a.swatch: it isn't a PNG file")
    expect run_command("restore scan.png out") == refusal(1, "scan.png: it isn't a swatch file")
    expect run_command("restore cut.swatch out")
      == refusal(1, "cut.swatch: the swatch file is damaged or incomplete")
    expect run_command("restore x out") == refusal(2, "\"x\": no such file or folder")
    expect run_command("encode scan.png out --limit 256").exit_code == 2
    expect read_file_bytes("out") is none
  })
}

test "an input is never overwritten" with scenarios {
  with_scan(small_scan(), () => {
    command = each("encode", "restore", "restore --close-up 1", "length --length 1px")
    expect run_command("{command} scan.png ./scan.png")
      == refusal(2, "scan.png: the output would overwrite this input")
    expect saved("scan.png") == png_of(small_scan())
  })
}

test "a second scan or swatch file on the command line is never replaced" with scenarios {
  with_scan(small_scan(), () => {
    _ = run_command("encode scan.png a.swatch")
    write_file("glen.png", "my first scan\n")
    write_file("navy.png", "my second scan\n")
    write_file("cut.swatch", "SWATCH but cut short\n")
    write_file("navy.swatch", "my other swatch\n")
    write_file("note.txt", "Glen check, 280 g\n")
    (command, exit_code, words) = each(
      ("encode scan.png navy.png", 2, ".png"),
      ("restore a.swatch navy.swatch", 2, ".swatch"),
      ("encode glen.png navy.png", 2, ".png"),
      ("restore cut.swatch navy.swatch", 2, ".swatch"),
      ("length cut.swatch JACKET.SWATCH --length 80cm", 2, ".swatch"),
      ("encode note.txt glen.png.swatch", 1, "PNG"),
    )

    result = run_command(command)
    expect saved("navy.png") == "my second scan\n".bytes
    expect saved("navy.swatch") == "my other swatch\n".bytes
    expect result.exit_code == exit_code and result.stdout == "" and result.stderr.contains(words)
    expect read_file_bytes("JACKET.SWATCH") is none and read_file_bytes("glen.png.swatch") is none
  })
}

test "an output is refused just when it ends as an input would, in any case of letters" (
  capitals: [Bool; 7],
  exists: Bool,
) with scenarios {
  (command, ending, other) = each(
    ("encode scan.png", ".png", ".swatch"),
    ("restore a.swatch", ".swatch", ".png"),
    ("length --length 2px --mirror a.swatch", ".swatch", ".png"),
  )

  var typed = ""
  for at, letter in ending.bytes {
    typed.push(if capitals[at] { letter.upper_ascii() } else { letter })
  }

  with_scan(small_scan(), () => {
    _ = run_command("encode scan.png a.swatch")
    for output in [typed, "b{typed}", "./é{other}{typed}"] {
      if exists { write_file(output, "as it was") }
      result = run_command("{command} {output}")
      expect result.exit_code == 2 and result.stdout == "" and result.stderr.contains(ending)
      if exists {
        expect saved(output) == "as it was".bytes
      } else {
        expect read_file_bytes(output) is none
      }
    }

    for output in ["b{typed}{other}", "b{typed}2", "b{typed[1..]}"] {
      expect run_command("{command} {output}").exit_code == 0 and not saved(output).is_empty()
    }
  })
}

test "whatever fails, an output is whole or absent" with scenarios {
  with_scan(small_scan(), () => {
    _ = run_command("encode scan.png a.swatch")
    check_all_or_nothing(
      each(
        "encode scan.png b.swatch",
        "encode scan.png b.swatch --max-size 1kB",
        "restore a.swatch a.png",
        "length a.swatch a.png --length 9px",
      )
    )
  })
}

test "a length of something that isn't a whole swatch file is refused" with scenarios {
  scenarios.run(main, autostart: false, () => {
    write_file("note.txt", "Glen check, 280 g\n")
    write_file("cut.swatch", "SWATCH but cut short\n")
    (arguments, exit_code, words) = each(
      ("note.txt jacket.png --length 80cm", 1, "swatch file"),
      ("cut.swatch jacket.png --length 80cm", 1, "damaged"),
      ("cut.swatch cut.swatch --length 80cm", 2, "overwrite"),
      ("cut.swatch jacket.png --length 80", 2, "--length"),
      ("cut.swatch jacket.png --length 80cm --mirror", 1, "damaged"),
      ("cut.swatch cut.swatch --mirror --length 80cm", 2, "overwrite"),
      ("cut.swatch jacket.png --mirror", 2, "--length"),
    )

    result = run_command("length {arguments}")
    expect result.exit_code == exit_code and result.stdout == "" and result.stderr.contains(words)
    expect read_file_bytes("jacket.png") is none
    expect saved("cut.swatch") == "SWATCH but cut short\n".bytes
  })
}

// A file with a right checksum, and as many bands as its shape needs.
fn forged(width: Side, height: Side, repeat: CodedRepeat? = none) -> List<u8> {
  swatch_file.pack(Stored { whole: forged_contents(width, height, repeat) })
}

fn forged_contents(width: Side, height: Side, repeat: CodedRepeat? = none) -> Contents {
  Contents {
    shape: Shape { width, height, channels: 4 },
    details: Details {},
    limit: 0,
    repeat,
    bands: List.filled(height.ceil_div(256), List.filled(8, u8(0))),
  }
}

fn too_large(megapixels: Int) -> CommandResult {
  advice = "if you trust it and have the memory, add --max-megapixels {megapixels}"
  refusal(1, "a.swatch: it's too large, at {megapixels} megapixels; {advice}")
}

const decoding_commands = ["restore a.swatch a.png", "length a.swatch a.png --length 9px"]

fn forged_repeat(tile_width: Side, tile_height: Side) -> CodedRepeat {
  small = Shape { width: 1, height: 1, channels: 4 }
  step = Step { across: 0, down: 0 }
  CodedRepeat {
    tile_width,
    tile_height,
    tile_limit: 0,
    tile: List.filled(tile_height.ceil_div(256), List.filled(8, u8(0))),
    layout: Layout { right: step, down: step },
    warp: Grid.filled(small, 32, 2, 0).encode(),
    shading: Grid.filled(small, 32, 4, 256).encode(),
  }
}

test "a file that claims a huge picture or a huge tile is refused" with scenarios {
  huge_tile = forged_repeat(1 << 20, 1 << 20)
  close_up = CodedCloseUp {
    area: Area { left: 0, top: 0, right: 1, bottom: 1 },
    piece: forged_contents(1, 1, huge_tile),
  }

  scenarios.run(main, autostart: false, () => {
    (file, megapixels) = each(
      (forged(1 << 20, 1 << 20), 1_099_512),
      (forged(15_000, 10_001), 151),
      (forged(1, 1, huge_tile), 1_099_512),
      (swatch_file.pack(Stored { whole: forged_contents(1, 1), close_ups: [close_up] }), 1_099_512),
    )

    write_file("a.swatch", file)
    expect run_command(each(decoding_commands)) == too_large(megapixels)
    expect read_file_bytes("a.png") is none
    expect run_command("info a.swatch").exit_code == 0
  })
}

test "--max-megapixels says how large a swatch may be" with scenarios {
  scenarios.run(main, autostart: false, () => {
    command = each(decoding_commands)
    malformed = refusal(1, "a.swatch: the swatch file's contents are malformed")
    write_file("a.swatch", forged(1000, 1000))
    expect run_command("{command} --max-megapixels 1") == malformed
    write_file("a.swatch", forged(1000, 1001))
    expect run_command("{command} --max-megapixels 1") == too_large(2)
    expect run_command("{command} --max-megapixels 2") == malformed
  })
}

// Opaque cloth with an alpha channel, cut out on a clear ground that's `border` pixels wide.
fn cut_out(border: Int) -> Picture {
  shape = Shape { width: 128, height: 112, channels: 4 }
  var picture = Cloth { shape, shadow: 0.1, noise: 2 }.picture()
  for at in 0..shape.pixel_count() {
    (x, y) = (at % shape.width, at / shape.width)
    is_cloth = border <= x < shape.width - border and border <= y < shape.height - border
    picture.samples[4 * at + 3] = 255
    if not is_cloth { picture.samples[4 * at..4 * at + 4].fill(0) }
  }

  picture
}

test "solid cloth comes back solid, and a clear ground clear" with scenarios {
  (border, options, limit) = each((0, " --limit 8", 8), (0, " --limit 12", 12), (16, "", 4))
  picture = cut_out(border)
  with_scan(Scan { ..small_scan(), picture }, () => {
    expect run_command("encode scan.png a.swatch{options}").stdout.contains("a repeat of")
    expect run_command("restore a.swatch a.png") == CommandResult {}
    restored = reader.read(saved("a.png")).picture
    expect restored.shape == picture.shape
    for at, sample in picture.samples {
      expect (Int(restored.samples[at]) - Int(sample)).abs() <= if at % 4 == 3 { 0 } else { limit }
    }

    expect run_command("length a.swatch b.png --length 600px") == CommandResult {}
    length = reader.read(saved("b.png")).picture
    expect length.shape.channels == 4 and length.samples.chunks(4).all(pixel => pixel[3] == 255)
  })
}

test "only a length can be mirrored" with scenarios {
  scenarios.run(main, autostart: false, () => {
    write_file("cut.swatch", "SWATCH but cut short\n")
    command = each("restore cut.swatch out", "encode cut.swatch out", "info cut.swatch")
    result = run_command("{command} --mirror")
    expect result.exit_code == 2 and result.stdout == "" and result.stderr.contains("--mirror")
    expect read_file_bytes("out") is none
  })
}

// A picture and its mirror images, as far as some size.
fn reflections(picture: Picture, width: Side, height: Side) -> Picture {
  shape = Shape { ..picture.shape, width, height }
  samples = List.filled_by(shape.sample_count(), at => {
    x = reflected(at / shape.channels % width, picture.shape.width)
    y = reflected(at / shape.row_size(), picture.shape.height)
    picture.rows(y, y + 1)[x * shape.channels + at % shape.channels]
  })

  Picture { shape, samples }
}

fn reflected(at: Int, side: Int) -> Int {
  if at / side % 2 == 0 { at % side } else { side - 1 - at % side }
}

// Asks for a mirrored length of scan.png, and returns the restored swatch and that length.
fn mirror_scan(limit: Limit, options: Str) -> (Picture, Picture) {
  expect run_command("encode scan.png a.swatch --limit {limit}").exit_code == 0
  expect run_command("restore a.swatch a.png") == CommandResult {}
  expect run_command("length a.swatch b.png {options} --mirror") == CommandResult {}
  (reader.read(saved("a.png")).picture, reader.read(saved("b.png")).picture)
}

test "--mirror mirrors cloth that would be given a repeat, and prints nothing" with scenarios {
  picture = Cloth { shape: Shape { width: 96, height: 80, channels: 3 } }.picture()
  with_scan(Scan { ..small_scan(), picture }, () => {
    (restored, length) = mirror_scan(4, "--length 160px --width 192px")
    expect length == reflections(restored, 192, 160)
    expect run_command("length a.swatch c.png --length 160px --width 192px") == CommandResult {}
    expect saved("c.png") != saved("b.png")
  })
}

type SmallSide = Int where 1 <= it <= 72

test "a length that's asked to be mirrored has only the swatch and its mirror images" (
  sides: [SmallSide; 4],
  channels: Channels,
  has_repeat: Bool,
  scale: Scale?,
  limit: Limit,
) with scenarios {
  shape = Shape { width: sides[0], height: sides[1], channels }
  picture = if has_repeat { Cloth { shape }.picture() } else { noise(shape, 1) }
  (width, height) = (3 * sides[2], 3 * sides[3])
  with_scan(Scan { picture, details: Details { scale } }, () => {
    (restored, length) = mirror_scan(limit, "--length {height}px --width {width}px")

    // At a loose limit, an edge can become as plain as a lid.
    cloth = if find_border(restored, scale, limit) is :lid(area, _) {
      restored.cropped(area)
    } else {
      restored
    }

    expect length == reflections(cloth, width, height)
  })
}

test "--mirror gives the length of cloth with no repeat, without its lid, at any size"
    with scenarios {
  var picture = noise(Shape { width: 120, height: 100, channels: 3 }, 1)
  for edit sample in picture.samples { sample /= 2 }
  paint(edit picture, 0, 0, 120, 22, 245)
  paint(edit picture, 91, 0, 29, 100, 245)
  with_scan(Scan { ..small_scan(), picture }, () => {
    options = "--length 2cm{each("", " --width 1in")}{each("", " --dpi 70", " --dpi 450")}"
    (_, length) = mirror_scan(0, options)
    expect length.samples.all(sample => sample < 128)
    expect run_command("length a.swatch c.png {options}").stderr.contains("no repeat")
    expect saved("c.png") == saved("b.png")
  })
}

test "info ends with the --max-megapixels that a large file needs" with scenarios {
  scenarios.run(main, autostart: false, () => {
    write_file("a.swatch", forged(12_500, 12_100))
    large = run_command("info a.swatch")
    expect large.exit_code == 0
      and large.stdout.ends_with(" a pixel\nneeds:   --max-megapixels 152\n")
    write_file("a.swatch", forged(12_500, 12_000))
    usual = run_command("info a.swatch")
    expect usual.exit_code == 0 and usual.stdout.ends_with(" a pixel\n")
  })
}

type NearSide = Int where 11_500 <= it <= 13_000

test "the summary has the least --max-megapixels that opens a file, if the default doesn't" (
  near: (NearSide, NearSide),
  far: (Side, Side)?,
  tile: (Side, Side)?,
) with scenarios {
  (width, height) = far else near

  // With no bands in its tile or its picture, a file that's let in is found malformed before it
  // takes any memory.
  repeat = tile.map(((across, down)) => CodedRepeat { ..forged_repeat(across, down), tile: [] })
  contents = Contents { ..forged_contents(width, height, repeat), bands: [] }
  malformed = refusal(1, "a.swatch: the swatch file's contents are malformed")
  scenarios.run(main, autostart: false, () => {
    write_file("a.swatch", swatch_file.pack(Stored { whole: contents }))
    described = run_command("info a.swatch")
    expect described.exit_code == 0
    last = described.stdout.lines().last() else panic("there's a summary")
    if run_command("restore a.swatch a.png") == malformed {
      expect last.starts_with("file:")
      return
    }

    needed = last.strip_prefix("needs:   --max-megapixels ")?.to_int() else panic("it should say")
    expect run_command("restore a.swatch a.png --max-megapixels {needed}") == malformed
    expect run_command("restore a.swatch a.png --max-megapixels {needed - 1}") == too_large(needed)
  })
}

fn rough_scan() -> Scan {
  cloth = Cloth { shape: Shape { width: 96, height: 80, channels: 3 }, noise: 20 }
  Scan { ..small_scan(), picture: cloth.picture() }
}

test "--max-size gives the file and the summary of the limit that just fits" with scenarios {
  with_scan(rough_scan(), () => {
    (tried, spare, chosen) = each((8, 0, 8), (8, -1, 9), (0, 0, 0), (0, 1_000_000, 0), (16, 0, 16))
    _ = run_command("encode scan.png a.swatch --limit {tried}")
    fitted = run_command("encode scan.png b.swatch --max-size {saved("a.swatch").size + spare}B")
    expect fitted == run_command("encode scan.png a.swatch --limit {chosen}")
    expect saved("b.swatch") == saved("a.swatch")
  })
}

test "a size that the worst limit can't meet is refused, and the old file stays" with scenarios {
  with_scan(rough_scan(), () => {
    (options, worst) = each(("", 16), (" --limit 4", 4), (" --limit 0", 0), (" --limit 20", 20))
    _ = run_command("encode scan.png a.swatch --limit {worst}")
    size = Int(saved("a.swatch").size)
    write_file("b.swatch", "as it was")
    message =
      "at limit {worst} the file would be {size.with_commas()} bytes, which is over --max-size"
    expect run_command("encode scan.png b.swatch --max-size {size - 1}B{options}")
      == refusal(1, "scan.png: {message}")
    expect saved("b.swatch") == "as it was".bytes
  })
}

test "a malformed size is refused before the scan is read" with scenarios {
  scenarios.run(main, autostart: false, () => {
    write_file("note.txt", "Glen check, 280 g\n")
    result = run_command("encode note.txt glen.swatch --max-size {each("2000000", "0.5B", "2GB")}")
    expect result.exit_code == 2 and result.stdout == "" and result.stderr.contains("--max-size")
    expect read_file_bytes("glen.swatch") is none
  })
}

// The largest error in an area, in its colors and in its alpha.
fn errors_in(
  restored: Picture,
  scan: Picture,
  left: Int,
  top: Int,
  width: Int,
  height: Int,
) -> (Int, Int) {
  var color = 0, alpha = 0
  for at, sample in scan.samples {
    (x, y) = (at / 4 % scan.shape.width, at / 4 / scan.shape.width)
    if not (left <= x < left + width and top <= y < top + height) { continue }
    error = (Int(restored.samples[at]) - Int(sample)).abs()
    if at % 4 == 3 { alpha = max(alpha, error) } else { color = max(color, error) }
  }

  (color, alpha)
}

fn oblong_noise() -> Scan {
  Scan {
    picture: noise(Shape { width: 400, height: 500, channels: 4 }, 1),
    details: Details {
      scale: Scale { across: 11811, down: 23622, is_metric: true },
      color_chunks: [ColorChunk { kind: :srgb, body: [0] }],
    },
  }
}

test "a close-up meets its own limit, or the swatch's if that's lower" with scenarios {
  scan = oblong_noise()
  with_scan(scan, () => {
    (options, limit, sharp) =
      each(("--limit 8 --close-up-limit 0", 8, 0), ("--limit 8", 8, 2), ("--limit 1", 1, 1))

    encoded = run_command("encode scan.png a.swatch --close-up 1in,0.5in,0.25in,0.25in {options}")
    lines = encoded.stdout.lines()
    expect lines.size == 6 and lines[2].starts_with("limit:   {limit} level")
    expect lines[3] == "close-up 1: 75 x 150 at 300, 300, limit {sharp}"
    expect run_command("info a.swatch") == encoded
    expect run_command("restore a.swatch a.png") == CommandResult {}
    restored = reader.read(saved("a.png")).picture
    expect errors_in(restored, scan.picture, 300, 300, 75, 150) == (sharp, 0)
    expect errors_in(restored, scan.picture, 0, 0, 400, 500) == (limit, 0)
  })
}

test "a size is fitted with its close-ups, and never loosens them" with scenarios {
  with_scan(rough_scan(), () => {
    marks = "--close-up 1mm,2mm,1.5mm,1mm --close-up 80px,0px,200px,30px"
    (tried, spare, chosen) = each((8, 0, 8), (8, -1, 9), (1, 0, 1))
    _ = run_command("encode scan.png a.swatch --limit {tried} {marks}")
    size = saved("a.swatch").size + spare
    fitted = run_command("encode scan.png b.swatch --max-size {size}B {marks}")
    expect fitted == run_command("encode scan.png a.swatch --limit {chosen} {marks}")
    expect saved("b.swatch") == saved("a.swatch") and saved("b.swatch").size <= size
    expect fitted.stdout.lines()[3] == "close-up 1: 18 x 12 at 12, 24, limit {min(chosen, 2)}"
    expect fitted.stdout.lines()[4] == "close-up 2: 16 x 30 at 80, 0, limit {min(chosen, 2)}"
  })
}

test "a length is the same with close-ups as without" with scenarios {
  with_scan(rough_scan(), () => {
    options = "--length 100px{each("", " --mirror")}"
    marks = "--close-up 10px,10px,30px,30px --close-up 0px,60px,96px,2px --close-up-limit 0"
    expect run_command("encode scan.png a.swatch --limit 40").exit_code == 0
    expect run_command("encode scan.png b.swatch --limit 40 {marks}").exit_code == 0
    expect run_command("length a.swatch a.png {options}")
      == run_command("length b.swatch b.png {options}")
    expect saved("a.png") == saved("b.png")
  })
}

test "a close-up or its limit that can't be used is refused, and nothing is written"
    with scenarios {
  with_scan(Scan { ..small_scan(), details: Details {} }, () => {
    one = " --close-up 0px,0px,9px,9px"
    (options, words) = each(
      ("{one} --close-up 6px,0px,9px,9px", "close-up 2 has no pixel"),
      (" --close-up 6px,0px,9px,9px --max-size 1B", "close-up 1 has no pixel"),
      (" --close-up 0px,0px,1mm,1px", "close-up 1 needs a physical scale"),
      (" --close-up 10mm,20mm,15mm", "--close-up"),
      (" --close-up-limit 2", "--close-up-limit needs a --close-up"),
      ("{one} --close-up-limit 256", "--close-up-limit"),
      (one.repeat(9), "--close-up"),
    )

    result = run_command("encode scan.png a.swatch{options}")
    expect result.exit_code == 2 and result.stdout == "" and result.stderr.contains(words)
    expect read_file_bytes("a.swatch") is none
    expect run_command("encode scan.png a.swatch{one.repeat(8)}").stdout
      .contains("close-up 8: 6 x 3 at 0, 0, limit 2\ncoding:")
  })
}

test "with a size and close-ups, a scan that isn't a PNG is still refused as that" with scenarios {
  scenarios.run(main, autostart: false, () => {
    write_file("note.txt", "Glen check, 280 g\n")
    marks = "--close-up 0mm,0px,4cm,1.5in --close-up 9px,9px,5px,5px --close-up-limit 0"
    expect run_command("encode note.txt glen.swatch --max-size 1.5MB {marks}")
      == refusal(1, "note.txt: it isn't a PNG file")
  })
}

test "restore --close-up writes that area of the restored swatch, with its scale and colors"
    with scenarios {
  scan = Scan { ..rough_scan(), details: oblong_noise().details }
  with_scan(scan, () => {
    marks = "--close-up 10px,20px,50px,30px --close-up 40px,0px,200px,25px"
    expect run_command("encode scan.png a.swatch {marks} --limit {each(1, 9)}").exit_code == 0
    (number, area) = each(
      (1, Area { left: 10, top: 20, right: 60, bottom: 50 }),
      (2, Area { left: 40, top: 0, right: 96, bottom: 25 }),
    )

    expect run_command("restore a.swatch a.png") == CommandResult {}
    expect run_command("restore a.swatch b.png --close-up {number}") == CommandResult {}
    expect reader.read(saved("b.png"))
      == Scan { ..scan, picture: reader.read(saved("a.png")).picture.cropped(area) }
  })
}

test "a close-up that the file doesn't have is refused" with scenarios {
  with_scan(small_scan(), () => {
    one = " --close-up 0px,0px,2px,2px"
    (marks, number) = each(("", 1), (one, 2), (one, 0), (one, -1), (one, Int.min_value()))
    expect run_command("encode scan.png a.swatch{marks}").exit_code == 0
    expect run_command("restore a.swatch a.png --close-up {number}")
      == refusal(2, "a.swatch: it has no close-up {number}")
    expect read_file_bytes("a.png") is none
  })
}

test "a close-up of a file that's damaged or too large is refused" with scenarios {
  close_up = CodedCloseUp { area: Area { left: 0, top: 0, right: 1, bottom: 1 }, piece: none }
  scenarios.run(main, autostart: false, () => {
    (file, expected) = each(
      (
        copy "SWATCH but cut short\n".bytes,
        refusal(1, "a.swatch: the swatch file is damaged or incomplete"),
      ),
      (
        swatch_file.pack(Stored { whole: forged_contents(15_000, 10_001), close_ups: [close_up] }),
        too_large(151),
      ),
    )

    write_file("a.swatch", file)
    expect run_command("restore a.swatch a.png --close-up 1") == expected
    expect read_file_bytes("a.png") is none
  })
}

test "info begins with a file's name" with scenarios {
  scenarios.run(main, autostart: false, () => {
    named = Stored { whole: forged_contents(6, 3), name: Name { text: " Glen  check " } }
    write_file("a.swatch", swatch_file.pack(named))
    expect run_command("info a.swatch").stdout.starts_with("name:     Glen  check \npixels:  6 x 3")
  })
}

fn named(name: Str) -> Text { shlex.join(["--name", name]) }

const glen = "Glen check 4471, 280 g"

test "encode and info begin with the name, exactly as it was typed" with scenarios {
  with_scan(small_scan(), () => {
    name = each(glen, " Écossais  格子 №7 ", " ", "-x", "--help", "e\u{301} \u{200f}\"\\'")
    encoded = run_command("encode scan.png a.swatch {named(name)}")
    expect encoded.stdout.starts_with("name:    {name}\npixels:  6 x 3, RGB\n")
    expect encoded.stdout.contains("\nfile:    {saved("a.swatch").size} bytes")
    expect run_command("info a.swatch") == encoded
  })
}

test "any name reaches the summary" (name: Name) with scenarios {
  with_scan(small_scan(), () => {
    expect run_command("encode scan.png a.swatch {named(name.text)}").exit_code == 0
    expect run_command("info a.swatch").stdout.starts_with("name:    {name.text}\npixels:")
  })
}

test "a name changes nothing else in the summary but the size, and no PNG" with scenarios {
  with_scan(rough_scan(), () => {
    options = "--limit 10 --close-up 80px,0px,200px,50px"
    plain = run_command("encode scan.png a.swatch {options}").stdout
    with_name = run_command("encode scan.png b.swatch {options} {named(glen)}").stdout
    expect plain.contains("each channel\nclose-up 1: 16 x 50 at 80, 0, limit 2\n")
    expect with_name.cut_text("file:").0 == "name:    {glen}\n{plain.cut_text("file:").0}"
    command = each("restore", "restore --close-up 1", "length --length 140px")
    expect run_command("{command} a.swatch a.png") == run_command("{command} b.swatch b.png")
    expect saved("a.png") == saved("b.png")
  })
}

test "a bad name is refused before the scan is read, and a good one isn't" with scenarios {
  scenarios.run(main, autostart: false, () => {
    write_file("note.txt", "Glen check, 280 g\n")
    (name, exit_code, words) = each(
      ("é".repeat(200), 1, "PNG"),
      ("x".repeat(201), 2, "--name"),
      ("", 2, "--name"),
      ("Glen check\nlimit:   0 levels in each channel", 2, "--name"),
    )

    result = run_command("encode note.txt glen.swatch {named(name)}")
    expect result.exit_code == exit_code and result.stdout == "" and result.stderr.contains(words)
    expect read_file_bytes("glen.swatch") is none
  })
}

test "a file whose name has a changed byte is refused" with scenarios {
  with_scan(small_scan(), () => {
    _ = run_command("encode scan.png a.swatch {named(glen)}")
    var file = saved("a.swatch")
    start = file.find_bytes(glen) else panic("the name is kept as it is")
    file[start + each(0, 14, glen.size - 1)] ^= 1
    write_file("a.swatch", file)
    expect run_command(each("info a.swatch", each(decoding_commands)))
      == refusal(1, "a.swatch: the swatch file is damaged or incomplete")
    expect read_file_bytes("a.png") is none
  })
}

test "--max-size counts the name's bytes" with scenarios {
  with_scan(rough_scan(), () => {
    options = "{named(glen)}{each("", " --close-up 80px,0px,200px,30px")}"
    _ = run_command("encode scan.png a.swatch --limit 8 {options}")
    size = Int(saved("a.swatch").size)
    message = "at limit 8 the file would be {size.with_commas()} bytes, which is over --max-size"
    expect run_command("encode scan.png b.swatch --limit 8 --max-size {size - 1}B {options}")
      == refusal(1, "scan.png: {message}")
    (spare, chosen) = each((0, 8), (-1, 9))
    fitted = run_command("encode scan.png b.swatch --max-size {size + spare}B {options}")
    expect fitted == run_command("encode scan.png a.swatch --limit {chosen} {options}")
    expect saved("b.swatch") == saved("a.swatch") and saved("b.swatch").size <= size + spare
  })
}
