// The contents, with close-ups of their first and last pixels.
fn with_corners(whole: Contents, pieces: (Contents?, Contents?)?) -> Stored {
  (first, last) = pieces else return Stored { whole }
  Shape { width, height, channels } = whole.shape
  shape = Shape { width: 1, height: 1, channels }
  close_ups: List<CodedCloseUp> = [
    CodedCloseUp {
      area: Area { left: 0, top: 0, right: 1, bottom: 1 },
      piece: first.map(piece => Contents { ..piece, shape }),
    },
    CodedCloseUp {
      area: Area { left: width - 1, top: height - 1, right: width, bottom: height },
      piece: last.map(piece => Contents { ..piece, shape }),
    },
  ]

  Stored { whole, close_ups }
}

test "contents read back exactly" (
  contents: Contents,
  pieces: (Contents?, Contents?)?,
  name: Name?,
) {
  stored = Stored { ..with_corners(contents, pieces), name }
  expect unpack(pack(stored)) == stored
}

test "a file that's changed or cut short is refused" (
  contents: Contents,
  pieces: (Contents?, Contents?)?,
  name: Name?,
  position: u16,
  flip: u8,
) {
  var file = pack(Stored { ..with_corners(contents, pieces), name })
  at = Int(position) % file.size
  expect unpack(file[..at]) fails _
  file[at] ^= max(flip, 1)
  expect unpack(file) fails _
}

test "older releases read a file just if it has no close-ups" (
  contents: Contents,
  pieces: (Contents?, Contents?)?,
) {
  file = pack(with_corners(contents, pieces))
  body = file[signature.size..file.size - 4]
  if pieces is none {
    expect body == bytes.encode(contents)
  } else {
    expect bytes.try_decode<Contents>(body) is none
  }
}

// A file with this body, and the right checksum for it.
fn sealed(body: [u8]) -> List<u8> { concat([signature, body, crc.crc32(0, body).le_bytes()]) }

test "a close-up that's outside the swatch, or unlike its piece, is malformed" (
  any_contents: Contents,
) {
  whole = Contents { ..any_contents, shape: Shape { width: 9, height: 5, channels: 3 } }
  (left, top, right, bottom, shape) = each(
    (-1, 0, 2, 2, none),
    (0, 0, 10, 2, none),
    (0, 0, 2, 6, none),
    (2, 0, 2, 2, none),
    (Int.min_value(), 0, Int.max_value(), 2, some(whole.shape)),
    (0, 0, 9, 4, some(whole.shape)),
    (0, 0, 9, 5, some(Shape { ..whole.shape, channels: 4 })),
  )

  close_up = CodedCloseUp {
    area: Area { left, top, right, bottom },
    piece: shape.map(wrong => Contents { ..whole, shape: wrong }),
  }

  body = bytes.encode(whole) + bytes.encode(Appendix { close_ups: [close_up] })
  expect unpack(sealed(body)) fails :malformed
}

test "older releases refuse a file that has a name" (
  contents: Contents,
  pieces: (Contents?, Contents?)?,
  name: Name,
) {
  file = pack(Stored { ..with_corners(contents, pieces), name })
  body = file[signature.size..file.size - 4]
  expect bytes.try_decode<Contents>(body) is none

  // Those that know of close-ups take all that follows the contents for them.
  expect bytes.try_decode<Appendix>(body[contents.byte_count()..]) is none
}

test "a name costs its own bytes, and at most ten more" (
  contents: Contents,
  pieces: (Contents?, Contents?)?,
  any_name: Name,
) {
  name = each(any_name, Name { text: "🧵".repeat(200) })
  plain = with_corners(contents, pieces)
  expect pack(Stored { ..plain, name }).size - pack(plain).size <= name.text.size + 10
}

data ForgedName is Bytes { text: List<u8> }

fn forged_name(text: [u8]) -> List<u8> { bytes.encode(ForgedName { text: copy text }) }

test "a name that couldn't have been given, or is missing or followed by more, is malformed" (
  whole: Contents,
) {
  start = bytes.encode(whole) + bytes.encode(Appendix { close_ups: [] })
  expect unpack(sealed(start + forged_name("Glen"))).name == Name { text: "Glen" }
  ending = each(
    forged_name(""),
    forged_name("x".repeat(201)),
    forged_name("Glen\nlimit:   0 levels in each channel"),
    forged_name("\u{9b}2J"),
    forged_name([0xe9]),
    forged_name("Glen") + forged_name("Glen"),
    List<u8>(),
  )

  expect unpack(sealed(start + ending)) fails :malformed
}
