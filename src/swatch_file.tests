// The contents, with close-ups of their first and last pixels.
fn with_corners(whole: Contents, pieces: (Contents?, Contents?)?) -> Stored {
  (first, last) = pieces else return Stored { whole }
  Shape { width, height, channels } = whole.shape
  shape = Shape { width: 1, height: 1, channels }
  close_ups: List<CodedCloseUp> = [
    CodedCloseUp {
      area: Area { left: 0, top: 0, right: 1, bottom: 1 },
      piece: first.map(piece => Contents { ..piece, shape }),
    },
    CodedCloseUp {
      area: Area { left: width - 1, top: height - 1, right: width, bottom: height },
      piece: last.map(piece => Contents { ..piece, shape }),
    },
  ]

  Stored { whole, close_ups }
}

test "contents read back exactly" (contents: Contents, pieces: (Contents?, Contents?)?) {
  stored = with_corners(contents, pieces)
  expect unpack(pack(stored)) == stored
}

test "a file that's changed or cut short is refused" (
  contents: Contents,
  pieces: (Contents?, Contents?)?,
  position: u16,
  flip: u8,
) {
  var file = pack(with_corners(contents, pieces))
  at = Int(position) % file.size
  expect unpack(file[..at]) fails _
  file[at] ^= max(flip, 1)
  expect unpack(file) fails _
}

test "older releases read a file just if it has no close-ups" (
  contents: Contents,
  pieces: (Contents?, Contents?)?,
) {
  file = pack(with_corners(contents, pieces))
  body = file[signature.size..file.size - 4]
  if pieces is none {
    expect body == bytes.encode(contents)
  } else {
    expect bytes.try_decode<Contents>(body) is none
  }
}

test "a close-up that's outside the swatch, or unlike its piece, is malformed" (
  any_contents: Contents,
) {
  whole = Contents { ..any_contents, shape: Shape { width: 9, height: 5, channels: 3 } }
  (left, top, right, bottom, shape) = each(
    (-1, 0, 2, 2, none),
    (0, 0, 10, 2, none),
    (0, 0, 2, 6, none),
    (2, 0, 2, 2, none),
    (Int.min_value(), 0, Int.max_value(), 2, some(whole.shape)),
    (0, 0, 9, 4, some(whole.shape)),
    (0, 0, 9, 5, some(Shape { ..whole.shape, channels: 4 })),
  )

  close_up = CodedCloseUp {
    area: Area { left, top, right, bottom },
    piece: shape.map(wrong => Contents { ..whole, shape: wrong }),
  }

  body = bytes.encode(whole) + bytes.encode(Appendix { close_ups: [close_up] })
  expect unpack(concat([signature, body, crc.crc32(0, body).le_bytes()])) fails :malformed
}
