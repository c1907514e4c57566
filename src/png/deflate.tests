import ./inflate { inflate }

fn stream_of(pieces: [List<u8>]) -> List<u8> {
  var stream = copy stream_start[..]
  for piece in pieces { stream.append(compress_piece(piece)) }
  stream + stream_end(Adler.of(pieces.flat_map(piece => piece)))
}

test "pieces decompress to their bytes, joined" (pieces: List<List<u8>>) {
  bytes = pieces.flat_map(piece => piece)
  expect inflate(stream_of(pieces), bytes.size) == bytes
}

test "very uneven counts still get codes that aren't too long" {
  // Doubling counts make the best tree as deep as it can be.
  var bytes = List<u8>()
  for symbol in 0..17 { bytes.grow_by(1 << symbol, u8(symbol)) }
  stream = stream_of([bytes])
  expect inflate(stream, bytes.size) == bytes
  expect stream.size < bytes.size / 3
}

expect huffman_depths([5, 0, 1, 1, 2]) == [1, 0, 3, 3, 2]
