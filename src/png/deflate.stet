// Compresses a zlib stream in pieces that can be made on different cores.
//
// Each piece is one Huffman block with no matches. Filtered photographs have few matches to find,
// so this is nearly as small as zlib's output for them, and many times as fast.
import cursor/low_bits
import ./zlib { Adler, end_of_block, huffman_codes, length_order, max_code_length }

pub const stream_start: [u8; 2] = [0x78, 0x01]

// An empty last block, and the checksum of all the pieces' bytes.
pub fn stream_end(checksum: Adler) -> List<u8> {
  var end: List<u8> = [0x03, 0x00]
  end.put_be32(checksum.value())
  end
}

pub fn compress_piece(bytes: [u8]) -> List<u8> {
  // Byte 0 always gets a code, since some readers refuse a code with a single symbol.
  var counts = [0; end_of_block + 1]
  (counts[0], counts[end_of_block]) = (1, 1)
  for byte in bytes { counts[byte] += 1 }
  lengths = code_lengths(counts)
  codes = huffman_codes(lengths) else panic("a Huffman tree's depths always make a code")

  var writer = low_bits.Writer.new()
  put_header(edit writer, lengths)
  for byte in bytes { writer.put(codes[byte], lengths[byte]) }
  writer.put(codes[end_of_block], lengths[end_of_block])

  // An empty stored block brings the piece to a whole byte.
  writer.put(0, 3)
  var piece = writer.finish()
  piece.extend([0, 0, 0xFF, 0xFF])
  piece
}

// The lengths are written in four bits each, which wastes about 100 bytes of a large piece.
fn put_header(edit writer: low_bits.Writer, lengths: [u8]) {
  writer.put(0b100, 3)  // This isn't the last block, and it has its own codes.
  writer.put(0, 10)     // There are 257 literals, and one distance.
  writer.put(length_order.size - 4, 4)
  for symbol in length_order {
    writer.put(if symbol <= max_code_length { 4 } else { 0 }, 3)
  }

  for length in lengths { writer.put(length.reverse_bits() >> 4, 4) }
  writer.put(0, 4)  // The distance has no code.
}

// If the best code is too deep, rare symbols are taken to be commoner until it isn't.
fn code_lengths(counts: [Int]) -> List<u8> {
  var least = 1
  loop {
    depths = huffman_depths(counts.map(count => if count == 0 { 0 } else { max(count, least) }))
    if depths.all(depth => depth <= max_code_length) { return depths }
    least *= 2
  }
}

data Subtree { weight: Int, symbols: List<Int> }

fn huffman_depths(weights: [Int]) -> List<u8> {
  var depths = List.filled(weights.size, u8(0)), forest = List<Subtree>()
  for symbol, weight in weights {
    if weight > 0 { forest.push(Subtree { weight, symbols: [symbol] }) }
  }

  forest.sort_by(tree => -tree.weight)
  while forest.pop() is some(lightest) and forest.pop() is some(next) {
    joined = Subtree {
      weight: lightest.weight + next.weight,
      symbols: lightest.symbols + next.symbols,
    }

    for symbol in joined.symbols { depths[symbol] += 1 }
    place = forest.partition_point(tree => tree.weight > joined.weight)
    forest.insert(place, joined)
  }

  depths
}
