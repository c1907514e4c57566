// What reading and writing zlib streams (RFC 1950 and 1951) have in common.

pub const end_of_block = 256
pub const max_code_length = 15

// The order in which a block's header gives the lengths of its code for code lengths.
pub const length_order = [16, 17, 18, 0, 8, 7, 9, 6, 10, 5, 11, 4, 12, 3, 13, 2, 14, 1, 15]

// Returns each symbol's canonical Huffman code, reversed so that its first bit is its lowest.
// Returns none if there are too many short lengths for that.
pub fn huffman_codes(lengths: [u8]) -> List<u16>? {
  claim never panics
  claim terminates
  claim if result is some(codes) { codes.size == lengths.size }

  var codes = List.filled(lengths.size, u16(0)), next = 0
  for length in 1..=max_code_length {
    next *= 2
    for symbol, symbol_length in lengths {
      if symbol_length != length { continue }
      if next >= 1 << length { return none }
      codes[symbol] = u16(next).reverse_bits() >> (16 - length)
      next += 1
    }
  }

  codes
}

const modulus = 65521
type Residue = Int where 0 <= it < modulus

// The Adler-32 checksum of some bytes, in a form that can be joined to the next bytes'.
pub data Adler { sum: Residue = 1, sum_of_sums: Residue = 0, size: Size = 0 }

pub fn Adler.of(bytes: [u8]) -> Adler {
  claim never panics
  claim terminates

  var adler = Adler {}
  for chunk in bytes.chunks(4096) { adler = adler.then(adler_of_chunk(chunk)) }
  adler
}

// A chunk is short enough for its sums to fit 32 bits, so they never wrap.
simd fn adler_of_chunk(chunk: [u8]) -> Adler {
  require chunk.size <= 4096

  var sum = u32(1), sum_of_sums = u32(chunk.size)
  for at, byte in chunk {
    sum +%= u32(byte)
    sum_of_sums +%= u32.wrap(chunk.size - at) *% u32(byte)
  }

  Adler { sum: Int(sum) % modulus, sum_of_sums: Int(sum_of_sums) % modulus, size: chunk.size }
}

pub fn Adler.then(self, next: Adler) -> Adler {
  Adler {
    sum: (@sum + next.sum - 1).floor_mod(modulus),
    sum_of_sums: (@sum_of_sums + next.sum_of_sums + next.size * (@sum - 1)).floor_mod(modulus),
    size: @size + next.size,
  }
}

pub fn Adler.value(self) -> u32 { u32((@sum_of_sums << 16) | @sum) }

expect Adler.of("Wikipedia").value() == 0x11E60398
expect huffman_codes([2, 1, 3, 3]) == [0b01, 0b0, 0b011, 0b111]
expect huffman_codes([1, 1, 1]) is none

test "checksums can be joined" (first: List<u8>, second: List<u8>) {
  expect Adler.of(first).then(Adler.of(second)) == Adler.of(first + second)
}
