// Decompresses a zlib stream whose size is known.
import cursor/low_bits
import ./zlib { Adler, end_of_block, huffman_codes, length_order, max_code_length }

pub type Corrupt {}

// DEFLATE can't expand by more than this, so a larger size is refused before it's allocated.
const max_expansion = 1032

const length_start = [
  3, 4, 5, 6, 7, 8, 9, 10, 11, 13, 15, 17, 19, 23, 27, 31, 35, 43, 51, 59, 67, 83, 99, 115, 131,
  163, 195, 227, 258,
]

const distance_start = [
  1, 2, 3, 4, 5, 7, 9, 13, 17, 25, 33, 49, 65, 97, 129, 193, 257, 385, 513, 769, 1025, 1537, 2049,
  3073, 4097, 6145, 8193, 12289, 16385, 24577,
]

// For each value of the next bits, an entry has 16 times the symbol plus its length, or 0 if no
// code begins that way.
type Code { symbols: Size, entries: List<u16> }
  claim @entries.size > 0
  claim every entry in @entries { entry == 0 or (entry % 16 > 0 and entry / 16 < @symbols) }

fn Code.new(lengths: [u8]) -> Code {
  proved require lengths.size <= 320, lengths.all(length => length <= max_code_length)
  claim never panics
  claim terminates
  claim if succeeds { result.symbols == lengths.size }

  codes = huffman_codes(lengths) else fail Corrupt {}
  size = 1 << Int(lengths.max() else 0)
  var entries = List.filled(size, u16(0))
  for symbol, length in lengths {
    if length == 0 { continue }
    var at = Int(codes[symbol])
    while at < size {
      entries[at] = u16(16 * symbol + Int(length))
      at += 1 << Int(length)
    }
  }

  Code { symbols: lengths.size, entries }
}

// Past the end of the input there are zeros, until `refill` notices.
type Bits { input: [u8], next: Int, word: u64 = 0, count: Int = 0 }
  claim 0 <= @count < 64 and @count <= 8 * @next and @next <= @input.size + 16

// How many more bits can be read, with the zeros. Every step reads some, so inflating ends.
spec fn Bits.left(self) -> Int { 8 * (@input.size + 16 - @next) + @count }

// Makes 56 bits available, which is enough for a length and a distance.
inline fn Bits.refill(edit self) {
  claim never panics
  claim @left() == (old self).left() and (fails or @count >= 56)

  if @next > @input.size + 8 { fail Corrupt {} }
  low_bits.refill_padded(@input, edit @next, edit @word, edit @count)
}

inline fn Bits.number(edit self, width: Int) -> Int {
  proved require 0 <= width <= min(@count, 15)
  claim never panics
  claim 0 <= result < 1 << width
  claim @count == old @count - width and @left() == (old self).left() - width

  number = Int(@word & ((u64(1) << width) - 1))
  @word >>= width
  @count -= width
  number
}

inline fn Bits.symbol(edit self, code: Code) -> Int {
  proved require @count >= max_code_length
  claim never panics
  claim if succeeds {
    0 <= result < code.symbols
      and @count >= old @count - max_code_length
      and @left() < (old self).left()
  }

  entry = Int(code.entries[Int(@word & u64(code.entries.size - 1))])
  if entry == 0 { fail Corrupt {} }
  _ = @number(entry % 16)
  entry / 16
}

// Skips to a whole byte, and returns the next `size` of them.
fn Bits.bytes(edit self, size: u16) -> List<u8> {
  claim never panics
  claim if succeeds { result.size == size and @left() <= (old self).left() }

  start = @next - @count / 8
  bytes = copy (@input.slice(start, start + size) else fail Corrupt {})
  (@next, @word, @count) = (start + size, 0, 0)
  bytes
}

pub fn inflate(input: [u8], size: Size) -> List<u8> {
  claim never panics
  claim terminates
  claim if succeeds { result.size == size }

  header = input.be16(0) else fail Corrupt {}
  is_plain_deflate = header & 0x8F20 == 0x0800 and header % 31 == 0
  if not is_plain_deflate or size / max_expansion > input.size { fail Corrupt {} }

  var out = List.filled(size, u8(0)), filled = 0, bits = Bits { input, next: 2 }
  loop {
    decreases bits.left()

    bits.refill()
    is_last = bits.number(1) == 1
    filled = match bits.number(2) {
      0 => copy_stored(edit bits, edit out, filled)
      1 => expand(edit bits, fixed_codes(), edit out, filled)
      2 => {
        codes = read_codes(edit bits)
        expand(edit bits, codes, edit out, filled)
      }
      else => fail Corrupt {}
    }

    if is_last { break }
  }

  if filled != size or bits.bytes(4).load_be32(0) != Adler.of(out).value() { fail Corrupt {} }
  out
}

fn copy_stored(edit bits: Bits, edit out: [u8], start: Int) -> Int {
  proved require 0 <= start <= out.size
  claim never panics
  claim if succeeds { 0 <= result <= out.size and bits.left() <= (old bits).left() }

  header = bits.bytes(4)
  size = header.load_le16(0)
  if header.load_le16(2) != ~size or size > out.size - start { fail Corrupt {} }
  out[start..start + size].copy_from(bits.bytes(size))
  start + size
}

data Codes { literals: Code, distances: Code }

table fixed_length(symbol: Int) -> u8 {
  144..=255 => 9
  256..=279 => 7
  else      => 8
}

fn fixed_codes() -> Codes {
  Codes { literals: Code.new(List.filled_by(288, fixed_length)), distances: Code.new([u8(5); 32]) }
}

fn read_codes(edit bits: Bits) -> Codes {
  proved require bits.count >= 14
  claim never panics
  claim terminates
  claim if succeeds { bits.left() <= (old bits).left() }

  literal_count = bits.number(5) + 257
  total = literal_count + bits.number(5) + 1
  var length_lengths = [u8(0); 19]
  for symbol in length_order[..bits.number(4) + 4] {
    bits.refill()
    length_lengths[symbol] = u8(bits.number(3))
  }

  length_code = Code.new(length_lengths)
  var lengths = List<u8>()
  while lengths.size < total {
    invariant lengths.all(length => length <= max_code_length) and bits.left() <= (old bits).left()
    decreases total + 138 - lengths.size

    bits.refill()
    match bits.symbol(length_code) {
      16 => lengths.grow_by(3 + bits.number(2), lengths.last() else fail Corrupt {})
      17 => lengths.grow_by(3 + bits.number(3), 0)
      18 => lengths.grow_by(11 + bits.number(7), 0)
      length => lengths.push(u8(length))
    }
  }

  if lengths.size > total { fail Corrupt {} }
  Codes {
    literals: Code.new(lengths[..literal_count]),
    distances: Code.new(lengths[literal_count..]),
  }
}

// Decodes one block into `out` from `start`, and returns where it ends.
fn expand(edit bits: Bits, codes: Codes, edit out: [u8], start: Int) -> Int {
  proved require 0 <= start <= out.size
  claim never panics
  claim terminates
  claim if succeeds { 0 <= result <= out.size and bits.left() <= (old bits).left() }

  var at = start
  loop {
    decreases bits.left()

    bits.refill()
    symbol = bits.symbol(codes.literals)
    if symbol < end_of_block {
      if at >= out.size { fail Corrupt {} }
      out[at] = u8(symbol)
      at += 1
      continue
    }

    if symbol == end_of_block { return at }
    class = symbol - end_of_block - 1
    shortest = length_start.get(class) else fail Corrupt {}
    length = shortest + bits.number(if class == 28 { 0 } else { max(class / 4 - 1, 0) })
    distance_class = bits.symbol(codes.distances)
    nearest = distance_start.get(distance_class) else fail Corrupt {}
    distance = nearest + bits.number(max(distance_class / 2 - 1, 0))
    if distance > at or length > out.size - at { fail Corrupt {} }

    // The copy may overlap its source, and then it repeats it.
    for to in at..at + length { out[to] = out[to - distance] }
    at += length
  }
}
