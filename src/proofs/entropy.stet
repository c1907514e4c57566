// Terms and lemmas for the proof that the range decoder undoes the encoder.
part of entropy

// ## What the decoder's steps return, and how they leave it

spec fn got_class(decoder: Decoder, odds: Odds) -> (Class, Decoder)? {
  opaque
  var after = decoder
  class = after.get_class(odds) catch _ { return none }
  (class, after)
}

spec fn got_rest(decoder: Decoder, class: Class) -> (Int, Decoder)? {
  opaque
  var after = decoder
  number = after.get_rest(class) catch _ { return none }
  (number, after)
}

spec fn passed(decoder: Decoder, bits: Bits, first: u64, end: u64) -> Decoder? {
  require first <= decoder.slot(bits) < end <= 1 << bits

  var after = decoder
  after.pass_slots(bits, first, end) catch _ { return none }
  after
}

// ## The stream as one large number

// The number that the first `size` bytes make, if zeros follow the input.
spec fn leading(input: [u8], size: Int) -> Int {
  if size <= 0 {
    0
  } else {
    256 * leading(input, size - 1) + (input.get(size - 1) else 0)
  }
}

// How far the input's number is above the low end of the range.
spec fn Encoder.code_in(self, input: [u8]) -> Int { leading(input, @out.size + 8) - @start() }

spec fn Encoder.leads_to(self, input: [u8]) -> Bool {
  input.size % 4 == 0 and @out.size < input.size and 0 <= @code_in(input) < @range
}

proof fn next_word(input: [u8], at: Int) {
  claim if at >= 0 and at % 4 == 0 and input.size % 4 == 0 {
    leading(input, at + 4) == (leading(input, at) << 32) + (input.be32(at) else 0)
  }
}

proof fn whole_input(input: [u8], size: Int) {
  require 0 <= size <= input.size
  claim leading(input, size) == big_endian(input[..size])
}

proof fn carried(before: [u8], after: [u8], at: Int) {
  require 0 <= at < before.size, after.size == before.size
  require after[..at] == before[..at], after[at] == before[at] + 1
  require every i in at + 1..after.size { after[i] == 0 and before[i] == 255 }
  decreases before.size
  claim big_endian(after) == big_endian(before) + 1

  last = before.size - 1
  if at < last { carried(before[..last], after[..last], at) }
}

proof fn all_ones(bytes: [u8]) {
  require every byte in bytes { byte == 255 }
  claim big_endian(bytes) + 1 == pow256(bytes.size)
}

proof fn one_more_word(bytes: [u8], next: u32) {
  claim big_endian(bytes + big_endian_bytes(Int(next), 4)) == (big_endian(bytes) << 32) + next
  claim pow256(bytes.size + 4) == pow256(bytes.size) << 32

  big_endian_join(bytes, big_endian_bytes(Int(next), 4))
}

proof fn slots_fit(range: u64, bits: Bits, count: u64) {
  require range >= word, count <= 1 << bits
  claim range >> bits > 0 and (range >> bits) * count <= range
}

// ## Learning

spec fn nudged(chance: Int, is_upward: Bool, shift: Int) -> Int {
  require shift >= 0

  target = if is_upward { certain } else { 0 }
  chance + ((target - chance) >> shift)
}

proof fn nudging_keeps_order(low: Int, high: Int, low_rises: Bool, high_rises: Bool, shift: Int) {
  require 0 <= low <= high <= certain, high_rises or not low_rises, 0 <= shift <= 8
  claim 0 <= nudged(low, low_rises, shift) <= nudged(high, high_rises, shift) <= certain
}
