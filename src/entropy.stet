// An adaptive range coder for signed numbers that are mostly small.
//
// A number's magnitude falls in one of 16 classes. The class is coded in a single step, by odds
// that one vector operation updates. Its sign and its place in the class follow as plain bits.
//
// It's proved that the decoder reads back whatever the encoder wrote. A later number can still
// change the bytes that are already out, so each writer's claim is about every input that the
// stream may yet become. The coders that are built on this one have claims of the same form.
part proofs/entropy

import ./damage { Damage }

pub const max_magnitude = (1 << 28) - 1

const classes = 16
const class_start = [0, 1, 2, 3, 4, 5, 6, 8, 12, 16, 24, 32, 64, 128, 256, 4352]
const class_bits: [u8; classes] = [0, 0, 0, 0, 0, 0, 1, 2, 2, 3, 3, 5, 6, 7, 12, 28]
const small_classes: List<u8> = List.filled_by(256, n => u8(search_class(n)))

// The classes share 2^16 slots. Each has one for certain, so that any number can be coded.
const slot_bits = 16
const slots = 1 << slot_bits

// Odds have this many bits below a slot, so that slow learning doesn't stall on rounding.
const fraction_bits = 12
const certain = i32((slots - classes) << fraction_bits)

// Odds learn quickly at first, and settle to a memory of about this many numbers.
const memory = 255

const word = u64(1) << 32

type Class = Int where 0 <= it < classes

// A range can be cut in two this many times.
type Bits = Int where 0 <= it <= 32

fn search_class(magnitude: Size) -> Class {
  claim class_start[result] <= magnitude
  claim result == classes - 1 or magnitude < class_start[result + 1]

  for class in 1..classes {
    if magnitude < class_start[class] { return class - 1 }
  }

  classes - 1
}

inline fn class_of(magnitude: Size) -> Class {
  proved require magnitude <= max_magnitude
  claim 0 <= magnitude - class_start[result] < 1 << Int(class_bits[result])

  if magnitude < 256 { Int(small_classes[magnitude]) } else { search_class(magnitude) }
}

// What's been learned about the numbers in one context. `below[k]` is the chance of a class under
// k.
pub type Odds { below: [i32; classes], seen: u8 }
  claim is_rising(@below)

spec fn is_rising(below: [i32; classes]) -> Bool {
  below[0] == 0
    and (every k in 0..classes { 0 <= below[k] <= certain })
    and every k in 1..classes { below[k - 1] <= below[k] }
}

// At first, each class is taken to be three quarters as likely as the one before.
const first_odds = falling_odds()

fn falling_odds() -> [i32; classes] {
  var below = [i32(0); classes]
  for k in 0..classes { below[k] = certain - i32(Int(certain) * 3.pow(k) / 4.pow(k)) }
  below
}

pub fn Odds.new() -> Odds { Odds { below: first_odds, seen: 3 } }

inline fn Odds.first_slot(self, class: Int) -> u64 {
  require 0 <= class <= classes
  claim result <= slots

  if class == classes { slots } else { u64((@below[class] >> fraction_bits) + class) }
}

// The odds stay between 0 and `certain`, so the wrapping operators here never wrap. They keep
// overflow tests out of the vector code.
inline fn Odds.class_at(self, slot: i32) -> Class {
  proved require 0 <= slot < slots
  claim @first_slot(result) <= slot < @first_slot(result + 1)

  var passed = i32(0)
  for k in 0..classes {
    passed +%= if (@below[k] >> fraction_bits) +% i32(k) <= slot { 1 } else { 0 }
  }

  Int(passed) - 1
}

inline fn Odds.learn(edit self, class: Class) {
  claim never panics
  claim terminates

  shift = u64(@seen).bit_width()
  seen_class = i32(class)
  spec before = @below
  for k in 0..classes {
    invariant every i in 0..classes {
      @below[i] == if i < k { nudged(before[i], i > class, shift) } else { before[i] }
    }

    target = if i32(k) > seen_class { certain } else { 0 }
    @below[k] +%= (target -% @below[k]) >> shift
  }

  prove every k in 1..classes { 0 <= @below[k - 1] <= @below[k] <= certain } by {
    nudging_keeps_order(before[k - 1], before[k], k - 1 > class, k > class, shift)
  }

  if @seen < memory { @seen += 1 }
}

pub type Encoder { out: List<u8>, low: u64, range: u64 }
  claim @range >= word and @out.size % 4 == 0
  // A carry never runs off the front.
  claim @start() + @range <= pow256(@out.size) << 64

// The low end of the range, with the bytes that are already out.
spec fn Encoder.start(self) -> Int { (big_endian(@out) << 64) + @low }

pub fn Encoder.new() -> Encoder { Encoder { out: [], low: 0, range: u64.max_value() } }

// The decoder of `input` that has read just what's been written so far. It's none if the stream
// can no longer become that input.
pub spec fn Encoder.reader(self, input: [u8]) -> Decoder? {
  opaque
  if not @leads_to(input) { return none }
  Decoder { input, next: @out.size + 8, code: u64(@code_in(input)), range: @range }
}

// What `get` returns, and how it leaves its arguments.
pub spec fn got(decoder: Decoder, odds: Odds) -> (Int, Decoder, Odds)? {
  opaque
  var after = decoder, learned = odds
  number = after.get(edit learned) catch _ { return none }
  (number, after, learned)
}

pub inline fn Encoder.put(edit self, edit odds: Odds, number: Int) {
  require -max_magnitude <= number <= max_magnitude
  claim every input: List<u8> {
    if @reader(input) is some(after) {
      (old self).reader(input) is some(before) and got(before, old odds) == (number, after, odds)
    }
  }

  magnitude = number.abs()
  class = class_of(magnitude)
  @put_class(odds, class)
  odds.learn(class)
  if class > 0 { @put_rest(class, number) }
}

inline fn Encoder.put_class(edit self, odds: Odds, class: Class) {
  claim every input: List<u8> {
    if @reader(input) is some(after) {
      (old self).reader(input) is some(before) and got_class(before, odds) == (class, after)
    }
  }

  prove every slot in 0..slots {
    if odds.first_slot(class) <= slot < odds.first_slot(class + 1) {
      odds.class_at(i32(slot)) == class
    }
  }

  @put_slots(slot_bits, odds.first_slot(class), odds.first_slot(class + 1))
}

// Writes the number's place in its class, and its sign.
inline fn Encoder.put_rest(edit self, class: Class, number: Int) {
  proved require 0 <= number.abs() - class_start[class] < 1 << Int(class_bits[class])
  claim every input: List<u8> {
    if @reader(input) is some(after) {
      (old self).reader(input) is some(before) and got_rest(before, class) == (number, after)
    }
  }

  plain = u64((number.abs() - class_start[class]) * 2 + Int(number < 0))
  @put_slots(Int(class_bits[class]) + 1, plain, plain + 1)
}

// Cuts the range into 2 to the power of `bits` slots, and keeps those from `first` up to `end`.
inline fn Encoder.put_slots(edit self, bits: Bits, first: u64, end: u64) {
  proved require first < end <= 1 << bits
  claim every input: List<u8> {
    if @reader(input) is some(after) {
      (old self).reader(input) is some(before)
        and first <= before.slot(bits) < end
        and passed(before, bits, first, end) == after
    }
  }

  unit = @range >> bits
  proof slots_fit(@range, bits, end)
  prove every code: u64 {
    if unit * first <= code < unit * first + unit * (end - first) { first <= code / unit < end }
  }

  @narrow(unit * first, unit * (end - first))
}

inline fn Encoder.narrow(edit self, offset: u64, range: u64) {
  proved require range > 0 and offset + range <= @range
  claim every input: List<u8> {
    if @leads_to(input) {
      (old self).leads_to(input)
        and offset <= (old self).code_in(input) < offset + range
        and @code_in(input)
          == if range < word {
            (((old self).code_in(input) - offset) << 32) + (input.be32(old @out.size + 8) else 0)
          } else {
            (old self).code_in(input) - offset
          }
    }
  } by {
    next_word(input, old @out.size + 8)
  }

  claim if range < word {
    @out.size == old @out.size + 4
      and @range == range << 32
      and @start() == ((old self).start() + offset) << 32
  } else {
    @out.size == old @out.size and @range == range and @start() == (old self).start() + offset
  }

  @low +%= offset
  if @low < offset { carry(edit @out) }
  @range = range
  if @range < word {
    proof one_more_word(@out, u32(@low >> 32))
    @out.put_be32(u32(@low >> 32))
    @low = @low <<% 32
    @range <<= 32
  }
}

fn carry(edit out: [u8]) {
  proved require big_endian(out) + 1 < pow256(out.size)
  claim big_endian(out) == big_endian(old out) + 1

  for at in reverse 0..out.size {
    // The bytes that have been passed rolled over, and the rest are untouched.
    invariant out[..at] == (old out)[..at]
      and every i in at..out.size { out[i] == 0 and (old out)[i] == 255 }

    out[at] +%= 1
    if out[at] != 0 {
      proof carried(old out, out, at)
      return
    }
  }

  proof all_ones(old out)
}

// The range is at least a word wide, so it holds a number whose last word is zero and can be
// omitted.
pub fn Encoder.finish(take self) -> List<u8> {
  claim @reader(result) is some(last) and last.finish() succeeds

  @narrow(word - 1, 1)
  proof { whole_input(@out, @out.size) }

  take @out
}

// `code` is how far the input's number is above the low end of the range.
pub type Decoder { input: [u8], next: Size, code: u64, range: u64 }
  claim @range >= word

pub fn Decoder.new(input: [u8]) -> Decoder {
  claim if Encoder.new().reader(input) is some(first) { succeeds and result == first }

  code = (word_at(input, 0) << 32) | word_at(input, 4)
  Decoder { input, next: 8, code, range: u64.max_value() }
}

pub inline fn Decoder.get(edit self, edit odds: Odds) -> Int {
  claim never panics
  claim terminates
  claim if succeeds { result.abs() <= 1 << 29 }

  class = @get_class(odds)
  odds.learn(class)
  if class == 0 { 0 } else { @get_rest(class) }
}

inline fn Decoder.get_class(edit self, odds: Odds) -> Class {
  claim never panics
  claim terminates

  slot = @slot(slot_bits)
  if slot >= slots { fail Damage.malformed }
  class = odds.class_at(i32(slot))
  @pass_slots(slot_bits, odds.first_slot(class), odds.first_slot(class + 1))
  class
}

inline fn Decoder.get_rest(edit self, class: Class) -> Int {
  claim never panics
  claim terminates

  bits = Int(class_bits[class]) + 1
  plain = @slot(bits)
  if plain >> bits != 0 { fail Damage.malformed }
  @pass_slots(bits, plain, plain + 1)
  magnitude = class_start[class] + Int(plain >> 1)
  if plain & 1 == 1 { -magnitude } else { magnitude }
}

// Which slot the input is in, if the range is cut as `put_slots` cuts it.
inline fn Decoder.slot(self, bits: Bits) -> u64 { @code / (@range >> bits) }

inline fn Decoder.pass_slots(edit self, bits: Bits, first: u64, end: u64) {
  proved require first <= @slot(bits) < end <= 1 << bits
  claim never panics

  unit = @range >> bits
  (code, range) = (@code - unit * first, unit * (end - first))
  if range < word {
    @code = (code << 32) | word_at(@input, @next)
    @range = range << 32
    @next += 4
  } else {
    (@code, @range) = (code, range)
  }
}

inline fn word_at(input: [u8], at: Int) -> u64 {
  if at == input.size { return 0 }  // This is the word that the encoder omitted.
  u64(input.be32(at) else fail Damage.malformed)
}

// Fails if any input is left.
pub fn Decoder.finish(self) {
  if @next != @input.size + 4 { fail Damage.malformed }
}
