// An adaptive range coder for signed numbers that are mostly small.
//
// A number's magnitude falls in one of 16 classes. The class is coded in a single step, by odds
// that one vector operation updates. Its sign and its place in the class follow as plain bits.
import ./damage { Damage }

pub const max_magnitude = (1 << 28) - 1

const classes = 16
const class_start = [0, 1, 2, 3, 4, 5, 6, 8, 12, 16, 24, 32, 64, 128, 256, 4352]
const class_bits: [u8; classes] = [0, 0, 0, 0, 0, 0, 1, 2, 2, 3, 3, 5, 6, 7, 12, 28]
const small_classes: List<u8> = List.filled_by(256, n => u8(search_class(n)))

// The classes share 2^16 slots. Each has one for certain, so that any number can be coded.
const slot_bits = 16
const slots = 1 << slot_bits

// Odds have this many bits below a slot, so that slow learning doesn't stall on rounding.
const fraction_bits = 12
const certain = i32((slots - classes) << fraction_bits)

// Odds learn quickly at first, and settle to a memory of about this many numbers.
const memory = 255

const word = u64(1) << 32

fn search_class(magnitude: Int) -> Int { class_start.count(start => start <= magnitude) - 1 }

// What's been learned about the numbers in one context. `below[k]` is the chance of a class under
// k.
pub type Odds { below: [i32; classes], seen: u8 }

// At first, each class is taken to be three quarters as likely as the one before.
const first_odds = falling_odds()

fn falling_odds() -> [i32; classes] {
  var below = [i32(0); classes]
  for k in 0..classes { below[k] = certain - i32(Int(certain) * 3.pow(k) / 4.pow(k)) }
  below
}

pub fn Odds.new() -> Odds { Odds { below: first_odds, seen: 3 } }

inline fn Odds.first_slot(self, class: Int) -> u64 {
  if class == classes { slots } else { u64((@below[class] >> fraction_bits) + class) }
}

// The odds stay between 0 and `certain`, so the wrapping operators here never wrap. They keep
// overflow tests out of the vector code.
inline fn Odds.class_at(self, slot: i32) -> Int {
  var passed = i32(0)
  for k in 0..classes {
    passed +%= if (@below[k] >> fraction_bits) +% i32(k) <= slot { 1 } else { 0 }
  }

  Int(passed) - 1
}

inline fn Odds.learn(edit self, class: Int) {
  shift = u64(@seen).bit_width()
  seen_class = i32(class)
  for k in 0..classes {
    target = if i32(k) > seen_class { certain } else { 0 }
    @below[k] +%= (target -% @below[k]) >> shift
  }

  if @seen < memory { @seen += 1 }
}

pub type Encoder { out: List<u8>, low: u64, range: u64 }

pub fn Encoder.new() -> Encoder { Encoder { out: [], low: 0, range: u64.max_value() } }

pub inline fn Encoder.put(edit self, edit odds: Odds, number: Int) {
  require -max_magnitude <= number <= max_magnitude

  magnitude = number.abs()
  class = if magnitude < 256 { Int(small_classes[magnitude]) } else { search_class(magnitude) }
  first = odds.first_slot(class)
  unit = @range >> slot_bits
  @narrow(unit * first, unit * (odds.first_slot(class + 1) - first))
  odds.learn(class)
  if class > 0 {
    plain = (magnitude - class_start[class]) * 2 + Int(number < 0)
    plain_unit = @range >> (Int(class_bits[class]) + 1)
    @narrow(plain_unit * u64(plain), plain_unit)
  }
}

inline fn Encoder.narrow(edit self, offset: u64, range: u64) {
  @low +%= offset
  if @low < offset { carry(edit @out) }
  @range = range
  if @range < word {
    @out.put_be32(u32(@low >> 32))
    @low = @low <<% 32
    @range <<= 32
  }
}

fn carry(edit out: [u8]) {
  for at in reverse 0..out.size {
    out[at] +%= 1
    if out[at] != 0 { return }
  }
}

// The range is at least a word wide, so it holds a number whose last word is zero and can be
// omitted.
pub fn Encoder.finish(take self) -> List<u8> {
  @narrow(word - 1, word - 1)
  take @out
}

// `code` is how far the input's number is above the low end of the range.
pub type Decoder { input: [u8], next: Int, code: u64, range: u64 }

pub fn Decoder.new(input: [u8]) -> Decoder {
  var decoder = Decoder { input, next: 0, code: 0, range: u64.max_value() }
  high = decoder.read_word()
  decoder.code = (high << 32) | decoder.read_word()
  decoder
}

pub inline fn Decoder.get(edit self, edit odds: Odds) -> Int {
  unit = @range >> slot_bits
  slot = @code / unit
  if slot >= slots { fail Damage.malformed }
  class = odds.class_at(i32(slot))
  first = odds.first_slot(class)
  @narrow(unit * first, unit * (odds.first_slot(class + 1) - first))
  odds.learn(class)
  if class == 0 { return 0 }

  bits = Int(class_bits[class]) + 1
  plain_unit = @range >> bits
  plain = @code / plain_unit
  if plain >> bits != 0 { fail Damage.malformed }
  @narrow(plain_unit * plain, plain_unit)
  magnitude = class_start[class] + Int(plain >> 1)
  if plain & 1 == 1 { -magnitude } else { magnitude }
}

inline fn Decoder.narrow(edit self, offset: u64, range: u64) {
  @code -= offset
  @range = range
  if @range < word {
    @code = (@code << 32) | @read_word()
    @range <<= 32
  }
}

inline fn Decoder.read_word(edit self) -> u64 {
  at = @next
  @next += 4
  if at == @input.size { return 0 }  // This is the word that the encoder omitted.
  u64(@input.be32(at) else fail Damage.malformed)
}

// Fails if any input is left.
pub fn Decoder.finish(self) {
  if @next != @input.size + 4 { fail Damage.malformed }
}
