// A number on the command line, kept as it was written. As a float, 1.001 would be a little less,
// and 1.001kB would be rounded down to 1,000 bytes.
import decimal

// It's never negative. `digits` has no zero at either end, and `point` says how many of them come
// before the decimal point. That may be more than there are, or fewer than none.
pub type Amount { digits: Text, point: Int }

pub type Factor = Int where 1 <= it <= 1 << 48

// No file has this many bytes, and no scan is near this many of any unit across.
const huge = 1 << 56

pub fn Amount.read(text: Str) -> Amount? {
  written = try decimal.split(text)
  if written.is_negative { return none }
  (digits, last_power) = written.significant()
  point = digits.size + last_power
  Amount { digits, point }
}

// Returns the exact product rounded down, or `huge` if that's less.
pub fn Amount.times(self, factor: Factor) -> Size {
  // In long multiplication, all that's kept of the fraction is what it carries into the units.
  var carry = 0
  for place in reverse @point..@digits.size {
    if place < 0 and carry == 0 { break }
    carry = (@digit(place) * factor + carry) / 10
  }

  var whole = 0
  for place in 0..@point {
    whole = 10 * whole + @digit(place) * factor
    if whole > huge { break }
  }

  min(whole + carry, huge)
}

fn Amount.digit(self, place: Int) -> Int {
  if @digits.get(place) is some(digit) { Int(digit - '0') } else { 0 }
}

fn product(text: Str, factor: Factor) -> Int? { Amount.read(text)?.times(factor) }

test product {
  "1.001", 1000                    => 1001
  "0.99999999999999999999999", 100 => 99
  "1200", 3                        => 3600
  "0.0025", 2000                   => 5
  "+.5e1", 1                       => 5
  "0e99999999999", 7               => 0
  "1e-99999999999", 1 << 48        => 0
  "1e99999999999", 1               => huge
  "-1", 1                          => none
  "", 1                            => none
  "inf", 1                         => none
}

test "a product is exact" (units: u64, places: decimal.Places, factor: Factor) {
  exact = i128(units) * factor / 10.pow(places)
  expect product(decimal.text(units, places), factor) == Int(min(exact, huge))
}
