import random

type Codable = Int where -max_magnitude <= it <= max_magnitude

fn encoded(numbers: [Int]) -> List<u8> {
  var encoder = Encoder.new(), odds = Odds.new()
  for number in numbers { encoder.put(edit odds, number) }
  encoder.finish()
}

fn decoded(input: [u8], count: Size) -> List<Int> {
  var decoder = Decoder.new(input), odds = Odds.new(), numbers = List<Int>()
  for _ in 0..count { numbers.push(decoder.get(edit odds)) }
  decoder.finish()
  numbers
}

test "numbers read back as they were written" (drawn: List<Codable>) {
  numbers = drawn.map(number => Int(number))
  expect decoded(encoded(numbers), numbers.size) == numbers
}

test "both ends of every class read back, even when they're very unlikely" {
  var numbers = List.filled(3000, 0)
  for start in class_start { numbers.extend([start, -start, start - 1, 1 - start]) }
  numbers.extend([max_magnitude, -max_magnitude])
  expect decoded(encoded(numbers), numbers.size) == numbers
}

test "a long series costs within 2% of its entropy" {
  // There are eight values that are equally likely, so each is worth three bits.
  var rng = random.new(1), numbers = List<Int>()
  for _ in 0..8000 {
    numbers.push(rng.choice([-4, -3, -2, -1, 1, 2, 3, 4]) else 0)
  }

  bytes = encoded(numbers)
  expect bytes.size < 3060
  expect decoded(bytes, numbers.size) == numbers
}

test "a run of zeros costs almost nothing" { expect encoded(List.filled(10_000, 0)).size <= 8 }

test "input that's too short or too long is refused" {
  bytes = encoded(List.filled_by(100, n => n))
  expect decoded(bytes[..bytes.size - 8], 100) fails :malformed
  expect decoded(concat([bytes, "more"]), 100) fails :malformed
}

test "any input gives numbers or is refused" (input: List<u8>, count: u8) {
  numbers = decoded(input, count) catch _ { return }
  expect numbers.size == count
}
