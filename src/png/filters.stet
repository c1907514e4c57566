// PNG's row filters, which store each byte as its difference from a prediction.
part proofs/filters

import ../picture { Side, max_side }

pub type RowSize = Int where 1 <= it <= 4 * max_side

pub type Filter = unchanged | left | above | average | paeth

// What a filter predicts, as sections 9.2 and 9.4 of PNG's specification give it.
spec fn prediction(filter: Filter, left: Int, above: Int, corner: Int) -> Int {
  estimate = left + above - corner
  (a, b, c) = ((estimate - left).abs(), (estimate - above).abs(), (estimate - corner).abs())
  match filter {
    :unchanged => 0
    :left => left
    :above => above
    :average => (left + above) / 2
    :paeth => if a <= b and a <= c { left } else if b <= c { above } else { corner }
  }
}

// What's stored for a row's byte. Bytes to the left of the picture count as 0.
spec fn stored_byte(filter: Filter, step: Int, above: [u8], row: [u8], at: Int) -> Int {
  require above.size == row.size, step >= 1, 0 <= at < row.size

  (left, corner) = if at < step { (0, 0) } else { (Int(row[at - step]), Int(above[at - step])) }
  (row[at] - prediction(filter, left, above[at], corner)).floor_mod(256)
}

spec fn stores_row(stored: [u8], filter: Filter, step: Int, above: [u8], row: [u8]) -> Bool {
  stored.size == row.size
    and above.size == row.size
    and step >= 1
    and every at in 0..row.size { stored[at] == stored_byte(filter, step, above, row, at) }
}

// Row `y`, if each has `size` bytes.
spec fn row_at(rows: [u8], size: Int, y: Int) -> [u8] {
  opaque
  rows.slice(y * size, (y + 1) * size) else []
}

// Whether a line of `filtered` is a filter's number and then row `y`, filtered by it.
spec fn stores_line(
  filtered: [u8],
  rows: [u8],
  size: Int,
  step: Int,
  first_above: [u8],
  y: Int,
) -> Bool {
  line = row_at(filtered, size + 1, y)
  above = if y == 0 { first_above } else { row_at(rows, size, y - 1) }
  line.first() is some(number)
    and Filter.all.get(number) is some(filter)
    and stores_row(line[1..], filter, step, above, row_at(rows, size, y))
}

// Whether `filtered` stands for `rows` in a PNG, where they come after the row `above`.
pub spec fn stores(
  filtered: [u8],
  rows: [u8],
  count: Int,
  size: Int,
  step: Int,
  above: [u8],
) -> Bool {
  filtered.size == count * (size + 1)
    and rows.size == count * size
    and every y in 0..count { stores_line(filtered, rows, size, step, above, y) }
}

inline fn paeth(left: u8, above: u8, corner: u8) -> u8 {
  claim result == prediction(:paeth, left, above, corner)

  (across, down) = (i16(above) - i16(corner), i16(left) - i16(corner))
  (from_left, from_above, from_corner) = (across.abs(), down.abs(), (across + down).abs())
  nearer = if from_above <= from_corner { above } else { corner }
  if from_left <= min(from_above, from_corner) { left } else { nearer }
}

// Undoes a filter in place. `step` is the size of a pixel in bytes, rounded up.
simd fn unfilter(filter: Filter, step: Int, above: [u8], edit row: [u8]) {
  require above.size == row.size, 1 <= step <= row.size
  claim never panics
  claim stores_row(old row, filter, step, above, row)

  match filter {
    :unchanged => {}
    :left => for at in step..row.size { row[at] +%= row[at - step] }
    :above => for at in 0..row.size { row[at] +%= above[at] }
    :average => {
      for at in 0..step { row[at] +%= above[at] / 2 }

      for at in step..row.size {
        invariant is_undone_to(at, old row, filter, step, above, row)

        row[at] +%= u8((Int(row[at - step]) + Int(above[at])) / 2)
      }
    }
    :paeth => {
      for at in 0..step { row[at] +%= above[at] }

      for at in step..row.size {
        invariant is_undone_to(at, old row, filter, step, above, row)

        row[at] +%= paeth(row[at - step], above[at], above[at - step])
      }
    }
  }
}

// Undoes `filter_band`, or any other filtering of a whole picture. Returns none if a row's filter
// is unknown.
pub fn unfilter_band(filtered: [u8], count: Side, row_size: RowSize, step: Int) -> List<u8>? {
  require filtered.size == count * (row_size + 1), 1 <= step <= row_size
  claim never panics
  claim terminates
  claim if result is some(rows) {
    stores(filtered, rows, count, row_size, step, repeated_byte(0, row_size))
  }

  claim (result is none) == any y in 0..count { filtered[y * (row_size + 1)] >= Filter.all.size }

  var rows = List<u8>(), above = List.filled(row_size, u8(0))
  rows.reserve(count * row_size)
  for y in 0..count {
    invariant above
      == if y == 0 { repeated_byte(0, row_size) } else { row_at(rows, row_size, y - 1) }
    invariant every done in 0..y {
      stores_line(filtered, rows, row_size, step, repeated_byte(0, row_size), done)
    }

    line = filtered[y * (row_size + 1)..(y + 1) * (row_size + 1)]
    var row = copy line[1..]
    unfilter(try Filter.all.get(line[0]), step, above, edit row)
    proof earlier_rows_stay(rows, row, y)
    rows.extend(row)
    above = row
  }

  rows
}

// Returns the rows, each filtered and led by its filter's number. The first doesn't depend on the
// row above it, so that bands can be filtered separately.
pub fn filter_band(rows: [u8], count: Side, row_size: RowSize, step: Int) -> List<u8> {
  require rows.size == count * row_size, 1 <= step <= row_size
  claim never panics
  claim every above: List<u8> {
    if above.size == row_size { stores(result, rows, count, row_size, step, above) }
  }

  var out = List<u8>(), line = List.filled(row_size + 1, u8(0))
  out.reserve(count * (row_size + 1))
  zeros = List.filled(row_size, u8(0))
  for y in 0..count {
    invariant every above: List<u8> {
      if above.size == row_size {
        every done in 0..y { stores_line(out, rows, row_size, step, above, done) }
      }
    }

    line[0] = u8(Int(if y == 0 { Filter.left } else { Filter.paeth }))

    // Under a row of zeros, Paeth's prediction is the byte on the left.
    above = if y == 0 { zeros[..] } else { rows[(y - 1) * row_size..y * row_size] }
    row = rows[y * row_size..(y + 1) * row_size]
    paeth_row(step, above, row, edit line[1..])
    prove row == row_at(rows, row_size, y) and (y == 0 or above == row_at(rows, row_size, y - 1))

    proof earlier_rows_stay(out, line, y)
    out.extend(line)
  }

  out
}

simd fn paeth_row(step: Int, above: [u8], row: [u8], edit out: [u8]) {
  require above.size == row.size, out.size == row.size, 1 <= step <= row.size
  claim never panics
  claim stores_row(out, :paeth, step, above, row)

  for at in 0..step { out[at] = row[at] -% above[at] }

  for at in step..row.size {
    out[at] = row[at] -% paeth(row[at - step], above[at], above[at - step])
  }
}

test "the prediction is the one in PNG's specification" (left: u8, above: u8, corner: u8) {
  estimate = Int(left) + Int(above) - Int(corner)
  expect [left, above, corner].min_by(byte => (estimate - Int(byte)).abs())
    == paeth(left, above, corner)
}
