// PNG's row filters, which store each byte as its difference from a prediction.
import ../picture { Side, max_side }

pub type RowSize = Int where 1 <= it <= 4 * max_side

pub type Filter = unchanged | left | above | average | paeth

inline fn paeth(left: u8, above: u8, corner: u8) -> u8 {
  (across, down) = (i16(above) - i16(corner), i16(left) - i16(corner))
  (from_left, from_above, from_corner) = (across.abs(), down.abs(), (across + down).abs())
  nearer = if from_above <= from_corner { above } else { corner }
  if from_left <= min(from_above, from_corner) { left } else { nearer }
}

// Undoes a filter in place. `step` is the size of a pixel in bytes, rounded up.
pub simd fn unfilter(filter: Filter, step: Int, above: [u8], edit row: [u8]) {
  require above.size == row.size, 1 <= step <= row.size
  claim never panics

  match filter {
    :unchanged => {}
    :left => for at in step..row.size { row[at] +%= row[at - step] }
    :above => for at in 0..row.size { row[at] +%= above[at] }
    :average => {
      for at in 0..step { row[at] +%= above[at] / 2 }
      for at in step..row.size { row[at] +%= u8((Int(row[at - step]) + Int(above[at])) / 2) }
    }
    :paeth => {
      for at in 0..step { row[at] +%= above[at] }
      for at in step..row.size {
        row[at] +%= paeth(row[at - step], above[at], above[at - step])
      }
    }
  }
}

// Undoes `filter_band`, or any other filtering of a whole picture. Returns none if a row's filter
// is unknown.
pub fn unfilter_band(filtered: [u8], count: Side, row_size: RowSize, step: Int) -> List<u8>? {
  require filtered.size == count * (row_size + 1), 1 <= step <= row_size
  claim never panics
  claim terminates
  claim if result is some(rows) { rows.size == count * row_size }

  var rows = List<u8>(), above = List.filled(row_size, u8(0))
  rows.reserve(count * row_size)
  for y in 0..count {
    invariant above.size == row_size and rows.size == y * row_size

    line = filtered[y * (row_size + 1)..(y + 1) * (row_size + 1)]
    var row = copy line[1..]
    unfilter(try Filter.all.get(line[0]), step, above, edit row)
    rows.extend(row)
    above = row
  }

  rows
}

// Returns the rows, each filtered and led by its filter's number. The first doesn't depend on the
// row above it, so that bands can be filtered separately.
pub fn filter_band(rows: [u8], row_size: Int, step: Int) -> List<u8> {
  count = rows.size / row_size
  var out = List.filled(count * (row_size + 1), u8(0))
  zeros = List.filled(row_size, u8(0))
  for y in 0..count {
    start = y * (row_size + 1)
    out[start] = u8(Int(if y == 0 { Filter.left } else { Filter.paeth }))

    // Under a row of zeros, Paeth's prediction is the byte on the left.
    above = if y == 0 { zeros[..] } else { rows[(y - 1) * row_size..y * row_size] }
    row = rows[y * row_size..(y + 1) * row_size]
    paeth_row(step, above, row, edit out[start + 1..start + 1 + row_size])
  }

  out
}

simd fn paeth_row(step: Int, above: [u8], row: [u8], edit out: [u8]) {
  require above.size == row.size, out.size == row.size, 1 <= step <= row.size

  for at in 0..step { out[at] = row[at] -% above[at] }
  for at in step..row.size {
    out[at] = row[at] -% paeth(row[at - step], above[at], above[at - step])
  }
}

test "the prediction is the one in PNG's specification" (left: u8, above: u8, corner: u8) {
  estimate = Int(left) + Int(above) - Int(corner)
  expect [left, above, corner].min_by(byte => (estimate - Int(byte)).abs())
    == paeth(left, above, corner)
}
