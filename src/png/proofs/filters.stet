// Lemmas about PNG's row filters.
part of filters

// Filtered bytes stand for only one picture, so unfiltering gives back the rows that were filtered.
pub proof fn stores_one_picture(
  filtered: [u8],
  one: [u8],
  other: [u8],
  count: Int,
  size: Int,
  step: Int,
  above: [u8],
) {
  require size >= 1,
    stores(filtered, one, count, size, step, above),
    stores(filtered, other, count, size, step, above)
  claim one == other

  prove every y in 0..count { row_at(one, size, y) == row_at(other, size, y) } by {
    line = row_at(filtered, size + 1, y)
    if line.first() is some(number) and Filter.all.get(number) is some(filter) {
      stores_one_row(
        line[1..],
        filter,
        step,
        if y == 0 { above } else { row_at(one, size, y - 1) },
        row_at(one, size, y),
        row_at(other, size, y),
      )
    }
  }

  prove every at in 0..one.size { one[at] == other[at] } by {
    y = at / size
    prove row_at(one, size, y)[at % size] == one[at]
      and row_at(other, size, y)[at % size] == other[at]
  }
}

proof fn stores_one_row(
  stored: [u8],
  filter: Filter,
  step: Int,
  above: [u8],
  one: [u8],
  other: [u8],
) {
  require stores_row(stored, filter, step, above, one),
    stores_row(stored, filter, step, above, other)
  claim one == other

  prove every at in 0..one.size { one[at] == other[at] }
}

// Whether a row has been unfiltered up to `end`, and is still as it was stored from there on.
spec fn is_undone_to(
  end: Int,
  stored: [u8],
  filter: Filter,
  step: Int,
  above: [u8],
  row: [u8],
) -> Bool {
  require above.size == row.size, stored.size == row.size, step >= 1

  every at in 0..row.size {
    stored[at] == if at < end { stored_byte(filter, step, above, row, at) } else { row[at] }
  }
}

proof fn earlier_rows_stay(rows: [u8], next: [u8], count: Int) {
  require count >= 0, rows.size == count * next.size
  claim every y in 0..count {
    row_at(rows + next, next.size, y) == row_at(rows, next.size, y)
  }

  claim row_at(rows + next, next.size, count) == next
}
