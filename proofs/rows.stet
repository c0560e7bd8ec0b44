// Lemmas about the rows of a repeated stretch, for code that goes through them a column at a time.

import ../field_format { int_at, string_at }
import ../format { rows_at, stretch_at }
import ../steps { Stretch }

// The integer in this row and column of the bytes is the one in `ints`.
pub spec fn has_int(stretch: Stretch, bytes: [u8], ints: [i128], row: Int, column: Int) -> Bool {
  opaque

  index = row * stretch.ints.size + column
  stretch.ints.get(column) is some(field)
    and 0 <= index < ints.size
    and ints[index] == int_at(field.encoding, bytes, row * stretch.size + field.offset)
}

pub spec fn has_string(
  stretch: Stretch,
  bytes: [u8],
  strings: [[u8]],
  row: Int,
  column: Int,
) -> Bool {
  opaque

  index = row * stretch.strings.size + column
  stretch.strings.get(column) is some(field)
    and 0 <= index < strings.size
    and strings[index]
      == string_at(field.fill, bytes, row * stretch.size + field.offset, field.size)
}

// A repeat is done in blocks of rows. This cell is in an earlier block than `first..last`, or else
// in one of that block's first columns.
pub spec fn is_done(row: Int, column: Int, first: Int, last: Int, columns: Int) -> Bool {
  row < first or (row < last and column < columns)
}

pub spec fn has_ints(
  stretch: Stretch,
  bytes: [u8],
  ints: [i128],
  first: Int,
  last: Int,
  columns: Int,
) -> Bool {
  every row in 0..last {
    every column in 0..stretch.ints.size {
      if is_done(row, column, first, last, columns) { has_int(stretch, bytes, ints, row, column) }
    }
  }
}

pub spec fn has_strings(
  stretch: Stretch,
  bytes: [u8],
  strings: [[u8]],
  first: Int,
  last: Int,
  columns: Int,
) -> Bool {
  every row in 0..last {
    every column in 0..stretch.strings.size {
      if is_done(row, column, first, last, columns) {
        has_string(stretch, bytes, strings, row, column)
      }
    }
  }
}

pub proof fn cells_make_rows(
  stretch: Stretch,
  count: Int,
  bytes: [u8],
  ints: [i128],
  strings: [[u8]],
) {
  spec rows = rows_at(stretch, count, bytes, 0)

  require count >= 0,
    count * stretch.ints.size <= ints.size,
    count * stretch.strings.size <= strings.size
  require has_ints(stretch, bytes, ints, count, count, 0),
    has_strings(stretch, bytes, strings, count, count, 0)
  decreases count

  claim rows.ints == ints[..rows.ints.size] and rows.strings == strings[..rows.strings.size]

  if count > 0 {
    cells_make_rows(stretch, count - 1, bytes, ints, strings)
    unfold rows_at(stretch, count, bytes, 0)
    before = rows_at(stretch, count - 1, bytes, 0)
    last = stretch_at(stretch, bytes, before.size)
    prove every column in 0..stretch.ints.size {
      last.ints[column] == ints[before.ints.size + column]
    } by {
      unfold has_int(stretch, bytes, ints, count - 1, column)
    }

    prove every column in 0..stretch.strings.size {
      last.strings[column] == strings[before.strings.size + column]
    } by {
      unfold has_string(stretch, bytes, strings, count - 1, column)
    }
  }
}

// A later row starts after an earlier one ends.
pub proof fn rows_are_apart(a: Int, b: Int, width: Int) {
  require width >= 0
  claim if a < b { a * width + width <= b * width }
  claim if b < a { b * width + width <= a * width }
}

pub proof fn other_column(row: Int, column: Int, first: Int, other: Int, width: Int) {
  require 0 <= column < width, 0 <= other < width, column != other
  require row * width + column >= first * width + other
  claim (row * width + column - (first * width + other)) % width != 0
}
