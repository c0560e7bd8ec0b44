// Lemmas about the rows of a repeated stretch, for code that goes through them a column at a time.

import ../common/integers { Encoding }
import ../common/steps { Stretch }
import ../spec/field_format { int_at, string_at }
import ../spec/format { rows_at, stretch_at }
import ./locality { agree }

// The integer in this row and column of the bytes is the one in `ints`.
pub spec fn has_int(stretch: Stretch, bytes: [u8], ints: [i128], row: Int, column: Int) -> Bool {
  opaque

  index = row * stretch.ints.size + column
  stretch.ints.get(column) is some(field)
    and 0 <= index < ints.size
    and ints[index] == int_at(field.encoding, bytes, row * stretch.size + field.offset)
}

pub spec fn has_string(
  stretch: Stretch,
  bytes: [u8],
  strings: [[u8]],
  row: Int,
  column: Int,
) -> Bool {
  opaque

  index = row * stretch.strings.size + column
  stretch.strings.get(column) is some(field)
    and 0 <= index < strings.size
    and strings[index]
      == string_at(field.fill, bytes, row * stretch.size + field.offset, field.size)
}

// A repeat is done in batches of rows. This cell is in an earlier batch than `first..last`, or else
// in one of that batch's first columns.
pub spec fn is_done(row: Int, column: Int, first: Int, last: Int, columns: Int) -> Bool {
  row < first or (row < last and column < columns)
}

pub spec fn has_ints(
  stretch: Stretch,
  bytes: [u8],
  ints: [i128],
  first: Int,
  last: Int,
  columns: Int,
) -> Bool {
  every row in 0..last {
    every column in 0..stretch.ints.size {
      if is_done(row, column, first, last, columns) { has_int(stretch, bytes, ints, row, column) }
    }
  }
}

pub spec fn has_strings(
  stretch: Stretch,
  bytes: [u8],
  strings: [[u8]],
  first: Int,
  last: Int,
  columns: Int,
) -> Bool {
  every row in 0..last {
    every column in 0..stretch.strings.size {
      if is_done(row, column, first, last, columns) {
        has_string(stretch, bytes, strings, row, column)
      }
    }
  }
}

pub proof fn cells_make_rows(
  stretch: Stretch,
  count: Int,
  bytes: [u8],
  ints: [i128],
  strings: [[u8]],
) {
  spec rows = rows_at(stretch, count, bytes, 0)

  require count >= 0,
    count * stretch.ints.size <= ints.size,
    count * stretch.strings.size <= strings.size
  require has_ints(stretch, bytes, ints, count, count, 0),
    has_strings(stretch, bytes, strings, count, count, 0)
  decreases count

  claim rows.ints == ints[..rows.ints.size] and rows.strings == strings[..rows.strings.size]

  if count > 0 {
    cells_make_rows(stretch, count - 1, bytes, ints, strings)
    before = rows_at(stretch, count - 1, bytes, 0)
    last = stretch_at(stretch, bytes, before.size)
    prove every column in 0..stretch.ints.size {
      last.ints[column] == ints[before.ints.size + column]
    }

    prove every column in 0..stretch.strings.size {
      last.strings[column] == strings[before.strings.size + column]
    }
  }
}

pub proof fn earlier_rows_stay(
  encoding: Encoding,
  before: [u8],
  after: [u8],
  stride: Int,
  rows: Int,
) {
  require stride >= encoding.size, agree(before, 0, after, 0, rows * stride)
  claim every row in 0..rows {
    int_at(encoding, after, row * stride) == int_at(encoding, before, row * stride)
  }
}

// Only the field at `offset..end` has changed, in the rows from `first` on.
pub spec fn changes_only(
  before: [u8],
  after: [u8],
  size: Int,
  first: Int,
  offset: Int,
  end: Int,
) -> Bool {
  before.size == after.size and every i in 0..after.size {
    after[i] == before[i] or (size > 0 and i >= first * size and offset <= i % size < end)
  }
}

pub proof fn cell_stays(
  before: [u8],
  after: [u8],
  size: Int,
  first: Int,
  offset: Int,
  end: Int,
  row: Int,
  at: Int,
  length: Int,
) {
  require changes_only(before, after, size, first, offset, end),
    row >= 0,
    at >= 0,
    length >= 0,
    at + length <= size
  require row < first or at + length <= offset or end <= at
  claim agree(before, row * size + at, after, row * size + at, length)
}

// Writing one column leaves the cells that were done before it.
pub proof fn cells_stay(
  stretch: Stretch,
  before: [u8],
  after: [u8],
  ints: [i128],
  strings: [[u8]],
  first: Int,
  last: Int,
  int_columns: Int,
  string_columns: Int,
  offset: Int,
  end: Int,
) {
  require changes_only(before, after, stretch.size, first, offset, end)
  require every i, field in stretch.ints {
    i >= int_columns or field.end() <= offset or end <= field.offset
  }

  require every i, field in stretch.strings {
    i >= string_columns or field.end() <= offset or end <= field.offset
  }

  require has_ints(stretch, before, ints, first, last, int_columns),
    has_strings(stretch, before, strings, first, last, string_columns)
  claim has_ints(stretch, after, ints, first, last, int_columns)
    and has_strings(stretch, after, strings, first, last, string_columns)

  prove every row in 0..last {
    every column, field in stretch.ints {
      if is_done(row, column, first, last, int_columns) {
        has_int(stretch, after, ints, row, column)
      }
    }
  } by {
    unfold has_int(stretch, before, ints, row, column)
    cell_stays(
      before, after, stretch.size, first, offset, end, row, field.offset, field.encoding.size,
    )
  }

  prove every row in 0..last {
    every column, field in stretch.strings {
      if is_done(row, column, first, last, string_columns) {
        has_string(stretch, after, strings, row, column)
      }
    }
  } by {
    cell_stays(before, after, stretch.size, first, offset, end, row, field.offset, field.size)
  }
}
