// Lemmas about the bytes that a reader ignores, for the code that has to leave zeros in them.

import ../common/steps { Stretch, is_in_field }
import ../spec/field_format { is_filled_out }
import ../spec/format { has_zero_padding, is_clean_at, rows_at }
import ./rows { cell_stays, changes_only }

// The stretch at `at` has zeros in its padding, and after this many of its strings.
pub spec fn is_clean_up_to(stretch: Stretch, bytes: [u8], at: Int, strings: Int) -> Bool {
  opaque

  claim if result and strings >= stretch.strings.size { is_clean_at(stretch, bytes, at) }

  has_zero_padding(stretch, bytes, at) and every i, field in stretch.strings {
    i >= strings or is_filled_out(field.fill, bytes, at + field.offset, field.size)
  }
}

// The bytes at `offset..end` are an integer's, or else they belong to the next string.
pub spec fn is_next_field(stretch: Stretch, strings: Int, offset: Int, end: Int) -> Bool {
  (every i in offset..end { is_in_field(stretch.ints, stretch.strings, i) })
    and every i, field in stretch.strings {
      i >= strings or field.end() <= offset or end <= field.offset
    }
}

// Writing one field leaves those zeros.
pub proof fn zeros_stay(
  stretch: Stretch,
  before: [u8],
  after: [u8],
  at: Int,
  strings: Int,
  offset: Int,
  end: Int,
) {
  require is_clean_up_to(stretch, before, at, strings), is_next_field(stretch, strings, offset, end)
  require before.size == after.size,
    every i in 0..after.size {
      not at <= i < at + stretch.size or offset <= i - at < end or after[i] == before[i]
    }

  claim is_clean_up_to(stretch, after, at, strings)
}

// The rows before `first` are clean, and those up to `last` are clean up to this many strings.
pub spec fn are_clean(stretch: Stretch, bytes: [u8], first: Int, last: Int, strings: Int) -> Bool {
  every row in 0..last {
    is_clean_up_to(
      stretch,
      bytes,
      row * stretch.size,
      if row < first { stretch.strings.size } else { strings },
    )
  }
}

// If the stretch has any padding, the bytes from `start` on are zeros.
pub spec fn is_wiped(stretch: Stretch, bytes: [u8], start: Int) -> Bool {
  not stretch.has_padding or every i in 0..bytes.size { i < start or bytes[i] == 0 }
}

pub proof fn wiped_rows(stretch: Stretch, bytes: [u8], first: Int, last: Int) {
  require 0 <= first <= last, are_clean(stretch, bytes, first, first, 0)
  require is_wiped(stretch, bytes, first * stretch.size)
  claim are_clean(stretch, bytes, first, last, 0)
}

// Writing one column leaves the zeros in every row.
pub proof fn rows_stay_clean(
  stretch: Stretch,
  before: [u8],
  after: [u8],
  first: Int,
  last: Int,
  strings: Int,
  offset: Int,
  end: Int,
) {
  require changes_only(before, after, stretch.size, first, offset, end),
    0 <= offset <= end <= stretch.size
  require are_clean(stretch, before, first, last, strings),
    is_next_field(stretch, strings, offset, end)
  claim are_clean(stretch, after, first, last, strings)

  size = stretch.size
  prove every row in 0..last {
    if row < first {
      is_clean_up_to(stretch, after, row * size, stretch.strings.size)
    }
  }

  prove every row in 0..last {
    if row >= first { is_clean_up_to(stretch, after, row * size, strings) }
  } by {
    cell_stays(before, after, size, first, offset, end, row, 0, offset)
  }
}

pub proof fn clean_rows(stretch: Stretch, count: Int, bytes: [u8]) {
  require count >= 0, are_clean(stretch, bytes, count, count, 0)
  decreases count
  claim rows_at(stretch, count, bytes, 0).is_clean

  if count > 0 { clean_rows(stretch, count - 1, bytes) }
}
