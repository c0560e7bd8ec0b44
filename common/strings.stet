// Strings whose field has a size of its own, from a number or an earlier field. A string is any
// bytes, and needn't be UTF-8.

import ../spec/field_format { is_filled_out, string_at }

// How a string fills its field.
pub type Fill =
  // It has exactly the field's size.
  | exact
  // It's followed by as many zeros as there's room for, which may be none.
  | zero_padded

pub type Misfit = too_long | too_short | has_zero

pub inline fn Fill.misfit(self, string: [u8], field_size: u64) -> Misfit? {
  claim if result is none { string.size <= field_size }

  if string.size > field_size { return :too_long }

  match self {
    :exact => if string.size < field_size { :too_short } else { none }
    // It would be read back as just the part before its zero.
    :zero_padded => if string.has(0) { :has_zero } else { none }
  }
}

pub inline fn Fill.load(self, field: [u8]) -> [u8] {
  claim result == string_at(self, field, 0, field.size)

  // Whatever is read can be written again.
  claim @misfit(result, u64(field.size)) is none

  match self {
    :exact => field
    :zero_padded => field[..field.find_or_end(0)]
  }
}

pub inline fn Fill.store(self, edit field: [u8], string: [u8]) {
  require string.size <= field.size

  // A string is read back exactly when it fits.
  claim (@load(field) == string) == (@misfit(string, u64(field.size)) is none)
  claim (string_at(self, field, 0, field.size) == string)
    == (@misfit(string, u64(field.size)) is none)
  claim if @misfit(string, u64(field.size)) is none { is_filled_out(self, field, 0, field.size) }

  field[..string.size].copy_from(string)
  if string.size < field.size { field[string.size..].fill(0) }
}
