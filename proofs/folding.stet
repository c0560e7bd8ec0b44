// A lemma for the compiler, which writes out a short repeat as copies of its fields.

import ../common/steps { IntField, Stretch, StringField, have_no_gaps, is_in_field }

pub spec fn is_moved_int(moved: IntField, field: IntField, distance: Int) -> Bool {
  moved.offset == field.offset + distance
    and moved.encoding == field.encoding
    and moved.range == field.range
}

spec fn is_moved_string(moved: StringField, field: StringField, distance: Int) -> Bool {
  moved.offset == field.offset + distance and moved.size == field.size
}

// `ints` and `strings` are the old fields, and then those of `more`, moved to where the old ones
// end.
pub proof fn no_gap_between(
  old_ints: [IntField],
  old_strings: [StringField],
  start: Int,
  more: Stretch,
  ints: [IntField],
  strings: [StringField],
) {
  require have_no_gaps(old_ints, old_strings, start), not more.has_padding
  require old_ints.is_prefix_of(ints), ints.size == old_ints.size + more.ints.size
  require old_strings.is_prefix_of(strings), strings.size == old_strings.size + more.strings.size
  require every k, field in more.ints { is_moved_int(ints[old_ints.size + k], field, start) }
  require every k, field in more.strings {
    is_moved_string(strings[old_strings.size + k], field, start)
  }

  claim have_no_gaps(ints, strings, start + more.size)

  prove every offset in 0..start + more.size { is_in_field(ints, strings, offset) }
}
