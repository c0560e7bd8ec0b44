// The brief's promises about whole records. Each is about the calls that a user makes, and holds
// for every template.

import ./common/extents { Values, max_size }
import ./packing { Extent, Template }

// However the record goes on, it takes at least as many more bytes as were asked for.
pub proof fn never_asks_for_too_much(template: Template, start: [u8], whole: [u8]) {
  require start.is_prefix_of(whole), template.needed(whole) == 0
  claim start.size + template.needed(start) <= whole.size

  packing.record_grows(template, start, whole)
}

// Nor does it ask for too little, since that many zeros would finish the record.
pub proof fn zeros_finish_a_record(template: Template, start: [u8], whole: [u8]) {
  require start.is_prefix_of(whole), whole.size == start.size + template.needed(start)
  require whole.size < max_size, every i in start.size..whole.size { whole[i] == 0 }
  claim template.needed(whole) == 0

  packing.record_is_local(template, start, whole)
}

// A record that's packed is unpacked to the same values, whatever follows it in the buffer, and the
// slices needn't have room for any more.
pub fn unpacks_the_same(
  template: Template,
  ints: [i128],
  strings: [[u8]],
  edit buffer: [u8],
  room: Extent,
) -> Bool {
  require room.ints >= ints.size, room.strings >= strings.size
  claim result

  size = template.pack(ints, strings, edit buffer) catch _ { return true }
  var found_ints = List.filled(room.ints, i128(0))
  var found_strings = List<[u8]>.filled(room.strings, [])
  record = template.unpack(buffer, edit found_ints, edit found_strings) catch _ { return false }
  record.bytes == size
    and found_ints[..record.ints] == ints
    and found_strings[..record.strings] == strings
}

// A record's bytes depend on its values alone, so they give away nothing that the buffer held.
pub fn packs_the_same_anywhere(
  template: Template,
  ints: [i128],
  strings: [[u8]],
  edit a: [u8],
  edit b: [u8],
) -> Bool {
  claim result

  a_size = template.pack(ints, strings, edit a) catch _ { return true }
  b_size = template.pack(ints, strings, edit b) catch _ { return b.size < a_size }
  proof packing.record_is_unique(template, a, b, Values { ints, strings })
  a[..a_size] == b[..b_size]
}

// A record that's cut short anywhere is incomplete, and asks for some of the rest but no more.
pub fn a_cut_is_incomplete(
  template: Template,
  whole: [u8],
  cut: Size,
  edit ints: [i128],
  edit strings: [[u8]],
) -> Bool {
  from whole
  claim result

  record = template.unpack(whole, edit ints, edit strings) catch _ { return true }
  if cut >= record.bytes { return true }

  proof packing.record_grows(template, whole[..cut], whole)
  proof if template.record_at(whole[..cut]).size <= cut {
    packing.record_is_local(template, whole[..cut], whole)
  }

  _ = template.unpack(whole[..cut], edit ints, edit strings) catch e {
    return e is :incomplete(more) and 1 <= more <= record.bytes - cut
  }

  false
}

// A malformed record's size is just where the next one starts. Any less of it is incomplete, and it
// has the same fault whatever follows it, however little room there is for values.
pub fn a_malformed_record_can_be_skipped(
  template: Template,
  input: [u8],
  cut: Size,
  edit ints: [i128],
  edit strings: [[u8]],
) -> Bool {
  from input
  claim result

  _ = template.unpack(input, edit ints, edit strings) catch e {
    :malformed(record) = e else return true
    if not record.offset < record.size <= input.size { return false }

    start = input[..min(cut, input.size)]
    proof packing.record_grows(template, start, input)
    proof if template.record_at(start).size <= start.size {
      packing.record_is_local(template, start, input)
    }

    _ = template.unpack(start, edit ints[..0], edit strings[..0]) catch again {
      if cut >= record.size { return again == :malformed(record) }
      return again is :incomplete(more) and 1 <= more <= record.size - cut
    }

    return false
  }

  true
}

// Whatever is unpacked can be packed again, so `pack` refuses no record that could be received.
pub fn can_be_packed_again(
  template: Template,
  input: [u8],
  room: Extent,
  edit output: [u8],
) -> Bool {
  require output.size >= input.size
  claim result

  var ints = List.filled(room.ints, i128(0)), strings = List<[u8]>.filled(room.strings, [])
  record = template.unpack(input, edit ints, edit strings) catch _ { return true }
  proof packing.record_repacks(template, input, Values {
    ints: ints[..record.ints],
    strings: strings[..record.strings],
  })

  size = template.pack(ints[..record.ints], strings[..record.strings], edit output) catch _ {
    return false
  }

  size == record.bytes
}
