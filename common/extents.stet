// A record's values, and positions among its bytes and values.

// No memory can hold a record of more bytes than this.
pub const max_size: Size = 1 << 56

// The values of a record that's being packed.
pub data Values { ints: [i128], strings: [[u8]] }

pub inline fn Values.between(self, start: Extent, end: Extent) -> Values {
  Values { ints: @ints[start.ints..end.ints], strings: @strings[start.strings..end.strings] }
}

// There are at least as many values as come before this point.
pub spec fn Values.are_enough_for(self, at: Extent) -> Bool {
  at.ints <= @ints.size and at.strings <= @strings.size
}

// How many bytes and values a record has, or how many come before some point in it.
pub data Extent { bytes: Size = 0, ints: Size = 0, strings: Size = 0 }

pub inline fn Extent.plus(self, more: Extent) -> Extent {
  Extent { bytes: @bytes + more.bytes, ints: @ints + more.ints, strings: @strings + more.strings }
}

// A count of `*` is an integer that takes no bytes.
pub inline fn Extent.after_count(self) -> Extent { Extent { ..self, ints: @ints + 1 } }

pub spec fn Extent.total(self) -> Int { @bytes + @ints + @strings }

// Describes a record's values, for a message.
pub fn values_text(record: Extent) -> Text {
  "{record.ints.with_noun("integer", "integers")} and {record.strings.with_noun("string", "strings")}"
}
