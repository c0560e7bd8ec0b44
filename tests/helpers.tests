// The one way that tests pack and unpack. Every slice starts with other data in it, so each call
// also shows that nothing outside the record was written.

import codec
import packing { PackError, Template }
import ./model { Record }

const filler = u8(0xee)
const unused_int = i128(-7)
const unused_string = "unused"

pub fn hex(digits: Str) -> List<u8> {
  codec.from_hex(digits.replace(" ", "")) else panic("bad hex")
}

pub fn strings_of(record: Record) -> List<[u8]> { record.strings.map(string => string[..]) }

// Packs into a buffer of `room` bytes, and expects only an accepted record's own bytes to change.
pub fn pack(template: Template, ints: [i128], strings: [[u8]] = [], room: Size = 1000) -> List<u8> {
  var output = List.filled(room, filler)
  size = template.pack(ints, strings, edit output) catch e {
    expect output == List.filled(room, filler)
    fail e
  }

  expect output[size..] == List.filled(room - size, filler)
  copy output[..size]
}

pub fn pack_record(template: Template, record: Record, room: Size) -> List<u8> {
  pack(template, record.ints, strings_of(record), room)
}

// Unpacks into slices that have room for this many values. If that succeeds, it expects only the
// record's own values to have changed.
pub fn unpack(
  template: Template,
  input: [u8],
  int_room: Size = 256,
  string_room: Size = 8,
) -> Record {
  var ints = List.filled(int_room, unused_int)
  var strings = List<[u8]>.filled(string_room, unused_string)
  used = template.unpack(input, edit ints, edit strings)
  expect ints[used.ints..].all(value => value == unused_int)
  expect strings[used.strings..].all(string => string == unused_string)
  Record {
    bytes: input[..used.bytes],
    ints: ints[..used.ints],
    strings: strings[..used.strings].map(string => copy string),
  }
}

// Expects the values to pack to these bytes and to come back, both with and without bytes after the
// record, and expects it to be incomplete without its last byte. The code changes its method by how
// many bytes follow, so `spares` can give other numbers of them to try.
pub fn expect_record(
  template: Template,
  ints: [i128],
  strings: [[u8]],
  bytes: [u8],
  spares: [Size] = [],
) {
  record = Record { bytes, ints, strings: strings.map(string => copy string) }
  expect template.packed_size(ints, strings) == bytes.size
  for spare in [Size(0), 9] + spares {
    expect pack(template, ints, strings, bytes.size + spare) == bytes

    input = bytes + List.filled(spare, filler)
    expect unpack(template, input, ints.size, strings.size) == record
    expect template.needed(input) == 0
  }

  if bytes.size > 0 {
    expect unpack(template, bytes[..bytes.size - 1], ints.size, strings.size) fails :incomplete(1)
  }
}

// Expects `pack` and `packed_size` to give this error, and the buffer to be left alone.
pub fn expect_refused(template: Template, ints: [i128], strings: [[u8]], error: PackError) {
  expect template.packed_size(ints, strings) fails measured and measured == error
  expect pack(template, ints, strings) fails refused and refused == error
}
