// Runs the package at full size: millions of small records, and one record of millions of values.

import packing

fn main() {
  many_records(2_000_000)
  one_large_record(1_000_000)
  deep_blocks(1_000_000)
  longest_block()
}

fn many_records(count: Size) {
  template = packing.compile("id:u32 str8 n:u8 < i24[n] cstr")
  name = "abcdefgh"
  var buffer = List.filled(count * 25, u8(0xee)), size = 0
  for id in 0..count {
    ints = [i128(id), id % 3, -id, id]
    size += template.pack(ints[..2 + id % 3], [name[..id % 9], "end"], edit buffer[size..])
  }

  var ints = [i128(0); 4], strings: [[u8]; 2] = [[]; 2], at = 0
  for id in 0..count {
    record = template.unpack(buffer[at..size], edit ints, edit strings)
    expected = [i128(id), id % 3, -id, id]
    check(ints[..record.ints] == expected[..2 + id % 3], "the integers of a small record")
    check(
      strings[0] == name.bytes[..id % 9] and strings[1] == "end",
      "the strings of a small record",
    )
    check(
      1 == template.needed(buffer[at..at + record.bytes - 1]),
      "the bytes that a small record needs",
    )
    at += record.bytes
  }

  check(at == size, "the total size")
}

fn one_large_record(rows: Size) {
  template = packing.compile("n:u32 (u64 pad i24)[n] (i32 cstr)[n] str32")
  ints = [i128(rows)] + List.filled_by(3 * rows, i => i128(i))
  blob = List.filled_by(50_000_000, i => u8.wrap(i))
  var strings = List<[u8]>.filled(rows, "row")
  strings.push(blob)

  var bytes = List.filled(template.packed_size(ints, strings), u8(0xee))
  check(template.pack(ints, strings, edit bytes) == 4 + 20 * rows + 4 + blob.size, "the large size")
  check(template.needed(bytes[..4]) == 17 * rows + 4, "the bytes that the large record needs")

  var found_ints = List.filled(ints.size, i128(0)), found = List<[u8]>.filled(strings.size, [])
  record = template.unpack(bytes, edit found_ints, edit found)
  check(record.bytes == bytes.size and found_ints == ints and found == strings, "the large values")
}

// A call that went through a block's items again for each block around it would take 64 times as
// long, or far longer.
fn deep_blocks(rows: Size) {
  template = packing.compile("block32(".repeat(63) + "block8(u24 cstr)[*]" + ")".repeat(63))
  ints = [i128(rows)] + List.filled_by(rows, i => i128(i))
  strings = List<[u8]>.filled(rows, "row")

  var bytes = List.filled(template.packed_size(ints, strings), u8(0xee))
  check(template.pack(ints, strings, edit bytes) == 4 * 63 + 8 * rows, "the size of the blocks")
  check(template.needed(bytes[..4]) == bytes.size - 4, "the bytes that the blocks need")

  var found_ints = List.filled(ints.size, i128(0)), found = List<[u8]>.filled(rows, [])
  record = template.unpack(bytes, edit found_ints, edit found)
  check(
    record.bytes == bytes.size and found_ints == ints and found == strings,
    "the blocks' values",
  )
  check(failure(template, bytes) == :too_many_values(record), "the room that the blocks need")

  bytes[bytes.size - 1] = 1
  last_block = packing.Malformed { size: bytes.size, offset: bytes.size - 8 }
  check(failure(template, bytes) == :malformed(last_block), "the fault in the last block")
}

// A block's items and its number together reach the most that 24 bits can say.
fn longest_block() {
  template = packing.compile("u8 block24+4(bytes[*])")
  blob = List.filled_by((1 << 24) - 4, i => u8.wrap(i))
  longest = blob[1..]

  var bytes = List.filled(1 << 24, u8(0xee))
  size = template.pack([7], [longest], edit bytes)
  check(size == 0xff_ffff and bytes[..4] == [7, 0xff, 0xff, 0xff], "the longest length")
  check(template.needed(bytes[..4]) == longest.size, "the bytes that the longest block needs")

  var ints = [i128(0)], found: [[u8]; 1] = [[]]
  record = template.unpack(bytes, edit ints, edit found)
  check(record.bytes == size and found[0] == longest, "the longest block's string")

  _ = template.packed_size([7], [blob]) catch e {
    check(e == :block_too_long(packing.Extent { bytes: 1, ints: 1 }), "the reason for the refusal")
    return
  }

  panic("a block that's a byte too long was accepted")
}

// Unpacks with no room for values.
fn failure(template: packing.Template, input: [u8]) -> packing.UnpackError? {
  var ints: [i128; 0] = [], strings: [[u8]; 0] = []
  _ = template.unpack(input, edit ints, edit strings) catch e { return e }
  none
}

fn check(is_right: Bool, what: Str) {
  if not is_right { panic("wrong: {what}") }
}
