// Blocks, with bytes that are worked out by hand.

import codec
import packing { Extent, Malformed, Template, compile }
import ./helpers { expect_record, expect_refused, hex, unpack }

// Expects the same answer however much room there is, and whatever follows the record.
fn expect_malformed(template: Template, digits: Str, size: Size, offset: Size) {
  for input in [hex(digits), hex(digits) + [0; 300]] {
    expect template.needed(input) == 0
    for room in [0, 1, 99] {
      expect unpack(template, input, room, room) fails :malformed(found)
        and found == Malformed { size, offset }
    }
  }
}

test "a block's length counts its items' bytes, and isn't a value" {
  expect_record(
    compile("u8 block16(u8 str8 pad) u8"),
    [7, 1, 9],
    ["hi"],
    hex("07 0005 01 026869 00 09"),
  )
  expect_record(compile("block8()"), [], [], hex("00"))
  expect_record(
    compile("block24(block32(block64(u8)))"),
    [5],
    [],
    hex("00000d 00000009 0000000000000001 05"),
  )
}

test "a block's length has the byte order before it, and a switch inside ends with it" {
  expect_record(compile("< block16(u16 > u16) u16"), [1, 2, 3], [], hex("0400 0100 0002 0300"))
}

test "blocks repeat, and use earlier counts" {
  template = compile("n:u8 block8(m:u8 u8[m] pad[n])[n] u8[n]")
  expect_record(template, [2, 0, 1, 7, 8, 9], [], hex("02 03 00 0000 04 01 07 0000 08 09"))
}

test "a block that's too long is refused, with what comes before it" {
  template = compile("u8 block16(cstr u16 block8(u8 cstr))")
  expect template.packed_size([1, 2, 3], ["a", "b".repeat(253)]) == 263
  before = Extent { bytes: 7, ints: 2, strings: 1 }
  expect_refused(template, [1, 2, 3], ["a", "b".repeat(254)], :block_too_long(before))
}

test "each size of length takes as much as it can say, and no more" {
  bits = each(8, 16, 24, 32)
  template = compile("n:u64 block{bits}(pad[n])")
  expect template.packed_size([(1 << bits) - 1], []) == 7 + bits / 8 + (1 << bits)
  expect_refused(template, [1 << bits], [], :block_too_long(Extent { bytes: 8, ints: 1 }))
}

test "an unfinished block needs what a str does" {
  bits = each(8, 16, 24, 32, 64)
  order = each("<", ">")
  input = hex(each("", "01", "0102", "0000 03", "02 0000 0000", "ffffffffffffffff"))
  expect compile("{order} block{bits}(u64[9]) u8").needed(input)
    == compile("{order} str{bits} u8").needed(input)
}

test "a block is at fault if an item passes its end, or bytes are left over" {
  expect_malformed(compile("block8(cstr) u8"), "02 6162 00", 4, 0)
  expect_malformed(compile("u8 block8(str8) u8"), "07 02 0261 62", 5, 1)
  expect_malformed(compile("u8 block8(u8) u8"), "07 02 0102 09", 5, 1)
  expect_malformed(compile("block8()"), "01 00", 2, 0)
  expect_malformed(compile("block8(n:u64 u8[n])"), "08 ffffffffffffffff", 9, 0)
}

test "the first fault in reading order is the one that's given" {
  expect_malformed(compile("block8(u8) block8(u8)"), "00 00", 2, 0)
  expect_malformed(compile("block8(u8)[3]"), "0107 00 020707", 6, 2)

  // The inner block is met before the outer one runs out, or has bytes left over.
  expect_malformed(compile("block8(n:u8 block8(u8)[n])"), "02 ff 00", 3, 2)
  expect_malformed(compile("block8(block8(u8))"), "03 00 0707", 4, 1)

  // The middle block passes the outer one's end, so the fault inside it is never met.
  expect_malformed(compile("block8(block8(block8(u8) u8))"), "02 02 00", 3, 0)
  expect_malformed(compile("block8(block16(u8))"), "01 00", 2, 0)
}

test "a record that's both short and malformed is incomplete" {
  expect unpack(compile("block8(u8) u16"), hex("00 01")) fails :incomplete(1)
}

test "the values inside blocks are counted when there's no room for them" {
  template = compile("u8 block8(u8 str8)[2]")
  expect unpack(template, hex("07 020100 020200"), 2, 2) fails :too_many_values(record)
    and record == Extent { bytes: 7, ints: 3, strings: 2 }
}

test "a huge count of nothing takes no time in a block" {
  template = compile("block8(n:u64 m:u8 ((bytes[m])[n])[n])")
  expect_malformed(template, "0a ffffffffffffffff 00 07", 11, 0)
  expect unpack(template, hex("09 0000000000100000 00")) fails :too_many_values(record)
    and record == Extent { bytes: 10, ints: 2, strings: 1 << 40 }
  expect_refused(compile("n:u64 block8()[n]"), [u64.max_value()], [], :too_large)
}

test "a block's failures can be shown to a person" {
  expect compile("u16 block8(pad[256])").packed_size([1], []) fails long
    and "{long}" == "the block at byte 2, after 1 integer and 0 strings, is too long for its length"
  expect unpack(compile("u8 block8(u8)"), [7, 0]) fails bad
    and "{bad}" == "the block at byte 1 doesn't match its length"
}

test "a repeat to the block's end has its count as a value, which takes no bytes" {
  template = compile("u8 block16((u8 str8)[*]) u8")
  bytes = hex("07 00 06 01 02 68 69 02 00 09")
  expect_record(template, [7, 2, 1, 2, 9], ["hi", ""], bytes)
  expect_record(template, [7, 0, 9], [], hex("07 00 00 09"))
  for (cut, missing) in [(0, 4), (2, 2), (3, 7), (9, 1)] {
    expect unpack(template, bytes[..cut]) fails :incomplete(more) and more == missing
  }
}

test "strings, blocks and padding can fill a block too" {
  expect_record(
    compile("n:u8 < block16(u16[n] > block16(bytes[*])) u16"),
    [1, 258, 3],
    ["abc"],
    hex("01 07 00 02 01 00 03 61 62 63 03 00"),
  )
  expect_record(compile("block8(block8(u16[*])[*])"), [2, 1, 5, 0], [], hex("04 02 00 05 00"))
  expect_record(compile("block8(u8 bytes[*])"), [1], [""], hex("01 01"))
  expect_record(compile("block8(pad[*])"), [3], [], hex("03 000000"))
  expect_record(compile("block8((m:u8 bytes[m])[*])"), [2, 0, 1], ["", "a"], hex("03 00 01 61"))
  expect_record(
    compile("block8(m:u8 (pad bytes[m])[*])"),
    [1, 2],
    ["a", "b"],
    hex("05 01 0061 0062"),
  )
}

test "the rest of a block is only limited by the block's length" {
  template = compile("u16 block8(u8 bytes[*])")
  longest = "a".repeat(254)
  expect_record(template, [1, 2], [longest], concat([hex("0001 ff 02"), longest]))
  expect_refused(template, [1, 2], [longest + "a"], :block_too_long(Extent { bytes: 2, ints: 1 }))
  expect_refused(template, [1, 2], [], :too_few_strings)
  expect_refused(compile("block16(block8(pad[*])[*])"), [2, 1, 256], [], :block_too_long(Extent {
    bytes: 4,
    ints: 2,
  }))
}

test "a count of * has to fit a u64, and agree with the values that follow it" {
  template = compile(each("block8(u8[*])", "block8((n:u8 pad[n])[*])"))
  expect_refused(template, [-1], [], :out_of_range(0))
  expect_refused(template, [i128(1) << 64], [], :out_of_range(0))
  expect_refused(template, [], [], :too_few_ints)
  expect_refused(template, [3, 1, 2], [], :too_few_ints)
  expect_refused(template, [u64.max_value(), 1], [], :too_few_ints)
  expect_refused(template, [1, 0, 2], [], :too_many_values(Extent { bytes: 2, ints: 2 }))
}

test "a huge count of * takes no time" {
  item = each("pad", "block8()")
  expect_refused(compile("block64({item}[*])"), [u64.max_value()], [], :too_large)
  expect_refused(compile("block32({item}[*])"), [1 << 50], [], :block_too_long(Extent {}))
  expect compile("block64({item}[*])").packed_size([1 << 50], []) == (1 << 50) + 8
}

test "a repetition can't pass its block's end" {
  template = compile("u8 block8(u8 block8(u16[*])) u8")
  expect_malformed(template, "01 05 02 03 00 04 05 09", 8, 3)
  expect_malformed(template, "01 04 02 04 00 04 09", 7, 1)
  expect_malformed(template, "01 05 02 02 00 04 05 09", 8, 1)
  expect unpack(template, hex("01 05 02 03 00 04 05"), 0, 0) fails :incomplete(1)
  expect_malformed(compile("block8(cstr[*]) u8"), "03 610062 00", 5, 0)
  expect_malformed(compile("block8(u16 bytes[*]) u8"), "01 07 07", 3, 0)
  expect_malformed(compile("block8(block8(u8)[*])"), "04 0107 00 09", 5, 3)
}

test "a ClientHello is one template" {
  template = compile(
    "u8 u16 block16(u8 block24(u16 bytes[32] str8 block16(u16[*]) str8 block16((u16 str16)[*])))"
  )
  random = [u8(0xaa); 32]
  bytes = concat([
    hex("16 03 01 00 38 01 00 00 34 03 03"),
    random,
    hex("00 00 04 13 01 13 02 01 00 00 07 00 2b 00 03 02 03 04"),
  ])
  ints: List<i128> = [22, 769, 1, 771, 2, 4865, 4866, 1, 43]
  expect_record(template, ints, [random, "", hex("00"), hex("02 03 04")], bytes)
  expect unpack(template, bytes, 8, 8) fails :too_many_values(record)
    and record == Extent { bytes: 61, ints: 9, strings: 4 }
}

test "the deepest blocks pack and unpack, and the deepest fault is found" {
  template = compile("block8(".repeat(64) + "u16[*])" + "[*])".repeat(63))
  lengths = List.filled_by(64, i => u8(65 - i))
  expect_record(template, List.filled(64, i128(1)) + [7], [], lengths + [0, 7])
  expect_malformed(template, codec.hex(lengths.map(length => length - 1)) + "07", 65, 63)
}

test "a PostgreSQL message's length counts its own four bytes" {
  template = compile("u8 block32+4(cstr)")
  query = hex("51 00 00 00 0d 53 45 4c 45 43 54 20 31 00")
  expect_record(template, [81], ["SELECT 1"], query)
  for (cut, missing) in [(0, 5), (4, 1), (5, 9), (13, 1)] {
    expect template.needed(query[..cut]) == missing
    expect unpack(template, query[..cut]) fails :incomplete(more) and more == missing
  }

  expect_record(compile("u8 block32+4()"), [83], [], hex("53 00 00 00 04"))
}

test "a RADIUS packet adds a different number at each level" {
  template = compile("u8 u8 block16+4(bytes[16] (u8 block8+2(bytes[*]))[*])")
  authenticator = [u8(0xaa); 16]
  var bytes = concat([hex("01 07 00 1f"), authenticator, hex("01 05 62 6f 62 05 06 00 00 00 03")])
  expect_record(template, [1, 7, 2, 1, 5], [authenticator, "bob", hex("00 00 00 03")], bytes)

  bytes[26] = 7
  expect_malformed(template, codec.hex(bytes), 31, 2)
}

test "a block that adds a number can be little-endian, named and repeated" {
  document = hex("0c 00 00 00 10 61 00 01 00 00 00 00")
  expect_record(compile("< block32+4(u8 cstr i32 pad)"), [16, 1], ["a"], document)
  expect_record(
    compile(each("block8+1(u8)[2]", "b:block8+1(u8)[2]")),
    [5, 6],
    [],
    hex("02 05 02 06"),
  )
  expect_record(compile("block8+1(block8+9()[*])"), [2], [], hex("03 09 09"))
}

test "the number that a block adds can be from 0 to the most that its length can say" {
  expect_record(compile("block16 + 0 (u8)"), [5], [], hex("00 01 05"))
  expect_record(compile("block8+255()"), [], [], hex("ff"))
  expect_record(compile("block64+18446744073709551615()"), [], [], hex("ffffffffffffffff"))
}

test "a block is too long if its items and its number are more than its length can say" {
  template = compile("u8 block8+2(bytes[*])")
  longest = "a".repeat(253)
  expect_record(template, [1], [longest], concat([hex("01 ff"), longest]))
  expect_refused(template, [1], [longest + "a"], :block_too_long(Extent { bytes: 1, ints: 1 }))

  bits = each(8, 16, 24, 32, 64)
  nearly_full = "block{bits}+{(i128(1) << bits) - 2}(bytes[*])"
  expect_record(compile(nearly_full), [], ["a"], concat([List.filled(bits / 8, u8(0xff)), "a"]))
  expect_refused(compile(nearly_full), [], ["ab"], :block_too_long(Extent {}))
}

test "a block's items have its length, less its number, to fill" {
  template = compile("u8 block8+2(u16) u8")
  expect_record(template, [1, 7, 9], [], hex("01 04 00 07 09"))
  expect_malformed(template, "01 05 00 07 00 09", 6, 1)
  expect_malformed(template, "01 03 00 09", 4, 1)
}

test "a length that's less than its number is at fault, and its block ends just after it" {
  items = each("", "cstr", "bytes[*]", "u8[*]")
  expect_malformed(compile("u8 block32+4({items})"), "51 0000000{each(0..4)}", 5, 1)
  expect_malformed(compile("block8+2({items}) u8"), "01 09", 2, 0)
  expect unpack(compile("block8+2({items}) u16"), hex("01 09")) fails :incomplete(1)

  // Taking the number from this length in 64 bits would leave 1.
  expect_malformed(compile("block64+18446744073709551615({items})"), "0000000000000000", 8, 0)
}

test "the bytes after a length that's less than its number aren't part of the record" {
  template = compile("u8 block32+4(cstr)")
  input = hex("51 00000003 00")
  expect template.needed(input) == 0
  expect unpack(template, input) fails :malformed(record)
    and record.size == 5
    and record.offset == 1
}

test "an inner length that's too small is its own block's fault, if it's all inside the outer one" {
  expect_malformed(compile("block8+1((u8 block8+2(bytes[*]))[*])"), "05 0102 0100", 5, 4)
  expect_malformed(compile("block8(block16+2()) u8"), "01 00 00", 3, 0)
  expect_malformed(compile("n:u8 block8(block8+1()[n])"), "ff 01 00", 3, 2)
}

test "an unfinished length is finished with zeros before its number is taken from it" {
  template = compile("< block24+3(u8) u8")
  expect unpack(template, hex("02")) fails :incomplete(3)
  expect unpack(template, hex("02 00 00")) fails :incomplete(1)
  expect_malformed(template, "02 00 00 09", 4, 0)
  expect_record(template, [7, 9], [], hex("04 00 00 07 09"))
  expect compile("block24+3(u8) u8").needed(hex("02")) == 131_072
}

test "a template can have more than eight counts, with one of them in a block" {
  template = compile(
    "a:u8 b:u8 c:u8 d:u8 e:u8 f:u8 g:u8 h:u8 block8((i:u8 u8[i])[*]) "
      + "pad[a] pad[b] pad[c] pad[d] pad[e] pad[f] pad[g] u8[h]"
  )
  ints: List<i128> = [0, 0, 0, 0, 0, 0, 0, 1, 2, 1, 5, 0, 9]
  expect_record(template, ints, [], hex("00000000000000 01 03 01 05 00 09"))
  expect_malformed(template, "00000000000000 01 03 01 05 01 09", 13, 8)
}
