import codec

fn hex(digits: Str) -> List<u8> {
  codec.from_hex(digits.replace(" ", "")) else panic("bad hex")
}

fn unpacked(text: Str, input: [u8]) -> List<i128> {
  var ints = [i128(0); 16]
  record = compile(text).unpack(input, edit ints)
  copy ints[..record.ints]
}

test "integers are big-endian until the template switches" {
  expect unpacked("u16 < u16 i24 > i8 u32", hex("0102 0102 feffff 80 00000100"))
    == [0x0102, 0x0201, -2, -128, 256]
}

test "padding is skipped, whatever it holds" {
  expect unpacked("pad u8 pad", hex("ff 07 ff")) == [7]
}

test "bytes after the record are left for the next one" {
  var ints = [i128(9); 3]
  expect compile("u8 u16").unpack(hex("01 0002 03"), edit ints) == Extent { bytes: 3, ints: 2 }
  expect ints == [1, 2, 9]
}

test "a short input says how much is missing" {
  size = each(0..7)
  input = List.filled(size, u8(1))
  expect unpacked("u16 pad u32", input) fails :incomplete(more) and more == 7 - size
  expect compile("u16 pad u32").needed(input) == 7 - size
}

test "a whole record needs nothing more" {
  expect compile("u16").needed(hex(each("0102", "010203"))) == 0
  expect compile("").needed([]) == 0
}

test "too little room for the values isn't mistaken for a short input" {
  var ints = [i128(0); 1]
  template = compile("u8 u8")
  expect template.unpack([1, 2], edit ints) fails :too_many_values(Extent { ints: 2, .. })
  expect template.unpack([1], edit ints) fails :incomplete(1)
}
