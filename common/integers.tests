test "each word has the size, range and byte order that it says" {
  bits = each(8, 16, 24, 32, 64)
  sign = each("u", "i")
  order = each(ByteOrder.all)
  encoding = try encoding_named("{sign}{bits}", order)

  span = i128(1) << bits
  low = if sign == "u" { 0 } else { -span / 2 }
  expect encoding.size == bits / 8 and encoding.min == low and encoding.max == low + span - 1

  // From the lowest byte up, these are 1, 2, 3 and so on.
  var bytes = List.filled(bits / 8, u8(0))
  value = i128(0x0807_0605_0403_0201) % span
  encoding.store(edit bytes, 0, value)
  rising = List.filled_by(bits / 8, i => u8(i + 1))
  expect bytes == if order == :little { rising } else { rising.reversed() }
  expect encoding.load(bytes, 0) == value

  bytes.fill(0xff)
  expect encoding.load(bytes, 0) == if sign == "u" { span - 1 } else { -1 }
}

test "other words name no encoding" {
  expect encoding_named(each("", "u", "u12", "U8", "u08", "f32"), :big) is none
}
