// Says what the bytes of one field mean, for the claims in the other modules. None of it is ever
// run.
//
// The input is read as if endless zeros came after it, so that a field has a value even when it's
// cut short.

import ../common/integers { Encoding }
import ../common/strings { Fill }

pub spec fn byte_at(input: [u8], at: Int) -> u8 { input.get(at) else 0 }

pub spec fn bytes_at(input: [u8], at: Int, size: Int) -> [u8] {
  opaque

  claim result.size == max(size, 0)
  claim every i in 0..size { result[i] == byte_at(input, at + i) }

  range_list(at, at + size).map(i => byte_at(input, i))
}

// Returns a byte of the integer whose field starts at `at`. Byte 0 is the least significant.
pub spec fn digit_at(encoding: Encoding, input: [u8], at: Int, byte: Size) -> u8 {
  if byte < encoding.size { byte_at(input, at + encoding.position_of(byte)) } else { 0 }
}

// Returns the field's bits, which are the value of a count or a length.
pub spec fn bits_at(encoding: Encoding, input: [u8], at: Int) -> u64 {
  opaque

  claim result <= encoding.max - encoding.min

  u64(
    Int(digit_at(encoding, input, at, 0))
      + Int(digit_at(encoding, input, at, 1)) * 0x100
      + Int(digit_at(encoding, input, at, 2)) * 0x1_0000
      + Int(digit_at(encoding, input, at, 3)) * 0x100_0000
      + Int(digit_at(encoding, input, at, 4)) * 0x1_0000_0000
      + Int(digit_at(encoding, input, at, 5)) * 0x100_0000_0000
      + Int(digit_at(encoding, input, at, 6)) * 0x1_0000_0000_0000
      + Int(digit_at(encoding, input, at, 7)) * 0x100_0000_0000_0000
  )
}

pub spec fn int_at(encoding: Encoding, input: [u8], at: Int) -> i128 {
  opaque

  claim encoding.holds(result)
  claim if encoding.min == 0 { result == bits_at(encoding, input, at) }

  bits = bits_at(encoding, input, at)
  if bits <= encoding.max { i128(bits) } else { i128(bits) + 2 * encoding.min }
}

// Returns where the first zero is, from `at` on.
pub spec fn zero_from(input: [u8], at: Int) -> Int {
  opaque

  decreases input.size - at
  claim at <= result <= max(at, input.size) and byte_at(input, result) == 0
  claim every i in at..result { byte_at(input, i) != 0 }

  if byte_at(input, at) == 0 { at } else { zero_from(input, at + 1) }
}

// Returns the string in a `bytes` or `chars` field.
pub spec fn string_at(fill: Fill, input: [u8], at: Int, size: Int) -> [u8] {
  match fill {
    :exact => bytes_at(input, at, size)
    :zero_padded => bytes_at(input, at, min(size, zero_from(input, at) - at))
  }
}

// A `bytes` or `chars` field has only zeros after its string.
pub spec fn is_filled_out(fill: Fill, input: [u8], at: Int, size: Int) -> Bool {
  opaque

  every i in at + string_at(fill, input, at, size).size..at + size { byte_at(input, i) == 0 }
}
