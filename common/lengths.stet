// Reads the length before a counted string or a block.

import ../spec/field_format { bits_at }
import ./integers { Encoding }

// A block's length is the bytes that its items take, plus `extra`, which is the 4 of `block32+4`.
pub data BlockLength { encoding: Encoding, extra: u64 }

// Calls `f` with the encoding as a constant, if it's one that's usual for a length or a count.
pub inline fn with_length<R, E>(encoding: Encoding, f: fn(Encoding) -> R fails E) -> R fails E {
  if encoding is :uint8 {
    f(:uint8)
  } else if encoding is :uint16_be {
    f(:uint16_be)
  } else if encoding is :uint16_le {
    f(:uint16_le)
  } else {
    f(encoding)
  }
}

pub inline fn load_length(encoding: Encoding, input: [u8], at: Size) -> u64 {
  require at + encoding.size <= input.size
  claim if encoding.min == 0 { result == bits_at(encoding, input, at) }

  match encoding {
    :uint8 | :uint16_be | :uint16_le => u64(encoding.load(input, at))
    else => load_long_length(encoding, input, at)
  }
}

// This keeps the code for every other encoding out of the callers.
fn load_long_length(encoding: Encoding, input: [u8], at: Size) -> u64 {
  u64(encoding.load(input, at))
}

// Returns how many bytes follow a length, or none if it's less than the extra that it has to count.
pub inline fn room_in(length: u64, extra: u64) -> u64? { length.checked_sub(extra) }

pub type BadLength =
  // The input ends before the length does, or before the bytes that it counts.
  | overrun
  | less_than_extra

// Reads the length at `at`, and returns where the bytes that follow it start and end. A counted
// string's length has an extra of 0.
pub inline fn span_at(length: Encoding, extra: u64, input: [u8], at: Int) -> (Int, Int)
    fails BadLength {
  proved require length.min == 0, at >= 0
  spec start = at + length.size
  spec end = start + bits_at(length, input, at) - extra
  claim succeeds == (start <= end <= input.size)
  claim if succeeds { result.0 == start and result.1 == end }
  claim (fails :less_than_extra) == (end < start <= input.size)

  with_length(length, constant => {
    first = at + constant.size
    if first > input.size { fail BadLength.overrun }
    size = room_in(load_length(constant, input, at), extra) else fail BadLength.less_than_extra
    if size > u64(input.size - first) { fail BadLength.overrun }
    (first, first + Int(size))
  })
}
