// Reads the length before a counted string or a block.

import ../spec/field_format { bits_at }
import ./integers { Encoding }

// A block's length is the bytes that its items take, plus `extra`, which is the 4 of `block32+4`.
pub data BlockLength { encoding: Encoding, extra: u64 }

// Calls `f` with the encoding as a constant, if it's one that's usual for a length or a count.
pub inline fn with_length<R>(encoding: Encoding, f: fn(Encoding) -> R) -> R {
  if encoding is :uint8 {
    f(:uint8)
  } else if encoding is :uint16_be {
    f(:uint16_be)
  } else if encoding is :uint16_le {
    f(:uint16_le)
  } else {
    f(encoding)
  }
}

pub inline fn load_length(encoding: Encoding, input: [u8], at: Size) -> u64 {
  require at + encoding.size <= input.size
  claim if encoding.min == 0 { result == bits_at(encoding, input, at) }

  match encoding {
    :uint8 | :uint16_be | :uint16_le => u64(encoding.load(input, at))
    else => load_long_length(encoding, input, at)
  }
}

// This keeps the code for every other encoding out of the callers.
fn load_long_length(encoding: Encoding, input: [u8], at: Size) -> u64 {
  u64(encoding.load(input, at))
}

// Returns where the bytes of a counted string start and end, or none if the input ends first.
pub inline fn counted_span(length: Encoding, input: [u8], at: Int) -> (Int, Int)? {
  proved require length.min == 0, at >= 0
  spec end = at + length.size + bits_at(length, input, at)
  claim if result is some(span) { span.0 == at + length.size and span.1 == end }
  claim (result is not none) == (end <= input.size)

  with_length(length, constant => {
    first = at + constant.size
    if first > input.size { return none }
    size = load_length(constant, input, at)
    if size > u64(input.size - first) { return none }
    (first, first + Int(size))
  })
}

// Returns where the items of a block start and end, or none if the input ends first or the length
// is less than its extra.
pub inline fn block_span(length: BlockLength, input: [u8], at: Int) -> (Int, Int)? {
  proved require length.encoding.min == 0, at >= 0
  spec start = at + length.encoding.size
  spec end = start + bits_at(length.encoding, input, at) - length.extra
  claim if result is some(span) { span.0 == start and span.1 == end }
  claim (result is not none) == (start <= end <= input.size)

  with_length(length.encoding, constant => {
    first = at + constant.size
    if first > input.size { return none }
    size = try load_length(constant, input, at).checked_sub(length.extra)
    if size > u64(input.size - first) { return none }
    (first, first + Int(size))
  })
}
