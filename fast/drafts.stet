// A small record is put together in a draft on the stack, and only copied to the output once all of
// it is known to be valid. That takes one pass over the values, and lets a write be wider than its
// field.
//
// A draft starts as zeros, and whatever is written past the end of a field is zeros too. So padding
// and the end of a string don't have to be written.

// The largest record that's drafted. Zeroing a larger draft would slow every record down.
pub const draft_room = 384

// This is the most that a write can pass the end of its field by.
const draft_margin = 32

pub type Draft = [u8; draft_room + draft_margin]

const zeros = [u8(0); 32]

pub inline fn new_draft() -> Draft { [0; draft_room + draft_margin] }

// These bytes of the draft are still zeros.
pub spec fn is_blank(draft: [u8], start: Int, end: Int) -> Bool {
  every i in 0..draft.size { i < start or i >= end or draft[i] == 0 }
}

// The string is at `at`, and nothing else has changed but for zeros that make up the width.
pub spec fn is_put(before: [u8], after: [u8], at: Int, string: [u8], width: Int) -> Bool {
  after.size == before.size and every i in 0..after.size {
    if at <= i < at + string.size {
      after[i] == string[i - at]
    } else {
      after[i] == before[i] or (at <= i < at + width and after[i] == 0)
    }
  }
}

// Writes a string, and zeros after it if that's needed to make 8 bytes. Lengths can't be predicted,
// so from 3 to 24 bytes it doesn't branch on them. It copies at each width, widest first, and takes
// zeros in place of a string that's too short for a width.
pub inline fn put_short(edit draft: Draft, at: Size, string: [u8]) {
  require at + string.size <= draft_room
  claim is_put(old draft, draft, at, string, 8)

  if not 3 <= string.size <= 24 { return put_any(edit draft, at, string) }

  put_thrice<8>(edit draft, at, or_zeros(string, 8))
  put_tiny(edit draft, at, string)
}

// This is like `put_short`, with zeros to make 32 bytes, and no branch up to 96.
pub inline fn put_long(edit draft: Draft, at: Size, string: [u8]) {
  require at + string.size <= draft_room
  claim is_put(old draft, draft, at, string, 32)

  if not 3 <= string.size <= 96 { return put_any(edit draft, at, string) }

  put_thrice<32>(edit draft, at, or_zeros(string, 32))

  // This covers the first and last 16 bytes.
  medium = or_zeros(string, 8)
  last = medium.size - 8
  second = min(last, 8)
  put<8>(edit draft, at, medium, 0)
  put<8>(edit draft, at, medium, second)
  put<8>(edit draft, at, medium, last - second)
  put<8>(edit draft, at, medium, last)
  put_tiny(edit draft, at, string)
}

// Writes all of a string that has 3 to 7 bytes, and some of a longer one.
inline fn put_tiny(edit draft: Draft, at: Size, string: [u8]) {
  put_thrice<2>(edit draft, at, string)
  put<1>(edit draft, at, string, string.size - 3)
}

// Copies the start, middle and end, which is everything if there are at most 3 * width bytes.
inline fn put_thrice<width>(edit output: [u8], at: Size, bytes: [u8]) {
  put<width>(edit output, at, bytes, 0)
  put<width>(edit output, at, bytes, (bytes.size >> 1) - width / 2)
  put<width>(edit output, at, bytes, bytes.size - width)
}

inline fn or_zeros(string: [u8], width: Size) -> [u8] {
  from string

  if string.size >= width { string } else { zeros[..width] }
}

inline fn put<width>(edit output: [u8], at: Size, bytes: [u8], offset: Size) {
  claim every i in 0..output.size {
    output[i]
      == if at + offset <= i < at + offset + width { bytes[i - at] } else { (old output)[i] }
  }

  output[at + offset..at + offset + width].copy_from(bytes[offset..offset + width])
}

pub fn put_any(edit draft: Draft, at: Size, string: [u8]) {
  claim is_put(old draft, draft, at, string, 0)

  draft[at..at + string.size].copy_from(string)
}

// Fills the output from the draft.
pub inline fn copy_out(draft: Draft, edit output: [u8]) {
  require output.size <= draft_room
  claim output == draft[..output.size]

  if 32 <= output.size <= 96 {
    put_thrice<32>(edit output, 0, draft[..output.size])
  } else {
    output.copy_from(draft[..output.size])
  }
}
