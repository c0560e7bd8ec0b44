// Finds the zero byte that ends a string. The lengths of strings can't be predicted, so short ones
// take no branch on that.

import masks
import ../spec/field_format { zero_from }

// Returns the position of the first zero from `at` on, or the input's size if there's none.
pub inline fn find_zero(input: [u8], at: Size) -> Size {
  require at <= input.size
  claim result == zero_from(input, at)

  if at + 96 <= input.size {
    near = (zeros_at(input, at) | (zeros_at(input, at + 32) << 32)).trailing_zeros()
    far = zeros_at(input, at + 64).trailing_zeros()
    size = near + (near >> 6) * far
    if size < 96 { return at + size }
  }

  at + input[at..].find_or_end(0)
}

// Returns a bit for each of 32 bytes, which is set if the byte is zero.
pub inline fn zeros_at(input: [u8], at: Size) -> u64 {
  require at + 32 <= input.size
  claim result < 1 << 32
  claim result.trailing_zeros()
    == if zero_from(input, at) < at + 32 { zero_from(input, at) - at } else { 64 }

  masks.bitmask_x32(k => input[at + k] == 0)
}
