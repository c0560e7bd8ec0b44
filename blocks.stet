// Reads up to four neighboring integers at once, whatever their sizes and byte orders.
//
// A block is a vector of four u64 lanes. Its first two fields are in one window of 16 bytes, and
// its last two are in another, so a single shuffle moves all their bytes into place.

import ./steps { IntField, Stretch }

pub const window_size = 16

// A shuffle puts a zero wherever its index has this bit.
const no_byte = u8(0x80)

pub type Lanes = Int where 1 <= it <= 4

pub data Block {
  // For each byte of the lanes, this has its position in its window.
  to_lanes: [u8; 32],
  // Adding this to a lane moves its field's range to start at 0.
  shifts: [u64; 4],
  // This is the top bit of the lane if its field is signed, and otherwise 0.
  signs: [u64; 4],
  lanes: Lanes,
  // These are the index of the block's first integer, and the offsets of its windows, in a stretch.
  first: Size,
  low: Size,
  high: Size,
} where low <= high

// Divides a stretch's integers among blocks. Their windows only pass its end if it's smaller than
// one.
pub fn blocks_of(stretch: Stretch) -> List<Block> {
  var blocks = List<Block>(), first = 0
  while first < stretch.ints.size {
    block = block_from(stretch, first)
    first += block.lanes
    blocks.push(block)
  }

  blocks
}

fn block_from(stretch: Stretch, first: Size) -> Block {
  fields = stretch.ints[first..]
  lanes = if not starts_with_pair(fields) {
    1
  } else if starts_with_pair(fields[2..]) {
    4
  } else {
    min(fields.size, 3)
  }

  last_window = max(stretch.size - window_size, 0)
  low = min(fields[0].offset, last_window)
  high = if lanes > 2 { min(fields[2].offset, last_window) } else { low }

  var to_lanes = [no_byte; 32], shifts = [u64(0); 4], signs = [u64(0); 4]
  for lane, field in fields[..lanes] {
    start = field.offset - if lane < 2 { low } else { high }
    for byte in 0..field.encoding.size {
      to_lanes[8 * lane + byte] = u8(start + field.encoding.position_of(byte))
    }

    shifts[lane] = field.range.shift
    signs[lane] = if field.encoding.min < 0 { u64(1) << 63 } else { 0 }
  }

  Block { to_lanes, shifts, signs, lanes, first, low, high }
}

fn starts_with_pair(fields: [IntField]) -> Bool {
  fields is [a, b, ..] and b.offset + b.encoding.size - a.offset <= window_size
}

// Calls `f` with the number of lanes as a constant, so that it's built once for each.
pub inline fn Block.with_lanes<R>(self, f: fn(Lanes) -> R) -> R {
  if @lanes == 4 { f(4) } else if @lanes == 3 { f(3) } else if @lanes == 2 { f(2) } else { f(1) }
}

// Reads the block of the stretch that starts at `at`, into `ints` from `index` on.
pub inline fn Block.load(
  self,
  lanes: Lanes,
  input: [u8],
  at: Size,
  edit ints: [i128],
  index: Size,
) {
  require at + @high + window_size <= input.size, index + lanes <= ints.size

  var windows = [u8(0); 32]
  for k in 0..32 {
    windows[k] = if k < 16 or lanes <= 2 {
      input[at + @low + k % 16]
    } else {
      input[at + @high + k - 16]
    }
  }

  var bytes = [u8(0); 32], lows = [u64(0); 4], highs = [u64(0); 4]
  for k in 0..32 {
    bytes[k] = if @to_lanes[k] >= no_byte { 0 } else { windows[(k & 16) + Int(@to_lanes[k] & 15)] }
  }

  for k in 0..4 {
    lows[k] = (bytes.load_le64(8 * k) ^ @shifts[k]) -% @shifts[k]
  }

  for k in 0..4 { highs[k] = u64.wrap(Int.wrap(lows[k] & @signs[k]) >> 63) }
  ints[index] = join(lows[0], highs[0])
  if lanes > 1 { ints[index + 1] = join(lows[1], highs[1]) }

  var upper_lows = [u64(0); 2], upper_highs = [u64(0); 2]
  for k in 0..2 { upper_lows[k] = lows[2 + k] }
  for k in 0..2 { upper_highs[k] = highs[2 + k] }
  if lanes > 2 { ints[index + 2] = join(upper_lows[0], upper_highs[0]) }
  if lanes > 3 { ints[index + 3] = join(upper_lows[1], upper_highs[1]) }
}

inline fn join(low: u64, high: u64) -> i128 { i128(low) | (i128(Int.wrap(high)) << 64) }
