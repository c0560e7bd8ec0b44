// Reads or writes up to four neighboring integers at once, whatever their sizes and byte orders.
//
// A block is a vector of four u64 lanes. Its first two fields are in one window of 16 bytes, and
// its last two are in another, so a single shuffle moves all their bytes into place.

import ./steps { IntField, Stretch }

pub const window_size = 16

// A shuffle puts a zero wherever its index has this bit.
const no_byte = u8(0x80)

pub type Lanes = Int where 1 <= it <= 4

pub data Block {
  // For each byte of the lanes, this has its position in its window.
  to_lanes: [u8; 32],
  // For each byte of the windows that are written, this has its position in its pair of lanes.
  to_windows: [u8; 32],
  // Adding this to a lane moves its field's range to start at 0.
  shifts: [u64; 4],
  // This is the top bit of the lane if its field is signed, and otherwise 0.
  signs: [u64; 4],
  // These bits are clear in any value that fits, once it's been shifted.
  excess: [u64; 4],
  lanes: Lanes,
  // These are the index of the block's first integer, and the offsets of its windows, in a stretch.
  first: Size,
  low: Size,
  high: Size,
  // A window that's written starts at its first field, so that it spares the fields before it.
  low_field: Size,
  high_field: Size,
} where low <= high, low_field <= high_field <= high + window_size

// Divides a stretch's integers among blocks. The windows that they read only pass its end if it's
// smaller than one.
pub fn blocks_of(stretch: Stretch) -> List<Block> {
  var blocks = List<Block>(), first = 0
  while first < stretch.ints.size {
    block = block_from(stretch, first)
    first += block.lanes
    blocks.push(block)
  }

  blocks
}

fn block_from(stretch: Stretch, first: Size) -> Block {
  fields = stretch.ints[first..]
  lanes = if not starts_with_pair(fields) {
    1
  } else if starts_with_pair(fields[2..]) {
    4
  } else {
    min(fields.size, 3)
  }

  low_field = fields[0].offset
  high_field = if lanes > 2 { fields[2].offset } else { low_field }
  last_window = max(stretch.size - window_size, 0)
  (low, high) = (min(low_field, last_window), min(high_field, last_window))

  var to_lanes = [no_byte; 32], to_windows = [no_byte; 32]
  var shifts = [u64(0); 4], signs = [u64(0); 4], excess = [u64(0); 4]
  for lane, field in fields[..lanes] {
    (window, pair_start) = if lane < 2 { (low, low_field) } else { (high, high_field) }
    for byte in 0..field.encoding.size {
      offset = field.offset + field.encoding.position_of(byte)
      to_lanes[8 * lane + byte] = u8(offset - window)
      to_windows[lane / 2 * window_size + offset - pair_start] = u8(lane % 2 * 8 + byte)
    }

    shifts[lane] = field.range.shift
    signs[lane] = if field.encoding.min < 0 { u64(1) << 63 } else { 0 }
    excess[lane] = ~field.range.max
  }

  Block {
    to_lanes,
    to_windows,
    shifts,
    signs,
    excess,
    lanes,
    first,
    low,
    high,
    low_field,
    high_field,
  }
}

fn starts_with_pair(fields: [IntField]) -> Bool {
  fields is [a, b, ..] and b.offset + b.encoding.size - a.offset <= window_size
}

// Calls `f` with the number of lanes as a constant, so that it's built once for each.
pub inline fn Block.with_lanes<R>(self, f: fn(Lanes) -> R) -> R {
  if @lanes == 4 { f(4) } else if @lanes == 3 { f(3) } else if @lanes == 2 { f(2) } else { f(1) }
}

// Reads the block of the stretch that starts at `at`, into `ints` from `index` on.
pub inline fn Block.load(
  self,
  lanes: Lanes,
  input: [u8],
  at: Size,
  edit ints: [i128],
  index: Size,
) {
  require at + @high + window_size <= input.size, index + lanes <= ints.size

  var windows = [u8(0); 32]
  for k in 0..32 {
    windows[k] = if k < 16 or lanes <= 2 {
      input[at + @low + k % 16]
    } else {
      input[at + @high + k - 16]
    }
  }

  bytes = shuffled(windows, @to_lanes)
  var lows = [u64(0); 4], highs = [u64(0); 4]
  for k in 0..4 {
    lows[k] = (bytes.load_le64(8 * k) ^ @shifts[k]) -% @shifts[k]
  }

  for k in 0..4 { highs[k] = u64.wrap(Int.wrap(lows[k] & @signs[k]) >> 63) }

  ints[index] = join(lows[0], highs[0])
  if lanes > 1 { ints[index + 1] = join(lows[1], highs[1]) }
  if lanes > 2 { ints[index + 2] = join(lows[2], highs[2]) }
  if lanes > 3 { ints[index + 3] = join(lows[3], highs[3]) }
}

inline fn join(low: u64, high: u64) -> i128 { i128(low) | (i128(Int.wrap(high)) << 64) }

// Some bit of this is set once a value that doesn't fit has been stored. It's tested once for a
// whole record.
pub type Misfits = [u64; 4]

pub inline fn has_misfit(misfits: Misfits) -> Bool {
  var all = u64(0)
  for k in 0..4 { all |= misfits[k] }
  all != 0
}

// Writes the block of the stretch that starts at `at`, from `ints` at `index` on. It writes zeros
// in the rest of each window, which may pass the end of the stretch.
pub inline fn Block.store(
  self,
  lanes: Lanes,
  edit output: [u8],
  at: Size,
  ints: [i128],
  index: Size,
  edit misfits: Misfits,
) {
  require at + @high + 2 * window_size <= output.size, index + lanes <= ints.size

  a = ints[index]
  b = if lanes > 1 { ints[index + 1] } else { 0 }
  c = if lanes > 2 { ints[index + 2] } else { 0 }
  d = if lanes > 3 { ints[index + 3] } else { 0 }
  lows = [u64.wrap(a), u64.wrap(b), u64.wrap(c), u64.wrap(d)]
  highs = [u64.wrap(a >> 64), u64.wrap(b >> 64), u64.wrap(c >> 64), u64.wrap(d >> 64)]

  // A value's high half has to be -1 if its low half is negative in a signed field, and
  // otherwise 0.
  for k in 0..4 {
    misfits[k] |= ((lows[k] +% @shifts[k]) & @excess[k])
      | (highs[k] +% ((lows[k] & @signs[k]) >> 63))
  }

  var bytes = [u8(0); 32]
  for k in 0..4 { bytes.store_le64(8 * k, lows[k]) }
  windows = shuffled(bytes, @to_windows)
  for k in 0..16 { output[at + @low_field + k] = windows[k] }
  if lanes > 2 {
    for k in 0..16 { output[at + @high_field + k] = windows[16 + k] }
  }
}

// Rearranges each half by itself, which takes one instruction.
inline fn shuffled(bytes: [u8; 32], order: [u8; 32]) -> [u8; 32] {
  var moved = [u8(0); 32]
  for k in 0..32 {
    moved[k] = if order[k] >= no_byte { 0 } else { bytes[(k & 16) + Int(order[k] & 15)] }
  }

  moved
}
