// Reads or writes up to four neighboring integers at once, whatever their sizes and byte orders.
//
// A bundle is a vector of four u64 lanes. Its first two fields are in one window of 16 bytes, and
// its last two are in another, so a single shuffle moves all their bytes into place.

import ../common/integers { Encoding }
import ../common/steps { IntField, Stretch }
import ../spec/field_format { digit_at, int_at }

pub const window_size = 16

// A shuffle puts a zero wherever its index has this bit.
const no_byte = u8(0x80)

pub type Lanes = Int where 1 <= it <= 4

pub type Bundle {
  // For each byte of the lanes, this has its position in its window.
  to_lanes: [u8; 32],
  // For each byte of the windows that are written, this has its position in its pair of lanes.
  to_windows: [u8; 32],
  // Adding this to a lane moves its field's range to start at 0.
  shifts: [u64; 4],
  // This is the top bit of the lane if its field is signed, and otherwise 0.
  signs: [u64; 4],
  // These bits are clear in any value that fits, once it's been shifted.
  excess: [u64; 4],
  pub readonly lanes: Lanes,
  // These are the index of the bundle's first integer, and the offsets of its windows, in a
  // stretch.
  pub readonly first: Size,
  low: Size,
  pub readonly high: Size,
  // A window that's written starts at its first field, so that it spares the fields before it.
  low_field: Size,
  high_field: Size,
  // These are the fields that the tables were made for.
  pub readonly fields: ProofOnly<List<IntField>>,
} where low <= high, low_field <= high_field <= high + window_size
  claim @fields.size == @lanes and @has_right_tables()

// Each bundle takes up where the last left off, and together they have all the fields.
pub spec fn are_bundles_of(bundles: [Bundle], fields: [IntField]) -> Bool {
  ints_before(bundles, bundles.size) == fields.size
    and every i, bundle in bundles { bundle.is_at(fields, ints_before(bundles, i)) }
}

pub spec fn ints_before(bundles: [Bundle], index: Int) -> Int {
  if bundles.get(index - 1) is some(bundle) { bundle.first + bundle.lanes } else { 0 }
}

pub spec fn Bundle.is_at(self, fields: [IntField], first: Int) -> Bool {
  @first == first and first + @lanes <= fields.size and @fields == fields[first..first + @lanes]
}

spec fn Bundle.has_right_tables(self) -> Bool {
  opaque

  @fields.size == @lanes
    and @low_field == @fields[0].offset
    and @low_field <= @high_field
    and (@lanes <= 2 or (@fields[0].end() <= @high_field and @fields[1].end() <= @high_field))
    and (every lane in 0..@lanes { @has_lane(lane, @fields[lane]) })
    and (every lane in @lanes..4 { @shifts[lane] == 0 })
    and writes_only(@to_windows, @fields, @low_field, @high_field)
}

spec fn Bundle.has_lane(self, lane: Int, field: IntField) -> Bool {
  require 0 <= lane < 4

  has_range(@shifts[lane], @signs[lane], @excess[lane], field.encoding)
    and gathers(@to_lanes, lane, field, if lane < 2 { @low } else { @high }, field.encoding.size)
    and scatters(
      @to_windows,
      lane,
      field,
      if lane < 2 { @low_field } else { @high_field },
      field.encoding.size,
    )
}

spec fn has_range(shift: u64, sign: u64, excess: u64, encoding: Encoding) -> Bool {
  shift == -encoding.min
    and sign == (if encoding.min < 0 { u64(1) << 63 } else { 0 })
    and excess == u64.max_value() - (encoding.max - encoding.min)
}

// The lane takes this many of the field's low bytes from its window, and zeros for the rest.
spec fn gathers(to_lanes: [u8; 32], lane: Int, field: IntField, window: Int, bytes: Int) -> Bool {
  require 0 <= lane < 4, bytes <= field.encoding.size

  window <= field.offset and field.end() <= window + window_size and every byte in 0..8 {
    to_lanes[8 * lane + byte]
      == if byte < bytes { offset_of(field, byte) - window } else { no_byte }
  }
}

// The window takes this many of the field's low bytes from its lane.
spec fn scatters(
  to_windows: [u8; 32],
  lane: Int,
  field: IntField,
  window: Int,
  bytes: Int,
) -> Bool {
  require 0 <= lane < 4, bytes <= field.encoding.size

  window <= field.offset and field.end() <= window + window_size and every byte in 0..bytes {
    to_windows[lane / 2 * window_size + offset_of(field, byte) - window] == lane % 2 * 8 + byte
  }
}

spec fn offset_of(field: IntField, byte: Size) -> Int {
  require byte < field.encoding.size

  field.offset + field.encoding.position_of(byte)
}

// The windows that are written have zeros outside these fields.
spec fn writes_only(to_windows: [u8; 32], fields: [IntField], low: Int, high: Int) -> Bool {
  every k in 0..32 {
    to_windows[k] == no_byte
      or if k < window_size {
        covers(fields, 0, low + k) or covers(fields, 1, low + k)
      } else {
        covers(fields, 2, high + k - window_size) or covers(fields, 3, high + k - window_size)
      }
  }
}

// One of the bundle's fields has the byte at this offset of the stretch.
pub spec fn Bundle.covers(self, offset: Int) -> Bool {
  covers(@fields, 0, offset)
    or covers(@fields, 1, offset)
    or covers(@fields, 2, offset)
    or covers(@fields, 3, offset)
}

spec fn covers(fields: [IntField], index: Int, offset: Int) -> Bool {
  0 <= index < fields.size and fields[index].offset <= offset < fields[index].end()
}

// Divides a stretch's integers among bundles. The windows that they read only pass its end if it's
// smaller than one.
pub fn bundles_of(stretch: Stretch) -> List<Bundle> {
  claim are_bundles_of(result, stretch.ints)

  var bundles = List<Bundle>(), first = 0
  while first < stretch.ints.size {
    invariant 0 <= first <= stretch.ints.size and first == ints_before(bundles, bundles.size)

    bundle = bundle_from(stretch, first)
    first += bundle.lanes
    bundles.push(bundle)
  }

  bundles
}

fn bundle_from(stretch: Stretch, first: Size) -> Bundle {
  require first < stretch.ints.size
  claim result.is_at(stretch.ints, first)

  fields = stretch.ints[first..]
  lanes = if not starts_with_pair(fields) {
    1
  } else if starts_with_pair(fields[2..]) {
    4
  } else {
    min(fields.size, 3)
  }

  low_field = fields[0].offset
  high_field = if lanes > 2 { fields[2].offset } else { low_field }
  last_window = max(stretch.size - window_size, 0)
  (low, high) = (min(low_field, last_window), min(high_field, last_window))

  var to_lanes = [no_byte; 32], to_windows = [no_byte; 32]
  var shifts = [u64(0); 4], signs = [u64(0); 4], excess = [u64(0); 4]
  for lane, field in fields[..lanes] {
    invariant every done in 0..lane {
      gathers(
        to_lanes,
        done,
        fields[done],
        if done < 2 { low } else { high },
        fields[done].encoding.size,
      )
    }

    invariant every done in 0..lane {
      scatters(
        to_windows,
        done,
        fields[done],
        if done < 2 { low_field } else { high_field },
        fields[done].encoding.size,
      )
    }

    invariant every k in 8 * lane..32 { to_lanes[k] == no_byte }
    invariant writes_only(to_windows, fields[..lanes], low_field, high_field)

    (window, pair_start) = if lane < 2 { (low, low_field) } else { (high, high_field) }
    spec (lanes_before, windows_before) = (to_lanes, to_windows)
    spec start = lane / 2 * window_size + field.offset - pair_start
    for byte in 0..field.encoding.size {
      invariant scatters(to_windows, lane, field, pair_start, byte)

      invariant every k in 0..32 {
        start <= k < start + field.encoding.size or to_windows[k] == windows_before[k]
      }

      offset = field.offset + field.encoding.position_of(byte)
      to_lanes[8 * lane + byte] = u8(offset - window)
      to_windows[lane / 2 * window_size + offset - pair_start] = u8(lane % 2 * 8 + byte)
    }

    shifts[lane] = field.range.shift
    signs[lane] = if field.encoding.min < 0 { u64(1) << 63 } else { 0 }
    excess[lane] = ~field.range.max
  }

  Bundle {
    to_lanes,
    to_windows,
    shifts,
    signs,
    excess,
    lanes,
    first,
    low,
    high,
    low_field,
    high_field,
    fields: proof_only(fields[..lanes]),
  }
}

fn starts_with_pair(fields: [IntField]) -> Bool {
  fields is [a, b, ..] and b.offset + b.encoding.size - a.offset <= window_size
}

// Calls `f` with the number of lanes as a constant, so that it's built once for each.
pub inline fn Bundle.with_lanes<R>(self, f: fn(Lanes) -> R) -> R {
  if @lanes == 4 { f(4) } else if @lanes == 3 { f(3) } else if @lanes == 2 { f(2) } else { f(1) }
}

// Reads the bundle of the stretch that starts at `at`, into `ints` from `index` on.
pub inline fn Bundle.load(
  self,
  lanes: Lanes,
  input: [u8],
  at: Size,
  edit ints: [i128],
  index: Size,
) {
  require at + @high + window_size <= input.size, index + lanes <= ints.size
  proved require lanes == @lanes
  claim every lane, field in @fields {
    ints[index + lane] == int_at(field.encoding, input, at + field.offset)
  }

  claim every i in 0..ints.size { index <= i < index + lanes or ints[i] == (old ints)[i] }

  var windows = [u8(0); 32]
  for k in 0..32 {
    windows[k] = if k < 16 or lanes <= 2 {
      input[at + @low + k % 16]
    } else {
      input[at + @high + k - 16]
    }
  }

  bytes = shuffled(windows, @to_lanes)
  prove every lane, field in @fields {
    is_lane_of(bytes, lane, field.encoding, input, at + field.offset)
  }

  var lows = [u64(0); 4], highs = [u64(0); 4]
  for k in 0..4 {
    lows[k] = (bytes.load_le64(8 * k) ^ @shifts[k]) -% @shifts[k]
  }

  for k in 0..4 { highs[k] = u64.wrap(Int.wrap(lows[k] & @signs[k]) >> 63) }

  prove every lane, field in @fields {
    join(lows[lane], highs[lane]) == int_at(field.encoding, input, at + field.offset)
  } by {
    lane_is_value(bytes, lane, field.encoding, input, at + field.offset)
    widening(bytes.load_le64(8 * lane), @shifts[lane], @signs[lane], @excess[lane], field.encoding)
  }

  ints[index] = join(lows[0], highs[0])
  if lanes > 1 { ints[index + 1] = join(lows[1], highs[1]) }
  if lanes > 2 { ints[index + 2] = join(lows[2], highs[2]) }
  if lanes > 3 { ints[index + 3] = join(lows[3], highs[3]) }
}

inline fn join(low: u64, high: u64) -> i128 { i128(low) | (i128(Int.wrap(high)) << 64) }

// Some bit of this is set once a value that doesn't fit has been stored. It's tested once for a
// whole record.
pub type Misfits = [u64; 4]

pub spec fn is_clear(misfits: Misfits) -> Bool {
  misfits[0] == 0 and misfits[1] == 0 and misfits[2] == 0 and misfits[3] == 0
}

pub inline fn has_misfit(misfits: Misfits) -> Bool {
  claim result == not is_clear(misfits)

  var all = u64(0)
  for k in 0..4 { all |= misfits[k] }
  all != 0
}

// Writes the bundle of the stretch that starts at `at`, from `ints` at `index` on. It writes zeros
// in the rest of each window, which may pass the end of the stretch.
pub inline fn Bundle.store(
  self,
  lanes: Lanes,
  edit output: [u8],
  at: Size,
  ints: [i128],
  index: Size,
  edit misfits: Misfits,
) {
  require at + @high + 2 * window_size <= output.size, index + lanes <= ints.size
  proved require lanes == @lanes

  // A misfit is noted exactly when a value is outside its field's range, and is never forgotten.
  claim is_clear(misfits)
    == (is_clear(old misfits)
      and every lane, field in @fields { field.encoding.holds(ints[index + lane]) })

  // A value is read back exactly when it's in that range.
  claim every lane, field in @fields {
    (int_at(field.encoding, output, at + field.offset) == ints[index + lane])
      == field.encoding.holds(ints[index + lane])
  }

  // Earlier bytes are left alone, and any others that it writes outside its fields are zeros.
  claim every i in 0..output.size {
    output[i] == (old output)[i]
      or (i >= at + @fields[0].offset and (output[i] == 0 or @covers(i - at)))
  }

  a = ints[index]
  b = if lanes > 1 { ints[index + 1] } else { 0 }
  c = if lanes > 2 { ints[index + 2] } else { 0 }
  d = if lanes > 3 { ints[index + 3] } else { 0 }
  lows = [u64.wrap(a), u64.wrap(b), u64.wrap(c), u64.wrap(d)]
  highs = [u64.wrap(a >> 64), u64.wrap(b >> 64), u64.wrap(c >> 64), u64.wrap(d >> 64)]

  proof unfold @has_right_tables()
  prove every lane, field in @fields { @has_lane(lane, field) }
  prove every k in 0..lanes {
    lows[k] == u64.wrap(ints[index + k]) and highs[k] == u64.wrap(ints[index + k] >> 64)
  }

  for k in 0..4 {
    misfits[k] |= misfit_bits(lows[k], highs[k], @shifts[k], @signs[k], @excess[k])
  }

  prove every k in 0..4 {
    (misfits[k] == 0)
      == ((old misfits)[k] == 0
        and misfit_bits(lows[k], highs[k], @shifts[k], @signs[k], @excess[k]) == 0)
  }

  prove every lane, field in @fields {
    (misfit_bits(lows[lane], highs[lane], @shifts[lane], @signs[lane], @excess[lane]) == 0)
      == field.encoding.holds(ints[index + lane])
  } by {
    misfit_is_exact(ints[index + lane], @shifts[lane], @signs[lane], @excess[lane], field.encoding)
  }

  prove every k in lanes..4 {
    misfit_bits(lows[k], highs[k], @shifts[k], @signs[k], @excess[k]) == 0
  }

  var bytes = [u8(0); 32]
  for k in 0..4 { bytes.store_le64(8 * k, lows[k]) }
  windows = shuffled(bytes, @to_windows)
  for k in 0..16 { output[at + @low_field + k] = windows[k] }
  if lanes > 2 {
    for k in 0..16 { output[at + @high_field + k] = windows[16 + k] }
  }

  prove every i in 0..output.size {
    output[i]
      == if lanes > 2 and 0 <= i - at - @high_field < 16 {
        windows[16 + i - at - @high_field]
      } else if 0 <= i - at - @low_field < 16 {
        windows[i - at - @low_field]
      } else {
        (old output)[i]
      }
  }

  prove every lane, field in @fields {
    every byte in 0..field.encoding.size {
      output[at + offset_of(field, byte)] == bytes[8 * lane + byte]
    }
  } by {
    cases lane
  }

  prove every k in 0..4 { bytes.load_le64(8 * k) == lows[k] }
  prove every lane, field in @fields {
    (int_at(field.encoding, output, at + field.offset) == ints[index + lane])
      == field.encoding.holds(ints[index + lane])
  } by {
    low_bytes_read_back(ints[index + lane], bytes, lane, field.encoding, output, at + field.offset)
  }
}

// A value's high half has to be -1 if its low half is negative in a signed field, and otherwise 0.
inline fn misfit_bits(low: u64, high: u64, shift: u64, sign: u64, excess: u64) -> u64 {
  ((low +% shift) & excess) | (high +% ((low & sign) >> 63))
}

// Rearranges each half by itself, which takes one instruction.
inline fn shuffled(bytes: [u8; 32], order: [u8; 32]) -> [u8; 32] {
  claim every k in 0..32 {
    result[k] == if order[k] >= no_byte { 0 } else { bytes[k / 16 * 16 + order[k] % 16] }
  }

  var moved = [u8(0); 32]
  for k in 0..32 {
    moved[k] = if order[k] >= no_byte { 0 } else { bytes[(k & 16) + Int(order[k] & 15)] }
  }

  moved
}

// The lane has the bytes of the integer at `at`, least significant first.
spec fn is_lane_of(bytes: [u8; 32], lane: Int, encoding: Encoding, input: [u8], at: Int) -> Bool {
  require 0 <= lane < 4

  every byte in 0..8 {
    bytes[8 * lane + byte] == digit_at(encoding, input, at, byte)
  }
}

spec fn signed(bits: Int, encoding: Encoding) -> Int {
  if bits <= encoding.max { bits } else { bits + 2 * encoding.min }
}

proof fn lane_is_value(bytes: [u8; 32], lane: Int, encoding: Encoding, input: [u8], at: Int) {
  require 0 <= lane < 4, is_lane_of(bytes, lane, encoding, input, at)
  claim bytes.load_le64(8 * lane) <= encoding.max - encoding.min
  claim int_at(encoding, input, at) == signed(bytes.load_le64(8 * lane), encoding)
}

proof fn widening(bits: u64, shift: u64, sign: u64, excess: u64, encoding: Encoding) {
  require has_range(shift, sign, excess, encoding), bits <= encoding.max - encoding.min

  spec low = (bits ^ shift) -% shift
  claim join(low, u64.wrap(Int.wrap(low & sign) >> 63)) == signed(bits, encoding)
}

proof fn misfit_is_exact(value: i128, shift: u64, sign: u64, excess: u64, encoding: Encoding) {
  require has_range(shift, sign, excess, encoding)
  claim (misfit_bits(u64.wrap(value), u64.wrap(value >> 64), shift, sign, excess) == 0)
    == encoding.holds(value)
}

proof fn low_bytes_read_back(
  value: i128,
  bytes: [u8; 32],
  lane: Int,
  encoding: Encoding,
  output: [u8],
  at: Int,
) {
  require 0 <= lane < 4, bytes.load_le64(8 * lane) == u64.wrap(value)
  require every byte in 0..encoding.size {
    digit_at(encoding, output, at, byte) == bytes[8 * lane + byte]
  }

  claim (int_at(encoding, output, at) == value) == encoding.holds(value)
}
