// Loops over one integer field in a batch of repetitions of a stretch.
//
// The field is at the start of `bytes`, and again every `stride` bytes. Its values are the first of
// `ints`, and every `width` after that.

import ../proofs/rows { earlier_rows_stay }
import ../spec/field_format { int_at }
import ./integers { Encoding }

// A repeat is done a field at a time, over at most this many repetitions, which stay in the cache.
pub const rows_per_batch = 128

// Records usually come back to back in a buffer that's larger than the cache, so the bytes this far
// ahead are fetched early.
const prefetch_distance = 1024

// Fetches as much as a small record takes. It's only a hint, so it may pass the end of the slice.
pub inline fn prefetch_ahead(bytes: [u8]) {
  bytes.prefetch(prefetch_distance)
  bytes.prefetch(prefetch_distance + 64)
}

// Tests a whole array with no branch for each value, by gathering the bits that any of them has.
pub fn array_fits(encoding: Encoding, ints: [i128]) -> Bool {
  claim result == ints.all(value => encoding.holds(value))

  var lows = u64(0), highs = u64(0)
  if encoding.min == 0 {
    for value in ints {
      lows |= u64.wrap(value)
      highs |= u64.wrap(value >> 64)
    }

    return highs == 0 and lows <= u64(encoding.max)
  }

  // A high half has to be 0 or -1. In the second case, the low half fits if its complement does.
  for i, value in ints {
    invariant (highs <= 1 and lows <= u64(encoding.max))
      == ints[..i].all(earlier => encoding.holds(earlier))

    high = u64.wrap(value >> 64)
    folded = u64.wrap(value) ^ high
    prove high != 0 or folded == u64.wrap(value)
    prove high != u64.max_value() or folded == u64.max_value() - u64.wrap(value)
    prove ((lows | folded) <= u64(encoding.max))
      == (lows <= u64(encoding.max) and folded <= u64(encoding.max))
    lows |= folded
    highs |= high +% 1
  }

  highs <= 1 and lows <= u64(encoding.max)
}

pub fn load_column(
  encoding: Encoding,
  bytes: [u8],
  stride: Size,
  edit ints: [i128],
  width: Size,
  rows: ProofOnly<Size>,
) {
  require width > 0
  proved require is_column(rows, width, ints.size),
    rows == 0 or (rows - 1) * stride + encoding.size <= bytes.size
  claim every row in 0..rows { ints[row * width] == int_at(encoding, bytes, row * stride) }
  claim every i in 0..ints.size { i % width == 0 or ints[i] == (old ints)[i] }

  with_constant(
    encoding,
    constant => load_constant_column(constant, bytes, stride, edit ints, width, rows),
  )
}

// This many values have just this many rows.
spec fn is_column(rows: Int, width: Int, size: Int) -> Bool {
  (rows - 1) * width < size <= rows * width
}

inline fn load_constant_column(
  encoding: Encoding,
  bytes: [u8],
  stride: Size,
  edit ints: [i128],
  width: Size,
  rows: ProofOnly<Size>,
) {
  proved require width > 0,
    is_column(rows, width, ints.size),
    rows == 0 or (rows - 1) * stride + encoding.size <= bytes.size
  claim every row in 0..rows { ints[row * width] == int_at(encoding, bytes, row * stride) }
  claim every i in 0..ints.size { i % width == 0 or ints[i] == (old ints)[i] }

  if width == 1 and stride == encoding.size and bytes.size == ints.size * encoding.size {
    // A plain array has constant steps, which makes a tighter loop.
    var done = 0
    while done + 16 <= ints.size {
      bytes.prefetch(done * encoding.size + prefetch_distance)
      for k in 0..16 {
        invariant every row in 0..done + k {
          ints[row] == int_at(encoding, bytes, row * encoding.size)
        }

        ints[done + k] = encoding.load(bytes, (done + k) * encoding.size)
      }

      done += 16
    }

    for i in done..ints.size { ints[i] = encoding.load(bytes, i * encoding.size) }

    return
  }

  var i = 0, at = 0
  spec var rows_done = 0
  while i < ints.size {
    invariant 0 <= rows_done <= rows and i == rows_done * width and at == rows_done * stride
    invariant every row in 0..rows_done {
      ints[row * width] == int_at(encoding, bytes, row * stride)
    }

    ints[i] = encoding.load(bytes, at)
    i += width
    at += stride
    spec rows_done += 1
  }
}

pub fn store_column(
  encoding: Encoding,
  edit bytes: [u8],
  stride: Size,
  ints: [i128],
  width: Size,
  rows: ProofOnly<Size>,
) {
  require width > 0
  proved require is_column(rows, width, ints.size), stride >= encoding.size
  proved require rows == 0 or (rows - 1) * stride + encoding.size <= bytes.size
  claim is_stored(encoding, bytes, stride, ints, width, rows)
  claim every i in 0..bytes.size { i % stride < encoding.size or bytes[i] == (old bytes)[i] }

  with_constant(
    encoding,
    constant => store_constant_column(constant, edit bytes, stride, ints, width, rows),
  )
}

// In each of these rows, a value that fits is read back.
pub spec fn is_stored(
  encoding: Encoding,
  bytes: [u8],
  stride: Int,
  ints: [i128],
  width: Int,
  rows: Int,
) -> Bool {
  every row in 0..rows {
    if ints.get(row * width) is some(value) and encoding.holds(value) {
      int_at(encoding, bytes, row * stride) == value
    }
  }
}

inline fn store_constant_column(
  encoding: Encoding,
  edit bytes: [u8],
  stride: Size,
  ints: [i128],
  width: Size,
  rows: ProofOnly<Size>,
) {
  proved require width > 0, is_column(rows, width, ints.size), stride >= encoding.size
  proved require rows == 0 or (rows - 1) * stride + encoding.size <= bytes.size
  claim is_stored(encoding, bytes, stride, ints, width, rows)
  claim every i in 0..bytes.size { i % stride < encoding.size or bytes[i] == (old bytes)[i] }

  if width == 1 and stride == encoding.size and bytes.size == ints.size * encoding.size {
    var done = 0
    while done + 16 <= ints.size {
      invariant 0 <= done <= ints.size and is_stored(encoding, bytes, stride, ints, width, done)

      bytes.prefetch(done * encoding.size + prefetch_distance)
      for k in 0..16 {
        invariant is_stored(encoding, bytes, stride, ints, width, done + k)

        spec before = bytes
        encoding.store(edit bytes, (done + k) * encoding.size, ints[done + k])
        proof earlier_rows_stay(encoding, before, bytes, stride, done + k)
      }

      done += 16
    }

    for i in done..ints.size {
      invariant is_stored(encoding, bytes, stride, ints, width, i)

      spec before = bytes
      encoding.store(edit bytes, i * encoding.size, ints[i])
      proof earlier_rows_stay(encoding, before, bytes, stride, i)
    }

    return
  }

  var i = 0, at = 0
  spec var rows_done = 0
  while i < ints.size {
    invariant 0 <= rows_done <= rows and i == rows_done * width and at == rows_done * stride
    invariant is_stored(encoding, bytes, stride, ints, width, rows_done)

    spec before = bytes
    encoding.store(edit bytes, at, ints[i])
    proof earlier_rows_stay(encoding, before, bytes, stride, rows_done)
    i += width
    at += stride
    spec rows_done += 1
  }
}

// Calls `f` with the encoding as a constant. A loop in `f` is then built once for each encoding,
// and doesn't choose among them for each value.
pub inline fn with_constant<R>(encoding: Encoding, f: fn(Encoding) -> R) -> R {
  match encoding {
    :uint8 => f(:uint8)
    :uint16_be => f(:uint16_be)
    :uint16_le => f(:uint16_le)
    :uint24_be => f(:uint24_be)
    :uint24_le => f(:uint24_le)
    :uint32_be => f(:uint32_be)
    :uint32_le => f(:uint32_le)
    :uint64_be => f(:uint64_be)
    :uint64_le => f(:uint64_le)
    :int8 => f(:int8)
    :int16_be => f(:int16_be)
    :int16_le => f(:int16_le)
    :int24_be => f(:int24_be)
    :int24_le => f(:int24_le)
    :int32_be => f(:int32_be)
    :int32_le => f(:int32_le)
    :int64_be => f(:int64_be)
    :int64_le => f(:int64_le)
  }
}
