// The ways that an integer can be laid out in bytes.
//
// Values are i128s, since no narrower type holds both every u64 and every i64.

must not panic

import ../spec/field_format { int_at }

pub type ByteOrder = big | little

// Signed integers are in two's complement.
pub table Encoding | size: Size | min: i128              | max: i128 {
  uint8            | 1          | 0                      | 0xff
  uint16_be        | 2          | 0                      | 0xffff
  uint16_le        | 2          | 0                      | 0xffff
  uint24_be        | 3          | 0                      | 0xff_ffff
  uint24_le        | 3          | 0                      | 0xff_ffff
  uint32_be        | 4          | 0                      | 0xffff_ffff
  uint32_le        | 4          | 0                      | 0xffff_ffff
  uint64_be        | 8          | 0                      | 0xffff_ffff_ffff_ffff
  uint64_le        | 8          | 0                      | 0xffff_ffff_ffff_ffff
  int8             | 1          | -0x80                  | 0x7f
  int16_be         | 2          | -0x8000                | 0x7fff
  int16_le         | 2          | -0x8000                | 0x7fff
  int24_be         | 3          | -0x80_0000             | 0x7f_ffff
  int24_le         | 3          | -0x80_0000             | 0x7f_ffff
  int32_be         | 4          | -0x8000_0000           | 0x7fff_ffff
  int32_le         | 4          | -0x8000_0000           | 0x7fff_ffff
  int64_be         | 8          | -0x8000_0000_0000_0000 | 0x7fff_ffff_ffff_ffff
  int64_le         | 8          | -0x8000_0000_0000_0000 | 0x7fff_ffff_ffff_ffff
}

// Returns the encoding that a template means by a word such as "u16".
pub table encoding_named(word: Str, order: ByteOrder) -> Encoding? {
  "u8"  | _       => :uint8
  "u16" | :big    => :uint16_be
  "u16" | :little => :uint16_le
  "u24" | :big    => :uint24_be
  "u24" | :little => :uint24_le
  "u32" | :big    => :uint32_be
  "u32" | :little => :uint32_le
  "u64" | :big    => :uint64_be
  "u64" | :little => :uint64_le
  "i8"  | _       => :int8
  "i16" | :big    => :int16_be
  "i16" | :little => :int16_le
  "i24" | :big    => :int24_be
  "i24" | :little => :int24_le
  "i32" | :big    => :int32_be
  "i32" | :little => :int32_le
  "i64" | :big    => :int64_be
  "i64" | :little => :int64_le
  _     | _       => none
}

// An encoding's range, moved to start at 0. Testing that takes half as many instructions as
// comparing an i128 with both ends.
pub data Range { shift: u64, max: u64 }

pub fn Encoding.range(self) -> Range {
  claim every value: i128 { result.has(value) == @holds(value) }

  Range { shift: u64(-@min), max: u64(@max - @min) }
}

pub inline fn Range.has(self, value: i128) -> Bool {
  shifted = value +% i128(@shift)
  u64.wrap(shifted >> 64) == 0 and u64.wrap(shifted) <= @max
}

// Returns where a byte of the value goes in its field. Byte 0 is the least significant.
pub fn Encoding.position_of(self, byte: Size) -> Size {
  require byte < @size

  match self {
    :uint16_be | :uint24_be | :uint32_be | :uint64_be => @size - 1 - byte
    :int16_be | :int24_be | :int32_be | :int64_be => @size - 1 - byte
    else => byte
  }
}

pub fn Encoding.holds(self, value: i128) -> Bool { @min <= value <= @max }

pub inline fn Encoding.load(self, bytes: [u8], at: Size) -> i128 {
  require at + @size <= bytes.size

  claim result == int_at(self, bytes, at)

  // Whatever is read can be written again.
  claim @holds(result)

  match self {
    :uint8 => bytes[at]
    :uint16_be => bytes.load_be16(at)
    :uint16_le => bytes.load_le16(at)
    :uint24_be => join24(bytes[at], bytes.load_be16(at + 1))
    :uint24_le => join24(bytes[at + 2], bytes.load_le16(at))
    :uint32_be => bytes.load_be32(at)
    :uint32_le => bytes.load_le32(at)
    :uint64_be => bytes.load_be64(at)
    :uint64_le => bytes.load_le64(at)
    :int8 => i8.wrap(bytes[at])
    :int16_be => i16.wrap(bytes.load_be16(at))
    :int16_le => i16.wrap(bytes.load_le16(at))
    :int24_be => join24(i8.wrap(bytes[at]), bytes.load_be16(at + 1))
    :int24_le => join24(i8.wrap(bytes[at + 2]), bytes.load_le16(at))
    :int32_be => i32.wrap(bytes.load_be32(at))
    :int32_le => i32.wrap(bytes.load_le32(at))
    :int64_be => Int.wrap(bytes.load_be64(at))
    :int64_le => Int.wrap(bytes.load_le64(at))
  }
}

fn join24(high: i16, low: u16) -> Int { Int(high) * 0x1_0000 + low }

// Writes the low bits of the value. Callers test `holds` for a whole record before they write any
// of it, so it isn't tested again here.
pub inline fn Encoding.store(self, edit bytes: [u8], at: Size, value: i128) {
  require at + @size <= bytes.size

  // A value is read back exactly when the encoding holds it.
  claim (@load(bytes, at) == value) == @holds(value)
  claim (int_at(self, bytes, at) == value) == @holds(value)

  // The neighbors are left alone.
  claim every i in 0..bytes.size { at <= i < at + @size or bytes[i] == (old bytes)[i] }

  bits = u64.wrap(value)
  match self {
    :uint8 | :int8 => bytes[at] = u8.wrap(bits)
    :uint16_be | :int16_be => bytes.store_be16(at, u16.wrap(bits))
    :uint16_le | :int16_le => bytes.store_le16(at, u16.wrap(bits))
    :uint24_be | :int24_be => {
      bytes[at] = u8.wrap(bits >> 16)
      bytes.store_be16(at + 1, u16.wrap(bits))
    }
    :uint24_le | :int24_le => {
      bytes.store_le16(at, u16.wrap(bits))
      bytes[at + 2] = u8.wrap(bits >> 16)
    }
    :uint32_be | :int32_be => bytes.store_be32(at, u32.wrap(bits))
    :uint32_le | :int32_le => bytes.store_le32(at, u32.wrap(bits))
    :uint64_be | :int64_be => bytes.store_be64(at, bits)
    :uint64_le | :int64_le => bytes.store_le64(at, bits)
  }
}
