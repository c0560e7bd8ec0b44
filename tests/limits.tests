// Tries both sides of each size at which the code changes its method. Made-up records seldom land
// on those, so these tests go through every size in turn, with bytes that are worked out by hand.

import packing { Template }
import ./helpers { expect_record, expect_refused, strings_of }
import ./model { Record }

// Each of these differs from its neighbors, and none is zero.
fn letters(size: Size) -> List<u8> { List.filled_by(size, i => u8(1 + i % 200)) }

fn zeros(size: Size) -> List<u8> { List.filled(size, u8(0)) }

// Each has a u16 that holds the size, and then one string field, which a plan reaches in its own
// way.
fn sized_templates(word: Str, size: Size) -> List<Template> {
  ["u16 {word}[{size}]", "n:u16 {word}[n]", "u16 {word}[{size}] n:u8 u8[n]"].map(
    text => packing.compile(text)
  )
}

// The last of those templates ends with a count of 0.
fn sized_record(shape: Int, string: [u8], size: Size) -> Record {
  tail = if shape == 2 { 1 } else { 0 }
  Record {
    bytes: concat([u16(size).be_bytes(), string, zeros(size - string.size + tail)]),
    ints: [i128(size)] + List.filled(tail, i128(0)),
    strings: [copy string],
  }
}

test "chars of every size hold every shorter string" {
  for size in 0..=100 {
    for shape, template in sized_templates("chars", size) {
      for length in 0..=size {
        record = sized_record(shape, letters(length), size)
        expect_record(template, record.ints, strings_of(record), record.bytes, [length % 2 * 40])
      }

      ints = sized_record(shape, [], size).ints
      expect_refused(template, ints, [letters(size + 1)], :string_too_long(0))
    }
  }
}

test "chars of every size refuse a zero, wherever it is" {
  for size in 1..=100 {
    for shape, template in sized_templates("chars", size) {
      ints = sized_record(shape, [], size).ints
      for at in 0..size {
        string = letters(at) + [0] + letters(size - at - 1)
        expect_refused(template, ints, [string], :zero_in_string(0))
        expect_refused(template, ints, [string[..at + 1]], :zero_in_string(0))
      }
    }
  }
}

test "bytes of every size take exactly that many" {
  for size in 1..=400 {
    for shape, template in sized_templates("bytes", size) {
      record = sized_record(shape, letters(size - 1) + [0], size)
      expect_record(template, record.ints, strings_of(record), record.bytes, [size % 2 * 40])
      expect_refused(template, record.ints, [letters(size - 1)], :string_too_short(0))
      expect_refused(template, record.ints, [letters(size + 1)], :string_too_long(0))
    }
  }
}

test "a short string spares the field after it" {
  for size in 0..=34 {
    template = packing.compile("chars[{size}] u8 bytes[{size}] u8")
    for length in 0..=size {
      bytes = letters(length) + zeros(size - length) + [255] + letters(size) + [254]
      expect_record(template, [255, 254], [letters(length), letters(size)], bytes)
    }
  }
}

test "a cstr of every length ends at its zero, and refuses another" {
  template = packing.compile("u8 cstr")
  for size in 0..=400 {
    spares: [Size; 3] = [max(94 - size, 0), max(95 - size, 0), 100]
    expect_record(template, [7], [letters(size)], [7] + letters(size) + [0], spares)

    for at in [0, 31, 32, 63, 64, 95, 96, size - 1] {
      if not 0 <= at < size { continue }
      string = letters(at) + [0] + letters(size - at - 1)
      expect_refused(template, [7], [string], :zero_in_string(0))
    }
  }
}

test "a counted string of every length has that length before it" {
  shape = each("u8 u8 STRING", "n:u8 (u8 STRING)[n]")
  width = each(1, 2, 3, 4, 8)
  order = each(">", "<")
  template = packing.compile("{order} {shape.replace("STRING", "str{8 * width}")}")
  for size in 0..=400 {
    if width == 1 and size > 255 {
      expect_refused(template, [1, 9], [letters(size)], :string_too_long(0))
      continue
    }

    digits = copy u64(size).le_bytes()[..width]
    bytes = [1, 9] + (if order == "<" { digits } else { digits.reversed() }) + letters(size)
    expect_record(template, [1, 9], [letters(size)], bytes)
  }
}

// This covers the size of a draft, the number of strings in one, and the lengths of unrolled loops.
test "a repeat of every count has all its rows" {
  (body, row) = each(
    ("u8", Record { bytes: [5], ints: [5] }),
    ("i24", Record { bytes: [255, 255, 254], ints: [-2] }),
    ("u8 i8", Record { bytes: [5, 254], ints: [5, -2] }),
    ("u8 pad u8 u8 u8 u8", Record { bytes: [1, 0, 2, 3, 4, 5], ints: [1, 2, 3, 4, 5] }),
    ("u8 chars[2]", Record { bytes: [5, 'a', 0], ints: [5], strings: [['a']] }),
    ("u8 str8", Record { bytes: [5, 1, 'a'], ints: [5], strings: [['a']] }),
    ("cstr u8", Record { bytes: ['a', 0, 5], ints: [5], strings: [['a']] }),
  )

  for count in 0..=390 / row.bytes.size {
    record = Record {
      bytes: concat([u16(count).be_bytes(), row.bytes.repeat(count)]),
      ints: [i128(count)] + row.ints.repeat(count),
      strings: row.strings.repeat(count),
    }

    for times in ["n", "{count}"] {
      template = packing.compile("n:u16 ({body})[{times}]")
      strings = strings_of(record)
      expect_record(template, record.ints, strings, record.bytes, [20])

      last = record.ints.size - 1
      expect_refused(template, record.ints[..last] + [1 << 23], strings, :out_of_range(last))
    }
  }
}

test "a record of every size fits, whatever it ends with" {
  (words, end) = each(
    ("u8 u8 u64", Record { bytes: [1, 2, 0, 0, 0, 0, 0, 0, 0, 3], ints: [1, 2, 3] }),
    ("chars[8]", Record { bytes: letters(3) + zeros(5), strings: [letters(3)] }),
    ("str8", Record { bytes: [3] + letters(3), strings: [letters(3)] }),
    ("cstr", Record { bytes: letters(3) + [0], strings: [letters(3)] }),
    ("str8 u8", Record { bytes: [0, 9], ints: [9], strings: [[]] }),
    ("n:u8 bytes[n]", Record { bytes: [3] + letters(3), ints: [3], strings: [letters(3)] }),
  )

  for size in 0..=400 {
    template = packing.compile("pad[{size}] {words}")
    expect_record(template, end.ints, strings_of(end), zeros(size) + end.bytes)
  }
}

test "integers share a window or don't, whatever the gaps between them" {
  ints: List<i128> = [-2, 0x0102_0304_0506_0708, 0x0a0b, -3]
  for first in 0..=15 {
    for second in 0..=17 {
      template = packing.compile("i8 pad[{first}] u64 pad[{second}] < u16 pad[{first}] i32")
      bytes = [254]
        + zeros(first)
        + letters(8)
        + zeros(second)
        + [11, 10]
        + zeros(first)
        + [253, 255, 255, 255]
      expect_record(template, ints, [], bytes, [1])
    }
  }
}

test "a stretch that's smaller than a window is read with any number of bytes after it" {
  for count in 1..=17 {
    template = packing.compile("str8 u8[{count}]")
    ints = letters(count).map(byte => i128(byte))
    expect_record(template, ints, [""], [0] + letters(count), List.filled_by(18, i => Size(i)))
  }
}

test "a field is the same on both sides of the largest size that's folded" {
  size = each(65_535, 65_536, 65_537)
  expect_record(
    packing.compile("u8 chars[{size}] pad[{size}] u8"),
    [1, 2],
    [letters(9)],
    [1] + letters(9) + zeros(2 * size - 9) + [2],
  )
}
