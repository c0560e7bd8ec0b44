// Unpacks a record by its plan. It gives the same answers as reading.stet.
//
// Each shape has a small function of its own, which can keep its state in registers. They all read
// from the start of their slices, and return none if one of those is too short.

import ./columns { load_column, prefetch_ahead, with_constant }
import ./field_format { string_at }
import ./integers { Encoding }
import ./lengths { counted_span, find_zero, load_length, with_length, zeros_at }
import ./plans { Fields, Head, Item, Plan }
import ./reading { is_within }
import ./steps { Extent, Stretch }
import ./strings { Fill }

pub inline fn read_record(
  plan: Plan,
  input: [u8],
  edit ints: [i128],
  edit strings: [[u8]],
) -> Extent? {
  from input
  claim if result is some(end) { is_within(end, input, ints, strings) }
  claim never allocates

  prefetch_ahead(input)
  match plan {
    :fields(fields) => read_fixed(fields, input, edit ints, edit strings)
    :items(items) => read_items(items, input, edit ints, edit strings)
    :rows(head, row) => read_rows(head, row, input, edit ints, edit strings)
    :array(head, encoding) => read_array(head, encoding, input, edit ints, edit strings)
    :entries(head, key, length) =>
      read_entries(head, key, length.encoding, input, edit ints, edit strings)
    :group(head, items) => read_group(head, items, input, edit ints, edit strings)
    :sized_string(head, fill) => read_sized_string(head, fill, input, edit ints, edit strings)
    :several(plans) => read_several(plans, input, edit ints, edit strings)
  }
}

fn read_several(plans: [Plan], input: [u8], edit ints: [i128], edit strings: [[u8]]) -> Extent? {
  from input
  claim if result is some(end) { is_within(end, input, ints, strings) }

  var at = Extent {}
  for plan in plans {
    at = at.plus(
      try read_record(plan, input[at.bytes..], edit ints[at.ints..], edit strings[at.strings..])
    )
  }

  at
}

simd fn read_fixed(
  fields: Fields,
  input: [u8],
  edit ints: [i128],
  edit strings: [[u8]],
) -> Extent? {
  from input
  claim if result is some(end) { is_within(end, input, ints, strings) }

  stretch = fields.stretch
  end = try stretch.end(
    Extent {},
    Extent { bytes: input.size, ints: ints.size, strings: strings.size },
  )
  if fields.reach <= input.size {
    for block in fields.blocks {
      block.with_lanes(lanes => block.load(lanes, input, 0, edit ints, block.first))
    }
  } else {
    read_singly(stretch, input, edit ints)
  }

  for i, field in stretch.strings {
    strings[i] = load_string(field.fill, input, field.offset, field.size)
  }

  end
}

inline fn read_fields(
  fields: Fields,
  at: Extent,
  input: [u8],
  edit ints: [i128],
  edit strings: [[u8]],
) -> Extent? {
  require is_within(at, input, ints, strings)
  from input

  if fields.only_block is some(block)
      and at.bytes + fields.reach <= input.size
      and at.ints + block.lanes <= ints.size {
    block.with_lanes(lanes => block.load(lanes, input, at.bytes, edit ints, at.ints))
    return Extent { ..at, bytes: at.bytes + fields.stretch.size, ints: at.ints + block.lanes }
  }

  at.plus(
    try read_fixed(fields, input[at.bytes..], edit ints[at.ints..], edit strings[at.strings..])
  )
}

// This is for the last few bytes of the input, where a block would read past its end.
inline fn read_singly(stretch: Stretch, input: [u8], edit ints: [i128]) {
  for i, field in stretch.ints { ints[i] = field.encoding.load(input, field.offset) }
}

inline fn load_string(fill: Fill, input: [u8], at: Size, size: Size) -> [u8] {
  from input
  claim result == string_at(fill, input, at, size)

  if fill is :zero_padded and size <= 32 and at + 32 <= input.size {
    return input[at..at + min(zeros_at(input, at).trailing_zeros(), size)]
  }

  fill.load(input[at..at + size])
}

simd fn read_items(items: [Item], input: [u8], edit ints: [i128], edit strings: [[u8]]) -> Extent? {
  from input
  claim if result is some(end) { is_within(end, input, ints, strings) }

  read_items_at(items, Extent {}, input, edit ints, edit strings)
}

inline fn read_items_at(
  items: [Item],
  start: Extent,
  input: [u8],
  edit ints: [i128],
  edit strings: [[u8]],
) -> Extent? {
  require is_within(start, input, ints, strings)
  from input

  var at = start
  for item in items {
    match item {
      :fields(fields) => at = try read_fields(fields, at, input, edit ints, edit strings)
      :counted_string(length) => {
        if at.strings >= strings.size { return none }
        (first, end) = try counted_span(length.encoding, input, at.bytes)
        strings[at.strings] = input[first..end]
        at.bytes = end
        at.strings += 1
      }
      :terminated_string => {
        end = find_zero(input, at.bytes)
        if end >= input.size or at.strings >= strings.size { return none }
        strings[at.strings] = input[at.bytes..end]
        at.bytes = end + 1
        at.strings += 1
      }
    }
  }

  at
}

// Returns where the head ends, and its count.
inline fn read_head(
  head: Head,
  input: [u8],
  edit ints: [i128],
  edit strings: [[u8]],
) -> (Extent, u64)? {
  from input

  end = try read_fields(head.fields, Extent {}, input, edit ints, edit strings)
  (
    end,
    match head.count {
      :fixed(count) => count
      :field(field) =>
        with_length(field.encoding, constant => load_length(constant, input, field.offset))
    },
  )
}

simd fn read_rows(
  head: Head,
  row: Fields,
  input: [u8],
  edit ints: [i128],
  edit strings: [[u8]],
) -> Extent? {
  from input
  claim if result is some(end) { is_within(end, input, ints, strings) }

  (start, count) = try read_head(head, input, edit ints, edit strings)
  if row.only_block is some(block) and count <= u64(ints.size) {
    (rows, size) = (Int(count), row.stretch.size)
    if start.ints + rows * block.lanes <= ints.size
        and rows.checked_mul(size) is some(bytes)
        and bytes <= input.size - start.bytes - row.reach {
      block.with_lanes(lanes => {
        for i in 0..rows {
          block.load(lanes, input, start.bytes + i * size, edit ints, start.ints + i * lanes)
        }
      })

      return Extent { ..start, bytes: start.bytes + bytes, ints: start.ints + rows * block.lanes }
    }
  }

  read_each_row(row, count, start, input, edit ints, edit strings)
}

simd fn read_each_row(
  row: Fields,
  count: u64,
  start: Extent,
  input: [u8],
  edit ints: [i128],
  edit strings: [[u8]],
) -> Extent? {
  from input
  claim if result is some(end) { is_within(end, input, ints, strings) }

  limit = Extent { bytes: input.size, ints: ints.size, strings: strings.size }
  _ = try row.stretch.end_of_repeat(start, count, limit)
  var at = start
  for _ in 0..count {
    at = try read_fields(row, at, input, edit ints, edit strings)
  }

  at
}

simd fn read_array(
  head: Head,
  encoding: Encoding,
  input: [u8],
  edit ints: [i128],
  edit strings: [[u8]],
) -> Extent? {
  from input
  claim if result is some(end) { is_within(end, input, ints, strings) }

  (start, count) = try read_head(head, input, edit ints, edit strings)
  if count > u64(ints.size - start.ints) or Int(count) * encoding.size > input.size - start.bytes {
    return none
  }

  end = Extent {
    ..start,
    bytes: start.bytes + Int(count) * encoding.size,
    ints: start.ints + Int(count),
  }

  load_column(
    encoding,
    input[start.bytes..end.bytes],
    encoding.size,
    edit ints[start.ints..end.ints],
    1,
    proof_only(Size(count)),
  )
  end
}

simd fn read_entries(
  head: Head,
  key: Encoding,
  length: Encoding,
  input: [u8],
  edit ints: [i128],
  edit strings: [[u8]],
) -> Extent? {
  from input
  claim if result is some(end) { is_within(end, input, ints, strings) }

  (start, count) = try read_head(head, input, edit ints, edit strings)
  if count > u64(ints.size - start.ints) or count > u64(strings.size - start.strings) {
    return none
  }

  rows = Int(count)
  edit keys = ints[start.ints..start.ints + rows]
  edit values = strings[start.strings..start.strings + rows]
  with_constant(key, constant => {
    var at = start.bytes
    for i in 0..rows {
      (first, end) = counted_span(length, input, at + constant.size) else return none
      keys[i] = constant.load(input, at)
      values[i] = input[first..end]
      at = end
    }

    Extent { bytes: at, ints: start.ints + rows, strings: start.strings + rows }
  })
}

simd fn read_group(
  head: Head,
  items: [Item],
  input: [u8],
  edit ints: [i128],
  edit strings: [[u8]],
) -> Extent? {
  from input
  claim if result is some(end) { is_within(end, input, ints, strings) }

  (start, count) = try read_head(head, input, edit ints, edit strings)
  var at = start
  for _ in 0..count {
    at = try read_items_at(items, at, input, edit ints, edit strings)
  }

  at
}

simd fn read_sized_string(
  head: Head,
  fill: Fill,
  input: [u8],
  edit ints: [i128],
  edit strings: [[u8]],
) -> Extent? {
  from input
  claim if result is some(end) { is_within(end, input, ints, strings) }

  (start, size) = try read_head(head, input, edit ints, edit strings)
  if size > u64(input.size - start.bytes) or start.strings >= strings.size { return none }
  strings[start.strings] = load_string(fill, input, start.bytes, Size(size))
  Extent { ..start, bytes: start.bytes + Size(size), strings: start.strings + 1 }
}
