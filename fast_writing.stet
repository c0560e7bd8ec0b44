// Packs a small record by its plan, in one pass. It gives the same bytes as writing.stet.
//
// These functions return none if the record is too large for a draft, or is to be refused. The
// caller then runs the steps, which say why.

import ./blocks { Misfits, has_misfit }
import ./columns { array_fits, prefetch_ahead, store_column, with_constant }
import ./drafts { Draft, copy_out, draft_room, is_blank, new_draft, put_any, put_long, put_short }
import ./field_format { string_at }
import ./integers { Encoding }
import ./lengths { find_zero, zeros_at }
import ./plans { Fields, Head, Item, Plan, Prefix }
import ./steps { Extent, Values }
import ./strings { Fill }

// A record with more strings than this seldom fits a draft, and trying one would waste time.
pub const max_drafted_strings = 32

pub simd fn write_record(plan: Plan, ints: [i128], strings: [[u8]], edit output: [u8]) -> Size? {
  claim match result {
    some(size) => size <= output.size and output[size..] == (old output)[size..]
    none => output == old output
  }

  claim never allocates

  if strings.size > max_drafted_strings { return none }

  values = Values { ints, strings }
  start = Extent {}
  var draft = new_draft(), misfits: Misfits = [0; 4]
  end = try match plan {
    :fields(fields) => put_stretch(fields, start, values, edit draft, edit misfits)
    :items(items) => put_items(items, start, values, edit draft, edit misfits)
    :rows(head, row) => put_rows(head, row, start, values, edit draft, edit misfits)
    :entries(head, key, length) =>
      put_entries(head, key, length, start, values, edit draft, edit misfits)
    else => put_plan(plan, start, values, edit draft)
  }

  if has_misfit(misfits)
      or end.ints < values.ints.size
      or end.strings < values.strings.size
      or end.bytes > output.size {
    return none
  }

  prefetch_ahead(output)
  copy_out(draft, edit output[..end.bytes])
  end.bytes
}

fn is_within(at: Extent, values: Values) -> Bool {
  at.bytes <= draft_room and at.ints <= values.ints.size and at.strings <= values.strings.size
}

simd fn put_plan(plan: Plan, start: Extent, values: Values, edit draft: Draft) -> Extent? {
  require is_within(start, values)
  claim if result is some(end) { is_within(end, values) }

  var misfits: Misfits = [0; 4]
  end = try match plan {
    :fields(fields) => put_fields(fields, start, values, edit draft, edit misfits)
    :items(items) => put_items(items, start, values, edit draft, edit misfits)
    :rows(head, row) => put_rows(head, row, start, values, edit draft, edit misfits)
    :array(head, encoding) => put_array(head, encoding, start, values, edit draft, edit misfits)
    :entries(head, key, length) =>
      put_entries(head, key, length, start, values, edit draft, edit misfits)
    :group(head, items) => put_group(head, items, start, values, edit draft, edit misfits)
    :sized_string(head, fill) =>
      put_sized_string(head, fill, start, values, edit draft, edit misfits)
    :several(plans) => {
      var at = start
      for part in plans { at = try put_plan(part, at, values, edit draft) }
      at
    }
  }

  if has_misfit(misfits) { none } else { end }
}

inline fn put_fields(
  fields: Fields,
  at: Extent,
  values: Values,
  edit draft: Draft,
  edit misfits: Misfits,
) -> Extent? {
  require is_within(at, values)

  if fields.only_block is some(block)
      and at.bytes + fields.stretch.size <= draft_room
      and at.ints + block.lanes <= values.ints.size {
    block.with_lanes(
      lanes => block.store(lanes, edit draft, at.bytes, values.ints, at.ints, edit misfits)
    )
    return Extent { ..at, bytes: at.bytes + fields.stretch.size, ints: at.ints + block.lanes }
  }

  put_long_stretch(fields, at, values, edit draft)
}

simd fn put_long_stretch(fields: Fields, at: Extent, values: Values, edit draft: Draft) -> Extent? {
  claim if result is some(end) { is_within(end, values) }

  var misfits: Misfits = [0; 4]
  end = try put_stretch(fields, at, values, edit draft, edit misfits)
  if has_misfit(misfits) { none } else { end }
}

inline fn put_stretch(
  fields: Fields,
  at: Extent,
  values: Values,
  edit draft: Draft,
  edit misfits: Misfits,
) -> Extent? {
  stretch = fields.stretch
  limit = Extent { bytes: draft_room, ints: values.ints.size, strings: values.strings.size }
  end = try stretch.end(at, limit)

  for block in fields.blocks {
    block.with_lanes(
      lanes => block.store(
        lanes,
        edit draft,
        at.bytes,
        values.ints,
        at.ints + block.first,
        edit misfits,
      )
    )
  }

  // The strings go last, since a block may write zeros over them.
  for i, field in stretch.strings {
    string = values.strings[at.strings + i]
    if not put_sized(field.fill, field.size, string, at.bytes + field.offset, edit draft) {
      return none
    }
  }

  end
}

// Writes nothing outside the field, and returns whether the string fits it.
inline fn put_sized(fill: Fill, size: Size, string: [u8], at: Size, edit draft: Draft) -> Bool {
  require at + size <= draft_room

  // A string is accepted exactly when it's read back, and exactly when the steps would accept it.
  claim if is_blank(old draft, at, at + size) {
    result == (string_at(fill, draft, at, size) == string)
      and result == (fill.misfit(string, u64(size)) is none)
  }

  claim every i in 0..draft.size { at <= i < at + size or draft[i] == (old draft)[i] }

  if string.size > size or (fill is :exact and string.size < size) { return false }
  if size >= 8 { put_short(edit draft, at, string) } else { put_any(edit draft, at, string) }
  if fill is :exact { return true }
  if size <= 32 { zeros_at(draft, at).trailing_zeros() >= string.size } else { not string.has(0) }
}

inline fn put_items(
  items: [Item],
  start: Extent,
  values: Values,
  edit draft: Draft,
  edit misfits: Misfits,
) -> Extent? {
  require is_within(start, values)

  var at = start
  for item in items {
    match item {
      :fields(fields) => at = try put_fields(fields, at, values, edit draft, edit misfits)
      :counted_string(length) => {
        string = try values.strings.get(at.strings)
        first = try put_length(length, string, at.bytes, edit draft)
        put_long(edit draft, first, string)
        at.bytes = first + string.size
        at.strings += 1
      }
      :terminated_string => {
        string = try values.strings.get(at.strings)
        end = at.bytes + string.size
        if end >= draft_room { return none }
        put_long(edit draft, at.bytes, string)
        if find_zero(draft, at.bytes) < end { return none }
        at.bytes = end + 1
        at.strings += 1
      }
    }
  }

  at
}

// Writes a counted string's length, and returns where its bytes go. The length has to fit in one
// byte, so that the rest of its field is the draft's zeros.
inline fn put_length(prefix: Prefix, string: [u8], at: Size, edit draft: Draft) -> Int? {
  first = at + prefix.size
  if string.size > 255 or first + string.size > draft_room { return none }
  draft[at + prefix.low_byte] = u8(string.size)
  first
}

// Returns where the head ends, and its count. A record with a larger count doesn't suit a draft.
inline fn put_head(
  head: Head,
  start: Extent,
  values: Values,
  edit draft: Draft,
  edit misfits: Misfits,
) -> (Extent, Int)? {
  require is_within(start, values)

  end = try put_fields(head.fields, start, values, edit draft, edit misfits)

  // If the count doesn't fit its field, that's noted in `misfits`.
  count = match head.count {
    :fixed(count) => count
    :field(field) => u64.wrap(values.ints[start.ints + field.index])
  }

  if count > draft_room { none } else { (end, Int(count)) }
}

inline fn put_rows(
  head: Head,
  row: Fields,
  before: Extent,
  values: Values,
  edit draft: Draft,
  edit misfits: Misfits,
) -> Extent? {
  require is_within(before, values)

  (start, rows) = try put_head(head, before, values, edit draft, edit misfits)
  size = row.stretch.size
  if size > draft_room or start.bytes + rows * size > draft_room { return none }

  if row.only_block is some(block) {
    if start.ints + rows * block.lanes > values.ints.size { return none }
    block.with_lanes(lanes => {
      for i in 0..rows {
        block.store(
          lanes,
          edit draft,
          start.bytes + i * size,
          values.ints,
          start.ints + i * lanes,
          edit misfits,
        )
      }
    })

    return Extent {
      ..start,
      bytes: start.bytes + rows * size,
      ints: start.ints + rows * block.lanes,
    }
  }

  var at = start
  for _ in 0..rows { at = try put_long_stretch(row, at, values, edit draft) }
  at
}

inline fn put_array(
  head: Head,
  encoding: Encoding,
  before: Extent,
  values: Values,
  edit draft: Draft,
  edit misfits: Misfits,
) -> Extent? {
  require is_within(before, values)

  (start, count) = try put_head(head, before, values, edit draft, edit misfits)
  end = Extent { ..start, bytes: start.bytes + count * encoding.size, ints: start.ints + count }
  if not is_within(end, values) { return none }

  ints = values.ints[start.ints..end.ints]
  if not array_fits(encoding, ints) { return none }
  store_column(
    encoding,
    edit draft[start.bytes..end.bytes],
    encoding.size,
    ints,
    1,
    proof_only(count),
  )
  end
}

inline fn put_entries(
  head: Head,
  key: Encoding,
  length: Prefix,
  before: Extent,
  values: Values,
  edit draft: Draft,
  edit misfits: Misfits,
) -> Extent? {
  require is_within(before, values)

  (start, rows) = try put_head(head, before, values, edit draft, edit misfits)
  keys = try values.ints.slice(start.ints, start.ints + rows)
  strings = try values.strings.slice(start.strings, start.strings + rows)
  with_constant(key, constant => {
    var at = start.bytes
    for i, string in strings {
      first = put_length(length, string, at + constant.size, edit draft) else return none
      if not constant.range().has(keys[i]) { return none }
      constant.store(edit draft, at, keys[i])
      put_short(edit draft, first, string)
      at = first + string.size
    }

    Extent { bytes: at, ints: start.ints + rows, strings: start.strings + rows }
  })
}

inline fn put_group(
  head: Head,
  items: [Item],
  before: Extent,
  values: Values,
  edit draft: Draft,
  edit misfits: Misfits,
) -> Extent? {
  require is_within(before, values)

  (start, count) = try put_head(head, before, values, edit draft, edit misfits)
  var at = start
  for _ in 0..count {
    at = try put_items(items, at, values, edit draft, edit misfits)
  }

  at
}

inline fn put_sized_string(
  head: Head,
  fill: Fill,
  before: Extent,
  values: Values,
  edit draft: Draft,
  edit misfits: Misfits,
) -> Extent? {
  require is_within(before, values)

  (start, size) = try put_head(head, before, values, edit draft, edit misfits)
  string = try values.strings.get(start.strings)
  if start.bytes + size > draft_room or not put_sized(fill, size, string, start.bytes, edit draft) {
    return none
  }

  Extent { ..start, bytes: start.bytes + size, strings: start.strings + 1 }
}
