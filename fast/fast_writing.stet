// Packs a small record by its plan, in one pass. It gives the same bytes as writing.stet.
//
// These functions return none if the record is too large for a draft, or is to be refused. The
// caller then runs the steps, which say why.

import ../common/columns { array_fits, prefetch_ahead, store_column, with_constant }
import ../common/extents { Extent, Values }
import ../common/integers { Encoding }
import ../common/steps { Stretch, stretch_of }
import ../common/strings { Fill }
import ../general/writing { fields_stay, has_fields }
import ../proofs/cleaning { is_clean_up_to, zeros_stay }
import ../proofs/locality { same_group, same_int, same_rows, same_steps }
import ../proofs/plan_parts {
  column_is_array, next_entry, next_segment, same_head, same_plan, same_plans,
}
import ../spec/field_format { bits_at, bytes_at, int_at, is_filled_out, string_at, zero_from }
import ../spec/format { Reading, counted_at, group_at, rows_at, sized_at, stretch_at }
import ../spec/plan_format {
  entry_of, head_at, plan_at, plans_at, segment_at, segments_at, steps_of, times_at,
}
import ./bundles { Bundle, Lanes, Misfits, has_misfit, ints_before, is_clear, window_size }
import ./drafts { Draft, copy_out, draft_room, is_blank, new_draft, put_any, put_long, put_short }
import ./plans { Fields, Head, Plan, Prefix, Segment }
import ./zeros { find_zero, zeros_at }

// A record with more strings than this seldom fits a draft, and trying one would waste time.
pub const max_drafted_strings = 32

pub simd fn write_record(plan: Plan, ints: [i128], strings: [[u8]], edit output: [u8]) -> Size? {
  claim match result {
    some(size) => size <= output.size and output[size..] == (old output)[size..]
    none => output == old output
  }

  claim if result is some(size) { plan_at(plan, output, 0).is_all(size, ints, strings) }
  claim if result is not none { plan_at(plan, output, 0).is_clean }
  claim never allocates

  if strings.size > max_drafted_strings { return none }

  values = Values { ints, strings }
  start = Extent {}
  var draft = new_draft(), misfits: Misfits = [0; 4]

  // This repeats half of `put_plan`'s match for speed. The commonest shapes are built into this
  // function, where they need no call and their start is a constant.
  end = try match plan {
    :fields(fields) => put_stretch(fields, start, values, edit draft, edit misfits)
    :segments(segments) => put_segments(segments, start, values, edit draft, edit misfits)
    :rows(head, row) => put_rows(head, row, start, values, edit draft, edit misfits)
    :entries(head, key, length) =>
      put_entries(head, key, length, start, values, edit draft, edit misfits)
    else => put_plan(plan, start, values, edit draft)
  }

  if has_misfit(misfits)
      or end.ints < values.ints.size
      or end.strings < values.strings.size
      or end.bytes > output.size {
    return none
  }

  prefetch_ahead(output)
  copy_out(draft, edit output[..end.bytes])
  proof same_plan(plan, draft, 0, output, 0)
  end.bytes
}

fn is_in_draft(at: Extent, values: Values) -> Bool {
  at.bytes <= draft_room and at.ints <= values.ints.size and at.strings <= values.strings.size
}

// Nothing has been written from `at` on.
spec fn is_ready(at: Extent, values: Values, draft: Draft) -> Bool {
  is_in_draft(at, values) and is_blank(draft, at.bytes, draft.size)
}

// Only the bytes from `start` to `end` have been written.
spec fn is_drafted(
  start: Extent,
  end: Extent,
  values: Values,
  before: Draft,
  after: Draft,
) -> Bool {
  is_ready(end, values, after)
    and start.bytes <= end.bytes
    and start.ints <= end.ints
    and every i in 0..start.bytes { after[i] == before[i] }
}

// The reading has the values from `start` to `end`, and only zeros besides.
spec fn has_values(reading: Reading, start: Extent, end: Extent, values: Values) -> Bool {
  reading.is_between(start, end, values.ints, values.strings) and reading.is_clean
}

simd fn put_plan(plan: Plan, start: Extent, values: Values, edit draft: Draft) -> Extent? {
  require is_in_draft(start, values)
  proved require is_ready(start, values, draft)
  claim if result is some(end) { is_drafted(start, end, values, old draft, draft) }
  claim if result is some(end) {
    has_values(plan_at(plan, draft, start.bytes), start, end, values)
  }

  claim if result is some(end) { is_in_draft(end, values) }

  var misfits: Misfits = [0; 4]
  end = try match plan {
    :fields(fields) => put_fields(fields, start, values, edit draft, edit misfits)
    :segments(segments) => put_segments(segments, start, values, edit draft, edit misfits)
    :rows(head, row) => put_rows(head, row, start, values, edit draft, edit misfits)
    :array(head, encoding) => put_array(head, encoding, start, values, edit draft, edit misfits)
    :entries(head, key, length) =>
      put_entries(head, key, length, start, values, edit draft, edit misfits)
    :group(head, segments) => put_group(head, segments, start, values, edit draft, edit misfits)
    :sized_string(head, fill) =>
      put_sized_string(head, fill, start, values, edit draft, edit misfits)
    :several(plans) => put_several(plans, start, values, edit draft)
  }

  if has_misfit(misfits) { none } else { end }
}

inline fn put_several(plans: [Plan], start: Extent, values: Values, edit draft: Draft) -> Extent? {
  proved require is_ready(start, values, draft)
  claim if result is some(end) { is_drafted(start, end, values, old draft, draft) }
  claim if result is some(end) {
    has_values(plans_at(plans, plans.size, draft, start.bytes), start, end, values)
  }

  var at = start
  for done, plan in plans {
    invariant has_values(plans_at(plans, done, draft, start.bytes), start, at, values)

    spec before = draft
    at = try put_plan(plan, at, values, edit draft)
    proof same_plans(plans, done, before, start.bytes, draft, start.bytes)
  }

  at
}

inline fn put_fields(
  fields: Fields,
  at: Extent,
  values: Values,
  edit draft: Draft,
  edit misfits: Misfits,
) -> Extent? {
  require is_in_draft(at, values)
  proved require is_ready(at, values, draft)
  claim if result is some(end) { is_drafted(at, end, values, old draft, draft) }
  claim if result is some(end) and is_clear(misfits) {
    is_clear(old misfits)
      and has_values(stretch_at(fields.stretch, draft, at.bytes), at, end, values)
  }

  if fields.only_bundle is some(bundle)
      and at.bytes + fields.stretch.size <= draft_room
      and at.ints + bundle.lanes <= values.ints.size {
    return bundle.with_lanes(
      lanes => put_only_bundle(fields, bundle, lanes, at, values, edit draft, edit misfits)
    )
  }

  put_long_stretch(fields, at, values, edit draft)
}

inline fn put_only_bundle(
  fields: Fields,
  bundle: Bundle,
  lanes: Lanes,
  at: Extent,
  values: Values,
  edit draft: Draft,
  edit misfits: Misfits,
) -> Extent {
  proved require fields.only_bundle is some(only) and only == bundle, lanes == bundle.lanes
  proved require at.bytes + fields.stretch.size <= draft_room, at.ints + lanes <= values.ints.size
  proved require is_ready(at, values, draft)
  claim result.bytes == at.bytes + fields.stretch.size
    and result.ints == at.ints + lanes
    and result.strings == at.strings
  claim is_drafted(at, result, values, old draft, draft)
  claim if is_clear(misfits) {
    is_clear(old misfits)
      and has_values(stretch_at(fields.stretch, draft, at.bytes), at, result, values)
  }

  bundle.store(lanes, edit draft, at.bytes, values.ints, at.ints, edit misfits)
  Extent { ..at, bytes: at.bytes + fields.stretch.size, ints: at.ints + lanes }
}

simd fn put_long_stretch(fields: Fields, at: Extent, values: Values, edit draft: Draft) -> Extent? {
  proved require is_ready(at, values, draft)
  claim if result is some(end) { is_drafted(at, end, values, old draft, draft) }
  claim if result is some(end) {
    has_values(stretch_at(fields.stretch, draft, at.bytes), at, end, values)
  }

  claim if result is some(end) { is_in_draft(end, values) }

  var misfits: Misfits = [0; 4]
  end = try put_stretch(fields, at, values, edit draft, edit misfits)
  if has_misfit(misfits) { none } else { end }
}

inline fn put_stretch(
  fields: Fields,
  at: Extent,
  values: Values,
  edit draft: Draft,
  edit misfits: Misfits,
) -> Extent? {
  proved require is_ready(at, values, draft)
  claim if result is some(end) { is_drafted(at, end, values, old draft, draft) }
  claim if result is some(end) and is_clear(misfits) {
    is_clear(old misfits)
      and has_values(stretch_at(fields.stretch, draft, at.bytes), at, end, values)
  }

  stretch = fields.stretch
  limit = Extent { bytes: draft_room, ints: values.ints.size, strings: values.strings.size }
  end = try stretch.end(at, limit)

  for done, bundle in fields.bundles {
    // The padding starts as the draft's zeros, and a bundle only writes zeros there.
    invariant is_clean_up_to(stretch, draft, at.bytes, 0)
    invariant if is_clear(misfits) {
      is_clear(old misfits)
        and has_fields(stretch, draft, at, values, ints_before(fields.bundles, done), 0)
    }

    bundle.with_lanes(
      lanes => put_bundle(fields, bundle, lanes, at, values, edit draft, edit misfits)
    )
  }

  // The strings go last, since a bundle may write zeros over them.
  for i, field in stretch.strings {
    invariant is_drafted(at, end, values, old draft, draft)
      and are_blank(stretch, i, draft, at.bytes)

    spec before = draft
    string = values.strings[at.strings + i]
    if not put_sized(field.fill, field.size, string, at.bytes + field.offset, edit draft) {
      return none
    }

    proof zeros_stay(stretch, before, draft, at.bytes, i, field.offset, field.end())
    proof if is_clear(misfits) {
      fields_stay(
        stretch,
        before,
        draft,
        at,
        values,
        stretch.ints.size,
        i,
        field.offset,
        field.end(),
      )
    }
  }

  end
}

// The stretch at `at` has only zeros in its string fields, from the one at `first` on.
spec fn are_blank(stretch: Stretch, first: Int, draft: Draft, at: Int) -> Bool {
  every i, field in stretch.strings {
    i < first or is_blank(draft, at + field.offset, at + field.end())
  }
}

inline fn put_bundle(
  fields: Fields,
  bundle: Bundle,
  lanes: Lanes,
  at: Extent,
  values: Values,
  edit draft: Draft,
  edit misfits: Misfits,
) {
  spec stretch = fields.stretch
  proved require lanes == bundle.lanes,
    bundle.is_at(stretch.ints, bundle.first),
    bundle.high + window_size <= fields.reach
  proved require at.bytes + stretch.size <= draft_room,
    at.ints + stretch.ints.size <= values.ints.size
  proved require are_blank(stretch, 0, draft, at.bytes),
    is_blank(draft, at.bytes + stretch.size, draft.size)
  proved require if is_clear(misfits) { has_fields(stretch, draft, at, values, bundle.first, 0) }
  proved require is_clean_up_to(stretch, draft, at.bytes, 0)
  claim is_clean_up_to(stretch, draft, at.bytes, 0)
  claim are_blank(stretch, 0, draft, at.bytes)
    and is_blank(draft, at.bytes + stretch.size, draft.size)
  claim every i in 0..at.bytes { draft[i] == (old draft)[i] }
  claim if is_clear(misfits) {
    is_clear(old misfits) and has_fields(stretch, draft, at, values, bundle.first + lanes, 0)
  }

  bundle.store(lanes, edit draft, at.bytes, values.ints, at.ints + bundle.first, edit misfits)
  proof if is_clear(misfits) {
    fields_stay(
      stretch,
      old draft,
      draft,
      at,
      values,
      bundle.first,
      0,
      bundle.fields[0].offset,
      draft.size,
    )
  }
}

// Writes nothing outside the field, and returns whether the string fits it.
inline fn put_sized(fill: Fill, size: Size, string: [u8], at: Size, edit draft: Draft) -> Bool {
  require at + size <= draft_room

  // A string is accepted exactly when it's read back, and exactly when the steps would accept it.
  claim if is_blank(old draft, at, at + size) {
    result == (string_at(fill, draft, at, size) == string)
      and result == (fill.misfit(string, u64(size)) is none)
  }

  claim if result and is_blank(old draft, at, at + size) { is_filled_out(fill, draft, at, size) }
  claim every i in 0..draft.size { at <= i < at + size or draft[i] == (old draft)[i] }

  if string.size > size or (fill is :exact and string.size < size) { return false }
  if size >= 8 { put_short(edit draft, at, string) } else { put_any(edit draft, at, string) }
  if fill is :exact { return true }
  if size <= 32 { zeros_at(draft, at).trailing_zeros() >= string.size } else { not string.has(0) }
}

inline fn put_segments(
  segments: [Segment],
  start: Extent,
  values: Values,
  edit draft: Draft,
  edit misfits: Misfits,
) -> Extent? {
  require is_in_draft(start, values)
  proved require is_ready(start, values, draft)
  claim if result is some(end) { is_drafted(start, end, values, old draft, draft) }
  claim if result is some(end) and is_clear(misfits) {
    is_clear(old misfits)
      and has_values(segments_at(segments, segments.size, draft, start.bytes), start, end, values)
  }

  var at = start
  for done, segment in segments {
    invariant if is_clear(misfits) {
      is_clear(old misfits)
        and has_values(segments_at(segments, done, draft, start.bytes), start, at, values)
    }

    spec before = draft
    at = try put_segment(segment, at, values, edit draft, edit misfits)
    proof if is_clear(misfits) {
      same_steps(steps_of(segments), done, [], before, start.bytes, draft, start.bytes)
    }

    proof next_segment(segments, done, draft, start.bytes)
  }

  at
}

inline fn put_segment(
  segment: Segment,
  at: Extent,
  values: Values,
  edit draft: Draft,
  edit misfits: Misfits,
) -> Extent? {
  require is_in_draft(at, values)
  proved require is_ready(at, values, draft)
  claim if result is some(end) { is_drafted(at, end, values, old draft, draft) }
  claim if result is some(end) and is_clear(misfits) {
    is_clear(old misfits) and has_values(segment_at(segment, draft, at.bytes), at, end, values)
  }

  match segment {
    :fields(fields) => put_fields(fields, at, values, edit draft, edit misfits)
    :counted_string(length) => {
      string = try values.strings.get(at.strings)
      first = try put_length(length, string, at.bytes, edit draft)
      put_long(edit draft, first, string)
      Extent { ..at, bytes: first + string.size, strings: at.strings + 1 }
    }
    :terminated_string => {
      string = try values.strings.get(at.strings)
      end = at.bytes + string.size
      if end >= draft_room { return none }
      put_long(edit draft, at.bytes, string)
      if find_zero(draft, at.bytes) < end { return none }
      prove zero_from(draft, at.bytes) == end and bytes_at(draft, at.bytes, string.size) == string
      Extent { ..at, bytes: end + 1, strings: at.strings + 1 }
    }
  }
}

// Writes a counted string's length, and returns where its bytes go. The length has to fit in one
// byte, so that the rest of its field is the draft's zeros.
inline fn put_length(prefix: Prefix, string: [u8], at: Size, edit draft: Draft) -> Int? {
  proved require is_blank(draft, at, draft.size)
  claim if result is some(first) {
    first == at + prefix.size and first + string.size <= draft_room
  }

  claim if result is not none { bits_at(prefix.encoding, draft, at) == string.size }
  claim every i in 0..draft.size { at <= i < at + prefix.size or draft[i] == (old draft)[i] }

  first = at + prefix.size
  if string.size > 255 or first + string.size > draft_room { return none }
  draft[at + prefix.low_byte] = u8(string.size)
  first
}

// Returns where the head ends, and its count. A record with a larger count doesn't suit a draft.
inline fn put_head(
  head: Head,
  start: Extent,
  values: Values,
  edit draft: Draft,
  edit misfits: Misfits,
) -> (Extent, Int)? {
  require is_in_draft(start, values)
  proved require is_ready(start, values, draft)
  claim if result is some(found) { is_drafted(start, found.0, values, old draft, draft) }
  claim if result is some(found) and is_clear(misfits) {
    is_clear(old misfits) and has_values(head_at(head, draft, start.bytes), start, found.0, values)
  }

  claim if result is some(found) { 0 <= found.1 <= draft_room }
  claim if result is some(found) and is_clear(misfits) {
    found.1 == times_at(head, draft, start.bytes)
  }

  end = try put_fields(head.fields, start, values, edit draft, edit misfits)

  // If the count doesn't fit its field, that's noted in `misfits`.
  count = match head.count {
    :fixed(count) => count
    :field(field) => u64.wrap(values.ints[start.ints + field.index])
  }

  if count > draft_room { none } else { (end, Int(count)) }
}

// Each shape that has a head writes that, and then leaves its repeat to the function after it.
inline fn put_rows(
  head: Head,
  row: Fields,
  before: Extent,
  values: Values,
  edit draft: Draft,
  edit misfits: Misfits,
) -> Extent? {
  require is_in_draft(before, values)
  proved require is_ready(before, values, draft)
  spec plan = Plan.rows(head, row)
  claim if result is some(end) { is_drafted(before, end, values, old draft, draft) }
  claim if result is some(end) and is_clear(misfits) {
    is_clear(old misfits) and has_values(plan_at(plan, draft, before.bytes), before, end, values)
  }

  (start, rows) = try put_head(head, before, values, edit draft, edit misfits)
  spec with_head = draft
  end = try put_rows_at(row, rows, start, values, edit draft, edit misfits)
  proof if is_clear(misfits) { same_head(head, with_head, draft, before.bytes) }
  end
}

inline fn put_rows_at(
  row: Fields,
  rows: Size,
  start: Extent,
  values: Values,
  edit draft: Draft,
  edit misfits: Misfits,
) -> Extent? {
  require is_in_draft(start, values), rows <= draft_room
  proved require is_ready(start, values, draft)
  claim if result is some(end) { is_drafted(start, end, values, old draft, draft) }
  claim if result is some(end) and is_clear(misfits) {
    is_clear(old misfits)
      and has_values(rows_at(row.stretch, rows, draft, start.bytes), start, end, values)
  }

  size = row.stretch.size
  if size > draft_room or start.bytes + rows * size > draft_room { return none }

  if row.only_bundle is some(bundle) {
    if start.ints + rows * bundle.lanes > values.ints.size { return none }
    return bundle.with_lanes(
      lanes => put_bundle_rows(row, bundle, lanes, rows, start, values, edit draft, edit misfits)
    )
  }

  var at = start
  for done in 0..rows {
    invariant has_values(rows_at(row.stretch, done, draft, start.bytes), start, at, values)

    spec before = draft
    at = try put_long_stretch(row, at, values, edit draft)
    proof same_rows(row.stretch, done, before, start.bytes, draft, start.bytes)
  }

  at
}

inline fn put_bundle_rows(
  row: Fields,
  bundle: Bundle,
  lanes: Lanes,
  rows: Size,
  start: Extent,
  values: Values,
  edit draft: Draft,
  edit misfits: Misfits,
) -> Extent {
  proved require row.only_bundle is some(only) and only == bundle, lanes == bundle.lanes
  proved require start.bytes + rows * row.stretch.size <= draft_room,
    start.ints + rows * lanes <= values.ints.size
  proved require is_ready(start, values, draft)
  claim is_drafted(start, result, values, old draft, draft)
  claim if is_clear(misfits) {
    is_clear(old misfits)
      and has_values(rows_at(row.stretch, rows, draft, start.bytes), start, result, values)
  }

  var at = start
  for done in 0..rows {
    invariant at.bytes == start.bytes + done * row.stretch.size
      and at.ints == start.ints + done * lanes
    invariant if is_clear(misfits) {
      is_clear(old misfits)
        and has_values(rows_at(row.stretch, done, draft, start.bytes), start, at, values)
    }

    spec before = draft
    at = put_only_bundle(row, bundle, lanes, at, values, edit draft, edit misfits)
    proof same_rows(row.stretch, done, before, start.bytes, draft, start.bytes)
  }

  at
}

inline fn put_array(
  head: Head,
  encoding: Encoding,
  before: Extent,
  values: Values,
  edit draft: Draft,
  edit misfits: Misfits,
) -> Extent? {
  require is_in_draft(before, values)
  proved require is_ready(before, values, draft)
  spec plan = Plan.array(head, encoding)
  claim if result is some(end) { is_drafted(before, end, values, old draft, draft) }
  claim if result is some(end) and is_clear(misfits) {
    is_clear(old misfits) and has_values(plan_at(plan, draft, before.bytes), before, end, values)
  }

  (start, count) = try put_head(head, before, values, edit draft, edit misfits)
  spec with_head = draft
  end = try put_array_at(encoding, count, start, values, edit draft)
  proof if is_clear(misfits) { same_head(head, with_head, draft, before.bytes) }
  end
}

inline fn put_array_at(
  encoding: Encoding,
  count: Size,
  start: Extent,
  values: Values,
  edit draft: Draft,
) -> Extent? {
  require is_in_draft(start, values), count <= draft_room
  proved require is_ready(start, values, draft)
  claim if result is some(end) { is_drafted(start, end, values, old draft, draft) }
  claim if result is some(end) {
    has_values(rows_at(stretch_of(encoding), count, draft, start.bytes), start, end, values)
  }

  end = Extent { ..start, bytes: start.bytes + count * encoding.size, ints: start.ints + count }
  if not is_in_draft(end, values) { return none }

  ints = values.ints[start.ints..end.ints]
  if not array_fits(encoding, ints) { return none }
  store_column(
    encoding,
    edit draft[start.bytes..end.bytes],
    encoding.size,
    ints,
    1,
    proof_only(count),
  )
  proof {
    column_is_array(encoding, count, draft[start.bytes..end.bytes], ints)
    same_rows(stretch_of(encoding), count, draft, start.bytes, draft[start.bytes..end.bytes], 0)
  }

  end
}

inline fn put_entries(
  head: Head,
  key: Encoding,
  length: Prefix,
  before: Extent,
  values: Values,
  edit draft: Draft,
  edit misfits: Misfits,
) -> Extent? {
  require is_in_draft(before, values)
  proved require is_ready(before, values, draft)
  spec plan = Plan.entries(head, key, length)
  claim if result is some(end) { is_drafted(before, end, values, old draft, draft) }
  claim if result is some(end) and is_clear(misfits) {
    is_clear(old misfits) and has_values(plan_at(plan, draft, before.bytes), before, end, values)
  }

  (start, rows) = try put_head(head, before, values, edit draft, edit misfits)
  spec with_head = draft
  end = try put_entries_at(key, length, rows, start, values, edit draft)
  proof if is_clear(misfits) { same_head(head, with_head, draft, before.bytes) }
  end
}

inline fn put_entries_at(
  key: Encoding,
  length: Prefix,
  rows: Size,
  start: Extent,
  values: Values,
  edit draft: Draft,
) -> Extent? {
  require is_in_draft(start, values), rows <= draft_room
  proved require is_ready(start, values, draft)
  claim if result is some(end) { is_drafted(start, end, values, old draft, draft) }
  claim if result is some(end) {
    has_values(
      group_at(entry_of(key, length.encoding), rows, draft, start.bytes, []),
      start,
      end,
      values,
    )
  }

  keys = try values.ints.slice(start.ints, start.ints + rows)
  strings = try values.strings.slice(start.strings, start.strings + rows)
  end = try with_constant(
    key,
    constant => put_each_entry(constant, length, keys, strings, start.bytes, edit draft),
  )
  Extent { bytes: end, ints: start.ints + rows, strings: start.strings + rows }
}

// Returns where the entries end.
inline fn put_each_entry(
  key: Encoding,
  length: Prefix,
  keys: [i128],
  strings: [[u8]],
  start: Size,
  edit draft: Draft,
) -> Size? {
  require keys.size == strings.size, start <= draft_room
  proved require is_blank(draft, start, draft.size)
  claim if result is some(end) {
    start <= end <= draft_room and is_blank(draft, end, draft.size)
  }

  claim if result is some(end) {
    draft[..start] == (old draft)[..start]
      and group_at(entry_of(key, length.encoding), keys.size, draft, start, [])
        .is_all(end - start, keys, strings)
      and group_at(entry_of(key, length.encoding), keys.size, draft, start, []).is_clean
  }

  var at = start
  for i, string in strings {
    invariant group_at(entry_of(key, length.encoding), i, draft, start, [])
      .is_all(at - start, keys[..i], strings[..i])

    spec before = draft
    at = put_entry(key, length, keys[i], string, at, edit draft) else return none
    proof same_group(entry_of(key, length.encoding), i, [], before, start, draft, start)
    proof next_entry(key, length.encoding, i, draft, start)
  }

  at
}

inline fn put_entry(
  key: Encoding,
  length: Prefix,
  value: i128,
  string: [u8],
  at: Size,
  edit draft: Draft,
) -> Size? {
  proved require at <= draft_room, is_blank(draft, at, draft.size)
  claim if result is some(end) {
    at < end <= draft_room and is_blank(draft, end, draft.size) and draft[..at] == (old draft)[..at]
  }

  claim if result is some(end) {
    int_at(key, draft, at) == value
      and counted_at(length.encoding, draft, at + key.size)
        .is_all(end - at - key.size, [], [string])
  }

  first = try put_length(length, string, at + key.size, edit draft)
  if not key.range().has(value) { return none }
  spec with_length = draft
  key.store(edit draft, at, value)
  spec with_key = draft
  put_short(edit draft, first, string)
  proof same_int(length.encoding, with_length, at + key.size, draft, at + key.size)
  proof same_int(key, with_key, at, draft, at)
  first + string.size
}

inline fn put_group(
  head: Head,
  segments: [Segment],
  before: Extent,
  values: Values,
  edit draft: Draft,
  edit misfits: Misfits,
) -> Extent? {
  require is_in_draft(before, values)
  proved require is_ready(before, values, draft)
  spec plan = Plan.group(head, segments)
  claim if result is some(end) { is_drafted(before, end, values, old draft, draft) }
  claim if result is some(end) and is_clear(misfits) {
    is_clear(old misfits) and has_values(plan_at(plan, draft, before.bytes), before, end, values)
  }

  (start, count) = try put_head(head, before, values, edit draft, edit misfits)
  spec with_head = draft
  end = try put_group_at(segments, count, start, values, edit draft, edit misfits)
  proof if is_clear(misfits) { same_head(head, with_head, draft, before.bytes) }
  end
}

inline fn put_group_at(
  segments: [Segment],
  count: Size,
  start: Extent,
  values: Values,
  edit draft: Draft,
  edit misfits: Misfits,
) -> Extent? {
  require is_in_draft(start, values), count <= draft_room
  proved require is_ready(start, values, draft)
  claim if result is some(end) { is_drafted(start, end, values, old draft, draft) }
  claim if result is some(end) and is_clear(misfits) {
    is_clear(old misfits)
      and has_values(
        group_at(steps_of(segments), count, draft, start.bytes, []),
        start,
        end,
        values,
      )
  }

  var at = start
  for done in 0..count {
    invariant if is_clear(misfits) {
      is_clear(old misfits)
        and has_values(
          group_at(steps_of(segments), done, draft, start.bytes, []),
          start,
          at,
          values,
        )
    }

    spec before = draft
    at = try put_segments(segments, at, values, edit draft, edit misfits)
    proof if is_clear(misfits) {
      same_group(steps_of(segments), done, [], before, start.bytes, draft, start.bytes)
    }
  }

  at
}

inline fn put_sized_string(
  head: Head,
  fill: Fill,
  before: Extent,
  values: Values,
  edit draft: Draft,
  edit misfits: Misfits,
) -> Extent? {
  require is_in_draft(before, values)
  proved require is_ready(before, values, draft)
  spec plan = Plan.sized_string(head, fill)
  claim if result is some(end) { is_drafted(before, end, values, old draft, draft) }
  claim if result is some(end) and is_clear(misfits) {
    is_clear(old misfits) and has_values(plan_at(plan, draft, before.bytes), before, end, values)
  }

  (start, size) = try put_head(head, before, values, edit draft, edit misfits)
  spec with_head = draft
  end = try put_sized_string_at(fill, size, start, values, edit draft)
  proof if is_clear(misfits) { same_head(head, with_head, draft, before.bytes) }
  end
}

inline fn put_sized_string_at(
  fill: Fill,
  size: Size,
  start: Extent,
  values: Values,
  edit draft: Draft,
) -> Extent? {
  require is_in_draft(start, values), size <= draft_room
  proved require is_ready(start, values, draft)
  claim if result is some(end) { is_drafted(start, end, values, old draft, draft) }
  claim if result is some(end) {
    has_values(sized_at(fill, u64(size), draft, start.bytes), start, end, values)
  }

  string = try values.strings.get(start.strings)
  if start.bytes + size > draft_room or not put_sized(fill, size, string, start.bytes, edit draft) {
    return none
  }

  Extent { ..start, bytes: start.bytes + size, strings: start.strings + 1 }
}
