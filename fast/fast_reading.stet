// Unpacks a record by its plan. It gives the same answers as reading.stet.
//
// Each shape has a small function of its own, which can keep its state in registers. They all read
// from the start of their slices, and return none if one of those is too short.
//
// Their claims of `is_within` follow from their others, but are there for speed. Only a claim as
// short as that takes bounds checks out of its callers.

import ../common/columns { load_column, prefetch_ahead, with_constant }
import ../common/extents { Extent }
import ../common/integers { Encoding }
import ../common/lengths { load_length, span_at, with_length }
import ../common/steps { Stretch, stretch_of }
import ../common/strings { Fill }
import ../general/reading { Slices, is_outcome, is_within, slices }
import ../proofs/locality { same_rows, same_stretch }
import ../proofs/plan_parts {
  column_is_array, entries_have_one_of_each, next_entry, next_segment, plans_grow, same_plan,
}
import ../proofs/repeats { group_grows, steps_grow }
import ../spec/field_format { bytes_at, string_at }
import ../spec/format { group_at, rows_at, sized_at, stretch_at }
import ../spec/plan_format {
  entry_of, has_no_empty_repeat, head_at, plan_at, plans_at, segment_at, segments_at, steps_of,
  takes_something, times_at,
}
import ./bundles { Bundle, Lanes, ints_before }
import ./plans { Fields, Head, Plan, Segment, prefix_of }
import ./zeros { find_zero, zeros_at }

// Either the slices now start with what the plan reads from the input, or else that doesn't fit.
pub spec fn is_read(
  outcome: Extent?,
  plan: Plan,
  input: [u8],
  before: Slices,
  after: Slices,
) -> Bool {
  is_outcome(outcome, plan_at(plan, input, 0), Extent {}, input, before, after)
}

pub inline fn read_record(
  plan: Plan,
  input: [u8],
  edit ints: [i128],
  edit strings: [[u8]],
) -> Extent? {
  from input
  proved require has_no_empty_repeat(plan)
  claim is_read(result, plan, input, old slices(ints, strings), slices(ints, strings))
  claim if result is some(end) { is_within(end, input, ints, strings) }
  claim never allocates

  prefetch_ahead(input)
  match plan {
    :fields(fields) => read_fixed(fields, input, edit ints, edit strings)
    :segments(segments) => read_segments(segments, input, edit ints, edit strings)
    :rows(head, row) => read_rows(head, row, input, edit ints, edit strings)
    :array(head, encoding) => read_array(head, encoding, input, edit ints, edit strings)
    :entries(head, key, length) =>
      read_entries(head, key, length.encoding, input, edit ints, edit strings)
    :group(head, segments) => read_group(head, segments, input, edit ints, edit strings)
    :sized_string(head, fill) => read_sized_string(head, fill, input, edit ints, edit strings)
    :several(plans) => read_several(plans, input, edit ints, edit strings)
  }
}

fn read_several(plans: [Plan], input: [u8], edit ints: [i128], edit strings: [[u8]]) -> Extent? {
  from input
  proved require every plan in plans { has_no_empty_repeat(plan) }
  claim is_outcome(
    result,
    plans_at(plans, plans.size, input, 0),
    Extent {},
    input,
    old slices(ints, strings),
    slices(ints, strings),
  )
  claim if result is some(end) { is_within(end, input, ints, strings) }

  var at = Extent {}
  for done, plan in plans {
    spec before = plans_at(plans, done, input, 0)

    invariant is_outcome(
      at,
      before,
      Extent {},
      input,
      old slices(ints, strings),
      slices(ints, strings),
    )

    end = read_plan_at(plan, at, input, edit ints, edit strings)
    proof { plans_grow(plans, done + 1, plans.size, input, 0) }

    at = try end
  }

  at
}

inline fn read_plan_at(
  plan: Plan,
  at: Extent,
  input: [u8],
  edit ints: [i128],
  edit strings: [[u8]],
) -> Extent? {
  from input
  proved require has_no_empty_repeat(plan), is_within(at, input, ints, strings)
  claim is_outcome(
    result,
    plan_at(plan, input, at.bytes),
    at,
    input,
    old slices(ints, strings),
    slices(ints, strings),
  )

  proof same_plan(plan, input, at.bytes, input[at.bytes..], 0)
  at.plus(
    try read_record(plan, input[at.bytes..], edit ints[at.ints..], edit strings[at.strings..])
  )
}

simd fn read_fixed(
  fields: Fields,
  input: [u8],
  edit ints: [i128],
  edit strings: [[u8]],
) -> Extent? {
  from input
  claim is_outcome(
    result,
    stretch_at(fields.stretch, input, 0),
    Extent {},
    input,
    old slices(ints, strings),
    slices(ints, strings),
  )
  claim if result is some(end) { is_within(end, input, ints, strings) }

  stretch = fields.stretch
  end = try stretch.end(
    Extent {},
    Extent { bytes: input.size, ints: ints.size, strings: strings.size },
  )
  spec reading = stretch_at(stretch, input, 0)
  if fields.reach <= input.size {
    for done, bundle in fields.bundles {
      invariant every i in 0..ints_before(fields.bundles, done) { ints[i] == reading.ints[i] }

      bundle.with_lanes(lanes => bundle.load(lanes, input, 0, edit ints, bundle.first))
    }
  } else {
    read_singly(stretch, input, edit ints)
  }

  for i, field in stretch.strings {
    strings[i] = load_string(field.fill, input, field.offset, field.size)
  }

  end
}

inline fn read_fields(
  fields: Fields,
  at: Extent,
  input: [u8],
  edit ints: [i128],
  edit strings: [[u8]],
) -> Extent? {
  require is_within(at, input, ints, strings)
  from input
  claim is_outcome(
    result,
    stretch_at(fields.stretch, input, at.bytes),
    at,
    input,
    old slices(ints, strings),
    slices(ints, strings),
  )

  if fields.only_bundle is some(bundle)
      and at.bytes + fields.reach <= input.size
      and at.ints + bundle.lanes <= ints.size {
    bundle.with_lanes(lanes => bundle.load(lanes, input, at.bytes, edit ints, at.ints))
    return Extent { ..at, bytes: at.bytes + fields.stretch.size, ints: at.ints + bundle.lanes }
  }

  proof same_stretch(fields.stretch, input, at.bytes, input[at.bytes..], 0)
  at.plus(
    try read_fixed(fields, input[at.bytes..], edit ints[at.ints..], edit strings[at.strings..])
  )
}

// This is for the last few bytes of the input, where a bundle would read past its end.
inline fn read_singly(stretch: Stretch, input: [u8], edit ints: [i128]) {
  proved require stretch.size <= input.size, stretch.ints.size <= ints.size
  claim every i in 0..stretch.ints.size { ints[i] == stretch_at(stretch, input, 0).ints[i] }

  for i, field in stretch.ints { ints[i] = field.encoding.load(input, field.offset) }
}

inline fn load_string(fill: Fill, input: [u8], at: Size, size: Size) -> [u8] {
  from input
  claim result == string_at(fill, input, at, size)

  if fill is :zero_padded and size <= 32 and at + 32 <= input.size {
    return input[at..at + min(zeros_at(input, at).trailing_zeros(), size)]
  }

  fill.load(input[at..at + size])
}

simd fn read_segments(
  segments: [Segment],
  input: [u8],
  edit ints: [i128],
  edit strings: [[u8]],
) -> Extent? {
  from input
  claim is_outcome(
    result,
    segments_at(segments, segments.size, input, 0),
    Extent {},
    input,
    old slices(ints, strings),
    slices(ints, strings),
  )
  claim if result is some(end) { is_within(end, input, ints, strings) }

  read_segments_at(segments, Extent {}, input, edit ints, edit strings)
}

inline fn read_segments_at(
  segments: [Segment],
  start: Extent,
  input: [u8],
  edit ints: [i128],
  edit strings: [[u8]],
) -> Extent? {
  require is_within(start, input, ints, strings)
  from input
  claim is_outcome(
    result,
    segments_at(segments, segments.size, input, start.bytes),
    start,
    input,
    old slices(ints, strings),
    slices(ints, strings),
  )

  var at = start
  for done, segment in segments {
    spec before = segments_at(segments, done, input, start.bytes)

    invariant is_outcome(at, before, start, input, old slices(ints, strings), slices(ints, strings))

    end = read_segment(segment, at, input, edit ints, edit strings)
    proof {
      next_segment(segments, done, input, start.bytes)
      steps_grow(steps_of(segments), done + 1, segments.size, input, start.bytes, [])
    }

    at = try end
  }

  at
}

inline fn read_segment(
  segment: Segment,
  at: Extent,
  input: [u8],
  edit ints: [i128],
  edit strings: [[u8]],
) -> Extent? {
  require is_within(at, input, ints, strings)
  from input
  claim is_outcome(
    result,
    segment_at(segment, input, at.bytes),
    at,
    input,
    old slices(ints, strings),
    slices(ints, strings),
  )

  match segment {
    :fields(fields) => read_fields(fields, at, input, edit ints, edit strings)
    :counted_string(length) => {
      if at.strings >= strings.size { return none }
      (first, end) = span_at(length.encoding, 0, input, at.bytes) catch _ { return none }
      strings[at.strings] = input[first..end]
      Extent { ..at, bytes: end, strings: at.strings + 1 }
    }
    :terminated_string => {
      end = find_zero(input, at.bytes)
      if end >= input.size or at.strings >= strings.size { return none }
      strings[at.strings] = input[at.bytes..end]
      Extent { ..at, bytes: end + 1, strings: at.strings + 1 }
    }
  }
}

// Returns where the head ends, and its count.
inline fn read_head(
  head: Head,
  input: [u8],
  edit ints: [i128],
  edit strings: [[u8]],
) -> (Extent, u64)? {
  from input
  claim if result is some(found) {
    found.1 == times_at(head, input, 0)
      and is_outcome(
        found.0,
        head_at(head, input, 0),
        Extent {},
        input,
        old slices(ints, strings),
        slices(ints, strings),
      )
  }

  claim if result is none {
    not head_at(head, input, 0).fits(Extent {}, input, ints, strings)
  }

  end = try read_fields(head.fields, Extent {}, input, edit ints, edit strings)
  (
    end,
    match head.count {
      :fixed(count) => count
      :field(field) =>
        with_length(field.encoding, constant => load_length(constant, input, field.offset))
    },
  )
}

// Each shape that has a head reads that, and then leaves its repeat to the function after it.
simd fn read_rows(
  head: Head,
  row: Fields,
  input: [u8],
  edit ints: [i128],
  edit strings: [[u8]],
) -> Extent? {
  from input
  proved require row.stretch.value_count() > 0
  spec plan = Plan.rows(head, row)
  claim is_read(result, plan, input, old slices(ints, strings), slices(ints, strings))
  claim if result is some(end) { is_within(end, input, ints, strings) }

  (start, count) = try read_head(head, input, edit ints, edit strings)
  read_rows_at(row, count, start, input, edit ints, edit strings)
}

inline fn read_rows_at(
  row: Fields,
  count: u64,
  start: Extent,
  input: [u8],
  edit ints: [i128],
  edit strings: [[u8]],
) -> Extent? {
  require is_within(start, input, ints, strings)
  from input
  proved require row.stretch.value_count() > 0
  claim is_outcome(
    result,
    rows_at(row.stretch, count, input, start.bytes),
    start,
    input,
    old slices(ints, strings),
    slices(ints, strings),
  )

  if row.only_bundle is some(bundle) and count <= u64(ints.size) {
    (rows, size) = (Int(count), row.stretch.size)
    if start.ints + rows * bundle.lanes <= ints.size
        and rows.checked_mul(size) is some(bytes)
        and bytes <= input.size - start.bytes - row.reach {
      bundle.with_lanes(lanes => load_rows(row, bundle, lanes, rows, start, input, edit ints))
      return Extent { ..start, bytes: start.bytes + bytes, ints: start.ints + rows * bundle.lanes }
    }
  }

  read_each_row(row, count, start, input, edit ints, edit strings)
}

inline fn load_rows(
  row: Fields,
  bundle: Bundle,
  lanes: Lanes,
  rows: Size,
  start: Extent,
  input: [u8],
  edit ints: [i128],
) {
  proved require row.only_bundle is some(only) and only == bundle, lanes == bundle.lanes
  proved require start.ints + rows * lanes <= ints.size,
    start.bytes + rows * row.stretch.size + row.reach <= input.size
  claim ints[..start.ints] == (old ints)[..start.ints]
  claim ints[start.ints + rows * lanes..] == (old ints)[start.ints + rows * lanes..]
  claim ints[start.ints..start.ints + rows * lanes]
    == rows_at(row.stretch, rows, input, start.bytes).ints

  size = row.stretch.size
  for i in 0..rows {
    bundle.load(lanes, input, start.bytes + i * size, edit ints, start.ints + i * lanes)
  }
}

simd fn read_each_row(
  row: Fields,
  count: u64,
  start: Extent,
  input: [u8],
  edit ints: [i128],
  edit strings: [[u8]],
) -> Extent? {
  from input
  proved require row.stretch.value_count() > 0
  proved require is_within(start, input, ints, strings)
  claim is_outcome(
    result,
    rows_at(row.stretch, count, input, start.bytes),
    start,
    input,
    old slices(ints, strings),
    slices(ints, strings),
  )
  claim if result is some(end) { is_within(end, input, ints, strings) }

  limit = Extent { bytes: input.size, ints: ints.size, strings: strings.size }
  _ = try row.stretch.end_of_repeat(start, count, limit)
  var at = start
  for done in 0..count {
    spec before = rows_at(row.stretch, done, input, start.bytes)

    // Each repetition has taken a byte or a value, so a huge count soon runs out.
    invariant done <= at.total() - start.total()
    invariant is_outcome(at, before, start, input, old slices(ints, strings), slices(ints, strings))

    end = read_fields(row, at, input, edit ints, edit strings)

    at = try end
  }

  at
}

simd fn read_array(
  head: Head,
  encoding: Encoding,
  input: [u8],
  edit ints: [i128],
  edit strings: [[u8]],
) -> Extent? {
  from input
  spec plan = Plan.array(head, encoding)
  claim is_read(result, plan, input, old slices(ints, strings), slices(ints, strings))
  claim if result is some(end) { is_within(end, input, ints, strings) }

  (start, count) = try read_head(head, input, edit ints, edit strings)
  read_array_at(encoding, count, start, input, edit ints, edit strings)
}

inline fn read_array_at(
  encoding: Encoding,
  count: u64,
  start: Extent,
  input: [u8],
  edit ints: [i128],
  edit strings: [[u8]],
) -> Extent? {
  require is_within(start, input, ints, strings)
  from input
  claim is_outcome(
    result,
    rows_at(stretch_of(encoding), count, input, start.bytes),
    start,
    input,
    old slices(ints, strings),
    slices(ints, strings),
  )

  if count > u64(ints.size - start.ints) or Int(count) * encoding.size > input.size - start.bytes {
    return none
  }

  end = Extent {
    ..start,
    bytes: start.bytes + Int(count) * encoding.size,
    ints: start.ints + Int(count),
  }

  load_column(
    encoding,
    input[start.bytes..end.bytes],
    encoding.size,
    edit ints[start.ints..end.ints],
    1,
    proof_only(Size(count)),
  )
  proof {
    column_is_array(encoding, count, input[start.bytes..end.bytes], ints[start.ints..end.ints])
    same_rows(stretch_of(encoding), count, input, start.bytes, input[start.bytes..end.bytes], 0)
  }

  end
}

simd fn read_entries(
  head: Head,
  key: Encoding,
  length: Encoding,
  input: [u8],
  edit ints: [i128],
  edit strings: [[u8]],
) -> Extent? {
  from input
  proved require length.min == 0
  spec plan = Plan.entries(head, key, prefix_of(length))
  claim is_read(result, plan, input, old slices(ints, strings), slices(ints, strings))
  claim if result is some(end) { is_within(end, input, ints, strings) }

  (start, count) = try read_head(head, input, edit ints, edit strings)
  read_entries_at(key, length, count, start, input, edit ints, edit strings)
}

inline fn read_entries_at(
  key: Encoding,
  length: Encoding,
  count: u64,
  start: Extent,
  input: [u8],
  edit ints: [i128],
  edit strings: [[u8]],
) -> Extent? {
  require is_within(start, input, ints, strings)
  from input
  proved require length.min == 0
  claim is_outcome(
    result,
    group_at(entry_of(key, length), count, input, start.bytes, []),
    start,
    input,
    old slices(ints, strings),
    slices(ints, strings),
  )

  proof entries_have_one_of_each(key, length, count, input, start.bytes)
  if count > u64(ints.size - start.ints) or count > u64(strings.size - start.strings) {
    return none
  }

  rows = Int(count)
  edit keys = ints[start.ints..start.ints + rows]
  edit values = strings[start.strings..start.strings + rows]
  end = try with_constant(
    key,
    constant => load_entries(constant, length, start.bytes, input, edit keys, edit values),
  )
  Extent { bytes: end, ints: start.ints + rows, strings: start.strings + rows }
}

// Fills both slices, and returns where the entries end.
inline fn load_entries(
  key: Encoding,
  length: Encoding,
  start: Size,
  input: [u8],
  edit keys: [i128],
  edit values: [[u8]],
) -> Size? {
  require keys.size == values.size, start <= input.size
  from input
  proved require length.min == 0
  spec all = group_at(entry_of(key, length), old keys.size, input, start, [])
  claim (result is not none) == (start + all.size <= input.size)
  claim if result is some(end) {
    end == start + all.size and keys == all.ints and values == all.strings
  }

  var at = start
  for i in 0..keys.size {
    spec before = group_at(entry_of(key, length), i, input, start, [])

    invariant at <= input.size and at == start + before.size
    invariant keys[..i] == before.ints and values[..i] == before.strings

    proof {
      next_entry(key, length, i, input, start)
      group_grows(entry_of(key, length), i + 1, keys.size, input, start, [])
    }

    (first, end) = span_at(length, 0, input, at + key.size) catch _ { return none }
    keys[i] = key.load(input, at)
    values[i] = input[first..end]
    prove input[first..end] == bytes_at(input, first, end - first)
    at = end
  }

  at
}

simd fn read_group(
  head: Head,
  segments: [Segment],
  input: [u8],
  edit ints: [i128],
  edit strings: [[u8]],
) -> Extent? {
  from input
  proved require segments.size > 0, takes_something(segments[0])
  spec plan = Plan.group(head, segments)
  claim is_read(result, plan, input, old slices(ints, strings), slices(ints, strings))
  claim if result is some(end) { is_within(end, input, ints, strings) }

  (start, count) = try read_head(head, input, edit ints, edit strings)
  read_group_at(segments, count, start, input, edit ints, edit strings)
}

inline fn read_group_at(
  segments: [Segment],
  count: u64,
  start: Extent,
  input: [u8],
  edit ints: [i128],
  edit strings: [[u8]],
) -> Extent? {
  require is_within(start, input, ints, strings)
  from input
  proved require segments.size > 0, takes_something(segments[0])
  claim is_outcome(
    result,
    group_at(steps_of(segments), count, input, start.bytes, []),
    start,
    input,
    old slices(ints, strings),
    slices(ints, strings),
  )

  var at = start
  for done in 0..count {
    spec before = group_at(steps_of(segments), done, input, start.bytes, [])

    // Each repetition has taken a byte or a value, so a huge count soon runs out.
    invariant done <= at.total() - start.total()
    invariant is_outcome(at, before, start, input, old slices(ints, strings), slices(ints, strings))

    end = read_segments_at(segments, at, input, edit ints, edit strings)
    proof {
      next_segment(segments, 0, input, at.bytes)
      steps_grow(steps_of(segments), 1, segments.size, input, at.bytes, [])
      group_grows(steps_of(segments), done + 1, count, input, start.bytes, [])
    }

    at = try end
  }

  at
}

simd fn read_sized_string(
  head: Head,
  fill: Fill,
  input: [u8],
  edit ints: [i128],
  edit strings: [[u8]],
) -> Extent? {
  from input
  spec plan = Plan.sized_string(head, fill)
  claim is_read(result, plan, input, old slices(ints, strings), slices(ints, strings))
  claim if result is some(end) { is_within(end, input, ints, strings) }

  (start, size) = try read_head(head, input, edit ints, edit strings)
  read_sized_string_at(fill, size, start, input, edit ints, edit strings)
}

inline fn read_sized_string_at(
  fill: Fill,
  size: u64,
  start: Extent,
  input: [u8],
  edit ints: [i128],
  edit strings: [[u8]],
) -> Extent? {
  require is_within(start, input, ints, strings)
  from input
  claim is_outcome(
    result,
    sized_at(fill, size, input, start.bytes),
    start,
    input,
    old slices(ints, strings),
    slices(ints, strings),
  )

  if size > u64(input.size - start.bytes) or start.strings >= strings.size { return none }
  strings[start.strings] = load_string(fill, input, start.bytes, Size(size))
  Extent { ..start, bytes: start.bytes + Size(size), strings: start.strings + 1 }
}
