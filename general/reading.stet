// Unpacks a record by its steps. It only notices that something is wrong, and leaves it to
// measuring.stet and diagnosis.stet to say what.

import ../common/columns { load_column, rows_per_batch }
import ../common/counts { Scope, empty_scope, holds_scope, with_counts }
import ../common/extents { Extent }
import ../common/lengths { BlockLength, span_at }
import ../common/steps { Contents, Program, Rest, Step, Stretch }
import ../compiler/soundness {
  are_sound, are_sound_contents, body_takes_a_byte, is_sound, is_sound_rest,
}
import ../proofs/filling { body_advances, last_repetition, next_repetition }
import ../proofs/locality { same_int, same_rows, same_stretch, same_string }
import ../proofs/repeats { group_grows, rest_are_empty, steps_grow }
import ../proofs/rows { cells_make_rows, has_int, has_ints, has_string, has_strings }
import ../spec/field_format { bits_at, bytes_at }
import ../spec/format {
  Reading, block_at, contents_in, count_to_fill, group_at, record_at, rest_at, rows_at, scope_after,
  scope_with, step_at, steps_at, stretch_at,
}

// The slices that a record is read into.
pub spec data Slices { ints: List<i128>, strings: List<List<u8>> }

pub spec fn slices(ints: [i128], strings: [[u8]]) -> Slices { Slices { ints, strings } }

// Either the reading is now in the slices at `start`, and their other values are as they were, or
// else it doesn't fit.
pub spec fn is_outcome(
  outcome: Extent?,
  reading: Reading,
  start: Extent,
  input: [u8],
  before: Slices,
  after: Slices,
) -> Bool {
  end = outcome else return not reading.fits(start, input, after.ints, after.strings)
  end.bytes <= input.size
    and reading.is_between(start, end, after.ints, after.strings)
    and after.ints.size == before.ints.size
    and after.strings.size == before.strings.size
    and after.ints[..start.ints] == before.ints[..start.ints]
    and after.strings[..start.strings] == before.strings[..start.strings]
    and after.ints[end.ints..] == before.ints[end.ints..]
    and after.strings[end.strings..] == before.strings[end.strings..]
}

pub proof fn then_read(
  first: Reading,
  next: Reading,
  start: Extent,
  at: Extent,
  end: Extent?,
  input: [u8],
  a: Slices,
  b: Slices,
  c: Slices,
) {
  require is_outcome(at, first, start, input, a, b), is_outcome(end, next, at, input, b, c)
  claim is_outcome(end, first.then(next), start, input, a, c)
}

// Returns none if the input is too short or malformed, or there's too little room for the values.
pub fn read_record(
  program: Program,
  input: [u8],
  edit ints: [i128],
  edit strings: [[u8]],
) -> Extent? {
  from input
  claim is_outcome(
    result,
    record_at(program, input),
    Extent {},
    input,
    old slices(ints, strings),
    slices(ints, strings),
  )

  // A fixed record needs no loop over steps, and no counts.
  if program.steps is [:stretch(stretch)] {
    return read_stretch_at(stretch, Extent {}, input, edit ints, edit strings)
  }

  with_counts(
    program.slot_count,
    (edit counts) => read_steps(
      program.steps,
      Extent {},
      input,
      edit ints,
      edit strings,
      edit counts,
      empty_scope(),
    ),
  )
}

pub fn is_within(at: Extent, input: [u8], ints: [i128], strings: [[u8]]) -> Bool {
  at.bytes <= input.size and at.ints <= ints.size and at.strings <= strings.size
}

inline fn read_steps(
  steps: [Step],
  start: Extent,
  input: [u8],
  edit ints: [i128],
  edit strings: [[u8]],
  edit counts: [u64],
  scope: Scope,
) -> Extent? {
  from input

  proved require is_within(start, input, ints, strings)
  proved require are_sound(steps, scope.size, counts.size), holds_scope(counts, scope)
  claim never allocates
  claim is_outcome(
    result,
    steps_at(steps, steps.size, input, start.bytes, scope),
    start,
    input,
    old slices(ints, strings),
    slices(ints, strings),
  )
  claim if result is some(end) {
    is_within(end, input, ints, strings)
      and holds_scope(counts, scope_after(steps, steps.size, input, start.bytes, scope))
  }

  var at = start
  for done, step in steps {
    spec before = steps_at(steps, done, input, start.bytes, scope)
    spec inner = scope_after(steps, done, input, start.bytes, scope)

    invariant is_outcome(at, before, start, input, old slices(ints, strings), slices(ints, strings))
    invariant holds_scope(counts, inner)

    spec earlier = slices(ints, strings)
    end = read_step(step, at, input, edit ints, edit strings, edit counts, proof_only(inner))
    proof {
      steps_grow(steps, done + 1, steps.size, input, start.bytes, scope)
      then_read(
        before,
        step_at(step, input, at.bytes, inner),
        start,
        at,
        end,
        input,
        old slices(ints, strings),
        earlier,
        slices(ints, strings),
      )
    }

    at = try end
  }

  at
}

inline fn read_step(
  step: Step,
  at: Extent,
  input: [u8],
  edit ints: [i128],
  edit strings: [[u8]],
  edit counts: [u64],
  scope: Scope,
) -> Extent? {
  from input

  proved require is_within(at, input, ints, strings)
  proved require is_sound(step, scope.size, counts.size), holds_scope(counts, scope)
  claim is_outcome(
    result,
    step_at(step, input, at.bytes, scope),
    at,
    input,
    old slices(ints, strings),
    slices(ints, strings),
  )
  claim if result is not none {
    holds_scope(counts, scope_with(step, input, at.bytes, scope))
  }

  match step {
    :stretch(stretch) => {
      end = try read_stretch_at(stretch, at, input, edit ints, edit strings)
      stretch.keep_counts(ints, at.ints, edit counts, scope)
      end
    }
    :repeat(row, count) => read_rows(row, count.value(counts), at, input, edit ints, edit strings)
    :group(body, count) =>
      read_group(body, count.value(counts), at, input, edit ints, edit strings, edit counts, scope)
    :sized_string(fill, count) => {
      size = count.value(counts)
      if size > input.size - at.bytes or at.strings >= strings.size { return none }
      end = at.bytes + Size(size)
      strings[at.strings] = fill.load(input[at.bytes..end])
      Extent { ..at, bytes: end, strings: at.strings + 1 }
    }
    :counted_string(length) => {
      if at.strings >= strings.size { return none }
      (first, end) = span_at(length, 0, input, at.bytes) catch _ { return none }
      strings[at.strings] = input[first..end]
      Extent { ..at, bytes: end, strings: at.strings + 1 }
    }
    :terminated_string => {
      size = try input[at.bytes..].find(0)
      if at.strings >= strings.size { return none }
      strings[at.strings] = input[at.bytes..at.bytes + size]
      Extent { ..at, bytes: at.bytes + size + 1, strings: at.strings + 1 }
    }
    :block(length, contents) =>
      read_block(length, contents, at, input, edit ints, edit strings, edit counts, scope)
  }
}

fn read_block(
  length: BlockLength,
  contents: Contents,
  start: Extent,
  input: [u8],
  edit ints: [i128],
  edit strings: [[u8]],
  edit counts: [u64],
  scope: Scope,
) -> Extent? {
  from input

  proved require is_within(start, input, ints, strings)
  proved require is_sound(:block(length, contents), scope.size, counts.size),
    holds_scope(counts, scope)
  claim is_outcome(
    result,
    block_at(length, contents, input, start.bytes, scope),
    start,
    input,
    old slices(ints, strings),
    slices(ints, strings),
  )
  claim if result is some(end) {
    is_within(end, input, ints, strings) and holds_scope(counts, scope)
  }

  // No other length is accepted, so one that's less than the extra never passes for an empty block.
  claim if result is some(end) {
    bits_at(length.encoding, input, start.bytes)
        == end.bytes - (start.bytes + length.encoding.size) + length.extra
      and end.bytes >= start.bytes + length.encoding.size
  }

  // The items are given only the block's own bytes.
  (first, last) = span_at(length.encoding, length.extra, input, start.bytes) catch _ { return none }
  bytes = input[first..last]
  prove bytes == bytes_at(input, first, last - first)
  end = try read_contents(
    contents,
    Extent { ..start, bytes: 0 },
    bytes,
    edit ints,
    edit strings,
    edit counts,
    scope,
  )
  if end.bytes < bytes.size { return none }
  Extent { ..end, bytes: last }
}

inline fn read_contents(
  contents: Contents,
  start: Extent,
  bytes: [u8],
  edit ints: [i128],
  edit strings: [[u8]],
  edit counts: [u64],
  scope: Scope,
) -> Extent? {
  from bytes

  proved require start.bytes == 0, is_within(start, bytes, ints, strings)
  proved require are_sound_contents(contents, scope.size, counts.size), holds_scope(counts, scope)
  claim is_outcome(
    result,
    contents_in(contents, u64(bytes.size), bytes, scope),
    start,
    bytes,
    old slices(ints, strings),
    slices(ints, strings),
  )
  claim if result is some(end) {
    is_within(end, bytes, ints, strings) and holds_scope(counts, scope)
  }

  steps = contents.steps
  at = try read_steps(steps, start, bytes, edit ints, edit strings, edit counts, scope)
  spec inner = scope_after(steps, steps.size, bytes, 0, scope)
  read_rest(contents.rest, at, bytes, edit ints, edit strings, edit counts, proof_only(inner))
}

inline fn read_rest(
  rest: Rest,
  at: Extent,
  bytes: [u8],
  edit ints: [i128],
  edit strings: [[u8]],
  edit counts: [u64],
  scope: Scope,
) -> Extent? {
  from bytes

  proved require is_within(at, bytes, ints, strings)
  proved require is_sound_rest(rest, scope.size, counts.size), holds_scope(counts, scope)
  spec times = count_to_fill(rest, u64(bytes.size - at.bytes), bytes, at.bytes, scope)
  claim is_outcome(
    result,
    rest_at(rest, times, bytes, at.bytes, scope),
    at,
    bytes,
    old slices(ints, strings),
    slices(ints, strings),
  )
  claim if result is some(end) {
    is_within(end, bytes, ints, strings) and holds_scope(counts, scope)
  }

  match rest {
    :nothing => at
    :string => {
      if at.strings >= strings.size { return none }
      strings[at.strings] = bytes[at.bytes..]
      Extent { ..at, bytes: bytes.size, strings: at.strings + 1 }
    }
    :repeat(row) => {
      if at.ints >= ints.size { return none }
      count = u64((bytes.size - at.bytes) / row.size)
      ints[at.ints] = count
      read_rows(row, count, at.after_count(), bytes, edit ints, edit strings)
    }
    :group(body) => {
      if at.ints >= ints.size { return none }
      (count, end) =
        try read_to_end(body, at.after_count(), bytes, edit ints, edit strings, edit counts, scope)
      ints[at.ints] = count
      end
    }
  }
}

// Repeats the steps until the bytes are used up, and returns how often, and where that ends.
fn read_to_end(
  body: [Step],
  start: Extent,
  bytes: [u8],
  edit ints: [i128],
  edit strings: [[u8]],
  edit counts: [u64],
  scope: Scope,
) -> (u64, Extent)? {
  from bytes

  proved require is_within(start, bytes, ints, strings)
  proved require body_takes_a_byte(body),
    are_sound(body, scope.size, counts.size),
    holds_scope(counts, scope)
  spec room = u64(bytes.size - start.bytes)
  spec times = count_to_fill(:group(body), room, bytes, start.bytes, scope)
  spec reading = group_at(body, times, bytes, start.bytes, scope)
  claim if result is none { not reading.fits(start, bytes, ints, strings) }
  claim if result is some((count, end)) {
    count == times
      and is_outcome(end, reading, start, bytes, old slices(ints, strings), slices(ints, strings))
      and is_within(end, bytes, ints, strings)
      and holds_scope(counts, scope)
  }

  var at = start, done = u64(0)
  while at.bytes < bytes.size {
    spec before = group_at(body, done, bytes, start.bytes, scope)

    // Each repetition has taken a byte.
    invariant done <= at.bytes and holds_scope(counts, scope)
    invariant is_outcome(at, before, start, bytes, old slices(ints, strings), slices(ints, strings))
    decreases bytes.size - at.bytes

    proof {
      body_advances(body, body.size, bytes, at.bytes, scope)
      next_repetition(body, done, room, bytes, start.bytes, scope)
      group_grows(body, done + 1, times, bytes, start.bytes, scope)
    }

    at = try read_steps(body, at, bytes, edit ints, edit strings, edit counts, scope)
    done += 1
  }

  proof last_repetition(body, done, room, bytes, start.bytes, scope)
  (done, at)
}

inline fn read_rows(
  row: Stretch,
  count: u64,
  at: Extent,
  input: [u8],
  edit ints: [i128],
  edit strings: [[u8]],
) -> Extent? {
  from input

  proved require row.size + row.strings.size > 0, is_within(at, input, ints, strings)
  claim is_outcome(
    result,
    rows_at(row, count, input, at.bytes),
    at,
    input,
    old slices(ints, strings),
    slices(ints, strings),
  )

  limit = Extent { bytes: input.size, ints: ints.size, strings: strings.size }
  end = try row.end_of_repeat(at, count, limit)
  read_repeat(
    row,
    count,
    input[at.bytes..end.bytes],
    edit ints[at.ints..end.ints],
    edit strings[at.strings..end.strings],
  )
  proof same_rows(row, count, input, at.bytes, input[at.bytes..end.bytes], 0)
  end
}

fn read_group(
  body: [Step],
  count: u64,
  start: Extent,
  input: [u8],
  edit ints: [i128],
  edit strings: [[u8]],
  edit counts: [u64],
  scope: Scope,
) -> Extent? {
  from input

  proved require is_within(start, input, ints, strings)
  proved require are_sound(body, scope.size, counts.size), holds_scope(counts, scope)
  claim is_outcome(
    result,
    group_at(body, count, input, start.bytes, scope),
    start,
    input,
    old slices(ints, strings),
    slices(ints, strings),
  )
  claim if result is some(end) {
    is_within(end, input, ints, strings) and holds_scope(counts, scope)
  }

  var at = start
  for done in 0..count {
    spec before = group_at(body, done, input, start.bytes, scope)

    // Each repetition has taken a byte or a value, so a huge count soon runs out.
    invariant done <= at.total() - start.total()
    invariant is_outcome(at, before, start, input, old slices(ints, strings), slices(ints, strings))

    found = read_steps(body, at, input, edit ints, edit strings, edit counts, scope)
    proof {
      group_grows(body, done + 1, count, input, start.bytes, scope)
    }

    end = try found
    proof if end == at { rest_are_empty(body, done, count, input, start.bytes, scope) }
    if end == at { break }  // The rest would be empty too, and there may be 2^64 of them.
    at = end
  }

  at
}

fn read_repeat(stretch: Stretch, count: u64, bytes: [u8], edit ints: [i128], edit strings: [[u8]]) {
  from bytes

  proved require bytes.size == count * stretch.size,
    ints.size == count * stretch.ints.size,
    strings.size == count * stretch.strings.size
  claim ints == rows_at(stretch, count, bytes, 0).ints
    and strings == rows_at(stretch, count, bytes, 0).strings

  if stretch.value_count() == 0 { return }

  // A repetition has a value, and there's room for them all, so the count is small.
  rows = Size(count)
  var first: Size = 0
  while first < rows {
    last = min(first + rows_per_batch, rows)
    for column in 0..stretch.ints.size {
      read_int_column(stretch, first, last, column, bytes, edit ints)
    }

    for column in 0..stretch.strings.size {
      read_string_column(stretch, first, last, column, bytes, edit strings)
    }

    first = last
  }

  proof cells_make_rows(stretch, count, bytes, ints, strings)
}

inline fn read_int_column(
  stretch: Stretch,
  first: Size,
  last: Size,
  column: Size,
  bytes: [u8],
  edit ints: [i128],
) {
  proved require first < last,
    column < stretch.ints.size,
    last * stretch.size <= bytes.size,
    last * stretch.ints.size <= ints.size
  proved require has_ints(stretch, bytes, ints, first, last, column)
  claim has_ints(stretch, bytes, ints, first, last, column + 1)

  (field, width) = (stretch.ints[column], stretch.ints.size)

  part = bytes[first * stretch.size + field.offset..last * stretch.size]
  load_column(
    field.encoding,
    part,
    stretch.size,
    edit ints[first * width + column..last * width],
    width,
    proof_only(last - first),
  )
  prove every row in first..last { has_int(stretch, bytes, ints, row, column) } by {
    same_int(
      field.encoding,
      bytes,
      row * stretch.size + field.offset,
      part,
      (row - first) * stretch.size,
    )
  }
}

inline fn read_string_column(
  stretch: Stretch,
  first: Size,
  last: Size,
  column: Size,
  bytes: [u8],
  edit strings: [[u8]],
) {
  from bytes

  proved require first < last,
    column < stretch.strings.size,
    last * stretch.size <= bytes.size,
    last * stretch.strings.size <= strings.size
  proved require has_strings(stretch, bytes, strings, first, last, column)
  claim has_strings(stretch, bytes, strings, first, last, column + 1)

  (field, width) = (stretch.strings[column], stretch.strings.size)
  for row in first..last {
    invariant has_strings(stretch, bytes, strings, first, last, column)
    invariant every done in first..row { has_string(stretch, bytes, strings, done, column) }

    at = row * stretch.size + field.offset
    strings[row * width + column] = field.fill.load(bytes[at..at + field.size])
    proof same_string(field.fill, field.size, bytes, at, bytes[at..at + field.size], 0)
  }
}

inline fn read_stretch_at(
  stretch: Stretch,
  at: Extent,
  input: [u8],
  edit ints: [i128],
  edit strings: [[u8]],
) -> Extent? {
  from input
  claim is_outcome(
    result,
    stretch_at(stretch, input, at.bytes),
    at,
    input,
    old slices(ints, strings),
    slices(ints, strings),
  )

  end = try stretch.end(at, Extent { bytes: input.size, ints: ints.size, strings: strings.size })
  bytes = input[at.bytes..end.bytes]
  read_stretch(stretch, bytes, edit ints[at.ints..end.ints], edit strings[at.strings..end.strings])
  proof same_stretch(stretch, input, at.bytes, bytes, 0)
  end
}

inline fn read_stretch(stretch: Stretch, bytes: [u8], edit ints: [i128], edit strings: [[u8]]) {
  require bytes.size == stretch.size,
    ints.size == stretch.ints.size,
    strings.size == stretch.strings.size
  from bytes
  spec reading = stretch_at(stretch, bytes, 0)
  claim ints == reading.ints and strings == reading.strings

  for i, field in stretch.ints { ints[i] = field.encoding.load(bytes, field.offset) }
  for i, field in stretch.strings {
    part = bytes[field.offset..field.offset + field.size]
    strings[i] = field.fill.load(part)
  }
}
