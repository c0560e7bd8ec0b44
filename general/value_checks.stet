// The first of pack's two passes. It finds every reason to refuse a record, so that writing.stet
// has none.

import ../common/columns { array_fits, rows_per_batch }
import ../common/counts { Scope, empty_scope, holds_scope, with_counts }
import ../common/extents { Extent, Values, max_size, values_text }
import ../common/integers { Range }
import ../common/lengths { BlockLength }
import ../common/steps { Contents, Program, Rest, Step, Stretch }
import ../common/strings { Fill }
import ../compiler/soundness { are_sound, is_sound, is_sound_rest }
import ../proofs/tallies { columns_fit, part_of_group, part_of_steps, rest_are_padding }
import ../spec/valid_values {
  Tally, fills, is_record, tally_group, tally_record, tally_rest, tally_rows, tally_scope,
  tally_step, tally_steps, tally_stretch, with_counts_of,
}

pub type PackError =
  // The integer at this index doesn't fit its field.
  | out_of_range(Size)
  // The string at this index doesn't fit its field.
  | string_too_long(Size)
  | string_too_short(Size)
  // The string at this index has a zero byte, which would be read as its end.
  | zero_in_string(Size)
  // A block's items, plus any number after its `+`, come to more than its length can say. This much
  // comes before the block.
  | block_too_long(Extent)
  | too_few_ints
  | too_few_strings
  // The record ends after this many values, and there are more. They'd be lost.
  | too_many_values(Extent)
  // The record has more than 2^56 bytes, which no memory can hold.
  | too_large
  // The output has to have this many bytes.
  | output_too_small(Size)

pub PackError is Shown {
  fn text(self) -> Text {
    match self {
      :out_of_range(index) => "integer {index} doesn't fit its field"
      :string_too_long(index) => "string {index} is too long for its field"
      :string_too_short(index) => "string {index} is too short for its field"
      :zero_in_string(index) => "string {index} has a zero byte, which would end it"
      :block_too_long(before) =>
        "the block at byte {before.bytes}, after {values_text(before)}, is too long for its length"
      :too_few_ints => "the template calls for more integers"
      :too_few_strings => "the template calls for more strings"
      :too_many_values(record) => "the template only calls for {values_text(record)}"
      :too_large => "the record is too large for any memory"
      :output_too_small(size) => "the record needs an output of {size.with_noun("byte", "bytes")}"
    }
  }
}

// What the error says is so, of the part of a record that has this tally and begins at `start`. It
// doesn't say which value a field has, only that the index is of one in that part.
pub spec fn is_apt(error: PackError, tally: Tally, start: Extent, values: Values) -> Bool {
  ints_end = min(start.ints + tally.ints, values.ints.size)
  strings_end = min(start.strings + tally.strings, values.strings.size)
  match error {
    :out_of_range(index) => not tally.fits and start.ints <= index < ints_end
    :string_too_long(index) | :string_too_short(index) =>
      not tally.fits and start.strings <= index < strings_end
    :zero_in_string(index) =>
      not tally.fits and start.strings <= index < strings_end and values.strings[index].has(0)
    :block_too_long(before) => not tally.fits
      and start.bytes <= before.bytes < start.bytes + tally.size
      and start.ints <= before.ints <= ints_end
      and start.strings <= before.strings <= strings_end
    :too_few_ints => start.ints + tally.ints > values.ints.size
    :too_few_strings => start.strings + tally.strings > values.strings.size
    :too_large => start.bytes + tally.size > max_size
    :too_many_values(_) | :output_too_small(_) => false
  }
}

// The error is a true reason to refuse these values as a whole record.
pub spec fn is_reason(error: PackError, program: Program, values: Values) -> Bool {
  tally = tally_record(program, values)
  :too_many_values(record) = error else return is_apt(error, tally, Extent {}, values)
  tally.fits
    and tally.is_between(Extent {}, record)
    and (record.ints < values.ints.size or record.strings < values.strings.size)
}

// Returns the size in bytes of the record that has exactly these values.
pub inline fn check_record(program: Program, values: Values) -> Size fails PackError {
  claim succeeds == is_record(program, values)
  claim if succeeds { result == tally_record(program, values).size }
  claim if fails error { is_reason(error, program, values) }

  // A fixed record needs no loop over steps, and no counts.
  record = if program.steps is [:stretch(stretch)] {
    check_stretch(stretch, Extent {}, values)
  } else {
    with_counts(
      program.slot_count,
      (edit counts) => check_steps(program.steps, Extent {}, values, edit counts, empty_scope()),
    )
  }

  if record.ints < values.ints.size or record.strings < values.strings.size {
    fail :too_many_values(record)
  }

  record.bytes
}

inline fn check_steps(
  steps: [Step],
  start: Extent,
  values: Values,
  edit counts: [u64],
  scope: Scope,
) -> Extent fails PackError {
  proved require are_sound(steps, scope.size, counts.size), holds_scope(counts, scope)
  spec tally = tally_steps(steps, steps.size, values, start.ints, start.strings, scope)
  proved require values.are_enough_for(start)
  claim succeeds == tally.is_valid(start)
  claim if fails error { is_apt(error, tally, start, values) }
  claim if succeeds { tally.ends_within(start, result, values) }
  claim if succeeds {
    holds_scope(counts, tally_scope(steps, steps.size, values, start.ints, start.strings, scope))
  }

  claim never allocates

  var at = start
  for done, step in steps {
    spec before = tally_steps(steps, done, values, start.ints, start.strings, scope)
    spec inner = tally_scope(steps, done, values, start.ints, start.strings, scope)

    invariant before.fits and before.ends_within(start, at, values)
    invariant holds_scope(counts, inner)

    proof part_of_steps(steps, done + 1, steps.size, values, start.ints, start.strings, scope)
    at = check_step(step, at, values, edit counts, proof_only(inner))
  }

  at
}

inline fn check_step(
  step: Step,
  at: Extent,
  values: Values,
  edit counts: [u64],
  scope: Scope,
) -> Extent fails PackError {
  proved require is_sound(step, scope.size, counts.size), holds_scope(counts, scope)
  spec tally = tally_step(step, values, at.ints, at.strings, scope)
  proved require values.are_enough_for(at)
  claim succeeds == tally.is_valid(at)
  claim if fails error { is_apt(error, tally, at, values) }
  claim if succeeds { tally.ends_within(at, result, values) }
  claim if succeeds {
    holds_scope(counts, with_counts_of(step, values, at.ints, scope))
  }

  match step {
    :stretch(stretch) => {
      end = check_stretch(stretch, at, values)
      stretch.keep_counts(values.ints, at.ints, edit counts, scope)
      end
    }
    :repeat(stretch, count) => check_repeat(stretch, count.value(counts), at, values)
    :group(body, count) => check_group(body, count.value(counts), at, values, edit counts, scope)
    :sized_string(fill, count) => {
      size = count.value(counts)
      check_string(fill, size, values, at.strings)
      after_string(at, Size.of(size) else fail :too_large)
    }
    :counted_string(length) => {
      string = given_string(values, at.strings)
      if not length.holds(string.size) { fail :string_too_long(at.strings) }
      after_string(at, length.size + string.size)
    }
    :terminated_string => {
      string = given_string(values, at.strings)
      if string.has(0) { fail :zero_in_string(at.strings) }
      after_string(at, string.size + 1)
    }
    :block(length, contents) => check_block(length, contents, at, values, edit counts, scope)
  }
}

fn check_block(
  length: BlockLength,
  contents: Contents,
  start: Extent,
  values: Values,
  edit counts: [u64],
  scope: Scope,
) -> Extent fails PackError {
  proved require is_sound(:block(length, contents), scope.size, counts.size),
    holds_scope(counts, scope)
  spec tally = tally_step(:block(length, contents), values, start.ints, start.strings, scope)
  proved require values.are_enough_for(start)
  claim succeeds == tally.is_valid(start)
  claim if fails error { is_apt(error, tally, start, values) }
  claim if succeeds { tally.ends_within(start, result, values) }
  claim if succeeds { holds_scope(counts, scope) }

  first = after_bytes(start, length.encoding.size)
  steps = contents.steps
  at = check_steps(steps, first, values, edit counts, scope)
  spec inner = tally_scope(steps, steps.size, values, start.ints, start.strings, scope)
  end = check_rest(contents.rest, at, values, edit counts, proof_only(inner))
  if not length.encoding.holds(end.bytes - first.bytes + length.extra) {
    fail :block_too_long(start)
  }

  end
}

inline fn check_rest(
  rest: Rest,
  at: Extent,
  values: Values,
  edit counts: [u64],
  scope: Scope,
) -> Extent fails PackError {
  proved require is_sound_rest(rest, scope.size, counts.size), holds_scope(counts, scope)
  spec tally = tally_rest(rest, values, at.ints, at.strings, scope)
  proved require values.are_enough_for(at)
  claim succeeds == tally.is_valid(at)
  claim if fails error { is_apt(error, tally, at, values) }
  claim if succeeds { tally.ends_within(at, result, values) }
  claim if succeeds { holds_scope(counts, scope) }

  match rest {
    :nothing => at
    :string => after_string(at, given_string(values, at.strings).size)
    :repeat(row) => check_repeat(row, given_count(values, at.ints), at.after_count(), values)
    :group(body) =>
      check_group(body, given_count(values, at.ints), at.after_count(), values, edit counts, scope)
  }
}

fn check_group(
  body: [Step],
  count: u64,
  start: Extent,
  values: Values,
  edit counts: [u64],
  scope: Scope,
) -> Extent fails PackError {
  proved require are_sound(body, scope.size, counts.size), holds_scope(counts, scope)
  spec tally = tally_group(body, count, values, start.ints, start.strings, scope)
  proved require values.are_enough_for(start)
  claim succeeds == tally.is_valid(start)
  claim if fails error { is_apt(error, tally, start, values) }
  claim if succeeds { tally.ends_within(start, result, values) }
  claim if succeeds { holds_scope(counts, scope) }

  var at = start
  for done in 0..count {
    spec before = tally_group(body, done, values, start.ints, start.strings, scope)

    // Each repetition has taken a value, so a huge count soon runs out.
    invariant done <= at.ints + at.strings
    invariant before.fits and before.ends_within(start, at, values)

    proof part_of_group(body, done + 1, count, values, start.ints, start.strings, scope)
    end = check_steps(body, at, values, edit counts, scope)

    // If a repetition takes no values then the rest are just like it, and there may be 2^64 of
    // them.
    if end.ints == at.ints and end.strings == at.strings {
      proof rest_are_padding(body, done, count, values, start.ints, start.strings, scope)
      return after_padding(at, count - done, end.bytes - at.bytes)
    }

    at = end
  }

  at
}

fn check_repeat(stretch: Stretch, count: u64, start: Extent, values: Values) -> Extent
    fails PackError {
  spec tally = tally_rows(stretch, count, values, start.ints, start.strings)
  proved require values.are_enough_for(start)
  claim succeeds == tally.is_valid(start)
  claim if fails error { is_apt(error, tally, start, values) }
  claim if succeeds { tally.ends_within(start, result, values) }

  if stretch.value_count() == 0 { return after_padding(start, count, stretch.size) }

  limit = Extent { bytes: max_size, ints: values.ints.size, strings: values.strings.size }
  if stretch.strings.is_empty()
      and stretch.end_of_repeat(start, count, limit) is some(end)
      and all_fit(stretch, values.ints[start.ints..end.ints]) {
    return end
  }

  // This is slower, but it covers strings, and finds the first value that doesn't fit.
  var at = start
  for done in 0..count {
    spec before = tally_rows(stretch, done, values, start.ints, start.strings)

    // Each repetition has taken a value, so a huge count soon runs out.
    invariant done <= at.ints + at.strings
    invariant before.fits and before.ends_within(start, at, values)

    at = check_stretch(stretch, at, values)
  }

  at
}

// Tests the integers of all the repetitions of a stretch.
fn all_fit(stretch: Stretch, ints: [i128]) -> Bool {
  require stretch.ints.size > 0
  claim if result { columns_fit(stretch, ints, ints.size) }

  if stretch.ints is [only] { return array_fits(only.encoding, ints) }

  width = stretch.ints.size
  var first: Size = 0
  while first < ints.size {
    last = min(first + rows_per_batch * width, ints.size)
    for column, field in stretch.ints {
      invariant every i in first..last {
        i % width >= column or stretch.ints[i % width].encoding.holds(ints[i])
      }

      if not column_fits(field.range, ints[..last], first, column, width) { return false }
    }

    first = last
  }

  true
}

inline fn column_fits(range: Range, ints: [i128], first: Size, column: Size, width: Size) -> Bool {
  proved require column < width, first % width == 0
  claim if result {
    every i in first..ints.size { i % width != column or range.has(ints[i]) }
  }

  var at = first + column
  while at < ints.size {
    invariant at >= first and at % width == column
    invariant every i in first..min(at, ints.size) { i % width != column or range.has(ints[i]) }

    if not range.has(ints[at]) { return false }

    at += width
  }

  true
}

inline fn check_stretch(stretch: Stretch, at: Extent, values: Values) -> Extent fails PackError {
  spec tally = tally_stretch(stretch, values, at.ints, at.strings)
  proved require values.are_enough_for(at)
  claim succeeds == tally.is_valid(at)
  claim if fails error { is_apt(error, tally, at, values) }
  claim if succeeds { tally.ends_within(at, result, values) }

  if at.ints + stretch.ints.size > values.ints.size { fail :too_few_ints }
  for i, field in stretch.ints {
    if not field.range.has(values.ints[at.ints + i]) { fail :out_of_range(at.ints + i) }
  }

  for i, field in stretch.strings {
    check_string(field.fill, u64(field.size), values, at.strings + i)
  }

  Extent {
    bytes: after_bytes(at, stretch.size).bytes,
    ints: at.ints + stretch.ints.size,
    strings: at.strings + stretch.strings.size,
  }
}

inline fn check_string(fill: Fill, field_size: u64, values: Values, index: Size) fails PackError {
  claim succeeds == (values.strings.get(index) is some(string) and fills(string, fill, field_size))

  misfit = fill.misfit(given_string(values, index), field_size) else return
  match misfit {
    :too_long => fail :string_too_long(index)
    :too_short => fail :string_too_short(index)
    :has_zero => fail :zero_in_string(index)
  }
}

inline fn given_count(values: Values, index: Size) -> u64 fails PackError {
  u64.of(values.ints.get(index) else fail :too_few_ints) else fail :out_of_range(index)
}

inline fn given_string(values: Values, index: Size) -> [u8] fails PackError {
  values.strings.get(index) else fail :too_few_strings
}

inline fn after_string(at: Extent, size: Size) -> Extent fails PackError {
  after_bytes(Extent { ..at, strings: at.strings + 1 }, size)
}

inline fn after_bytes(at: Extent, size: Size) -> Extent fails PackError {
  Extent { ..at, bytes: Size.of(at.bytes + size) else fail :too_large }
}

fn after_padding(at: Extent, count: u64, size: Size) -> Extent fails PackError {
  after_bytes(at, Size.of(i128(count) * size) else fail :too_large)
}
