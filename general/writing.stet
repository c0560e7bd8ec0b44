// The second of pack's two passes. It takes for granted that value_checks.stet has accepted the
// values, and that the output has the size that it worked out.

import ../common/columns { rows_per_batch, store_column }
import ../common/counts { Scope, empty_scope, holds_scope, with_counts }
import ../common/extents { Extent, Values }
import ../common/integers { Encoding }
import ../common/lengths { BlockLength }
import ../common/steps { Contents, Program, Rest, Step, Stretch }
import ../compiler/soundness { are_sound, is_sound, is_sound_rest }
import ../proofs/cleaning {
  are_clean, clean_rows, is_clean_up_to, is_wiped, rows_stay_clean, wiped_rows,
}
import ../proofs/filling { items_make_a_block }
import ../proofs/locality { same_group, same_int, same_rows, same_steps, same_stretch, same_string }
import ../proofs/repeats { rest_are_empty }
import ../proofs/rows { cells_make_rows, cells_stay, has_int, has_ints, has_string, has_strings }
import ../proofs/tallies {
  cells_fit, next_tally, part_of_group, part_of_steps, rest_are_padding, rows_alone,
}
import ../spec/field_format { bits_at, int_at, is_filled_out, string_at }
import ../spec/format {
  Reading, counted_at, group_at, record_at, rest_at, rows_at, scope_after, scope_with, step_at,
  steps_at, stretch_at, terminated_at,
}
import ../spec/valid_values {
  is_record, stretch_fits, tally_group, tally_record, tally_rest, tally_rows, tally_scope,
  tally_step, tally_steps, with_counts_of,
}

// The new bytes are clean, and read as the values from `start` to `end`. Earlier bytes are as they
// were.
pub spec fn is_written(
  reading: Reading,
  start: Extent,
  end: Extent,
  values: Values,
  before: [u8],
  after: [u8],
) -> Bool {
  reading.is_between(start, end, values.ints, values.strings)
    and reading.is_clean
    and end.bytes <= after.size
    and before.size == after.size
    and after[..start.bytes] == before[..start.bytes]
}

pub inline fn write_record(program: Program, values: Values, edit output: [u8]) {
  proved require is_record(program, values), output.size == tally_record(program, values).size
  claim record_at(program, output).is_all(output.size, values.ints, values.strings)
  claim record_at(program, output).is_clean

  // A fixed record needs no loop over steps, and no counts.
  if program.steps is [:stretch(stretch)] {
    write_stretch(stretch, values, edit output)
    return
  }

  _ = with_counts(
    program.slot_count,
    (edit counts) => write_steps(
      program.steps,
      Extent {},
      values,
      edit output,
      edit counts,
      empty_scope(),
    ),
  )
}

inline fn write_steps(
  steps: [Step],
  start: Extent,
  values: Values,
  edit output: [u8],
  edit counts: [u64],
  scope: Scope,
) -> Extent {
  proved require are_sound(steps, scope.size, counts.size), holds_scope(counts, scope)
  spec tally = tally_steps(steps, steps.size, values, start.ints, start.strings, scope)
  proved require tally.fits, start.bytes + tally.size <= output.size
  proved require values.are_enough_for(start)
  claim tally.is_between(start, result)
  claim is_written(
    steps_at(steps, steps.size, output, start.bytes, scope),
    start,
    result,
    values,
    old output,
    output,
  )
  spec last_scope = tally_scope(steps, steps.size, values, start.ints, start.strings, scope)
  claim scope_after(steps, steps.size, output, start.bytes, scope) == last_scope
  claim holds_scope(counts, last_scope)
  claim never allocates

  var at = start
  for done, step in steps {
    spec inner = tally_scope(steps, done, values, start.ints, start.strings, scope)

    invariant tally_steps(steps, done, values, start.ints, start.strings, scope)
      .is_between(start, at)
    invariant is_written(
      steps_at(steps, done, output, start.bytes, scope),
      start,
      at,
      values,
      old output,
      output,
    )
    invariant holds_scope(counts, inner)
      and scope_after(steps, done, output, start.bytes, scope) == inner

    proof next_tally(steps, done, values, start.ints, start.strings, scope)
    proof part_of_steps(steps, done + 1, steps.size, values, start.ints, start.strings, scope)
    spec before = output
    at = write_step(step, at, values, edit output, edit counts, proof_only(inner))
    proof same_steps(steps, done, scope, before, start.bytes, output, start.bytes)
  }

  at
}

inline fn write_step(
  step: Step,
  at: Extent,
  values: Values,
  edit output: [u8],
  edit counts: [u64],
  scope: Scope,
) -> Extent {
  proved require is_sound(step, scope.size, counts.size), holds_scope(counts, scope)
  spec tally = tally_step(step, values, at.ints, at.strings, scope)
  proved require tally.fits, at.bytes + tally.size <= output.size
  proved require values.are_enough_for(at)
  claim tally.is_between(at, result)
  claim is_written(step_at(step, output, at.bytes, scope), at, result, values, old output, output)
  claim scope_with(step, output, at.bytes, scope) == with_counts_of(step, values, at.ints, scope)
  claim holds_scope(counts, with_counts_of(step, values, at.ints, scope))

  limit = Extent { bytes: output.size, ints: values.ints.size, strings: values.strings.size }
  match step {
    :stretch(stretch) => {
      end = stretch.end(at, limit) else panic("the record's size was checked")
      part = values.between(at, end)
      write_stretch(stretch, part, edit output[at.bytes..end.bytes])
      proof same_stretch(stretch, output, at.bytes, output[at.bytes..end.bytes], 0)
      stretch.keep_counts(values.ints, at.ints, edit counts, scope)
      end
    }
    :repeat(row, count) => write_rows(row, count.value(counts), at, values, edit output)
    :group(body, count) =>
      write_group(body, count.value(counts), at, values, edit output, edit counts, scope)
    :sized_string(fill, count) => {
      end = at.bytes + Size(count.value(counts))
      fill.store(edit output[at.bytes..end], values.strings[at.strings])
      proof same_string(fill, end - at.bytes, output, at.bytes, output[at.bytes..end], 0)
      Extent { ..at, bytes: end, strings: at.strings + 1 }
    }
    :counted_string(length) => Extent {
      ..at,
      bytes: write_counted(length, values.strings[at.strings], at.bytes, edit output),
      strings: at.strings + 1,
    }
    :terminated_string => Extent {
      ..at,
      bytes: write_terminated(values.strings[at.strings], at.bytes, edit output),
      strings: at.strings + 1,
    }
    :block(length, contents) =>
      write_block(length, contents, at, values, edit output, edit counts, scope)
  }
}

// The length is written last, when it's known, so that no block's items are gone through twice.
fn write_block(
  length: BlockLength,
  contents: Contents,
  start: Extent,
  values: Values,
  edit output: [u8],
  edit counts: [u64],
  scope: Scope,
) -> Extent {
  spec step = Step.block(length, contents)
  proved require is_sound(step, scope.size, counts.size), holds_scope(counts, scope)
  spec tally = tally_step(step, values, start.ints, start.strings, scope)
  proved require tally.fits, start.bytes + tally.size <= output.size
  proved require values.are_enough_for(start)
  claim tally.is_between(start, result)
  claim is_written(
    step_at(step, output, start.bytes, scope),
    start,
    result,
    values,
    old output,
    output,
  )
  claim holds_scope(counts, scope)

  // The length that's packed is exactly the items' bytes plus the extra, and never wraps around.
  claim bits_at(length.encoding, output, start.bytes)
    == result.bytes - (start.bytes + length.encoding.size) + length.extra

  first = Extent { ..start, bytes: start.bytes + length.encoding.size }
  steps = contents.steps
  at = write_steps(steps, first, values, edit output, edit counts, scope)
  spec inner = tally_scope(steps, steps.size, values, start.ints, start.strings, scope)
  spec before = output
  end = write_rest(contents.rest, at, values, edit output, edit counts, proof_only(inner))
  proof same_steps(steps, steps.size, scope, before, first.bytes, output, first.bytes)
  spec written = output
  length.encoding.store(edit output, start.bytes, end.bytes - first.bytes + length.extra)
  spec count = count_among(contents.rest, values, at)
  proof items_make_a_block(
    length, contents, count, written, output, start.bytes, scope, counts.size,
  )
  end
}

// Returns what `*` stands for, given the values from `at` on.
spec fn count_among(rest: Rest, values: Values, at: Extent) -> u64 {
  if rest is :string and values.strings.get(at.strings) is some(string) { return u64(string.size) }
  u64.wrap(values.ints.get(at.ints) else 0)
}

inline fn write_rest(
  rest: Rest,
  at: Extent,
  values: Values,
  edit output: [u8],
  edit counts: [u64],
  scope: Scope,
) -> Extent {
  proved require is_sound_rest(rest, scope.size, counts.size), holds_scope(counts, scope)
  spec tally = tally_rest(rest, values, at.ints, at.strings, scope)
  proved require tally.fits, at.bytes + tally.size <= output.size
  proved require values.are_enough_for(at)
  claim tally.is_between(at, result)
  claim is_written(
    rest_at(rest, count_among(rest, values, at), output, at.bytes, scope),
    at,
    result,
    values,
    old output,
    output,
  )
  claim holds_scope(counts, scope)

  match rest {
    :nothing => at
    :string => {
      string = values.strings[at.strings]
      output[at.bytes..at.bytes + string.size].copy_from(string)
      Extent { ..at, bytes: at.bytes + string.size, strings: at.strings + 1 }
    }
    :repeat(row) =>
      write_rows(row, u64(values.ints[at.ints]), at.after_count(), values, edit output)
    :group(body) => {
      count = u64(values.ints[at.ints])
      write_group(body, count, at.after_count(), values, edit output, edit counts, scope)
    }
  }
}

inline fn write_rows(
  row: Stretch,
  count: u64,
  at: Extent,
  values: Values,
  edit output: [u8],
) -> Extent {
  spec tally = tally_rows(row, count, values, at.ints, at.strings)
  proved require row.size + row.strings.size > 0, tally.fits, at.bytes + tally.size <= output.size
  proved require values.are_enough_for(at)
  claim tally.is_between(at, result)
  claim is_written(rows_at(row, count, output, at.bytes), at, result, values, old output, output)

  limit = Extent { bytes: output.size, ints: values.ints.size, strings: values.strings.size }
  proof rows_alone(row, count, values, at.ints, at.strings)
  end = row.end_of_repeat(at, count, limit) else panic("the record's size was checked")
  write_repeat(row, count, values.between(at, end), edit output[at.bytes..end.bytes])
  proof same_rows(row, count, output, at.bytes, output[at.bytes..end.bytes], 0)
  end
}

inline fn write_counted(length: Encoding, string: [u8], at: Size, edit output: [u8]) -> Size {
  proved require length.min == 0,
    string.size <= length.max,
    at + length.size + string.size <= output.size
  claim result == at + length.size + string.size and output[..at] == (old output)[..at]
  claim counted_at(length, output, at).size == result - at
    and counted_at(length, output, at).strings == [string]

  first = at + length.size
  length.store(edit output, at, string.size)
  spec before = output
  output[first..first + string.size].copy_from(string)
  proof same_int(length, before, at, output, at)
  first + string.size
}

inline fn write_terminated(string: [u8], at: Size, edit output: [u8]) -> Size {
  proved require not string.has(0), at + string.size < output.size
  claim result == at + string.size + 1 and output[..at] == (old output)[..at]
  claim terminated_at(output, at).size == result - at
    and terminated_at(output, at).strings == [string]

  output[at..at + string.size].copy_from(string)
  output[at + string.size] = 0
  at + string.size + 1
}

fn write_group(
  body: [Step],
  count: u64,
  start: Extent,
  values: Values,
  edit output: [u8],
  edit counts: [u64],
  scope: Scope,
) -> Extent {
  proved require are_sound(body, scope.size, counts.size), holds_scope(counts, scope)
  spec tally = tally_group(body, count, values, start.ints, start.strings, scope)
  proved require tally.fits, start.bytes + tally.size <= output.size
  proved require values.are_enough_for(start)
  claim tally.is_between(start, result)
  claim is_written(
    group_at(body, count, output, start.bytes, scope),
    start,
    result,
    values,
    old output,
    output,
  )
  claim holds_scope(counts, scope)

  var at = start
  for done in 0..count {
    // Each repetition has taken a byte or a value, so a huge count soon runs out.
    invariant done <= at.total() - start.total()
    invariant tally_group(body, done, values, start.ints, start.strings, scope)
      .is_between(start, at)
    invariant is_written(
      group_at(body, done, output, start.bytes, scope),
      start,
      at,
      values,
      old output,
      output,
    )

    proof part_of_group(body, done + 1, count, values, start.ints, start.strings, scope)
    spec before = output
    end = write_steps(body, at, values, edit output, edit counts, scope)
    proof same_group(body, done, scope, before, start.bytes, output, start.bytes)
    proof if end == at {
      rest_are_padding(body, done, count, values, start.ints, start.strings, scope)
      rest_are_empty(body, done, count, output, start.bytes, scope)
    }

    if end == at { break }  // The rest would be empty too, and there may be 2^64 of them.
    at = end
  }

  at
}

fn write_repeat(stretch: Stretch, count: u64, values: Values, edit bytes: [u8]) {
  proved require bytes.size == count * stretch.size, cells_fit(stretch, count, values)
  proved require values.ints.size == count * stretch.ints.size,
    values.strings.size == count * stretch.strings.size
  claim rows_at(stretch, count, bytes, 0).is_all(bytes.size, values.ints, values.strings)
  claim rows_at(stretch, count, bytes, 0).is_clean

  if stretch.has_padding { bytes.fill(0) }
  if stretch.value_count() == 0 { return }

  // A repetition has a value, and they've all been checked, so the count is small.
  rows = Size(count)
  var first: Size = 0
  while first < rows {
    invariant first <= rows and has_cells(stretch, bytes, values, first, first, 0, 0)
    invariant are_clean(stretch, bytes, first, first, 0)
      and is_wiped(stretch, bytes, first * stretch.size)

    last = min(first + rows_per_batch, rows)
    proof wiped_rows(stretch, bytes, first, last)
    for column in 0..stretch.ints.size {
      write_int_column(stretch, first, last, column, values, edit bytes)
    }

    for column in 0..stretch.strings.size {
      invariant has_cells(stretch, bytes, values, first, last, stretch.ints.size, column)
      invariant are_clean(stretch, bytes, first, last, column)
        and is_wiped(stretch, bytes, last * stretch.size)

      write_string_column(stretch, first, last, column, values, edit bytes)
    }

    first = last
  }

  proof cells_make_rows(stretch, count, bytes, values.ints, values.strings)
  proof clean_rows(stretch, count, bytes)
}

// The rows before `first` are written, and so are this many columns of those up to `last`.
spec fn has_cells(
  stretch: Stretch,
  bytes: [u8],
  values: Values,
  first: Int,
  last: Int,
  ints: Int,
  strings: Int,
) -> Bool {
  has_ints(stretch, bytes, values.ints, first, last, ints)
    and has_strings(stretch, bytes, values.strings, first, last, strings)
}

inline fn write_int_column(
  stretch: Stretch,
  first: Size,
  last: Size,
  column: Size,
  values: Values,
  edit bytes: [u8],
) {
  proved require first < last,
    column < stretch.ints.size,
    last * stretch.size <= bytes.size,
    last * stretch.ints.size <= values.ints.size
  proved require cells_fit(stretch, last, values),
    has_cells(stretch, bytes, values, first, last, column, 0)
  proved require are_clean(stretch, bytes, first, last, 0)
  claim has_cells(stretch, bytes, values, first, last, column + 1, 0)
  claim are_clean(stretch, bytes, first, last, 0)
  claim bytes[last * stretch.size..] == (old bytes)[last * stretch.size..]

  (field, width, size) = (stretch.ints[column], stretch.ints.size, stretch.size)

  (start, end) = (first * size + field.offset, last * size)
  ints = values.ints[first * width + column..last * width]
  store_column(field.encoding, edit bytes[start..end], size, ints, width, proof_only(last - first))
  prove every row in first..last { has_int(stretch, bytes, values.ints, row, column) } by {
    unfold stretch_fits(stretch, values, row * width, row * stretch.strings.size)
    same_int(
      field.encoding,
      bytes,
      row * size + field.offset,
      bytes[start..end],
      (row - first) * size,
    )
  }

  proof cells_stay(
    stretch,
    old bytes,
    bytes,
    values.ints,
    values.strings,
    first,
    last,
    column,
    0,
    field.offset,
    field.end(),
  )
  proof rows_stay_clean(stretch, old bytes, bytes, first, last, 0, field.offset, field.end())
}

inline fn write_string_column(
  stretch: Stretch,
  first: Size,
  last: Size,
  column: Size,
  values: Values,
  edit bytes: [u8],
) {
  proved require first < last,
    column < stretch.strings.size,
    last * stretch.size <= bytes.size,
    last * stretch.strings.size <= values.strings.size
  proved require cells_fit(stretch, last, values),
    has_cells(stretch, bytes, values, first, last, stretch.ints.size, column)
  proved require are_clean(stretch, bytes, first, last, column)
  claim has_cells(stretch, bytes, values, first, last, stretch.ints.size, column + 1)
  claim are_clean(stretch, bytes, first, last, column + 1)
  claim bytes[last * stretch.size..] == (old bytes)[last * stretch.size..]

  (field, width, size) = (stretch.strings[column], stretch.strings.size, stretch.size)
  for row in first..last {
    invariant every done in first..row {
      is_filled_out(field.fill, bytes, done * size + field.offset, field.size)
    }

    spec before = bytes
    proof unfold stretch_fits(stretch, values, row * stretch.ints.size, row * width)

    at = row * size + field.offset
    field.fill.store(edit bytes[at..at + field.size], values.strings[row * width + column])
    proof same_string(field.fill, field.size, bytes, at, bytes[at..at + field.size], 0)
    prove has_string(stretch, bytes, values.strings, row, column)
    prove every done in first..row {
      has_string(stretch, bytes, values.strings, done, column)
        and is_filled_out(field.fill, bytes, done * size + field.offset, field.size)
    } by {
      same_string(
        field.fill,
        field.size,
        before,
        done * size + field.offset,
        bytes,
        done * size + field.offset,
      )
    }
  }

  proof cells_stay(
    stretch,
    old bytes,
    bytes,
    values.ints,
    values.strings,
    first,
    last,
    stretch.ints.size,
    column,
    field.offset,
    field.end(),
  )
  proof rows_stay_clean(stretch, old bytes, bytes, first, last, column, field.offset, field.end())
}

inline fn write_stretch(stretch: Stretch, values: Values, edit bytes: [u8]) {
  require bytes.size == stretch.size, values.ints.size == stretch.ints.size
  require values.strings.size == stretch.strings.size
  proved require stretch_fits(stretch, values, 0, 0)
  claim stretch_at(stretch, bytes, 0).is_all(bytes.size, values.ints, values.strings)
  claim stretch_at(stretch, bytes, 0).is_clean

  if stretch.has_padding { bytes.fill(0) }
  for i, field in stretch.ints {
    spec before = bytes
    field.encoding.store(edit bytes, field.offset, values.ints[i])
    proof fields_stay(stretch, before, bytes, Extent {}, values, i, 0, field.offset, field.end())
  }

  for i, field in stretch.strings {
    invariant has_fields(stretch, bytes, Extent {}, values, stretch.ints.size, i)
    invariant is_clean_up_to(stretch, bytes, 0, i)

    spec before = bytes
    field.fill.store(edit bytes[field.offset..field.offset + field.size], values.strings[i])
    proof same_string(
      field.fill,
      field.size,
      bytes,
      field.offset,
      bytes[field.offset..field.end()],
      0,
    )
    proof fields_stay(
      stretch,
      before,
      bytes,
      Extent {},
      values,
      stretch.ints.size,
      i,
      field.offset,
      field.end(),
    )
  }
}

// This many of the integers and strings of the stretch at `at` read as their values.
pub spec fn has_fields(
  stretch: Stretch,
  bytes: [u8],
  at: Extent,
  values: Values,
  ints: Int,
  strings: Int,
) -> Bool {
  (every i, field in stretch.ints {
    i >= ints
      or values.ints.get(at.ints + i) == int_at(field.encoding, bytes, at.bytes + field.offset)
  })
    and every i, field in stretch.strings {
      i >= strings
        or (at.strings + i < values.strings.size
          and values.strings[at.strings + i]
            == string_at(field.fill, bytes, at.bytes + field.offset, field.size))
    }
}

// A write between these offsets of the stretch leaves the fields that are outside them.
pub proof fn fields_stay(
  stretch: Stretch,
  before: [u8],
  after: [u8],
  at: Extent,
  values: Values,
  ints: Int,
  strings: Int,
  offset: Int,
  end: Int,
) {
  require has_fields(stretch, before, at, values, ints, strings), before.size == after.size
  require every i in 0..after.size { offset <= i - at.bytes < end or after[i] == before[i] }
  require every i, field in stretch.ints {
    i >= ints or field.end() <= offset or end <= field.offset
  }

  require every i, field in stretch.strings {
    i >= strings or field.end() <= offset or end <= field.offset
  }

  claim has_fields(stretch, after, at, values, ints, strings)

  prove every i, field in stretch.ints {
    if i < ints {
      int_at(field.encoding, after, at.bytes + field.offset)
        == int_at(field.encoding, before, at.bytes + field.offset)
    }
  } by {
    same_int(field.encoding, before, at.bytes + field.offset, after, at.bytes + field.offset)
  }
}
