// Whatever values can be read from some bytes fit the template, and would take as many bytes again.

import ../field_format { string_at }
import ../fitting {
  Tally, fills, stretch_fits, tally_group, tally_rows, tally_scope, tally_step, tally_steps,
  with_counts_of,
}
import ../format {
  Reading, count_in, counts_at, group_at, rows_at, scope_after, scope_with, step_at, steps_at,
  stretch_at,
}
import ../soundness { are_sound, is_sound }
import ../steps { Step, Stretch, Values }
import ../strings { Fill }
import ./repeats { next_step }
import ./tallies { next_tally }

// The reading's values are those from the indexes `int` and `string` on.
pub spec fn occurs(reading: Reading, values: Values, int: Int, string: Int) -> Bool {
  0 <= int
    and int + reading.ints.size <= values.ints.size
    and 0 <= string
    and string + reading.strings.size <= values.strings.size
    and values.ints[int..int + reading.ints.size] == reading.ints
    and values.strings[string..string + reading.strings.size] == reading.strings
}

pub spec fn tally_of(reading: Reading) -> Tally {
  Tally { size: reading.size, ints: reading.ints.size, strings: reading.strings.size, fits: true }
}

proof fn both_occur(first: Reading, next: Reading, values: Values, int: Int, string: Int) {
  require occurs(first.then(next), values, int, string)
  claim occurs(first, values, int, string)
    and occurs(next, values, int + first.ints.size, string + first.strings.size)
}

proof fn string_fills(fill: Fill, input: [u8], at: Int, size: Int) {
  require size >= 0
  claim fills(string_at(fill, input, at, size), fill, size)
}

proof fn stretch_repacks(
  stretch: Stretch,
  input: [u8],
  at: Int,
  values: Values,
  int: Int,
  string: Int,
) {
  spec reading = stretch_at(stretch, input, at)

  require occurs(reading, values, int, string)

  claim stretch_fits(stretch, values, int, string)
  claim counts_at(stretch, input, at) == stretch.counts_among(values.ints, int)

  prove every i in 0..stretch.ints.size { values.ints[int + i] == reading.ints[i] }
  prove every i, field in stretch.strings {
    fills(values.strings[string + i], field.fill, field.size)
  } by {
    prove values.strings[string + i] == reading.strings[i]
    string_fills(field.fill, input, at + field.offset, field.size)
  }
}

proof fn rows_repack(
  row: Stretch,
  count: u64,
  input: [u8],
  at: Int,
  values: Values,
  int: Int,
  string: Int,
) {
  require occurs(rows_at(row, count, input, at), values, int, string)
  decreases count
  claim tally_rows(row, count, values, int, string).fits

  if count > 0 {
    unfold rows_at(row, count, input, at)
    before = rows_at(row, count - 1, input, at)
    both_occur(before, stretch_at(row, input, at + before.size), values, int, string)
    rows_repack(row, count - 1, input, at, values, int, string)
    stretch_repacks(
      row,
      input,
      at + before.size,
      values,
      int + before.ints.size,
      string + before.strings.size,
    )
  }
}

proof fn step_repacks(
  step: Step,
  scope: [u64],
  slot_count: Int,
  input: [u8],
  at: Int,
  values: Values,
  int: Int,
  string: Int,
) {
  spec reading = step_at(step, input, at, scope)

  require is_sound(step, scope.size, slot_count), occurs(reading, values, int, string)

  claim tally_step(step, values, int, string, scope) == tally_of(reading)
  claim with_counts_of(step, values, int, scope) == scope_with(step, input, at, scope)

  unfold step_at(step, input, at, scope)
  unfold tally_step(step, values, int, string, scope)
  if reading.strings.size > 0 { prove values.strings[string] == reading.strings[0] }
  if step is :stretch(stretch) { stretch_repacks(stretch, input, at, values, int, string) }
  if step is :repeat(row, count) {
    rows_repack(row, count_in(count, scope), input, at, values, int, string)
  }

  if step is :group(body, count) {
    group_repacks(body, count_in(count, scope), scope, slot_count, input, at, values, int, string)
  }

  if step is :sized_string(fill, size) { string_fills(fill, input, at, count_in(size, scope)) }
}

pub proof fn steps_repack(
  steps: [Step],
  done: Int,
  scope: [u64],
  slot_count: Int,
  input: [u8],
  at: Int,
  values: Values,
  int: Int,
  string: Int,
) {
  spec reading = steps_at(steps, done, input, at, scope)

  require 0 <= done <= steps.size,
    are_sound(steps, scope.size, slot_count),
    occurs(reading, values, int, string)

  claim tally_steps(steps, done, values, int, string, scope) == tally_of(reading)
  claim tally_scope(steps, done, values, int, string, scope)
    == scope_after(steps, done, input, at, scope)

  if done > 0 {
    next_step(steps, done - 1, input, at, scope)
    next_tally(steps, done - 1, values, int, string, scope)
    before = steps_at(steps, done - 1, input, at, scope)
    inner = scope_after(steps, done - 1, input, at, scope)
    both_occur(
      before,
      step_at(steps[done - 1], input, at + before.size, inner),
      values,
      int,
      string,
    )
    steps_repack(steps, done - 1, scope, slot_count, input, at, values, int, string)
    step_repacks(
      steps[done - 1],
      inner,
      slot_count,
      input,
      at + before.size,
      values,
      int + before.ints.size,
      string + before.strings.size,
    )
  }
}

proof fn group_repacks(
  body: [Step],
  count: Int,
  scope: [u64],
  slot_count: Int,
  input: [u8],
  at: Int,
  values: Values,
  int: Int,
  string: Int,
) {
  spec reading = group_at(body, count, input, at, scope)

  require count >= 0, are_sound(body, scope.size, slot_count), occurs(reading, values, int, string)

  claim tally_group(body, count, values, int, string, scope) == tally_of(reading)

  if count > 0 {
    unfold group_at(body, count, input, at, scope)
    unfold tally_group(body, count, values, int, string, scope)
    before = group_at(body, count - 1, input, at, scope)
    both_occur(
      before,
      steps_at(body, body.size, input, at + before.size, scope),
      values,
      int,
      string,
    )
    group_repacks(body, count - 1, scope, slot_count, input, at, values, int, string)
    steps_repack(
      body,
      body.size,
      scope,
      slot_count,
      input,
      at + before.size,
      values,
      int + before.ints.size,
      string + before.strings.size,
    )
  }
}
