// Whatever values can be read from some bytes fit the template, and would take as many bytes again.

import ../common/extents { Values }
import ../common/steps { Contents, Rest, Step, Stretch }
import ../compiler/soundness { are_sound, are_sound_contents, is_sound, is_sound_rest }
import ../spec/field_format { bytes_at }
import ../spec/format {
  Reading, contents_in, count_in, count_to_fill, group_at, rest_at, room_at, rows_at, scope_after,
  scope_with, step_at, steps_at,
}
import ../spec/valid_values {
  Tally, tally_contents, tally_group, tally_rest, tally_rows, tally_scope, tally_step, tally_steps,
  with_counts_of,
}

// The reading has no fault, and its values are those from the indexes `int` and `string` on.
pub spec fn occurs(reading: Reading, values: Values, int: Int, string: Int) -> Bool {
  reading.fault is none
    and 0 <= int
    and int + reading.ints.size <= values.ints.size
    and 0 <= string
    and string + reading.strings.size <= values.strings.size
    and values.ints[int..int + reading.ints.size] == reading.ints
    and values.strings[string..string + reading.strings.size] == reading.strings
}

pub spec fn tally_of(reading: Reading) -> Tally {
  Tally { size: reading.size, ints: reading.ints.size, strings: reading.strings.size, fits: true }
}

proof fn rows_repack(
  row: Stretch,
  count: u64,
  input: [u8],
  at: Int,
  values: Values,
  int: Int,
  string: Int,
) {
  require occurs(rows_at(row, count, input, at), values, int, string)
  decreases count
  claim tally_rows(row, count, values, int, string).fits

  if count > 0 { rows_repack(row, count - 1, input, at, values, int, string) }
}

proof fn step_repacks(
  step: Step,
  scope: [u64],
  slot_count: Int,
  input: [u8],
  at: Int,
  values: Values,
  int: Int,
  string: Int,
) {
  spec reading = step_at(step, input, at, scope)

  require is_sound(step, scope.size, slot_count), occurs(reading, values, int, string)

  claim tally_step(step, values, int, string, scope) == tally_of(reading)
  claim with_counts_of(step, values, int, scope) == scope_with(step, input, at, scope)

  if step is :repeat(row, count) {
    rows_repack(row, count_in(count, scope), input, at, values, int, string)
  }

  if step is :group(body, count) {
    group_repacks(body, count_in(count, scope), scope, slot_count, input, at, values, int, string)
  }

  if step is :block(length, contents) {
    size = room_at(length, input, at)
    bytes = bytes_at(input, at + length.encoding.size, size)
    contents_repack(contents, scope, slot_count, size, bytes, values, int, string)
  }
}

proof fn contents_repack(
  contents: Contents,
  scope: [u64],
  slot_count: Int,
  size: u64,
  bytes: [u8],
  values: Values,
  int: Int,
  string: Int,
) {
  spec reading = contents_in(contents, size, bytes, scope)

  require are_sound_contents(contents, scope.size, slot_count), occurs(reading, values, int, string)

  claim tally_contents(contents, values, int, string, scope) == tally_of(reading)

  steps = contents.steps
  before = steps_at(steps, steps.size, bytes, 0, scope)
  inner = scope_after(steps, steps.size, bytes, 0, scope)
  count = count_to_fill(contents.rest, u64(max(size - before.size, 0)), bytes, before.size, inner)
  steps_repack(steps, steps.size, scope, slot_count, bytes, 0, values, int, string)
  rest_repacks(
    contents.rest,
    count,
    inner,
    slot_count,
    bytes,
    before.size,
    values,
    int + before.ints.size,
    string + before.strings.size,
  )
}

proof fn rest_repacks(
  rest: Rest,
  count: u64,
  scope: [u64],
  slot_count: Int,
  input: [u8],
  at: Int,
  values: Values,
  int: Int,
  string: Int,
) {
  spec reading = rest_at(rest, count, input, at, scope)

  require is_sound_rest(rest, scope.size, slot_count), occurs(reading, values, int, string)

  claim tally_rest(rest, values, int, string, scope) == tally_of(reading)

  if rest is :repeat(row) { rows_repack(row, count, input, at, values, int + 1, string) }
  if rest is :group(body) {
    group_repacks(body, count, scope, slot_count, input, at, values, int + 1, string)
  }
}

pub proof fn steps_repack(
  steps: [Step],
  done: Int,
  scope: [u64],
  slot_count: Int,
  input: [u8],
  at: Int,
  values: Values,
  int: Int,
  string: Int,
) {
  spec reading = steps_at(steps, done, input, at, scope)

  require 0 <= done <= steps.size,
    are_sound(steps, scope.size, slot_count),
    occurs(reading, values, int, string)

  claim tally_steps(steps, done, values, int, string, scope) == tally_of(reading)
  claim tally_scope(steps, done, values, int, string, scope)
    == scope_after(steps, done, input, at, scope)

  if done > 0 {
    before = steps_at(steps, done - 1, input, at, scope)
    inner = scope_after(steps, done - 1, input, at, scope)
    steps_repack(steps, done - 1, scope, slot_count, input, at, values, int, string)
    step_repacks(
      steps[done - 1],
      inner,
      slot_count,
      input,
      at + before.size,
      values,
      int + before.ints.size,
      string + before.strings.size,
    )
  }
}

proof fn group_repacks(
  body: [Step],
  count: Int,
  scope: [u64],
  slot_count: Int,
  input: [u8],
  at: Int,
  values: Values,
  int: Int,
  string: Int,
) {
  spec reading = group_at(body, count, input, at, scope)

  require count >= 0, are_sound(body, scope.size, slot_count), occurs(reading, values, int, string)

  claim tally_group(body, count, values, int, string, scope) == tally_of(reading)

  if count > 0 {
    before = group_at(body, count - 1, input, at, scope)
    group_repacks(body, count - 1, scope, slot_count, input, at, values, int, string)
    steps_repack(
      body,
      body.size,
      scope,
      slot_count,
      input,
      at + before.size,
      values,
      int + before.ints.size,
      string + before.strings.size,
    )
  }
}
