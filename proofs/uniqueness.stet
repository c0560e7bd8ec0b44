// A record's values leave no choice of bytes, so long as the record is clean.

import ../field_format { int_at, is_filled_out, string_at }
import ../format {
  Reading, count_in, group_at, rows_at, scope_after, step_at, steps_at, stretch_at,
}
import ../integers { Encoding }
import ../soundness { are_sound, is_sound }
import ../steps { Step, Stretch, Values }
import ../strings { Fill }
import ./locality { agree, same_group, same_steps }
import ./repacking { occurs }

// Both readings are clean, and have the values from the indexes `int` and `string` on.
pub spec fn are_twins(a: Reading, b: Reading, values: Values, int: Int, string: Int) -> Bool {
  a.is_clean and b.is_clean and occurs(a, values, int, string) and occurs(b, values, int, string)
}

proof fn unique_int(encoding: Encoding, a: [u8], b: [u8], at: Int) {
  require int_at(encoding, a, at) == int_at(encoding, b, at)
  claim agree(a, at, b, at, encoding.size)
}

proof fn unique_string(fill: Fill, size: Int, a: [u8], b: [u8], at: Int) {
  require string_at(fill, a, at, size) == string_at(fill, b, at, size)
  require is_filled_out(fill, a, at, size), is_filled_out(fill, b, at, size)
  claim agree(a, at, b, at, size)
}

proof fn unique_stretch(stretch: Stretch, a: [u8], b: [u8], at: Int) {
  require stretch_at(stretch, a, at) == stretch_at(stretch, b, at),
    stretch_at(stretch, a, at).is_clean
  claim agree(a, at, b, at, stretch.size)

  prove every field in stretch.ints {
    agree(a, at + field.offset, b, at + field.offset, field.encoding.size)
  } by {
    unique_int(field.encoding, a, b, at + field.offset)
  }
}

proof fn unique_rows(
  row: Stretch,
  count: Int,
  a: [u8],
  b: [u8],
  at: Int,
  values: Values,
  int: Int,
  string: Int,
) {
  spec reading = rows_at(row, count, a, at)

  require count >= 0, are_twins(reading, rows_at(row, count, b, at), values, int, string)
  decreases count

  claim agree(a, at, b, at, reading.size)

  if count > 0 {
    unique_rows(row, count - 1, a, b, at, values, int, string)
    unique_stretch(row, a, b, at + rows_at(row, count - 1, a, at).size)
  }
}

proof fn unique_step(
  step: Step,
  scope: [u64],
  slot_count: Int,
  a: [u8],
  b: [u8],
  at: Int,
  values: Values,
  int: Int,
  string: Int,
) {
  spec reading = step_at(step, a, at, scope)

  require is_sound(step, scope.size, slot_count)
  require are_twins(reading, step_at(step, b, at, scope), values, int, string)

  claim agree(a, at, b, at, reading.size)

  match step {
    :stretch(stretch) => unique_stretch(stretch, a, b, at)
    :repeat(row, count) => unique_rows(row, count_in(count, scope), a, b, at, values, int, string)
    :group(body, count) =>
      unique_group(body, count_in(count, scope), scope, slot_count, a, b, at, values, int, string)
    :sized_string(fill, count) => unique_string(fill, count_in(count, scope), a, b, at)
    :counted_string(length) => unique_int(length, a, b, at)
    :terminated_string | :block(..) => {}
  }
}

pub proof fn unique_steps(
  steps: [Step],
  done: Int,
  scope: [u64],
  slot_count: Int,
  a: [u8],
  b: [u8],
  at: Int,
  values: Values,
  int: Int,
  string: Int,
) {
  spec reading = steps_at(steps, done, a, at, scope)

  require 0 <= done <= steps.size, are_sound(steps, scope.size, slot_count)
  require are_twins(reading, steps_at(steps, done, b, at, scope), values, int, string)

  claim agree(a, at, b, at, reading.size)

  if done > 0 {
    before = steps_at(steps, done - 1, a, at, scope)
    inner = scope_after(steps, done - 1, a, at, scope)
    unique_steps(steps, done - 1, scope, slot_count, a, b, at, values, int, string)
    same_steps(steps, done - 1, scope, a, at, b, at)
    unique_step(
      steps[done - 1],
      inner,
      slot_count,
      a,
      b,
      at + before.size,
      values,
      int + before.ints.size,
      string + before.strings.size,
    )
  }
}

proof fn unique_group(
  body: [Step],
  count: Int,
  scope: [u64],
  slot_count: Int,
  a: [u8],
  b: [u8],
  at: Int,
  values: Values,
  int: Int,
  string: Int,
) {
  spec reading = group_at(body, count, a, at, scope)

  require count >= 0, are_sound(body, scope.size, slot_count)
  require are_twins(reading, group_at(body, count, b, at, scope), values, int, string)

  claim agree(a, at, b, at, reading.size)

  if count > 0 {
    before = group_at(body, count - 1, a, at, scope)
    unique_group(body, count - 1, scope, slot_count, a, b, at, values, int, string)
    same_group(body, count - 1, scope, a, at, b, at)
    unique_steps(
      body,
      body.size,
      scope,
      slot_count,
      a,
      b,
      at + before.size,
      values,
      int + before.ints.size,
      string + before.strings.size,
    )
  }
}
