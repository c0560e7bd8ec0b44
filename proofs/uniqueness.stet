// A record's values leave no choice of bytes, so long as the record is clean.

import ../common/extents { Values }
import ../common/integers { Encoding }
import ../common/steps { Contents, Rest, Step, Stretch }
import ../common/strings { Fill }
import ../compiler/soundness { are_sound, are_sound_contents, is_sound, is_sound_rest }
import ../spec/field_format { bytes_at, int_at, is_filled_out, string_at }
import ../spec/format {
  Reading, contents_in, count_in, count_to_fill, group_at, rest_at, room_at, rows_at, scope_after,
  step_at, steps_at, stretch_at,
}
import ./locality { agree, same_group, same_rest, same_steps }
import ./repacking { occurs }

// Both readings are clean, and have the values from the indexes `int` and `string` on.
pub spec fn are_twins(a: Reading, b: Reading, values: Values, int: Int, string: Int) -> Bool {
  a.is_clean and b.is_clean and occurs(a, values, int, string) and occurs(b, values, int, string)
}

proof fn unique_int(encoding: Encoding, a: [u8], b: [u8], at: Int) {
  require int_at(encoding, a, at) == int_at(encoding, b, at)
  claim agree(a, at, b, at, encoding.size)
}

proof fn unique_string(fill: Fill, size: Int, a: [u8], b: [u8], at: Int) {
  require string_at(fill, a, at, size) == string_at(fill, b, at, size)
  require is_filled_out(fill, a, at, size), is_filled_out(fill, b, at, size)
  claim agree(a, at, b, at, size)
}

proof fn unique_stretch(stretch: Stretch, a: [u8], b: [u8], at: Int) {
  require stretch_at(stretch, a, at) == stretch_at(stretch, b, at),
    stretch_at(stretch, a, at).is_clean
  claim agree(a, at, b, at, stretch.size)

  prove every field in stretch.ints {
    agree(a, at + field.offset, b, at + field.offset, field.encoding.size)
  } by {
    unique_int(field.encoding, a, b, at + field.offset)
  }
}

proof fn unique_rows(
  row: Stretch,
  count: Int,
  a: [u8],
  b: [u8],
  at: Int,
  values: Values,
  int: Int,
  string: Int,
) {
  spec reading = rows_at(row, count, a, at)

  require count >= 0, are_twins(reading, rows_at(row, count, b, at), values, int, string)
  decreases count

  claim agree(a, at, b, at, reading.size)

  if count > 0 {
    unique_rows(row, count - 1, a, b, at, values, int, string)
    unique_stretch(row, a, b, at + rows_at(row, count - 1, a, at).size)
  }
}

proof fn unique_step(
  step: Step,
  scope: [u64],
  slot_count: Int,
  a: [u8],
  b: [u8],
  at: Int,
  values: Values,
  int: Int,
  string: Int,
) {
  spec reading = step_at(step, a, at, scope)

  require is_sound(step, scope.size, slot_count)
  require are_twins(reading, step_at(step, b, at, scope), values, int, string)

  claim agree(a, at, b, at, reading.size)

  match step {
    :stretch(stretch) => unique_stretch(stretch, a, b, at)
    :repeat(row, count) => unique_rows(row, count_in(count, scope), a, b, at, values, int, string)
    :group(body, count) =>
      unique_group(body, count_in(count, scope), scope, slot_count, a, b, at, values, int, string)
    :sized_string(fill, count) => unique_string(fill, count_in(count, scope), a, b, at)
    :counted_string(length) => unique_int(length, a, b, at)
    :terminated_string => {}
    :block(length, contents) => {
      (a_size, b_size) = (room_at(length, a, at), room_at(length, b, at))
      first = at + length.encoding.size
      (a_bytes, b_bytes) = (bytes_at(a, first, a_size), bytes_at(b, first, b_size))
      unique_contents(
        contents, scope, slot_count, a_size, a_bytes, b_size, b_bytes, values, int, string,
      )
      unique_int(length.encoding, a, b, at)
    }
  }
}

proof fn unique_contents(
  contents: Contents,
  scope: [u64],
  slot_count: Int,
  a_size: u64,
  a: [u8],
  b_size: u64,
  b: [u8],
  values: Values,
  int: Int,
  string: Int,
) {
  spec reading = contents_in(contents, a_size, a, scope)
  spec other = contents_in(contents, b_size, b, scope)

  require are_sound_contents(contents, scope.size, slot_count)
  require are_twins(reading, other, values, int, string)

  claim reading.size == other.size and agree(a, 0, b, 0, reading.size)

  (steps, rest) = (contents.steps, contents.rest)
  before = steps_at(steps, steps.size, a, 0, scope)
  inner = scope_after(steps, steps.size, a, 0, scope)
  unique_steps(steps, steps.size, scope, slot_count, a, b, 0, values, int, string)
  same_steps(steps, steps.size, scope, a, 0, b, 0)
  a_count = count_to_fill(rest, u64(max(a_size - before.size, 0)), a, before.size, inner)
  b_count = count_to_fill(rest, u64(max(b_size - before.size, 0)), b, before.size, inner)
  unique_rest(
    rest,
    inner,
    slot_count,
    a_count,
    a,
    b_count,
    b,
    before.size,
    values,
    int + before.ints.size,
    string + before.strings.size,
  )
  same_rest(rest, a_count, inner, a, before.size, b, before.size)
}

proof fn unique_rest(
  rest: Rest,
  scope: [u64],
  slot_count: Int,
  a_count: u64,
  a: [u8],
  b_count: u64,
  b: [u8],
  at: Int,
  values: Values,
  int: Int,
  string: Int,
) {
  spec reading = rest_at(rest, a_count, a, at, scope)

  require is_sound_rest(rest, scope.size, slot_count)
  require are_twins(reading, rest_at(rest, b_count, b, at, scope), values, int, string)

  claim rest is :nothing or a_count == b_count
  claim agree(a, at, b, at, reading.size)

  if rest is :repeat(row) { unique_rows(row, a_count, a, b, at, values, int + 1, string) }
  if rest is :group(body) {
    unique_group(body, a_count, scope, slot_count, a, b, at, values, int + 1, string)
  }
}

pub proof fn unique_steps(
  steps: [Step],
  done: Int,
  scope: [u64],
  slot_count: Int,
  a: [u8],
  b: [u8],
  at: Int,
  values: Values,
  int: Int,
  string: Int,
) {
  spec reading = steps_at(steps, done, a, at, scope)

  require 0 <= done <= steps.size, are_sound(steps, scope.size, slot_count)
  require are_twins(reading, steps_at(steps, done, b, at, scope), values, int, string)

  claim agree(a, at, b, at, reading.size)

  if done > 0 {
    before = steps_at(steps, done - 1, a, at, scope)
    inner = scope_after(steps, done - 1, a, at, scope)
    unique_steps(steps, done - 1, scope, slot_count, a, b, at, values, int, string)
    same_steps(steps, done - 1, scope, a, at, b, at)
    unique_step(
      steps[done - 1],
      inner,
      slot_count,
      a,
      b,
      at + before.size,
      values,
      int + before.ints.size,
      string + before.strings.size,
    )
  }
}

proof fn unique_group(
  body: [Step],
  count: Int,
  scope: [u64],
  slot_count: Int,
  a: [u8],
  b: [u8],
  at: Int,
  values: Values,
  int: Int,
  string: Int,
) {
  spec reading = group_at(body, count, a, at, scope)

  require count >= 0, are_sound(body, scope.size, slot_count)
  require are_twins(reading, group_at(body, count, b, at, scope), values, int, string)

  claim agree(a, at, b, at, reading.size)

  if count > 0 {
    before = group_at(body, count - 1, a, at, scope)
    unique_group(body, count - 1, scope, slot_count, a, b, at, values, int, string)
    same_group(body, count - 1, scope, a, at, b, at)
    unique_steps(
      body,
      body.size,
      scope,
      slot_count,
      a,
      b,
      at + before.size,
      values,
      int + before.ints.size,
      string + before.strings.size,
    )
  }
}
