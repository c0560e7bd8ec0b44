// What a part of a record means depends only on its own bytes, and not on where they are.

import ../common/integers { Encoding }
import ../common/steps { Rest, Step, Stretch }
import ../common/strings { Fill }
import ../spec/field_format { bits_at, byte_at, bytes_at, int_at, is_filled_out, string_at }
import ../spec/format {
  count_in, counts_at, group_at, rest_at, room_at, rows_at, scope_after, step_at, steps_at,
  stretch_at,
}

// The `size` bytes of `a` from `a_at` on are those of `b` from `b_at` on.
pub spec fn agree(a: [u8], a_at: Int, b: [u8], b_at: Int, size: Int) -> Bool {
  every i in a_at..a_at + size { byte_at(a, i) == byte_at(b, i - a_at + b_at) }
}

pub proof fn same_int(encoding: Encoding, a: [u8], a_at: Int, b: [u8], b_at: Int) {
  require agree(a, a_at, b, b_at, encoding.size)
  claim bits_at(encoding, a, a_at) == bits_at(encoding, b, b_at)
  claim int_at(encoding, a, a_at) == int_at(encoding, b, b_at)
}

pub proof fn same_string(fill: Fill, size: Int, a: [u8], a_at: Int, b: [u8], b_at: Int) {
  require agree(a, a_at, b, b_at, size)
  claim string_at(fill, a, a_at, size) == string_at(fill, b, b_at, size)
  claim is_filled_out(fill, a, a_at, size) == is_filled_out(fill, b, b_at, size)
}

pub proof fn same_stretch(stretch: Stretch, a: [u8], a_at: Int, b: [u8], b_at: Int) {
  require agree(a, a_at, b, b_at, stretch.size)
  claim stretch_at(stretch, a, a_at) == stretch_at(stretch, b, b_at)
  claim counts_at(stretch, a, a_at) == counts_at(stretch, b, b_at)
}

pub proof fn same_rows(row: Stretch, count: Int, a: [u8], a_at: Int, b: [u8], b_at: Int) {
  require agree(a, a_at, b, b_at, rows_at(row, count, a, a_at).size)
  claim rows_at(row, count, a, a_at) == rows_at(row, count, b, b_at)

  if count > 0 {
    same_rows(row, count - 1, a, a_at, b, b_at)
    size = rows_at(row, count - 1, a, a_at).size
    same_stretch(row, a, a_at + size, b, b_at + size)
  }
}

pub proof fn same_step(step: Step, scope: [u64], a: [u8], a_at: Int, b: [u8], b_at: Int) {
  require agree(a, a_at, b, b_at, step_at(step, a, a_at, scope).size)
  claim step_at(step, a, a_at, scope) == step_at(step, b, b_at, scope)

  if step is :stretch(stretch) { same_stretch(stretch, a, a_at, b, b_at) }
  if step is :repeat(row, count) { same_rows(row, count_in(count, scope), a, a_at, b, b_at) }
  if step is :group(body, count) {
    same_group(body, count_in(count, scope), scope, a, a_at, b, b_at)
  }

  if step is :block(length, _) {
    same_int(length.encoding, a, a_at, b, b_at)
    (first, size) = (length.encoding.size, room_at(length, a, a_at))
    prove bytes_at(a, a_at + first, size) == bytes_at(b, b_at + first, size)
  }
}

pub proof fn same_rest(
  rest: Rest,
  count: u64,
  scope: [u64],
  a: [u8],
  a_at: Int,
  b: [u8],
  b_at: Int,
) {
  require agree(a, a_at, b, b_at, rest_at(rest, count, a, a_at, scope).size)
  claim rest_at(rest, count, a, a_at, scope) == rest_at(rest, count, b, b_at, scope)

  if rest is :repeat(row) { same_rows(row, count, a, a_at, b, b_at) }
  if rest is :group(body) { same_group(body, count, scope, a, a_at, b, b_at) }
}

pub proof fn same_steps(
  steps: [Step],
  done: Int,
  scope: [u64],
  a: [u8],
  a_at: Int,
  b: [u8],
  b_at: Int,
) {
  require agree(a, a_at, b, b_at, steps_at(steps, done, a, a_at, scope).size)
  claim steps_at(steps, done, a, a_at, scope) == steps_at(steps, done, b, b_at, scope)
  claim scope_after(steps, done, a, a_at, scope) == scope_after(steps, done, b, b_at, scope)

  if 0 < done <= steps.size {
    same_steps(steps, done - 1, scope, a, a_at, b, b_at)
    size = steps_at(steps, done - 1, a, a_at, scope).size
    inner = scope_after(steps, done - 1, a, a_at, scope)
    same_step(steps[done - 1], inner, a, a_at + size, b, b_at + size)
  }
}

pub proof fn same_group(
  body: [Step],
  count: Int,
  scope: [u64],
  a: [u8],
  a_at: Int,
  b: [u8],
  b_at: Int,
) {
  require agree(a, a_at, b, b_at, group_at(body, count, a, a_at, scope).size)
  claim group_at(body, count, a, a_at, scope) == group_at(body, count, b, b_at, scope)

  if count > 0 {
    same_group(body, count - 1, scope, a, a_at, b, b_at)
    size = group_at(body, count - 1, a, a_at, scope).size
    same_steps(body, body.size, scope, a, a_at + size, b, b_at + size)
  }
}
