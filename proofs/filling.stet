// Lemmas about filling a block. Each repetition takes a byte, so only one count of them does that.
//
// They use `times_begun`, and not `count_to_fill(:group(body), …)`. A lemma's list may be too long
// to keep in a `Rest`, and an importer's release doesn't infer that it isn't.

import ../common/lengths { BlockLength }
import ../common/steps { Contents, Rest, Step }
import ../compiler/soundness {
  are_sound_contents, body_takes_a_byte, is_sound_rest, step_takes_a_byte,
}
import ../spec/field_format { bits_at, bytes_at }
import ../spec/format {
  Reading, block_at, contents_in, count_in, count_to_fill, group_at, rest_at, room_at, scope_after,
  step_at, steps_at, times_begun,
}
import ./locality { agree, same_rest, same_steps }
import ./repeats { group_grows }

proof fn step_advances(step: Step, input: [u8], at: Int, scope: [u64]) {
  require step_takes_a_byte(step)
  claim step_at(step, input, at, scope).size > 0

  if step is :group(body, count) {
    group_advances(body, count_in(count, scope), input, at, scope)
  }
}

pub proof fn body_advances(steps: [Step], done: Int, input: [u8], at: Int, scope: [u64]) {
  require 0 <= done <= steps.size, any i in 0..done { step_takes_a_byte(steps[i]) }
  claim steps_at(steps, done, input, at, scope).size > 0

  if step_takes_a_byte(steps[done - 1]) {
    start = at + steps_at(steps, done - 1, input, at, scope).size
    step_advances(steps[done - 1], input, start, scope_after(steps, done - 1, input, at, scope))
  } else {
    body_advances(steps, done - 1, input, at, scope)
  }
}

proof fn group_advances(body: [Step], count: Int, input: [u8], at: Int, scope: [u64]) {
  require body_takes_a_byte(body), count >= 0
  claim group_at(body, count, input, at, scope).size >= count
  claim count == 0
    or group_at(body, count - 1, input, at, scope).size
      < group_at(body, count, input, at, scope).size

  if count > 0 {
    group_advances(body, count - 1, input, at, scope)
    start = at + group_at(body, count - 1, input, at, scope).size
    body_advances(body, body.size, input, start, scope)
  }
}

// This many repetitions have begun within the room, and they use it up.
pub proof fn last_repetition(
  body: [Step],
  count: Int,
  room: u64,
  input: [u8],
  at: Int,
  scope: [u64],
) {
  require body_takes_a_byte(body), count >= 0, group_at(body, count, input, at, scope).size == room
  claim times_begun(body, room, room, input, at, scope) == count

  group_advances(body, count, input, at, scope)
  found = times_begun(body, room, room, input, at, scope)
  if found > count { group_grows(body, count, found - 1, input, at, scope) }
}

// If there's room left after some repetitions, then another one is read.
pub proof fn next_repetition(
  body: [Step],
  done: Int,
  room: u64,
  input: [u8],
  at: Int,
  scope: [u64],
) {
  require body_takes_a_byte(body), done >= 0, group_at(body, done, input, at, scope).size < room
  claim done < times_begun(body, room, room, input, at, scope)

  group_advances(body, done, input, at, scope)
}

proof fn only_count(
  rest: Rest,
  count: u64,
  room: u64,
  input: [u8],
  at: Int,
  scope: [u64],
  slot_count: Int,
) {
  require is_sound_rest(rest, scope.size, slot_count),
    rest_at(rest, count, input, at, scope).size == room
  claim rest is :nothing or count_to_fill(rest, room, input, at, scope) == count

  if rest is :group(body) { last_repetition(body, count, room, input, at, scope) }
}

// Reads a block's items where they lie, with this count for a `*`.
pub spec fn contents_at(
  contents: Contents,
  count: u64,
  input: [u8],
  at: Int,
  scope: [u64],
) -> Reading {
  steps = contents.steps
  before = steps_at(steps, steps.size, input, at, scope)
  inner = scope_after(steps, steps.size, input, at, scope)
  before.then(rest_at(contents.rest, count, input, at + before.size, inner))
}

// Once the items that were written have their length in front of them, they read as a block.
pub proof fn items_make_a_block(
  length: BlockLength,
  contents: Contents,
  count: u64,
  written: [u8],
  output: [u8],
  at: Int,
  scope: [u64],
  slot_count: Int,
) {
  spec first = at + length.encoding.size
  spec inside = contents_at(contents, count, written, first, scope)

  require are_sound_contents(contents, scope.size, slot_count), inside.fault is none
  require bits_at(length.encoding, output, at) == inside.size + length.extra,
    agree(written, first, output, first, inside.size)

  claim block_at(length, contents, output, at, scope)
    == Reading { ..inside, size: length.encoding.size + inside.size }

  (steps, size) = (contents.steps, room_at(length, output, at))
  bytes = bytes_at(output, first, size)
  before = steps_at(steps, steps.size, written, first, scope)
  inner = scope_after(steps, steps.size, written, first, scope)
  same_steps(steps, steps.size, scope, written, first, bytes, 0)
  same_rest(contents.rest, count, inner, written, first + before.size, bytes, before.size)
  only_count(contents.rest, count, u64(size - before.size), bytes, before.size, inner, slot_count)
  prove contents_in(contents, size, bytes, scope) == inside
}
