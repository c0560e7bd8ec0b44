// Lemmas about the parts of a record, and about repetitions that are all alike.

import ../common/steps { Step }
import ../spec/format { Reading, group_at, nothing, scope_after, scope_with, step_at, steps_at }
import ./locality { same_steps }

// `whole` has the bytes and values of `part`, and then those of `each` this many times. It has no
// fault unless one of them does.
pub spec fn is_sum(whole: Reading, part: Reading, times: Int, each: Reading) -> Bool {
  whole.size == part.size + times * each.size
    and whole.ints.size == part.ints.size + times * each.ints.size
    and whole.strings.size == part.strings.size + times * each.strings.size
    and (whole.fault is none or part.fault is not none or each.fault is not none)
}

// Once a repetition reads no input, the rest are just like it.
pub proof fn rest_are_alike(
  body: [Step],
  done: Int,
  count: Int,
  input: [u8],
  at: Int,
  scope: [u64],
) {
  spec before = group_at(body, done, input, at, scope)
  spec next = steps_at(body, body.size, input, at + before.size, scope)

  require 0 <= done <= count, at + before.size >= input.size or next.size == 0
  decreases count

  claim is_sum(group_at(body, count, input, at, scope), before, count - done, next)

  if count > done {
    rest_are_alike(body, done, count - 1, input, at, scope)
    last = at + group_at(body, count - 1, input, at, scope).size
    same_steps(body, body.size, scope, input, at + before.size, input, last)
  }
}

// Says what one more step adds, for a loop over steps.
pub proof fn next_step(steps: [Step], done: Int, input: [u8], at: Int, scope: [u64]) {
  spec before = steps_at(steps, done, input, at, scope)
  spec inner = scope_after(steps, done, input, at, scope)

  require 0 <= done < steps.size

  claim steps_at(steps, done + 1, input, at, scope)
    == before.then(step_at(steps[done], input, at + before.size, inner))
  claim scope_after(steps, done + 1, input, at, scope)
    == scope_with(steps[done], input, at + before.size, inner)
}

// `whole` has at least as many bytes and values as `part`, and any other fault comes later.
pub spec fn is_part(part: Reading, whole: Reading) -> Bool {
  part.size <= whole.size
    and part.ints.size <= whole.ints.size
    and part.strings.size <= whole.strings.size
    and (whole.fault == part.fault
      or (part.fault is none and whole.fault is some(later) and later.offset >= part.size))
}

pub proof fn group_grows(body: [Step], done: Int, count: Int, input: [u8], at: Int, scope: [u64]) {
  require 0 <= done <= count
  decreases count
  claim is_part(group_at(body, done, input, at, scope), group_at(body, count, input, at, scope))

  if done < count { group_grows(body, done, count - 1, input, at, scope) }
}

pub proof fn steps_grow(steps: [Step], done: Int, count: Int, input: [u8], at: Int, scope: [u64]) {
  require 0 <= done <= count <= steps.size
  decreases count
  claim is_part(steps_at(steps, done, input, at, scope), steps_at(steps, count, input, at, scope))

  if done < count { steps_grow(steps, done, count - 1, input, at, scope) }
}

pub proof fn rest_are_empty(
  body: [Step],
  done: Int,
  count: Int,
  input: [u8],
  at: Int,
  scope: [u64],
) {
  spec before = group_at(body, done, input, at, scope)

  require 0 <= done <= count, steps_at(body, body.size, input, at + before.size, scope) == nothing()
  decreases count

  claim group_at(body, count, input, at, scope) == before

  if count > done { rest_are_empty(body, done, count - 1, input, at, scope) }
}
