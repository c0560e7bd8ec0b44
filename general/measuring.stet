// Works out how many bytes a record has from as much of it as has arrived.
//
// The shortest way to finish any record is with zeros, since those make each count as small as it
// can still be. So this measures the input as if endless zeros came after it. It skips each
// block by its length, and never looks inside.

import ../common/counts { Scope, empty_scope, holds_scope, with_counts }
import ../common/extents { max_size }
import ../common/integers { Encoding }
import ../common/lengths { BlockLength, room_in, with_length }
import ../common/steps { Program, Step, Stretch }
import ../compiler/soundness { are_sound, is_sound }
import ../proofs/locality { same_step, same_steps }
import ../proofs/repeats { rest_are_alike }
import ../spec/field_format { int_at, zero_from }
import ../spec/format {
  counts_at, group_at, record_at, room_at, scope_after, scope_with, step_at, steps_at,
}

// Returns the size of the shortest record that agrees with the input.
pub fn measure(program: Program, input: [u8]) -> Size {
  claim result == min(record_at(program, input).size, max_size)

  with_counts(
    program.slot_count,
    (edit counts) => measure_steps(program.steps, 0, input, edit counts, empty_scope()),
  )
}

fn measure_steps(
  steps: [Step],
  start: Size,
  input: [u8],
  edit counts: [u64],
  scope: Scope,
) -> Size {
  proved require are_sound(steps, scope.size, counts.size), holds_scope(counts, scope)
  claim result == min(start + steps_at(steps, steps.size, input, start, scope).size, max_size)
  claim holds_scope(counts, scope)
  claim never allocates

  var at = start
  for done, step in steps {
    spec before = steps_at(steps, done, input, start, scope)
    spec inner = scope_after(steps, done, input, start, scope)

    invariant at == min(start + before.size, max_size) and holds_scope(counts, inner)

    proof same_step(step, inner, input, start + before.size, input, at)

    at = measure_step(step, at, input, edit counts, proof_only(inner))
  }

  at
}

// Returns where the step ends.
pub inline fn measure_step(
  step: Step,
  at: Size,
  input: [u8],
  edit counts: [u64],
  scope: Scope,
) -> Size {
  proved require is_sound(step, scope.size, counts.size), holds_scope(counts, scope)
  claim result == min(at + step_at(step, input, at, scope).size, max_size)
  claim holds_scope(counts, scope_with(step, input, at, scope))

  match step {
    :stretch(stretch) => {
      load_counts(stretch, at, input, edit counts, scope)
      advance(at, 1, stretch.size)
    }
    :repeat(stretch, count) => advance(at, count.value(counts), stretch.size)
    :group(body, count) => measure_group(body, count.value(counts), at, input, edit counts, scope)
    :sized_string(_, size) => advance(at, size.value(counts), 1)
    :counted_string(length) => capped(at + length.size + load_padded(length, input, at))
    :terminated_string => capped(at + size_before_zero(input, at) + 1)
    :block(length, _) => measure_block(length, at, input)
  }
}

// A length that's less than its extra is at fault, and its block ends just after it.
inline fn measure_block(length: BlockLength, at: Size, input: [u8]) -> Size {
  proved require length.encoding.min == 0
  claim result == min(at + length.encoding.size + room_at(length, input, at), max_size)

  with_length(length.encoding, constant => {
    room = room_in(u64(load_padded(constant, input, at)), length.extra) else 0
    capped(at + constant.size + room)
  })
}

inline fn size_before_zero(input: [u8], offset: Size) -> Size {
  claim result == zero_from(input, offset) - offset

  rest_of(input, offset).find_or_end(0)
}

fn measure_group(
  body: [Step],
  count: u64,
  start: Size,
  input: [u8],
  edit counts: [u64],
  scope: Scope,
) -> Size {
  proved require are_sound(body, scope.size, counts.size), holds_scope(counts, scope)
  claim result == min(start + group_at(body, count, input, start, scope).size, max_size)
  claim holds_scope(counts, scope)

  var at = start
  for done in 0..count {
    spec before = group_at(body, done, input, start, scope)

    // Each repetition has begun at a later byte of the input, so a huge count soon runs out.
    invariant done <= at and done <= input.size
    invariant at == min(start + before.size, max_size) and holds_scope(counts, scope)

    end = measure_steps(body, at, input, edit counts, scope)
    proof same_steps(body, body.size, scope, input, start + before.size, input, at)

    // If a repetition reads no input then the rest are just like it, and there may be 2^64 of them.
    if at >= input.size or end == at {
      proof rest_are_alike(body, done, count, input, start, scope)
      spec next = steps_at(body, body.size, input, at, scope)
      proof capped_repeat(start + before.size, count - done, next.size)
      return advance(at, count - done, end - at)
    }

    at = end
  }

  at
}

fn load_counts(stretch: Stretch, start: Size, input: [u8], edit counts: [u64], scope: Scope) {
  proved require is_sound(:stretch(stretch), scope.size, counts.size), holds_scope(counts, scope)
  claim holds_scope(counts, scope + counts_at(stretch, input, start))

  for count in stretch.counts {
    field = stretch.ints[count.index]
    counts[count.slot] = u64(load_padded(field.encoding, input, start + field.offset))
  }
}

pub fn load_padded(encoding: Encoding, input: [u8], offset: Int) -> i128 {
  claim result == int_at(encoding, input, offset)

  encoding.load(rest_of(input, offset).load_le64_padded().le_bytes(), 0)
}

// Returns as much as has arrived from this offset on, which may be nothing.
fn rest_of(input: [u8], offset: Int) -> [u8] { input[min(offset, input.size)..] }

pub fn advance(at: Size, count: u64, each: Size) -> Size { capped(at + i128(count) * each) }

// A record that's too large for any memory is measured as less than it needs, and never as more.
fn capped(size: i128) -> Size { Size(min(size, max_size)) }

// Capping one repetition makes no difference to the capped total.
pub proof fn capped_repeat(start: Int, times: Int, each: Int) {
  spec at = min(start, max_size)

  require start >= 0, times >= 1, each >= 0

  claim min(at + times * (min(at + each, max_size) - at), max_size)
    == min(start + times * each, max_size)
}
