// Works out how large a record is from as much of it as has arrived.
//
// The shortest way to finish any record is with zeros, since those make each count as small as it
// can still be. So this measures the input as if endless zeros came after it.

import ./counts { Scope, empty_scope, holds_scope, with_counts }
import ./field_format { int_at, zero_from }
import ./format {
  Reading, counts_at, group_at, record_at, scope_after, scope_with, step_at, steps_at,
}
import ./integers { Encoding }
import ./proofs/locality { same_step, same_steps }
import ./proofs/repeats { rest_are_alike }
import ./soundness { are_sound, is_sound }
import ./steps { Extent, Program, Step, Stretch, max_size }

// Returns the extent of the shortest record that agrees with the input.
pub fn measure(program: Program, input: [u8]) -> Extent {
  claim is_end(result, Extent {}, record_at(program, input))

  with_counts(
    program.slot_count,
    (edit counts) => measure_steps(program.steps, Extent {}, input, edit counts, empty_scope()),
  )
}

// This is where the reading ends if it begins at `start`, as far as a Size can say.
pub spec fn is_end(end: Extent, start: Extent, reading: Reading) -> Bool {
  end.bytes == min(start.bytes + reading.size, max_size)
    and end.ints == min(start.ints + reading.ints.size, max_size)
    and end.strings == min(start.strings + reading.strings.size, max_size)
}

fn measure_steps(
  steps: [Step],
  start: Extent,
  input: [u8],
  edit counts: [u64],
  scope: Scope,
) -> Extent {
  proved require are_sound(steps, scope.size, counts.size), holds_scope(counts, scope)
  claim is_end(result, start, steps_at(steps, steps.size, input, start.bytes, scope))
  claim holds_scope(counts, scope)
  claim never allocates

  var at = start
  for done, step in steps {
    spec before = steps_at(steps, done, input, start.bytes, scope)
    spec inner = scope_after(steps, done, input, start.bytes, scope)

    invariant is_end(at, start, before) and holds_scope(counts, inner)

    proof same_step(step, inner, input, start.bytes + before.size, input, at.bytes)

    at = measure_step(step, at, input, edit counts, proof_only(inner))
  }

  at
}

inline fn measure_step(
  step: Step,
  at: Extent,
  input: [u8],
  edit counts: [u64],
  scope: Scope,
) -> Extent {
  proved require is_sound(step, scope.size, counts.size), holds_scope(counts, scope)
  claim is_end(result, at, step_at(step, input, at.bytes, scope))
  claim holds_scope(counts, scope_with(step, input, at.bytes, scope))

  match step {
    :stretch(stretch) => {
      load_counts(stretch, at.bytes, input, edit counts, scope)
      advance(at, 1, stretch.extent())
    }
    :repeat(stretch, count) => advance(at, count.value(counts), stretch.extent())
    :group(body, count) => measure_group(body, count.value(counts), at, input, edit counts, scope)
    :sized_string(_, size) => after_string(at, size.value(counts))
    :counted_string(length) => after_string(at, length.size + load_padded(length, input, at.bytes))
    :terminated_string => after_string(at, size_before_zero(input, at.bytes) + 1)
  }
}

inline fn size_before_zero(input: [u8], offset: Size) -> Size {
  claim result == zero_from(input, offset) - offset

  rest_of(input, offset).find_or_end(0)
}

fn measure_group(
  body: [Step],
  count: u64,
  start: Extent,
  input: [u8],
  edit counts: [u64],
  scope: Scope,
) -> Extent {
  proved require are_sound(body, scope.size, counts.size), holds_scope(counts, scope)
  claim is_end(result, start, group_at(body, count, input, start.bytes, scope))
  claim holds_scope(counts, scope)

  var at = start
  for done in 0..count {
    spec before = group_at(body, done, input, start.bytes, scope)

    // Each repetition has begun at a later byte of the input, so a huge count soon runs out.
    invariant done <= at.bytes and done <= input.size
    invariant is_end(at, start, before) and holds_scope(counts, scope)

    end = measure_steps(body, at, input, edit counts, scope)
    proof same_steps(body, body.size, scope, input, start.bytes + before.size, input, at.bytes)

    // If a repetition reads no input then the rest are just like it, and there may be 2^64 of them.
    if at.bytes >= input.size or end.bytes == at.bytes {
      proof rest_are_alike(body, done, count, input, start.bytes, scope)
      spec next = steps_at(body, body.size, input, at.bytes, scope)
      proof capped_repeat(start.bytes + before.size, count - done, next.size)
      proof capped_repeat(start.ints + before.ints.size, count - done, next.ints.size)
      proof capped_repeat(start.strings + before.strings.size, count - done, next.strings.size)
      return advance(at, count - done, Extent {
        bytes: end.bytes - at.bytes,
        ints: end.ints - at.ints,
        strings: end.strings - at.strings,
      })
    }

    at = end
  }

  at
}

fn load_counts(stretch: Stretch, start: Size, input: [u8], edit counts: [u64], scope: Scope) {
  proved require is_sound(:stretch(stretch), scope.size, counts.size), holds_scope(counts, scope)
  claim holds_scope(counts, scope + counts_at(stretch, input, start))

  for count in stretch.counts {
    field = stretch.ints[count.index]
    counts[count.slot] = u64(load_padded(field.encoding, input, start + field.offset))
  }
}

pub fn load_padded(encoding: Encoding, input: [u8], offset: Int) -> i128 {
  claim result == int_at(encoding, input, offset)

  encoding.load(rest_of(input, offset).load_le64_padded().le_bytes(), 0)
}

// Returns as much as has arrived from this offset on, which may be nothing.
fn rest_of(input: [u8], offset: Int) -> [u8] { input[min(offset, input.size)..] }

fn advance(at: Extent, count: u64, each: Extent) -> Extent {
  Extent {
    bytes: capped(at.bytes + i128(count) * each.bytes),
    ints: capped(at.ints + i128(count) * each.ints),
    strings: capped(at.strings + i128(count) * each.strings),
  }
}

fn after_string(at: Extent, size: i128) -> Extent {
  Extent { ..at, bytes: capped(at.bytes + size), strings: capped(at.strings + 1) }
}

// A record that's too large for any memory is measured as less than it needs, and never as more.
fn capped(size: i128) -> Size { Size(min(size, max_size)) }

// Capping one repetition makes no difference to the capped total.
proof fn capped_repeat(start: Int, times: Int, each: Int) {
  spec at = min(start, max_size)

  require start >= 0, times >= 1, each >= 0

  claim min(at + times * (min(at + each, max_size) - at), max_size)
    == min(start + times * each, max_size)
}
