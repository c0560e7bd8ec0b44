// Goes through a record as reading.stet does, but only counts its values, so it needs no room for
// them. It says why a record that's all there couldn't be read.

import ../common/counts { Scope, empty_scope, holds_scope, with_counts }
import ../common/extents { Extent, max_size }
import ../common/lengths { BlockLength, span_at }
import ../common/steps { Contents, Program, Step }
import ../compiler/soundness { are_sound, are_sound_contents, body_takes_a_byte, is_sound }
import ../proofs/filling { body_advances, last_repetition, next_repetition }
import ../proofs/repeats { group_grows, rest_are_alike, steps_grow }
import ../spec/field_format { bytes_at }
import ../spec/format {
  Reading, block_at, contents_in, count_to_fill, group_at, record_at, scope_after, scope_with,
  step_at, steps_at,
}
import ./measuring { advance, capped_repeat, measure_step }

pub type Problem =
  // An item would pass the end of the input.
  | overrun
  // The block whose length is at this offset of the input is at fault.
  | faulty_block(Size)

// The reading has no problem, if it begins at `at`.
pub spec fn is_readable(reading: Reading, at: Int, input: [u8]) -> Bool {
  reading.fault is none and at + reading.size <= input.size
}

// This is the first problem that's met in the reading, if it begins at `at`.
pub spec fn is_first(problem: Problem, reading: Reading, at: Int, input: [u8]) -> Bool {
  if reading.fault is some(fault) and at + fault.end <= input.size {
    problem is :faulty_block(offset) and offset == at + fault.offset
  } else {
    problem is :overrun
  }
}

// This is where the reading ends if it begins at `start`, as far as a Size can say.
pub spec fn is_end(end: Extent, start: Extent, reading: Reading) -> Bool {
  end.bytes == min(start.bytes + reading.size, max_size)
    and end.ints == min(start.ints + reading.ints.size, max_size)
    and end.strings == min(start.strings + reading.strings.size, max_size)
}

// Returns the extent of the record at the start of the input.
pub fn diagnose(program: Program, input: [u8]) -> Extent fails Problem {
  spec reading = record_at(program, input)
  claim succeeds == is_readable(reading, 0, input)
  claim if fails problem { is_first(problem, reading, 0, input) }
  claim if succeeds { is_end(result, Extent {}, reading) }

  with_counts(
    program.slot_count,
    (edit counts) => diagnose_steps(program.steps, Extent {}, input, edit counts, empty_scope()),
  )
}

fn diagnose_steps(
  steps: [Step],
  start: Extent,
  input: [u8],
  edit counts: [u64],
  scope: Scope,
) -> Extent fails Problem {
  proved require start.bytes <= input.size
  proved require are_sound(steps, scope.size, counts.size), holds_scope(counts, scope)
  spec reading = steps_at(steps, steps.size, input, start.bytes, scope)
  claim succeeds == is_readable(reading, start.bytes, input)
  claim if fails problem { is_first(problem, reading, start.bytes, input) }
  claim if succeeds {
    is_end(result, start, reading)
      and holds_scope(counts, scope_after(steps, steps.size, input, start.bytes, scope))
  }

  claim never allocates

  var at = start
  for done, step in steps {
    spec before = steps_at(steps, done, input, start.bytes, scope)
    spec inner = scope_after(steps, done, input, start.bytes, scope)

    invariant is_readable(before, start.bytes, input) and is_end(at, start, before)
    invariant holds_scope(counts, inner)

    proof steps_grow(steps, done + 1, steps.size, input, start.bytes, scope)
    at = diagnose_step(step, at, input, edit counts, proof_only(inner))
  }

  at
}

inline fn diagnose_step(
  step: Step,
  at: Extent,
  input: [u8],
  edit counts: [u64],
  scope: Scope,
) -> Extent fails Problem {
  proved require at.bytes <= input.size
  proved require is_sound(step, scope.size, counts.size), holds_scope(counts, scope)
  spec reading = step_at(step, input, at.bytes, scope)
  claim succeeds == is_readable(reading, at.bytes, input)
  claim if fails problem { is_first(problem, reading, at.bytes, input) }
  claim if succeeds {
    is_end(result, at, reading) and holds_scope(counts, scope_with(step, input, at.bytes, scope))
  }

  after = match step {
    :group(body, count) =>
      return diagnose_group(body, count.value(counts), at, input, edit counts, scope)
    :block(length, contents) =>
      return diagnose_block(length, contents, at, input, edit counts, scope)
    :stretch(stretch) => after_values(at, 1, stretch.ints.size, stretch.strings.size)
    :repeat(row, count) => after_values(at, count.value(counts), row.ints.size, row.strings.size)
    :sized_string(..) | :counted_string(_) | :terminated_string => after_values(at, 1, 0, 1)
  }

  end = measure_step(step, at.bytes, input, edit counts, scope)
  if end > input.size { fail :overrun }
  Extent { ..after, bytes: end }
}

fn diagnose_block(
  length: BlockLength,
  contents: Contents,
  start: Extent,
  input: [u8],
  edit counts: [u64],
  scope: Scope,
) -> Extent fails Problem {
  proved require is_sound(:block(length, contents), scope.size, counts.size),
    holds_scope(counts, scope)
  spec reading = block_at(length, contents, input, start.bytes, scope)
  claim succeeds == is_readable(reading, start.bytes, input)
  claim if fails problem { is_first(problem, reading, start.bytes, input) }
  claim if succeeds {
    is_end(result, start, reading) and holds_scope(counts, scope)
  }

  // A block that doesn't fit is the fault of the one around it, whatever it holds.
  (first, last) = span_at(length.encoding, length.extra, input, start.bytes) catch reason {
    match reason {
      :overrun => fail :overrun
      :less_than_extra => fail :faulty_block(start.bytes)
    }
  }

  bytes = input[first..last]
  prove bytes == bytes_at(input, first, last - first)
  inside = Extent { ..start, bytes: 0 }
  end = diagnose_contents(contents, inside, bytes, edit counts, scope) catch problem {
    match problem {
      :overrun => fail :faulty_block(start.bytes)
      :faulty_block(offset) => fail :faulty_block(first + offset)
    }
  }

  if end.bytes < bytes.size { fail :faulty_block(start.bytes) }
  Extent { ..end, bytes: last }
}

fn diagnose_contents(
  contents: Contents,
  start: Extent,
  bytes: [u8],
  edit counts: [u64],
  scope: Scope,
) -> Extent fails Problem {
  proved require start.bytes == 0
  proved require are_sound_contents(contents, scope.size, counts.size), holds_scope(counts, scope)
  spec reading = contents_in(contents, u64(bytes.size), bytes, scope)
  claim succeeds == is_readable(reading, 0, bytes)
  claim if fails problem { is_first(problem, reading, 0, bytes) }
  claim if succeeds {
    is_end(result, start, reading) and holds_scope(counts, scope)
  }

  steps = contents.steps
  at = diagnose_steps(steps, start, bytes, edit counts, scope)
  spec inner = scope_after(steps, steps.size, bytes, 0, scope)
  match contents.rest {
    :nothing => at
    :string => Extent { ..after_values(at, 1, 0, 1), bytes: bytes.size }
    :repeat(row) => {
      count = (bytes.size - at.bytes) / row.size
      end = after_values(after_values(at, 1, 1, 0), u64(count), row.ints.size, row.strings.size)
      Extent { ..end, bytes: at.bytes + count * row.size }
    }
    :group(body) =>
      diagnose_to_end(body, after_values(at, 1, 1, 0), bytes, edit counts, proof_only(inner))
  }
}

// Repeats the steps until the bytes are used up.
fn diagnose_to_end(
  body: [Step],
  start: Extent,
  bytes: [u8],
  edit counts: [u64],
  scope: Scope,
) -> Extent fails Problem {
  proved require start.bytes <= bytes.size
  proved require body_takes_a_byte(body),
    are_sound(body, scope.size, counts.size),
    holds_scope(counts, scope)
  spec room = u64(bytes.size - start.bytes)
  spec times = count_to_fill(:group(body), room, bytes, start.bytes, scope)
  spec reading = group_at(body, times, bytes, start.bytes, scope)
  claim succeeds == is_readable(reading, start.bytes, bytes)
  claim if fails problem { is_first(problem, reading, start.bytes, bytes) }
  claim if succeeds {
    is_end(result, start, reading) and holds_scope(counts, scope)
  }

  var at = start
  spec var done = 0
  while at.bytes < bytes.size {
    spec before = group_at(body, done, bytes, start.bytes, scope)

    invariant done >= 0 and is_readable(before, start.bytes, bytes) and is_end(at, start, before)
    decreases bytes.size - at.bytes

    proof {
      body_advances(body, body.size, bytes, at.bytes, scope)
      next_repetition(body, done, room, bytes, start.bytes, scope)
      group_grows(body, done + 1, times, bytes, start.bytes, scope)
    }

    at = diagnose_steps(body, at, bytes, edit counts, scope)
    spec done += 1
  }

  proof last_repetition(body, done, room, bytes, start.bytes, scope)
  at
}

fn diagnose_group(
  body: [Step],
  count: u64,
  start: Extent,
  input: [u8],
  edit counts: [u64],
  scope: Scope,
) -> Extent fails Problem {
  proved require start.bytes <= input.size
  proved require are_sound(body, scope.size, counts.size), holds_scope(counts, scope)
  spec reading = group_at(body, count, input, start.bytes, scope)
  claim succeeds == is_readable(reading, start.bytes, input)
  claim if fails problem { is_first(problem, reading, start.bytes, input) }
  claim if succeeds {
    is_end(result, start, reading) and holds_scope(counts, scope)
  }

  var at = start
  for done in 0..count {
    spec before = group_at(body, done, input, start.bytes, scope)

    // Each repetition has taken a byte, so a huge count soon runs out.
    invariant done <= at.bytes
    invariant is_readable(before, start.bytes, input) and is_end(at, start, before)

    proof group_grows(body, done + 1, count, input, start.bytes, scope)
    end = diagnose_steps(body, at, input, edit counts, scope)

    // If a repetition takes no bytes then the rest are just like it, and there may be 2^64 of them.
    if end.bytes == at.bytes {
      proof rest_are_alike(body, done, count, input, start.bytes, scope)
      spec next = steps_at(body, body.size, input, at.bytes, scope)
      proof capped_repeat(start.ints + before.ints.size, count - done, next.ints.size)
      proof capped_repeat(start.strings + before.strings.size, count - done, next.strings.size)
      return after_values(at, count - done, end.ints - at.ints, end.strings - at.strings)
    }

    at = end
  }

  at
}

fn after_values(at: Extent, count: u64, ints: Size, strings: Size) -> Extent {
  Extent { ..at, ints: advance(at.ints, count, ints), strings: advance(at.strings, count, strings) }
}
