// Says what the bytes of a whole record mean, with no shortcuts. None of it is ever run. Each way
// of measuring, reading and writing a record is proved to agree with this, and so with the others.
//
// As in field_format.stet, endless zeros come after the input, so a record always has a size.

import ../common/counts { Count }
import ../common/extents { Extent }
import ../common/integers { Encoding }
import ../common/lengths { BlockLength }
import ../common/steps { Contents, Program, Rest, Step, Stretch, is_in_field }
import ../common/strings { Fill }
import ../compiler/soundness { counts_kept }
import ./field_format { bits_at, byte_at, bytes_at, int_at, is_filled_out, string_at, zero_from }

// What some part of a record holds, and how many bytes it takes. It's clean if all the bytes
// that a reader ignores are zeros. Those are its padding, and the rest of each `chars` field.
// If it has a fault then it's malformed, and its values mean nothing.
pub spec data Reading {
  size: Int,
  ints: List<i128>,
  strings: List<List<u8>>,
  is_clean: Bool,
  fault: Fault? = none,
} where size >= 0, size > 0 or is_clean, fault is not some(first) or first.end <= size

// The first faulty block in some part of a record. `offset` is where its length is, and `end` is
// where the outermost block around it ends, both from the start of that part.
pub spec data Fault { offset: Int, end: Int } where 0 <= offset < end

pub spec fn moved(fault: Fault?, distance: Int) -> Fault? {
  require distance >= 0

  Fault { offset: (try fault).offset + distance, end: (try fault).end + distance }
}

pub spec fn nothing() -> Reading { Reading { size: 0, ints: [], strings: [], is_clean: true } }

pub spec fn Reading.then(self, next: Reading) -> Reading {
  Reading {
    size: @size + next.size,
    ints: @ints + next.ints,
    strings: @strings + next.strings,
    is_clean: @is_clean and next.is_clean,
    fault: @fault else moved(next.fault, @size),
  }
}

// The reading has no fault, and has exactly the bytes and values from `start` to `end`.
pub spec fn Reading.is_between(
  self,
  start: Extent,
  end: Extent,
  ints: [i128],
  strings: [[u8]],
) -> Bool {
  @fault is none
    and end.bytes == start.bytes + @size
    and end.ints == start.ints + @ints.size
    and end.ints <= ints.size
    and end.strings == start.strings + @strings.size
    and end.strings <= strings.size
    and ints[start.ints..end.ints] == @ints
    and strings[start.strings..end.strings] == @strings
}

// The reading has no fault, and has exactly this size and these values.
pub spec fn Reading.is_all(self, size: Int, ints: [i128], strings: [[u8]]) -> Bool {
  @fault is none and @size == size and @ints == ints and @strings == strings
}

// The reading has no fault. If it begins at `start`, there's enough input for it, and room for its
// values.
pub spec fn Reading.fits(self, start: Extent, input: [u8], ints: [i128], strings: [[u8]]) -> Bool {
  @fault is none
    and start.bytes + @size <= input.size
    and start.ints + @ints.size <= ints.size
    and start.strings + @strings.size <= strings.size
}

pub spec fn one_string(string: [u8], size: Int) -> Reading {
  require size >= 0

  Reading { size, ints: [], strings: [string], is_clean: true }
}

// Returns the record at the start of the input.
pub spec fn record_at(program: Program, input: [u8]) -> Reading {
  steps_at(program.steps, program.steps.size, input, 0, [])
}

// Reads the first `done` steps. `scope` has the counts that come before them, by slot.
pub spec fn steps_at(steps: [Step], done: Int, input: [u8], at: Int, scope: [u64]) -> Reading {
  opaque

  claim if done == 0 { result == nothing() }

  if not 0 < done <= steps.size { return nothing() }
  before = steps_at(steps, done - 1, input, at, scope)
  before.then(
    step_at(
      steps[done - 1],
      input,
      at + before.size,
      scope_after(steps, done - 1, input, at, scope),
    )
  )
}

// Returns the counts that are in scope after the first `done` steps.
pub spec fn scope_after(steps: [Step], done: Int, input: [u8], at: Int, scope: [u64]) -> [u64] {
  opaque

  claim result.size == scope.size + counts_kept(steps, done)
  claim every i in 0..scope.size { result[i] == scope[i] }

  if not 0 < done <= steps.size { return scope }
  start = at + steps_at(steps, done - 1, input, at, scope).size
  scope_with(steps[done - 1], input, start, scope_after(steps, done - 1, input, at, scope))
}

// A group's own counts go out of scope when it ends, so only a stretch adds any.
pub spec fn scope_with(step: Step, input: [u8], at: Int, scope: [u64]) -> [u64] {
  if step is :stretch(stretch) { scope + counts_at(stretch, input, at) } else { scope }
}

pub spec fn step_at(step: Step, input: [u8], at: Int, scope: [u64]) -> Reading {
  opaque

  match step {
    :stretch(stretch) => stretch_at(stretch, input, at)
    :repeat(stretch, count) => rows_at(stretch, count_in(count, scope), input, at)
    :group(body, count) => group_at(body, count_in(count, scope), input, at, scope)
    :sized_string(fill, count) => sized_at(fill, count_in(count, scope), input, at)
    :counted_string(length) => counted_at(length, input, at)
    :terminated_string => terminated_at(input, at)
    :block(length, contents) => block_at(length, contents, input, at, scope)
  }
}

// A block's items are read from a copy of its own bytes, so they can't see any others.
pub spec fn block_at(
  length: BlockLength,
  contents: Contents,
  input: [u8],
  at: Int,
  scope: [u64],
) -> Reading {
  opaque

  claim result.size == length.encoding.size + room_at(length, input, at)

  size = room_at(length, input, at)
  inside = contents_in(contents, size, bytes_at(input, at + length.encoding.size, size), scope)
  Reading {
    ..inside,
    size: length.encoding.size + Int(size),
    fault: fault_of_block(length, input, at, inside),
  }
}

// Returns how many bytes a block's items have to fill. A length that's less than its extra leaves
// them none, and is at fault whatever they take.
pub spec fn room_at(length: BlockLength, input: [u8], at: Int) -> u64 {
  u64(max(bits_at(length.encoding, input, at) - length.extra, 0))
}

// Reads a block's items from its `size` bytes. They may take fewer bytes than that, or more.
pub spec fn contents_in(contents: Contents, size: u64, bytes: [u8], scope: [u64]) -> Reading {
  opaque

  steps = contents.steps
  before = steps_at(steps, steps.size, bytes, 0, scope)
  inner = scope_after(steps, steps.size, bytes, 0, scope)
  count = count_to_fill(contents.rest, u64(max(size - before.size, 0)), bytes, before.size, inner)
  before.then(rest_at(contents.rest, count, bytes, before.size, inner))
}

// Reads the item whose count is `*`, as if it had this count.
pub spec fn rest_at(rest: Rest, count: u64, input: [u8], at: Int, scope: [u64]) -> Reading {
  match rest {
    :nothing => nothing()
    :string => one_string(bytes_at(input, at, count), count)
    :repeat(row) => one_count(count).then(rows_at(row, count, input, at))
    :group(body) => one_count(count).then(group_at(body, count, input, at, scope))
  }
}

pub spec fn one_count(count: u64) -> Reading { Reading { ..nothing(), ints: [count] } }

// Returns what `*` stands for, when the block has `room` more bytes. If the rows can't fill those
// then the block is at fault whatever their count is.
pub spec fn count_to_fill(rest: Rest, room: u64, input: [u8], at: Int, scope: [u64]) -> u64 {
  match rest {
    :nothing | :string => room
    :repeat(row) => u64(room / max(row.size, 1))
    :group(body) => times_begun(body, room, room, input, at, scope)
  }
}

// Returns how many of the first `most` repetitions begin within `room` bytes.
pub spec fn times_begun(
  body: [Step],
  most: u64,
  room: Int,
  input: [u8],
  at: Int,
  scope: [u64],
) -> u64 {
  opaque

  claim result <= most
  claim result == 0 or group_at(body, result - 1, input, at, scope).size < room
  claim every done in result..most { group_at(body, done, input, at, scope).size >= room }

  if most == 0 or group_at(body, most - 1, input, at, scope).size < room { return most }
  times_begun(body, most - 1, room, input, at, scope)
}

// A fault in an inner block is met first, unless that block passes this one's end.
pub spec fn fault_of_block(length: BlockLength, input: [u8], at: Int, inside: Reading) -> Fault? {
  size = room_at(length, input, at)
  end = length.encoding.size + Int(size)
  if inside.fault is some(inner) and inner.end <= size {
    return Fault { offset: length.encoding.size + inner.offset, end }
  }

  is_exact = bits_at(length.encoding, input, at) == inside.size + length.extra
  if is_exact { none } else { Fault { offset: 0, end } }
}

pub spec fn count_in(count: Count, scope: [u64]) -> u64 {
  match count {
    :fixed(times) => times
    :slot(slot) => scope.get(slot) else 0
  }
}

pub spec fn group_at(body: [Step], count: Int, input: [u8], at: Int, scope: [u64]) -> Reading {
  opaque

  claim if count == 0 { result == nothing() }

  if count <= 0 { return nothing() }
  before = group_at(body, count - 1, input, at, scope)
  before.then(steps_at(body, body.size, input, at + before.size, scope))
}

pub spec fn rows_at(row: Stretch, count: Int, input: [u8], at: Int) -> Reading {
  opaque

  claim if count >= 0 {
    result.size == count * row.size
      and result.ints.size == count * row.ints.size
      and result.strings.size == count * row.strings.size
  }

  claim result.fault is none

  if count <= 0 { return nothing() }
  before = rows_at(row, count - 1, input, at)
  before.then(stretch_at(row, input, at + before.size))
}

pub spec fn stretch_at(stretch: Stretch, input: [u8], at: Int) -> Reading {
  opaque

  claim result.size == stretch.size and result.fault is none
  claim result.ints.size == stretch.ints.size and result.strings.size == stretch.strings.size
  claim every i, field in stretch.ints {
    result.ints[i] == int_at(field.encoding, input, at + field.offset)
  }

  claim every i, field in stretch.strings {
    result.strings[i] == string_at(field.fill, input, at + field.offset, field.size)
  }

  claim result.is_clean == is_clean_at(stretch, input, at)

  Reading {
    size: stretch.size,
    ints: stretch.ints.map(field => int_at(field.encoding, input, at + field.offset)),
    strings: stretch.strings.map(
      field => string_at(field.fill, input, at + field.offset, field.size)
    ),
    is_clean: is_clean_at(stretch, input, at),
  }
}

pub spec fn is_clean_at(stretch: Stretch, input: [u8], at: Int) -> Bool {
  opaque

  has_zero_padding(stretch, input, at) and every field in stretch.strings {
    is_filled_out(field.fill, input, at + field.offset, field.size)
  }
}

pub spec fn has_zero_padding(stretch: Stretch, input: [u8], at: Int) -> Bool {
  every i in at..at + stretch.size {
    byte_at(input, i) == 0 or is_in_field(stretch.ints, stretch.strings, i - at)
  }
}

// Returns those of a stretch's integers that later steps use as counts.
pub spec fn counts_at(stretch: Stretch, input: [u8], at: Int) -> [u64] {
  opaque

  claim result.size == stretch.counts.size
  claim every i, count in stretch.counts {
    result[i]
      == bits_at(stretch.ints[count.index].encoding, input, at + stretch.ints[count.index].offset)
  }

  stretch.counts.map(count => if stretch.ints.get(count.index) is some(field) {
    bits_at(field.encoding, input, at + field.offset)
  } else {
    0
  })
}

pub spec fn sized_at(fill: Fill, size: u64, input: [u8], at: Int) -> Reading {
  Reading {
    ..one_string(string_at(fill, input, at, size), size),
    is_clean: is_filled_out(fill, input, at, size),
  }
}

pub spec fn counted_at(length: Encoding, input: [u8], at: Int) -> Reading {
  size = bits_at(length, input, at)
  one_string(bytes_at(input, at + length.size, size), length.size + Int(size))
}

pub spec fn terminated_at(input: [u8], at: Int) -> Reading {
  size = zero_from(input, at) - at
  one_string(bytes_at(input, at, size), size + 1)
}
