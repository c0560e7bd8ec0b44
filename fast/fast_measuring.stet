// Works out a record's size in bytes by its plan. Like measuring.stet, it reads the input as if
// endless zeros came after it.

import ../common/integers { Encoding }
import ../common/lengths { load_length, with_length }
import ../common/steps { Step }
import ../general/measuring { load_padded }
import ../proofs/plan_parts { next_segment, one_entry, same_plan }
import ../proofs/repeats { rest_are_alike }
import ../spec/field_format { bits_at }
import ../spec/format { counted_at, group_at, step_at, steps_at }
import ../spec/plan_format {
  entry_of, head_in, plan_at, plans_at, segments_at, steps_of, tail_of, times_at,
}
import ./plans { Head, Plan, Prefix, Segment }
import ./zeros { find_zero }

// Returns none for a record of more than 2^56 bytes, which is left to measuring.stet.
pub simd fn size_of(plan: Plan, input: [u8]) -> Size? {
  claim if result is some(size) { size == plan_at(plan, input, 0).size }
  claim never allocates

  proof if head_in(plan) is some(head) {
    unfold step_at(tail_of(plan, times_at(head, input, 0)), input, head.size(), [])
  }

  match plan {
    :fields(fields) => fields.stretch.size
    :segments(segments) => end_of_segments(segments, input, 0)
    :rows(head, row) => end_of_repeat(head.size(), count_of(head, input), row.stretch.size)
    :array(head, encoding) => end_of_repeat(head.size(), count_of(head, input), encoding.size)
    :sized_string(head, _) => end_of_repeat(head.size(), count_of(head, input), 1)
    :entries(head, key, length) => {
      key_size = key.size
      prove every at: Size {
        steps_at(entry_of(key, length.encoding), 2, input, at, []).size
          == key_size + counted_at(length.encoding, input, at + key_size).size
      } by {
        one_entry(key, length.encoding, input, at)
      }

      end_of_group(
        head,
        proof_only(entry_of(key, length.encoding)),
        input,
        at => end_of_counted(length, input, at + key_size),
      )
    }
    :group(head, segments) => end_of_group(
      head,
      proof_only(steps_of(segments)),
      input,
      at => end_of_segments(segments, input, at),
    )
    :several(plans) => {
      var at: Size = 0
      for done, part in plans {
        invariant at == plans_at(plans, done, input, 0).size

        proof same_plan(part, input, at, input[min(at, input.size)..], 0)
        at = try Size.of(at + try size_of(part, input[min(at, input.size)..]))
      }

      at
    }
  }
}

inline fn end_of_segments(segments: [Segment], input: [u8], start: Size) -> Size? {
  claim if result is some(end) {
    end == start + segments_at(segments, segments.size, input, start).size
  }

  var at = start
  for done, segment in segments {
    proof next_segment(segments, done, input, start)
    at = try match segment {
      :fields(fields) => Size.of(at + fields.stretch.size)
      :counted_string(length) => end_of_counted(length, input, at)
      :terminated_string => Size.of(if at < input.size { find_zero(input, at) + 1 } else { at + 1 })
    }
  }

  at
}

inline fn end_of_counted(length: Prefix, input: [u8], at: Int) -> Size? {
  claim if result is some(end) { end == at + counted_at(length.encoding, input, at).size }

  end_of_repeat(at + length.size, length_at(length.encoding, input, at), 1)
}

inline fn end_of_group(
  head: Head,
  body: ProofOnly<List<Step>>,
  input: [u8],
  end_of_one: fn(Size) -> Size?,
) -> Size? {
  proved require every at: Size {
    if end_of_one(at) is some(end) { end == at + steps_at(body, body.size, input, at, []).size }
  }

  claim if result is some(end) {
    end == head.size() + group_at(body, times_at(head, input, 0), input, head.size(), []).size
  }

  var at = head.size(), left = count_of(head, input)
  spec count = left
  while left > 0 {
    // Each repetition has begun at a later byte of the input, so a huge count soon runs out.
    invariant count - left <= at and count - left <= input.size
    invariant left <= count
      and at == head.size() + group_at(body, count - left, input, head.size(), []).size

    end = try end_of_one(at)

    // If a repetition reads no input then the rest are just like it.
    if at >= input.size or end == at {
      proof rest_are_alike(body, count - left, count, input, head.size(), [])
      return end_of_repeat(at, left, end - at)
    }

    at = end
    left -= 1
  }

  at
}

inline fn end_of_repeat(start: Int, count: u64, size: Size) -> Size? {
  claim if result is some(end) { end == start + count * size }

  Size.of(start + try Size.of(try count.checked_mul(u64(size))))
}

inline fn count_of(head: Head, input: [u8]) -> u64 {
  match head.count {
    :fixed(count) => count
    :field(field) => length_at(field.encoding, input, field.offset)
  }
}

inline fn length_at(encoding: Encoding, input: [u8], at: Int) -> u64 {
  claim if encoding.min == 0 { result == bits_at(encoding, input, at) }

  if at + encoding.size <= input.size {
    return with_length(encoding, constant => load_length(constant, input, at))
  }

  if at >= input.size { 0 } else { u64(load_padded(encoding, input, at)) }
}
