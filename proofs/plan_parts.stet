// Lemmas about the parts of a plan, for the code that runs one.

import ../common/integers { Encoding }
import ../common/steps { stretch_of }
import ../fast/plans { Head, Plan, Segment }
import ../spec/field_format { int_at }
import ../spec/format { counted_at, group_at, rows_at, steps_at, stretch_at }
import ../spec/plan_format {
  entry_of, head_at, head_in, plan_at, plans_at, segment_at, segments_at, steps_of, tail_of,
  times_at,
}
import ./locality { agree, same_int, same_step, same_steps, same_stretch }
import ./repeats { is_part }

pub proof fn next_segment(segments: [Segment], done: Int, input: [u8], at: Int) {
  spec before = segments_at(segments, done, input, at)

  require 0 <= done < segments.size

  claim segments_at(segments, done + 1, input, at)
    == before.then(segment_at(segments[done], input, at + before.size))
}

pub proof fn one_entry(key: Encoding, length: Encoding, input: [u8], at: Int) {
  claim steps_at(entry_of(key, length), 2, input, at, [])
    == stretch_at(stretch_of(key), input, at).then(counted_at(length, input, at + key.size))
}

pub proof fn plans_grow(plans: [Plan], done: Int, count: Int, input: [u8], at: Int) {
  require 0 <= done <= count <= plans.size
  decreases count
  claim is_part(plans_at(plans, done, input, at), plans_at(plans, count, input, at))

  if done < count { plans_grow(plans, done, count - 1, input, at) }
}

pub proof fn same_plan(plan: Plan, a: [u8], a_at: Int, b: [u8], b_at: Int) {
  require agree(a, a_at, b, b_at, plan_at(plan, a, a_at).size)
  claim plan_at(plan, a, a_at) == plan_at(plan, b, b_at)

  if plan is :fields(fields) { same_stretch(fields.stretch, a, a_at, b, b_at) }
  if plan is :segments(segments) {
    same_steps(steps_of(segments), segments.size, [], a, a_at, b, b_at)
  }

  if plan is :several(plans) { same_plans(plans, plans.size, a, a_at, b, b_at) }
  if head_in(plan) is some(head) {
    same_stretch(head.fields.stretch, a, a_at, b, b_at)
    if head.count is :field(field) {
      same_int(field.encoding, a, a_at + field.offset, b, b_at + field.offset)
    }

    same_step(
      tail_of(plan, times_at(head, a, a_at)),
      [],
      a,
      a_at + head.size(),
      b,
      b_at + head.size(),
    )
  }
}

pub proof fn same_plans(plans: [Plan], done: Int, a: [u8], a_at: Int, b: [u8], b_at: Int) {
  require agree(a, a_at, b, b_at, plans_at(plans, done, a, a_at).size)
  claim plans_at(plans, done, a, a_at) == plans_at(plans, done, b, b_at)

  if 0 < done <= plans.size {
    same_plans(plans, done - 1, a, a_at, b, b_at)
    size = plans_at(plans, done - 1, a, a_at).size
    same_plan(plans[done - 1], a, a_at + size, b, b_at + size)
  }
}

pub proof fn entries_have_one_of_each(
  key: Encoding,
  length: Encoding,
  count: Int,
  input: [u8],
  at: Int,
) {
  spec entries = group_at(entry_of(key, length), count, input, at, [])

  require count >= 0
  decreases count

  claim entries.ints.size == count and entries.strings.size == count and entries.fault is none

  if count > 0 { entries_have_one_of_each(key, length, count - 1, input, at) }
}

pub proof fn next_entry(key: Encoding, length: Encoding, done: Int, input: [u8], at: Int) {
  spec before = group_at(entry_of(key, length), done, input, at, [])
  spec after = group_at(entry_of(key, length), done + 1, input, at, [])
  spec value = counted_at(length, input, at + before.size + key.size)

  require done >= 0

  claim after.size == before.size + key.size + value.size
  claim after.ints == before.ints + [int_at(key, input, at + before.size)]
  claim after.strings == before.strings + value.strings
  claim after.is_clean == before.is_clean

  one_entry(key, length, input, at + before.size)
}

pub proof fn column_is_array(encoding: Encoding, count: Int, bytes: [u8], ints: [i128]) {
  require 0 <= count <= ints.size
  require every row in 0..count { ints[row] == int_at(encoding, bytes, row * encoding.size) }
  decreases count
  claim rows_at(stretch_of(encoding), count, bytes, 0).ints == ints[..count]
  claim rows_at(stretch_of(encoding), count, bytes, 0).is_clean

  if count > 0 { column_is_array(encoding, count - 1, bytes, ints) }
}

pub proof fn same_head(head: Head, a: [u8], b: [u8], at: Int) {
  require agree(a, at, b, at, head.size())
  claim head_at(head, a, at) == head_at(head, b, at)
    and times_at(head, a, at) == times_at(head, b, at)

  same_stretch(head.fields.stretch, a, at, b, at)
}
