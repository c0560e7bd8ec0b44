// Says what a record means by its plan, in the words of format.stet. None of it is ever run.

import ../common/integers { Encoding }
import ../common/steps { Program, Step, stretch_of }
import ../fast/plans { Head, Plan, Segment }
import ./field_format { bits_at }
import ./format {
  Reading, counted_at, nothing, record_at, step_at, steps_at, stretch_at, terminated_at,
}

// The plan means the same as the steps, whatever the input.
pub spec fn stands_for(plan: Plan, program: Program) -> Bool {
  opaque

  has_no_empty_repeat(plan)
    and every input: List<u8> { plan_at(plan, input, 0) == record_at(program, input) }
}

// Each repetition takes a byte or a value, so a huge count of them soon runs out.
pub spec fn has_no_empty_repeat(plan: Plan) -> Bool {
  match plan {
    :rows(_, row) => row.stretch.value_count() > 0
    :group(_, segments) => segments.size > 0
      and every segment in segments { takes_something(segment) }
    :several(plans) => every part in plans { has_no_empty_repeat(part) }
    else => true
  }
}

pub spec fn takes_something(segment: Segment) -> Bool {
  segment is not :fields(fields) or fields.stretch.size + fields.stretch.strings.size > 0
}

pub spec fn plan_at(plan: Plan, input: [u8], at: Int) -> Reading {
  opaque

  match plan {
    :fields(fields) => stretch_at(fields.stretch, input, at)
    :segments(segments) => segments_at(segments, segments.size, input, at)
    :several(plans) => plans_at(plans, plans.size, input, at)
    :rows(head, _)
      | :array(head, _)
      | :entries(head, _, _)
      | :group(head, _)
      | :sized_string(head, _) => stretch_at(head.fields.stretch, input, at)
        .then(step_at(tail_of(plan, times_at(head, input, at)), input, at + head.size(), []))
  }
}

pub spec fn plans_at(plans: [Plan], done: Int, input: [u8], at: Int) -> Reading {
  opaque

  claim if done == 0 { result == nothing() }

  if not 0 < done <= plans.size { return nothing() }
  before = plans_at(plans, done - 1, input, at)
  before.then(plan_at(plans[done - 1], input, at + before.size))
}

pub spec fn segments_at(segments: [Segment], done: Int, input: [u8], at: Int) -> Reading {
  steps_at(steps_of(segments), done, input, at, [])
}

pub spec fn segment_at(segment: Segment, input: [u8], at: Int) -> Reading {
  match segment {
    :fields(fields) => stretch_at(fields.stretch, input, at)
    :counted_string(length) => counted_at(length.encoding, input, at)
    :terminated_string => terminated_at(input, at)
  }
}

pub spec fn head_in(plan: Plan) -> Head? {
  match plan {
    :rows(head, _)
      | :array(head, _)
      | :entries(head, _, _)
      | :group(head, _)
      | :sized_string(head, _) => head
    :fields(_) | :segments(_) | :several(_) => none
  }
}

pub spec fn head_at(head: Head, input: [u8], at: Int) -> Reading {
  stretch_at(head.fields.stretch, input, at)
}

// Returns the count of the repeat that follows a head.
pub spec fn times_at(head: Head, input: [u8], at: Int) -> u64 {
  match head.count {
    :fixed(count) => count
    :field(field) => bits_at(field.encoding, input, at + field.offset)
  }
}

// Returns the step that follows a plan's head, once its count is known.
pub spec fn tail_of(plan: Plan, count: u64) -> Step {
  match plan {
    :rows(_, row) => :repeat(row.stretch, :fixed(count))
    :array(_, encoding) => :repeat(stretch_of(encoding), :fixed(count))
    :entries(_, key, length) => :group(entry_of(key, length.encoding), :fixed(count))
    :group(_, segments) => :group(steps_of(segments), :fixed(count))
    :sized_string(_, fill) => :sized_string(fill, :fixed(count))
    :fields(_) | :segments(_) | :several(_) => :group([], :fixed(0))
  }
}

pub spec fn entry_of(key: Encoding, length: Encoding) -> [Step] {
  [:stretch(stretch_of(key)), :counted_string(length)]
}

pub spec fn steps_of(segments: [Segment]) -> [Step] {
  opaque

  claim result.size == segments.size
    and every i, segment in segments { result[i] == step_of(segment) }

  segments.map(segment => step_of(segment))
}

pub spec fn step_of(segment: Segment) -> Step {
  match segment {
    :fields(fields) => :stretch(fields.stretch)
    :counted_string(length) => :counted_string(length.encoding)
    :terminated_string => :terminated_string
  }
}
