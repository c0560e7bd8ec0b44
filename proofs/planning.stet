// Shows that each pass of `plan_of` keeps the meaning of the steps that it has taken so far.

import ../common/counts { Count }
import ../common/steps { Step, Stretch }
import ../compiler/soundness { are_sound, counts_kept, is_sound }
import ../fast/plans { Fields, Head, Plan, Segment }
import ../spec/format {
  count_in, counts_at, group_at, rows_at, scope_after, scope_with, step_at, steps_at, stretch_at,
}
import ../spec/plan_format {
  has_no_empty_repeat, head_in, plan_at, plans_at, segments_at, step_of, steps_of, tail_of,
  times_at,
}
import ./repeats { next_step }

pub spec fn has_same_fields(a: Stretch, b: Stretch) -> Bool {
  a.size == b.size and a.ints == b.ints and a.strings == b.strings
}

// The steps use no count, and read the same fields.
pub spec fn is_like(a: Step, b: Step) -> Bool {
  match a {
    :stretch(stretch) => b is :stretch(other) and has_same_fields(stretch, other)
    :counted_string(_) | :terminated_string => a == b
    else => false
  }
}

pub spec fn are_like(a: [Step], b: [Step]) -> Bool {
  a.size == b.size and every i in 0..a.size { is_like(a[i], b[i]) }
}

// The steps of `a` from `first` on read what the first `done` steps of `b` do.
proof fn like_run(
  a: [Step],
  first: Int,
  a_scope: [u64],
  b: [Step],
  done: Int,
  b_scope: [u64],
  input: [u8],
  at: Int,
) {
  spec before = steps_at(a, first, input, at, a_scope)

  require 0 <= first, 0 <= done <= b.size, first + done <= a.size
  require every i in 0..done { is_like(a[first + i], b[i]) }
  decreases done

  claim steps_at(a, first + done, input, at, a_scope)
    == before.then(steps_at(b, done, input, at + before.size, b_scope))

  if done > 0 { like_run(a, first, a_scope, b, done - 1, b_scope, input, at) }
}

proof fn like_steps(a: [Step], a_scope: [u64], b: [Step], b_scope: [u64], input: [u8], at: Int) {
  require b.size <= a.size, every i in 0..b.size { is_like(a[i], b[i]) }
  claim steps_at(a, b.size, input, at, a_scope) == steps_at(b, b.size, input, at, b_scope)

  like_run(a, 0, a_scope, b, b.size, b_scope, input, at)
}

proof fn like_group(a: [Step], scope: [u64], b: [Step], count: Int, input: [u8], at: Int) {
  require are_like(a, b)
  claim group_at(a, count, input, at, scope) == group_at(b, count, input, at, [])

  if count > 0 {
    like_group(a, scope, b, count - 1, input, at)
    like_steps(a, scope, b, [], input, at + group_at(a, count - 1, input, at, scope).size)
  }
}

proof fn like_rows(a: Stretch, b: Stretch, count: Int, input: [u8], at: Int) {
  require has_same_fields(a, b)
  claim rows_at(a, count, input, at) == rows_at(b, count, input, at)

  if count > 0 { like_rows(a, b, count - 1, input, at) }
}

proof fn joined_segments(a: [Segment], b: [Segment], input: [u8], at: Int) {
  spec first = segments_at(a, a.size, input, at)
  claim segments_at(a + b, a.size + b.size, input, at)
    == first.then(segments_at(b, b.size, input, at + first.size))

  like_steps(steps_of(a + b), [], steps_of(a), [], input, at)
  like_run(steps_of(a + b), a.size, [], steps_of(b), b.size, [], input, at)
}

proof fn one_segment(segment: Segment, scope: [u64], input: [u8], at: Int) {
  claim segments_at([segment], 1, input, at) == step_at(step_of(segment), input, at, scope)
}

proof fn repeated_segments(segments: [Segment], count: Int, input: [u8], at: Int) {
  spec all = segments.repeat(count)

  require count >= 0
  decreases count

  claim segments_at(all, all.size, input, at) == group_at(steps_of(segments), count, input, at, [])
  claim every segment in all { segments.has(segment) }

  if count > 0 {
    repeated_segments(segments, count - 1, input, at)
    joined_segments(segments.repeat(count - 1), segments, input, at)
  }
}

// The segments are the step, or else are a short group written out.
pub spec fn is_folded(segments: [Segment], step: Step) -> Bool {
  opaque

  if step is :group(body, :fixed(count)) {
    any once: List<Segment> { steps_of(once) == body and segments == once.repeat(count) }
  } else {
    segments is [segment] and step_of(segment) == step
  }
}

// The plans, and then the segments, mean what the first `done` steps do.
pub spec fn has_taken(
  plans: [Plan],
  segments: [Segment],
  steps: [Step],
  done: Int,
  input: [u8],
) -> Bool {
  opaque

  planned = plans_at(plans, plans.size, input, 0)
  read = steps_at(steps, done, input, 0, [])
  read == planned.then(segments_at(segments, segments.size, input, planned.size))
    and (segments.last() is not some(:fields(last))
      or has_counts(
        last.stretch,
        input,
        read.size - last.stretch.size,
        scope_after(steps, done, input, 0, []),
      ))
}

// Any of this stretch's counts that are in scope came from the stretch at `at`.
spec fn has_counts(stretch: Stretch, input: [u8], at: Int, scope: [u64]) -> Bool {
  every i, count in stretch.counts {
    count.slot >= scope.size or scope[count.slot] == counts_at(stretch, input, at)[i]
  }
}

pub proof fn take_segments(
  plans: [Plan],
  segments: [Segment],
  more: [Segment],
  steps: [Step],
  done: Int,
  slot_count: Int,
  input: [u8],
) {
  require 0 <= done < steps.size, are_sound(steps, 0, slot_count), is_folded(more, steps[done])
  require has_taken(plans, segments, steps, done, input)
  claim has_taken(plans, segments + more, steps, done + 1, input)

  at = steps_at(steps, done, input, 0, []).size
  scope = scope_after(steps, done, input, 0, [])
  joined_segments(segments, more, input, plans_at(plans, plans.size, input, 0).size)
  folded_meaning(more, steps[done], scope, slot_count, input, at)
}

proof fn folded_meaning(
  segments: [Segment],
  step: Step,
  scope: [u64],
  slot_count: Int,
  input: [u8],
  at: Int,
) {
  spec read = step_at(step, input, at, scope)

  require is_folded(segments, step), is_sound(step, scope.size, slot_count)

  claim segments_at(segments, segments.size, input, at) == read
  claim if segments.size == 0 { step is not :stretch(_) }
  claim if segments.last() is some(:fields(last)) {
    has_counts(
      last.stretch,
      input,
      at + read.size - last.stretch.size,
      scope_with(step, input, at, scope),
    )
  }

  if step is :group(body, :fixed(count)) {
    prove every once: List<Segment> {
      if steps_of(once) == body and segments == once.repeat(count) {
        segments_at(segments, segments.size, input, at) == read
          and every segment in segments { is_local(segment, scope.size) }
      }
    } by {
      repeated_segments(once, count, input, at)
      like_group(body, scope, body, count, input, at)
      prove every i, segment in once { is_local(segment, scope.size) } by {
        prove is_sound(body[i], scope.size + counts_kept(body, i), slot_count)
      }
    }
  }
}

spec fn is_local(segment: Segment, depth: Int) -> Bool {
  segment is not :fields(fields) or every count in fields.stretch.counts { count.slot >= depth }
}

proof fn one_more_plan(plans: [Plan], plan: Plan, input: [u8]) {
  spec before = plans_at(plans, plans.size, input, 0)
  claim plans_at(plans + [plan], plans.size + 1, input, 0)
    == before.then(plan_at(plan, input, before.size))
}

// `after` is the plans, and then one for the segments if there are any.
pub spec fn is_closed(after: [Plan], plans: [Plan], segments: [Segment]) -> Bool {
  if segments.size == 0 { return after == plans }
  after.last() is some(last) and after == plans + [last] and is_plan_of(last, segments)
}

pub spec fn is_plan_of(plan: Plan, segments: [Segment]) -> Bool {
  (plan is :segments(all) and all == segments)
    or (plan is :fields(fields) and segments == [Segment.fields(fields)])
}

proof fn closed_meaning(after: [Plan], plans: [Plan], segments: [Segment], input: [u8]) {
  spec before = plans_at(plans, plans.size, input, 0)

  require is_closed(after, plans, segments)

  claim plans_at(after, after.size, input, 0)
    == before.then(segments_at(segments, segments.size, input, before.size))
}

// The plan is for this stretch, and then this step, whose count is fixed or is in the stretch.
pub spec fn is_plan_of_repeat(plan: Plan, before: Stretch, step: Step) -> Bool {
  head = head_in(plan) else return false
  head.fields.stretch == before and match (step, tail_of(plan, 0)) {
    (:repeat(a, count), :repeat(b, _)) => is_count_of(head, count) and has_same_fields(a, b)
    (:group(a, count), :group(b, _)) => is_count_of(head, count) and are_like(a, b)
    (:sized_string(a, count), :sized_string(b, _)) => is_count_of(head, count) and a == b
    else => false
  }
}

pub spec fn is_count_of(head: Head, count: Count) -> Bool {
  match head.count {
    :fixed(times) => count == :fixed(times)
    :field(field) => any kept in head.fields.stretch.counts {
      kept.index == field.index and count == :slot(kept.slot)
    }
  }
}

proof fn repeat_meaning(
  plan: Plan,
  before: Stretch,
  step: Step,
  scope: [u64],
  slot_count: Int,
  input: [u8],
  at: Int,
) {
  require is_plan_of_repeat(plan, before, step), is_sound(step, scope.size, slot_count)
  require has_counts(before, input, at, scope)
  claim plan_at(plan, input, at)
    == stretch_at(before, input, at).then(step_at(step, input, at + before.size, scope))

  if head_in(plan) is some(head) {
    times = times_at(head, input, at)
    tail = tail_of(plan, times)
    unfold plan_at(plan, input, at)
    unfold step_at(step, input, at + before.size, scope)
    unfold step_at(tail, input, at + before.size, [])
    if step is :repeat(_, count) | :group(_, count) | :sized_string(_, count) {
      prove count_in(count, scope) == times
    }

    if step is :repeat(a, _) and tail is :repeat(b, _) {
      like_rows(a, b, times, input, at + before.size)
    }

    if step is :group(a, _) and tail is :group(b, _) {
      like_group(a, scope, b, times, input, at + before.size)
    }
  }
}

// `before` was taken off the end of the segments, to leave `rest`, or else it's empty.
pub spec fn is_split(segments: [Segment], rest: [Segment], before: Fields) -> Bool {
  segments == rest + [Segment.fields(before)]
    or (segments == rest and before.stretch.size == 0 and before.stretch.value_count() == 0)
}

pub proof fn take_repeat(
  plans: [Plan],
  segments: [Segment],
  rest: [Segment],
  before: Fields,
  closed: [Plan],
  plan: Plan,
  steps: [Step],
  done: Int,
  slot_count: Int,
  input: [u8],
) {
  require 0 <= done < steps.size, are_sound(steps, 0, slot_count)
  require is_split(segments, rest, before),
    is_closed(closed, plans, rest),
    is_plan_of_repeat(plan, before.stretch, steps[done])
  require has_taken(plans, segments, steps, done, input)
  claim has_taken(closed + [plan], [], steps, done + 1, input)

  scope = scope_after(steps, done, input, 0, [])
  closed_meaning(closed, plans, rest, input)
  planned = plans_at(closed, closed.size, input, 0)
  head = stretch_at(before.stretch, input, planned.size)
  prove steps_at(steps, done, input, 0, []) == planned.then(head) by {
    joined_segments(
      rest,
      [Segment.fields(before)],
      input,
      plans_at(plans, plans.size, input, 0).size,
    )
    one_segment(:fields(before), [], input, planned.size)
  }

  repeat_meaning(plan, before.stretch, steps[done], scope, slot_count, input, planned.size)
  one_more_plan(closed, plan, input)
  next_step(steps, done, input, 0, [])
  all = plans_at(closed + [plan], closed.size + 1, input, 0)
  prove steps_at(steps, done + 1, input, 0, []) == all
}

pub proof fn take_all(
  plans: [Plan],
  segments: [Segment],
  closed: [Plan],
  plan: Plan,
  steps: [Step],
  input: [u8],
) {
  require has_taken(plans, segments, steps, steps.size, input), is_closed(closed, plans, segments)
  require closed == [plan] or (plan is :several(parts) and parts == closed)
  claim plan_at(plan, input, 0) == steps_at(steps, steps.size, input, 0, [])

  closed_meaning(closed, plans, segments, input)
}

pub proof fn sound_repeat(plan: Plan, before: Stretch, step: Step, depth: Int, slot_count: Int) {
  require is_plan_of_repeat(plan, before, step), is_sound(step, depth, slot_count)
  claim plan is :rows(..) or has_no_empty_repeat(plan)
}
