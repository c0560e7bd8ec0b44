// What the code that runs steps takes for granted about them. The parser isn't proved, so this is
// checked once, as each template is compiled.

import ../common/counts { Count }
import ../common/steps { Contents, Rest, Step, Stretch }

// `depth` counts are in scope before these steps, and the scratch array has `slot_count` slots.
pub spec fn are_sound(steps: [Step], depth: Int, slot_count: Int) -> Bool {
  opaque

  every i in 0..steps.size {
    is_sound(steps[i], depth + counts_kept(steps, i), slot_count)
  }
}

// A step only uses counts that are in scope, and keeps its own in the next free slots.
pub spec fn is_sound(step: Step, depth: Int, slot_count: Int) -> Bool {
  match step {
    :stretch(stretch) => stretch.size + stretch.strings.size > 0
      and depth + stretch.counts.size <= slot_count
      and every i, field in stretch.counts { field.slot == depth + i }
    :repeat(stretch, count) => stretch.size + stretch.strings.size > 0 and is_known(count, depth)
    :group(body, count) =>
      body.size > 0 and is_known(count, depth) and are_sound(body, depth, slot_count)
    :sized_string(_, count) => is_known(count, depth)
    :counted_string(length) => length.min == 0
    :terminated_string => true
    :block(length, contents) =>
      length.encoding.min == 0 and are_sound_contents(contents, depth, slot_count)
  }
}

pub spec fn are_sound_contents(contents: Contents, depth: Int, slot_count: Int) -> Bool {
  steps = contents.steps
  are_sound(steps, depth, slot_count)
    and is_sound_rest(contents.rest, depth + counts_kept(steps, steps.size), slot_count)
}

// Each repetition takes a byte, so only one count can fill a block.
pub spec fn is_sound_rest(rest: Rest, depth: Int, slot_count: Int) -> Bool {
  match rest {
    :nothing | :string => true
    :repeat(stretch) => stretch.size > 0
    :group(body) => body_takes_a_byte(body) and are_sound(body, depth, slot_count)
  }
}

pub spec fn body_takes_a_byte(steps: [Step]) -> Bool {
  any step in steps { step_takes_a_byte(step) }
}

// The step takes a byte, whatever the counts in scope are.
pub spec fn step_takes_a_byte(step: Step) -> Bool {
  opaque

  match step {
    :stretch(stretch) => stretch.size > 0
    :repeat(stretch, count) => count.is_never_zero() and stretch.size > 0
    :group(body, count) => count.is_never_zero() and body_takes_a_byte(body)
    :sized_string(_, size) => size.is_never_zero()
    :counted_string(_) | :terminated_string | :block(..) => true
  }
}

pub spec fn is_known(count: Count, depth: Int) -> Bool { count is not :slot(slot) or slot < depth }

// Returns how many counts the first `done` steps bring into scope.
pub spec fn counts_kept(steps: [Step], done: Int) -> Int {
  claim result >= 0

  if not 0 < done <= steps.size { return 0 }
  counts_kept(steps, done - 1)
    + if steps[done - 1] is :stretch(stretch) { stretch.counts.size } else { 0 }
}

pub fn verify_steps(steps: [Step], start_depth: Size, slot_count: Size) -> Bool {
  claim if result { are_sound(steps, start_depth, slot_count) }

  var depth = start_depth
  for done, step in steps {
    invariant depth == start_depth + counts_kept(steps, done)

    passes = match step {
      :stretch(stretch) => not is_empty(stretch)
        and depth + stretch.counts.size <= slot_count
        and every i, field in stretch.counts { field.slot == depth + i }
      :repeat(stretch, count) => not is_empty(stretch) and is_in_scope(count, depth)
      :group(body, count) =>
        not body.is_empty() and is_in_scope(count, depth) and verify_steps(body, depth, slot_count)
      :sized_string(_, count) => is_in_scope(count, depth)
      :counted_string(length) => length.min == 0
      :terminated_string => true
      :block(length, contents) =>
        length.encoding.min == 0 and verify_contents(contents, depth, slot_count)
    }

    if not passes { return false }
    if step is :stretch(stretch) { depth += stretch.counts.size }
  }

  true
}

fn verify_contents(contents: Contents, start_depth: Size, slot_count: Size) -> Bool {
  claim if result { are_sound_contents(contents, start_depth, slot_count) }

  if not verify_steps(contents.steps, start_depth, slot_count) { return false }

  var depth = start_depth
  for step in contents.steps {
    if step is :stretch(stretch) { depth += stretch.counts.size }
  }

  match contents.rest {
    :nothing | :string => true
    :repeat(stretch) => stretch.size > 0
    :group(body) => verify_body_takes_a_byte(body) and verify_steps(body, depth, slot_count)
  }
}

fn verify_body_takes_a_byte(steps: [Step]) -> Bool {
  claim if result { body_takes_a_byte(steps) }

  for step in steps {
    has_one = match step {
      :stretch(stretch) => stretch.size > 0
      :repeat(stretch, count) => count.is_never_zero() and stretch.size > 0
      :group(body, count) => count.is_never_zero() and verify_body_takes_a_byte(body)
      :sized_string(_, size) => size.is_never_zero()
      :counted_string(_) | :terminated_string | :block(..) => true
    }

    if has_one { return true }
  }

  false
}

fn is_empty(stretch: Stretch) -> Bool { stretch.size == 0 and stretch.strings.is_empty() }

fn is_in_scope(count: Count, depth: Size) -> Bool { count is not :slot(slot) or slot < depth }
