// Sorts a template's steps into a few common shapes, each of which has its own code and needs no
// table of counts. Most templates have such a plan, and the rest just run their steps.

import ../common/counts { Count }
import ../common/integers { Encoding }
import ../common/steps { Program, Step, Stretch, empty_stretch, stretch_of }
import ../common/strings { Fill }
import ../compiler/soundness { counts_kept }
import ../proofs/planning
import ../spec/format { record_at }
import ../spec/plan_format { has_no_empty_repeat, plan_at, stands_for, steps_of }
import ./bundles { Bundle, are_bundles_of, bundles_of, window_size }

// A fixed repeat of strings is written out if that takes at most this many segments.
const max_folded_segments = 16

pub type Plan =
  | fields(Fields)
  | segments(List<Segment>)
  | rows(Head, Fields)
  | array(Head, Encoding)
  // Repetitions of an integer and a counted string.
  | entries(Head, Encoding, Prefix)
  | group(Head, List<Segment>)
  | sized_string(Head, Fill)
  | several(List<Plan>)

// A stretch, with its integers in bundles. Their windows end within `reach` bytes of its start.
pub type Fields {
  pub readonly stretch: Stretch,
  pub readonly bundles: List<Bundle>,
  pub readonly reach: Size,
  // Most stretches are just one bundle, with no strings, and those are handled without a loop.
  pub readonly only_bundle: Bundle?,
}
  where stretch.size <= reach <= stretch.size + window_size,
    only_bundle is not some(only) or only.high + window_size <= reach,
    every bundle in bundles { bundle.high + window_size <= reach },
    every bundle in bundles { bundle.first + bundle.lanes <= stretch.ints.size }
  claim are_bundles_of(@bundles, @stretch.ints)
  claim if @only_bundle is some(only) {
    only.fields == @stretch.ints and @stretch.strings.is_empty()
  }

// A step that uses no count. Each takes a byte or a value, so a huge count of them soon runs out.
pub type Segment = fields(Fields) | counted_string(Prefix) | terminated_string

// The length before a counted string, with the position of its least significant byte.
pub data Prefix { encoding: Encoding, size: Size, low_byte: Size }
  where low_byte < size <= 8,
    encoding.min == 0,
    size == encoding.size,
    low_byte == encoding.position_of(0)

// The stretch before a repeat, which may be empty, and the repeat's count.
pub data Head { fields: Fields, count: Times }
  where count is not :field(field) or field.is_in(fields.stretch)

pub inline fn Head.size(self) -> Size { @fields.stretch.size }

pub type Times = fixed(u64) | field(CountField)

pub data CountField { encoding: Encoding, offset: Size, index: Size }

fn CountField.is_in(self, stretch: Stretch) -> Bool {
  stretch.ints.get(@index) is some(field)
    and field.encoding == @encoding
    and field.offset == @offset
    and @encoding.min == 0
}

// Returns none if a repeat holds another one or a sized string, if a count isn't in the stretch
// just before its use, if a repeat is only padding, or if the template has a block.
// README.md gives these conditions in a user's words.
pub fn plan_of(program: Program) -> Plan? {
  claim if result is some(plan) { stands_for(plan, program) }

  // The steps are quicker for so few values, since they need no draft.
  steps = program.steps
  if steps is [:stretch(stretch)] and stretch.ints.size <= 2 and stretch.strings.is_empty() {
    return none
  }

  var plans = List<Plan>(), segments = List<Segment>()

  for done, step in steps {
    invariant every plan in plans { has_no_empty_repeat(plan) }
    invariant every input: List<u8> { planning.has_taken(plans, segments, steps, done, input) }

    spec (old_plans, old_segments) = (plans, segments)
    if folded_segments(step) is some(more) {
      prove every input: List<u8> {
        planning.has_taken(plans, segments + more, steps, done + 1, input)
      } by {
        planning.take_segments(plans, segments, more, steps, done, program.slot_count, input)
      }

      segments.append(more)
      continue
    }

    before = take_last_fields(edit segments)
    spec (rest, head) = (segments, before)
    close_segments(edit plans, edit segments)
    plan = try plan_of_repeat(before, step)
    prove has_no_empty_repeat(plan) by {
      planning.sound_repeat(plan, head.stretch, step, counts_kept(steps, done), program.slot_count)
    }

    prove every input: List<u8> {
      planning.has_taken(plans + [plan], [], steps, done + 1, input)
    } by {
      planning.take_repeat(
        old_plans, old_segments, rest, head, plans, plan, steps, done, program.slot_count, input,
      )
    }

    plans.push(plan)
  }

  spec (old_plans, old_segments) = (plans, segments)
  close_segments(edit plans, edit segments)
  spec closed = plans
  plan: Plan = if plans.size == 1 { plans.remove(0) } else { :several(plans) }
  prove every input: List<u8> { plan_at(plan, input, 0) == record_at(program, input) } by {
    planning.take_all(old_plans, old_segments, closed, plan, steps, input)
  }

  plan
}

// Returns no fields if the segments don't end with any.
fn take_last_fields(edit segments: List<Segment>) -> Fields {
  claim planning.is_split(old segments, segments, result)

  var before = fields_of(empty_stretch)
  if segments.last() is some(:fields(fields)) {
    before = fields
    segments.pop()
  }

  before
}

fn close_segments(edit plans: List<Plan>, edit segments: List<Segment>) {
  claim segments.is_empty() and planning.is_closed(plans, old plans, old segments)

  if not segments.is_empty() { plans.push(plan_of_segments(replace(edit segments, []))) }
}

fn plan_of_segments(take segments: List<Segment>) -> Plan {
  if segments is [:fields(fields)] { :fields(fields) } else { :segments(segments) }
}

fn plan_of_repeat(take before: Fields, step: Step) -> Plan? {
  claim if result is some(plan) { planning.is_plan_of_repeat(plan, before.stretch, step) }
  claim if result is some(:rows(_, row)) { row.stretch.value_count() > 0 }

  match step {
    :repeat(stretch, count) if stretch.value_count() > 0 => {
      head = try head_of(before, count)
      if only_integer(stretch) is some(encoding) { return :array(head, encoding) }
      :rows(head, fields_of(stretch))
    }
    :group(body, count) => {
      head = try head_of(before, count)
      if body is [:stretch(stretch), :counted_string(length)]
          and only_integer(stretch) is some(key) {
        return :entries(head, key, prefix_of(length))
      }

      :group(head, try segments_of(body))
    }
    :sized_string(fill, count) => :sized_string(try head_of(before, count), fill)
    else => none
  }
}

fn folded_segments(step: Step) -> List<Segment>? {
  claim if result is some(segments) { planning.is_folded(segments, step) }

  if step is :group(body, :fixed(count)) and i128(count) * body.size <= max_folded_segments {
    return (try segments_of(body)).repeat(Int(count))
  }

  [try segment_of(step)]
}

fn segments_of(steps: [Step]) -> List<Segment>? {
  claim if result is some(segments) { steps_of(segments) == steps }

  var segments = List<Segment>()
  for step in steps { segments.push(try segment_of(step)) }

  segments
}

fn segment_of(step: Step) -> Segment? {
  match step {
    :stretch(stretch) => :fields(fields_of(stretch))
    :counted_string(length) => :counted_string(prefix_of(length))
    :terminated_string => :terminated_string
    :repeat(..) | :group(..) | :sized_string(..) | :block(..) => none
  }
}

pub fn prefix_of(encoding: Encoding) -> Prefix {
  Prefix { encoding, size: encoding.size, low_byte: encoding.position_of(0) }
}

fn fields_of(stretch: Stretch) -> Fields {
  claim result.stretch == stretch

  bundles = bundles_of(stretch)
  only_bundle: Bundle? = if bundles is [bundle] and stretch.strings.is_empty() {
    bundle
  } else {
    none
  }

  Fields { stretch, bundles, reach: max(stretch.size, window_size), only_bundle }
}

fn head_of(take fields: Fields, count: Count) -> Head? {
  claim if result is some(head) { head.fields == fields and planning.is_count_of(head, count) }

  match count {
    :fixed(times) => Head { fields, count: :fixed(times) }
    :slot(slot) => {
      index = (try fields.stretch.counts.first_where(kept => kept.slot == slot)).index
      field = copy fields.stretch.ints[index]
      Head {
        fields,
        count: :field(CountField { encoding: field.encoding, offset: field.offset, index }),
      }
    }
  }
}

fn only_integer(stretch: Stretch) -> Encoding? {
  claim if result is some(encoding) { planning.has_same_fields(stretch, stretch_of(encoding)) }

  [field] = stretch.ints else return none
  if stretch.size > field.encoding.size or not stretch.strings.is_empty() { return none }
  field.encoding
}
