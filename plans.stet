// Sorts a template's steps into a few common shapes, each of which has its own code and needs no
// table of counts. Most templates have such a plan, and the rest just run their steps.

import ./blocks { Block, blocks_of, window_size }
import ./counts { Count }
import ./integers { Encoding }
import ./steps { Step, Stretch, empty_stretch }
import ./strings { Fill }

// A fixed repeat of strings is written out if that takes at most this many items.
const max_folded_items = 16

pub type Plan =
  | fields(Fields)
  | items(List<Item>)
  | rows(Head, Fields)
  | array(Head, Encoding)
  // Repetitions of an integer and a counted string.
  | entries(Head, Encoding, Prefix)
  | group(Head, List<Item>)
  | sized_string(Head, Fill)
  | several(List<Plan>)

// A stretch, with its integers in blocks. Their windows end within `reach` bytes of its start.
pub data Fields {
  stretch: Stretch,
  blocks: List<Block>,
  reach: Size,
  // Most stretches are just one block, with no strings, and those are handled without a loop.
  only_block: Block?,
}
  where stretch.size <= reach <= stretch.size + window_size,
    only_block is not some(only) or only.high + window_size <= reach,
    every block in blocks { block.high + window_size <= reach },
    every block in blocks { block.first + block.lanes <= stretch.ints.size }

// Each item takes a byte or a value, so a huge count of them soon runs out.
pub type Item = fields(Fields) | counted_string(Prefix) | terminated_string

// The length before a counted string, with the position of its least significant byte.
pub data Prefix { encoding: Encoding, size: Size, low_byte: Size } where low_byte < size <= 8

// The stretch before a repeat, which may be empty, and the repeat's count.
pub data Head { fields: Fields, count: Times }

pub inline fn Head.size(self) -> Size { @fields.stretch.size }

pub type Times = fixed(u64) | field(CountField)

pub data CountField { encoding: Encoding, offset: Size, index: Size }

// Returns none if repeats are nested, if a count isn't in the stretch just before its use, or if a
// repeat is only padding.
pub fn plan_of(steps: [Step]) -> Plan? {
  // The steps are quicker for so few values, since they need no draft.
  if steps is [:stretch(stretch)] and stretch.ints.size <= 2 and stretch.strings.is_empty() {
    return none
  }

  var plans = List<Plan>(), items = List<Item>()
  for step in steps {
    if folded_items(step) is some(more) {
      items.append(more)
      continue
    }

    var before = fields_of(empty_stretch)
    if items.last() is some(:fields(fields)) {
      before = fields
      items.pop()
    }

    if not items.is_empty() { plans.push(plan_of_items(replace(edit items, []))) }
    plans.push(try plan_of_repeat(before, step))
  }

  if not items.is_empty() { plans.push(plan_of_items(items)) }
  if plans.size == 1 { plans.remove(0) } else { :several(plans) }
}

fn plan_of_items(take items: List<Item>) -> Plan {
  if items is [:fields(fields)] { :fields(fields) } else { :items(items) }
}

fn plan_of_repeat(take before: Fields, step: Step) -> Plan? {
  match step {
    :repeat(stretch, count) if stretch.value_count() > 0 => {
      head = try head_of(before, count)
      if only_integer(stretch) is some(encoding) { return :array(head, encoding) }
      :rows(head, fields_of(stretch))
    }
    :group(body, count) => {
      head = try head_of(before, count)
      if body is [:stretch(stretch), :counted_string(length)]
          and only_integer(stretch) is some(key) {
        return :entries(head, key, prefix_of(length))
      }

      :group(head, try items_of(body))
    }
    :sized_string(fill, count) => :sized_string(try head_of(before, count), fill)
    else => none
  }
}

fn folded_items(step: Step) -> List<Item>? {
  if step is :group(body, :fixed(count)) and i128(count) * body.size <= max_folded_items {
    return (try items_of(body)).repeat(Int(count))
  }

  [try item_of(step)]
}

fn items_of(steps: [Step]) -> List<Item>? {
  var items = List<Item>()
  for step in steps { items.push(try item_of(step)) }
  items
}

fn item_of(step: Step) -> Item? {
  match step {
    :stretch(stretch) => :fields(fields_of(stretch))
    :counted_string(length) => :counted_string(prefix_of(length))
    :terminated_string => :terminated_string
    :repeat(..) | :group(..) | :sized_string(..) => none
  }
}

fn prefix_of(encoding: Encoding) -> Prefix {
  Prefix { encoding, size: encoding.size, low_byte: encoding.position_of(0) }
}

fn fields_of(stretch: Stretch) -> Fields {
  blocks = blocks_of(stretch)
  only_block: Block? = if blocks is [block] and stretch.strings.is_empty() { block } else { none }
  Fields { stretch, blocks, reach: max(stretch.size, window_size), only_block }
}

fn head_of(take fields: Fields, count: Count) -> Head? {
  match count {
    :fixed(times) => Head { fields, count: :fixed(times) }
    :slot(slot) => {
      index = (try fields.stretch.counts.first_where(kept => kept.slot == slot)).index
      field = copy fields.stretch.ints[index]
      Head {
        fields,
        count: :field(CountField { encoding: field.encoding, offset: field.offset, index }),
      }
    }
  }
}

fn only_integer(stretch: Stretch) -> Encoding? {
  [field] = stretch.ints else return none
  if stretch.size > field.encoding.size or not stretch.strings.is_empty() { return none }
  field.encoding
}
