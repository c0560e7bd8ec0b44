// Compiles a parsed template into steps, and folds neighboring fixed fields into stretches.

import ../common/counts { Count }
import ../common/steps {
  Contents, IntField, KeptCount, Program, Rest, Step, Stretch, StringField, are_laid_out,
  have_no_gaps,
}
import ../proofs/folding { is_moved_int, no_gap_between }
import ./syntax { FieldId, Item, Parsed, ParsedContents }

// A short repeat is written out, so that it shares a bounds check with its neighbors. These limits
// keep a large count from making a large template, and don't change what a template means.
const max_folded_fields = 64
const max_folded_size = 1 << 16

// A stretch that's still growing. It has no `where`, which would be tested again for each field.
type OpenStretch {
  size: Size = 0,
  ints: List<IntField> = [],
  strings: List<StringField> = [],
  counts: List<KeptCount> = [],
  has_padding: Bool = false,
}
  claim are_laid_out(@ints, @strings, @size)
  claim @has_padding or have_no_gaps(@ints, @strings, @size)

// `depth` is how many counts are in scope, which is also the slot that the next one gets.
type Builder { depth: Size, steps: List<Step> = [], open: OpenStretch = OpenStretch {} }

// The parser numbers the fields that are used as counts, and this gives each number its slot.
type Slots { numbers: Map<FieldId, Size>, slots: List<Size> }

fn Slots.resolve(self, count: Count) -> Count {
  if count is :slot(number) { :slot(@slots[number]) } else { count }
}

pub fn program_of(parsed: Parsed) -> Program {
  slot_count = parsed.slots.size
  var slots = Slots { numbers: parsed.slots, slots: List.filled(slot_count, 0) }
  steps = compile_items(parsed.items, 0, edit slots)
  Program(steps, slot_count)
}

fn compile_items(items: [Item], depth: Size, edit slots: Slots) -> List<Step> {
  build(items, depth, edit slots).steps
}

fn compile_contents(contents: ParsedContents, depth: Size, edit slots: Slots) -> Contents {
  builder = build(contents.items, depth, edit slots)
  rest: Rest = match contents.rest {
    :nothing => :nothing
    :string => :string
    :repeat(items) => {
      body = compile_items(items, builder.depth, edit slots)
      if body is [:stretch(stretch)] { :repeat(stretch) } else { :group(body) }
    }
  }

  Contents { steps: builder.steps, rest }
}

fn build(items: [Item], depth: Size, edit slots: Slots) -> Builder {
  var builder = Builder { depth }
  for item in items { builder.add(item, edit slots) }
  builder.close_stretch()
  builder
}

fn Builder.add(edit self, item: Item, edit slots: Slots) {
  match item {
    :integer(encoding, id) => {
      if slots.numbers.get(id) is some(number) {
        slots.slots[number] = @depth
        @open.counts.push(KeptCount { index: @open.ints.size, slot: @depth })
        @depth += 1
      }

      @open.ints.push(IntField { offset: @open.size, encoding, range: encoding.range() })
      @open.size += encoding.size
    }
    :padding => {
      @open.has_padding = true
      @open.size += 1
    }
    :sized_string(fill, :fixed(size)) if size <= max_folded_size => {
      @open.strings.push(StringField { offset: @open.size, size: Size(size), fill })
      @open.size += Size(size)
    }
    :sized_string(fill, size) => @add_step(:sized_string(fill, slots.resolve(size)))
    :counted_string(length) => @add_step(:counted_string(length))
    :terminated_string => @add_step(:terminated_string)
    // A group that comes once is just its items, so a stretch can run through its parentheses.
    :repeat(body, :fixed(1)) => for inner in body { @add(inner, edit slots) }
    :repeat(body, count) =>
      @add_repeat(compile_items(body, @depth, edit slots), slots.resolve(count))
    :block(length, contents) =>
      @add_step(:block(length, compile_contents(contents, @depth, edit slots)))
  }
}

fn Builder.add_repeat(edit self, take body: List<Step>, count: Count) {
  match body {
    [] => {}
    [:stretch(stretch)] if count is :fixed(times) and is_worth_folding(stretch, times) =>
      @open.append(stretch, times)
    [:stretch(stretch)] => @add_step(:repeat(stretch, count))
    else => @add_step(:group(body, count))
  }
}

fn is_worth_folding(stretch: Stretch, count: u64) -> Bool {
  i128(count) * stretch.value_count() <= max_folded_fields
    and i128(count) * stretch.size <= max_folded_size
}

// The stretch is the whole body of a repeat, so no step can use its counts.
fn OpenStretch.append(edit self, more: Stretch, count: u64) {
  // Padding alone has no fields to write out, however often it repeats.
  copies = if more.value_count() == 0 { 0 } else { Size(count) }
  for done in 0..copies {
    invariant are_laid_out(@ints, @strings, @size + done * more.size)

    // Writing skips the zeroing of a stretch with no padding, so its fields have to cover it.
    invariant @has_padding
      or more.has_padding
      or have_no_gaps(@ints, @strings, @size + done * more.size)

    start = @size + done * more.size
    spec (ints_before, strings_before) = (@ints, @strings)
    for i, field in more.ints {
      invariant @ints.size == ints_before.size + i and @ints[..ints_before.size] == ints_before
      invariant every k in ints_before.size..@ints.size {
        is_moved_int(@ints[k], more.ints[k - ints_before.size], start)
      }

      @ints.push(IntField { ..field, offset: start + field.offset })
    }

    for i, field in more.strings {
      invariant @strings.size == strings_before.size + i
        and @strings[..strings_before.size] == strings_before

      @strings.push(StringField { ..field, offset: start + field.offset })
    }

    proof if not @has_padding and not more.has_padding {
      no_gap_between(ints_before, strings_before, start, more, @ints, @strings)
    }
  }

  @size += Size(count) * more.size
  @has_padding |= more.has_padding
}

fn Builder.add_step(edit self, take step: Step) {
  @close_stretch()
  @steps.push(step)
}

fn Builder.close_stretch(edit self) {
  OpenStretch { size, ints, strings, counts, has_padding } = replace(edit @open, OpenStretch {})
  if size > 0 or not strings.is_empty() {
    @steps.push(:stretch(Stretch(size, ints, strings, counts, has_padding)))
  }
}
