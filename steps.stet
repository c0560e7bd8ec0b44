// Compiles a parsed template into the steps that pack and unpack it.

import ./integers { Encoding }
import ./syntax { Item }

// A short repeat is written out, so that it shares a bounds check with its neighbors. These limits
// keep a large count from making a large template, and don't change what a template means.
const max_folded_fields = 64
const max_folded_size = 1 << 16

pub type Step =
  | stretch(Stretch)
  // All the repetitions share one bounds check.
  | repeat(Stretch, u64)
  // A repeat whose body isn't a single stretch.
  | group(List<Step>, u64)

// A run of fields whose offsets are known in advance. The rule below is tested as the template is
// compiled, so that a record only needs one test that the whole stretch is in bounds.
pub data Stretch { size: Size = 0, ints: List<IntField> = [], has_padding: Bool = false }
  where every field in ints { field.offset + field.encoding.size <= size }

pub fn Stretch.extent(self) -> Extent { Extent { bytes: @size, ints: @ints.size } }

pub fn Stretch.has_values(self) -> Bool { not @ints.is_empty() }

pub inline fn Stretch.end(self, start: Extent) -> Extent {
  Extent { bytes: start.bytes + @size, ints: start.ints + @ints.size }
}

// Returns none if the result is too large for a Size, and so for any memory.
pub inline fn Stretch.end_of_repeat(self, start: Extent, count: u64) -> Extent? {
  Extent {
    bytes: try Size.of(start.bytes + i128(count) * @size),
    ints: try Size.of(start.ints + i128(count) * @ints.size),
  }
}

pub data IntField { offset: Size, encoding: Encoding }

// How many bytes and values a record has, or how many come before some point in it.
pub data Extent { bytes: Size = 0, ints: Size = 0 }

pub Extent is Shown {
  fn text(self) -> Text {
    "{@ints.with_noun("integer", "integers")} in {@bytes.with_noun("byte", "bytes")}"
  }
}

// A stretch that's still growing. It has no rule, which would be tested again for each field.
type OpenStretch { size: Size = 0, ints: List<IntField> = [], has_padding: Bool = false }

type Builder { steps: List<Step> = [], open: OpenStretch = OpenStretch {} }

pub fn compile(items: [Item]) -> List<Step> {
  var builder = Builder {}
  for item in items { builder.add(item) }
  builder.close_stretch()
  builder.steps
}

fn Builder.add(edit self, item: Item) {
  match item {
    :integer(encoding) => {
      @open.ints.push(IntField { offset: @open.size, encoding })
      @open.size += encoding.size
    }
    :padding => {
      @open.has_padding = true
      @open.size += 1
    }
    :repeat(body, count) => @add_repeat(compile(body), count)
  }
}

fn Builder.add_repeat(edit self, take body: List<Step>, count: u64) {
  match body {
    [] => {}
    [:stretch(stretch)] if is_worth_folding(stretch, count) => {
      for _ in 0..count { @open.append(stretch) }
    }
    [:stretch(stretch)] => @add_step(:repeat(stretch, count))
    else => @add_step(:group(body, count))
  }
}

fn is_worth_folding(stretch: Stretch, count: u64) -> Bool {
  i128(count) * stretch.ints.size <= max_folded_fields
    and i128(count) * stretch.size <= max_folded_size
}

fn OpenStretch.append(edit self, more: Stretch) {
  for field in more.ints {
    @ints.push(IntField { ..field, offset: @size + field.offset })
  }

  @size += more.size
  @has_padding |= more.has_padding
}

fn Builder.add_step(edit self, take step: Step) {
  @close_stretch()
  @steps.push(step)
}

fn Builder.close_stretch(edit self) {
  OpenStretch { size, ints, has_padding } = replace(edit @open, OpenStretch {})

  // allow(slow-guard): each stretch is tested once, as its template is compiled.
  if size > 0 { @steps.push(:stretch(Stretch { size, ints, has_padding })) }
}
