// Compiles a parsed template into the steps that pack and unpack it.

import ./integers { Encoding }
import ./syntax { Item }

pub type Step = stretch(Stretch)

// A run of fields whose offsets are known in advance. The rule below is tested as the template is
// compiled, so that a record only needs one test that the whole stretch is in bounds.
pub data Stretch { size: Size = 0, ints: List<IntField> = [], has_padding: Bool = false }
  where every field in ints { field.offset + field.encoding.size <= size }

pub data IntField { offset: Size, encoding: Encoding }

// How many bytes and values a record has, or how many come before some point in it.
pub data Extent { bytes: Size = 0, ints: Size = 0 }

pub Extent is Shown {
  fn text(self) -> Text {
    "{@ints.with_noun("integer", "integers")} in {@bytes.with_noun("byte", "bytes")}"
  }
}

// A stretch that's still growing. It has no rule, which would be tested again for each field.
type OpenStretch { size: Size = 0, ints: List<IntField> = [], has_padding: Bool = false }

type Builder { steps: List<Step> = [], open: OpenStretch = OpenStretch {} }

pub fn compile(items: [Item]) -> List<Step> {
  var builder = Builder {}
  for item in items { builder.add(item) }
  builder.close_stretch()
  builder.steps
}

fn Builder.add(edit self, item: Item) {
  match item {
    :integer(encoding) => {
      @open.ints.push(IntField { offset: @open.size, encoding })
      @open.size += encoding.size
    }
    :padding => {
      @open.has_padding = true
      @open.size += 1
    }
  }
}

fn Builder.close_stretch(edit self) {
  OpenStretch { size, ints, has_padding } = replace(edit @open, OpenStretch {})

  // allow(slow-guard): each stretch is tested once, as its template is compiled.
  if size > 0 { @steps.push(:stretch(Stretch { size, ints, has_padding })) }
}
