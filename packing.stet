// Compiles short templates, such as "> u16 pad i32", that pack values into bytes and read them
// back. README.md describes the syntax.

pub module

import scan
import ./measuring
import ./reading
import ./steps { Step }
import ./syntax

// A mistake in a template's text, with a `message` and its `offset`, `line` and `column`.
pub type TemplateError = scan.ParseError

// How many `bytes` and `ints` a record has.
pub type Extent = steps.Extent

pub type UnpackError =
  // The record needs at least this many more bytes.
  | incomplete(Size)
  // The record is all there, but it has more values than the slices can hold.
  | too_many_values(Extent)

UnpackError is Shown {
  fn text(self) -> Text {
    match self {
      :incomplete(more) => "the record needs at least {more.with_noun("more byte", "more bytes")}"
      :too_many_values(record) =>
        "the record needs room for {record.ints.with_noun("integer", "integers")}"
    }
  }
}

// A compiled template. No call changes it, so one can serve any number of records and threads.
pub type Template { steps: List<Step> }

pub fn compile(text: Str) -> Template fails TemplateError {
  Template { steps: steps.compile(syntax.parse(text)) }
}

// Reads the record at the start of the input into the start of `ints`, and returns how much of
// each it used. A call that fails may have overwritten some of the values.
pub fn Template.unpack(self, input: [u8], edit ints: [i128]) -> Extent fails UnpackError {
  if reading.read_record(@steps, input, edit ints) is some(record) { return record }

  record = measuring.measure(@steps, input)
  if record.bytes > input.size { fail :incomplete(record.bytes - input.size) }
  fail :too_many_values(record)
}

// Returns the fewest further bytes that could complete the record at the start of the input, or 0
// if it's all there.
pub fn Template.needed(self, input: [u8]) -> Size {
  max(measuring.measure(@steps, input).bytes - input.size, 0)
}
