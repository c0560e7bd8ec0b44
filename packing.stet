// Compiles short templates, such as "> u16 pad i32", that pack values into bytes and read them
// back. README.md describes the syntax.

pub module

import scan
import ./common/extents { Values }
import ./common/steps
import ./compiler/compiling
import ./compiler/syntax
import ./fast/fast_measuring
import ./fast/fast_reading
import ./fast/fast_writing
import ./fast/plans
import ./general/diagnosis
import ./general/measuring
import ./general/reading
import ./general/value_checks
import ./general/writing
import ./proofs/locality
import ./proofs/repacking
import ./proofs/shortest
import ./proofs/uniqueness
import ./spec/format
import ./spec/plan_format
import ./spec/valid_values

// A mistake in a template's text, with a `message` and its `offset`, `line` and `column`.
pub type TemplateError = scan.ParseError

// How many `bytes`, `ints` and `strings` a record has.
pub type Extent = extents.Extent

// Why `pack` refused a record.
pub type PackError = value_checks.PackError

pub type UnpackError =
  // The record needs at least this many more bytes.
  | incomplete(Size)
  // The record is all there, but a block's items don't take exactly the bytes that its length says.
  | malformed(Malformed)
  // The record is all there, but it has more values than the slices can hold.
  | too_many_values(Extent)

// The next record starts after `size` bytes. The faulty block's length is at `offset` in this one.
pub data Malformed { size: Size, offset: Size }

UnpackError is Shown {
  fn text(self) -> Text {
    match self {
      :incomplete(more) => "the record needs at least {more.with_noun("more byte", "more bytes")}"
      :malformed(record) => "the block at byte {record.offset} doesn't match its length"
      :too_many_values(record) => "there's no room for the record's {extents.values_text(record)}"
    }
  }
}

// A compiled template. No call changes it, so one can serve any number of records and threads.
pub type Template { program: steps.Program, plan: plans.Plan? }
  claim if @plan is some(plan) { plan_format.stands_for(plan, @program) }

// Returns the record at the start of the input, as if endless zeros came after that.
internal spec fn Template.record_at(self, input: [u8]) -> format.Reading {
  format.record_at(@program, input)
}

// These are exactly the values of one record, and each of them fits its field.
internal spec fn Template.accepts(self, ints: [i128], strings: [[u8]]) -> Bool {
  valid_values.is_record(@program, Values { ints, strings })
}

internal spec fn Template.size_for(self, ints: [i128], strings: [[u8]]) -> Int {
  valid_values.tally_record(@program, Values { ints, strings }).size
}

internal spec fn Template.refuses_for(
  self,
  error: PackError,
  ints: [i128],
  strings: [[u8]],
) -> Bool {
  value_checks.is_reason(error, @program, Values { ints, strings })
}

pub fn compile(text: Str) -> Template fails TemplateError {
  claim terminates

  program = compiling.program_of(syntax.parse(text))
  Template { plan: plans.plan_of(program), program }
}

// Writes the record that has exactly these values at the start of the output, and returns its size.
pub inline fn Template.pack(self, ints: [i128], strings: [[u8]], edit output: [u8]) -> Size
    fails PackError {
  // A record that's refused writes nothing, and one that's accepted writes nothing past its end.
  claim if fails { output == old output }
  claim if succeeds {
    result <= output.size and output[result..] == (old output)[result..]
  }

  // It accepts just the records that `packed_size` does, if there's room, and the bytes that it
  // writes mean exactly these values.
  claim succeeds == (@accepts(ints, strings) and @size_for(ints, strings) <= output.size)
  claim if succeeds {
    result == @size_for(ints, strings) and @record_at(output).is_all(result, ints, strings)
  }

  // Nothing that the output held before shows through its padding, or the rest of a `chars` field.
  claim if succeeds { @record_at(output).is_clean }

  // If only the room is lacking, it says so, and asks for just enough.
  claim if fails and @accepts(ints, strings) {
    fails :output_too_small(size) and size == @size_for(ints, strings)
  }

  // Otherwise it gives a true reason, so a caller never makes more room in vain.
  claim if fails error and not @accepts(ints, strings) { @refuses_for(error, ints, strings) }
  claim never panics except ["deep recursion"]
  claim terminates

  if @plan is some(plan)
      and fast_writing.write_record(plan, ints, strings, edit output) is some(size) {
    proof record_repacks(self, output, Values { ints, strings })
    return size
  }

  @pack_by_steps(ints, strings, edit output)
}

// This is separate so that `pack`, which is inline, stays small. The claims of `pack` cover it.
fn Template.pack_by_steps(self, ints: [i128], strings: [[u8]], edit output: [u8]) -> Size
    fails PackError {
  // This one is repeated for speed. It takes the bounds check out of a caller's `output[..size]`.
  claim if succeeds { result <= output.size }

  values = Values { ints, strings }
  size = value_checks.check_record(@program, values)
  if size > output.size { fail :output_too_small(size) }
  writing.write_record(@program, values, edit output[..size])
  proof record_is_local(self, output[..size], output)
  size
}

// Returns how many bytes `pack` would write for these values, or why it would refuse them.
pub fn Template.packed_size(self, ints: [i128], strings: [[u8]]) -> Size fails PackError {
  claim succeeds == @accepts(ints, strings)
  claim if succeeds { result == @size_for(ints, strings) }
  claim if fails error { @refuses_for(error, ints, strings) }
  claim never panics except ["deep recursion"]
  claim terminates

  value_checks.check_record(@program, Values { ints, strings })
}

// Reads the record at the start of the input into the starts of `ints` and `strings`, and returns
// how much of each it used. The strings borrow the input. A call that fails may have overwritten
// some of the values.
pub inline fn Template.unpack(self, input: [u8], edit ints: [i128], edit strings: [[u8]]) -> Extent
    fails UnpackError {
  from input

  // A record never reaches past the input or the slices.
  claim if succeeds {
    result.bytes <= input.size and result.ints <= ints.size and result.strings <= strings.size
  }

  // The values after the record's are left alone.
  claim if succeeds {
    ints[result.ints..] == (old ints)[result.ints..]
      and strings[result.strings..] == (old strings)[result.strings..]
  }

  // It returns just what the bytes mean. It only fails if the record is cut short, or else if
  // it's malformed, or else if there's no room for its values.
  spec record = @record_at(input)
  claim succeeds == record.fits(Extent {}, input, ints, strings)
  claim if succeeds { record.is_between(Extent {}, result, ints, strings) }
  claim if record.size > input.size { fails :incomplete(more) and more == @needed(input) }
  claim if fails :incomplete(_) { record.size > input.size }
  claim if record.size <= input.size and record.fault is some(fault) {
    fails :malformed(found) and found.size == record.size and found.offset == fault.offset
  }

  claim if fails :malformed(_) { record.fault is not none }
  claim if fails :too_many_values(extent) { diagnosis.is_end(extent, Extent {}, record) }
  claim never panics except ["deep recursion"]
  claim terminates

  found = if @plan is some(plan) {
    fast_reading.read_record(plan, input, edit ints, edit strings)
  } else {
    reading.read_record(@program, input, edit ints, edit strings)
  }

  if found is some(end) { return end }

  fail @why_unread(input, ints.size, strings.size)
}

fn Template.why_unread(self, input: [u8], int_room: Size, string_room: Size) -> UnpackError {
  spec reading = @record_at(input)
  proved require reading.size > input.size
    or reading.fault is not none
    or reading.ints.size > int_room
    or reading.strings.size > string_room
  claim (result is :incomplete(_)) == (reading.size > input.size)
  claim if result is :incomplete(more) { more == @needed(input) }
  claim if reading.size <= input.size and reading.fault is some(fault) {
    result is :malformed(found) and found.size == reading.size and found.offset == fault.offset
  }

  claim if result is :malformed(_) { reading.fault is not none }
  claim if result is :too_many_values(extent) { diagnosis.is_end(extent, Extent {}, reading) }

  more = @needed(input)
  if more > 0 { return :incomplete(more) }

  record = diagnosis.diagnose(@program, input) catch problem {
    :faulty_block(offset) = problem else panic("a whole record ran out of input")
    return :malformed(Malformed { size: measuring.measure(@program, input), offset })
  }

  if record.ints > int_room or record.strings > string_room { return :too_many_values(record) }
  panic("a record that couldn't be read was found to be whole, with room for its values")
}

// Returns the fewest further bytes that could complete the record at the start of the input, or 0
// if it's all there. It doesn't look inside blocks, so a record that needs 0 may be malformed.
pub fn Template.needed(self, input: [u8]) -> Size {
  claim result == max(min(@record_at(input).size, extents.max_size) - input.size, 0)
  claim never panics except ["deep recursion"]
  claim terminates

  planned = if @plan is some(plan) { fast_measuring.size_of(plan, input) } else { none }
  max((planned else measuring.measure(@program, input)) - input.size, 0)
}

internal proof fn record_grows(template: Template, short: [u8], long: [u8]) {
  require short.is_prefix_of(long)
  claim template.record_at(short).size <= template.record_at(long).size

  shortest.zeros_are_shortest(template.program, short, long)
}

// A record's meaning depends only on its own bytes.
internal proof fn record_is_local(template: Template, a: [u8], b: [u8]) {
  require locality.agree(a, 0, b, 0, template.record_at(a).size)
  claim template.record_at(a) == template.record_at(b)

  locality.same_steps(template.program.steps, template.program.steps.size, [], a, 0, b, 0)
}

// Clean records that have the same values have the same bytes.
internal proof fn record_is_unique(template: Template, a: [u8], b: [u8], values: Values) {
  spec record = template.record_at(a)

  require record == template.record_at(b), record.is_clean, record.fault is none
  require record.ints == values.ints, record.strings == values.strings

  claim locality.agree(a, 0, b, 0, record.size)

  program = template.program
  uniqueness.unique_steps(
    program.steps,
    program.steps.size,
    [],
    program.slot_count,
    a,
    b,
    0,
    values,
    0,
    0,
  )
}

// Values that are read from a record can be packed again. They come as a `Values`, whose lists have
// code's limits. A lemma's own lists have none, and an importer's release doesn't infer them.
internal proof fn record_repacks(template: Template, input: [u8], values: Values) {
  spec record = template.record_at(input)

  require record.size <= extents.max_size, record.is_all(record.size, values.ints, values.strings)

  claim template.accepts(values.ints, values.strings)
    and template.size_for(values.ints, values.strings) == record.size

  program = template.program
  repacking.steps_repack(
    program.steps,
    program.steps.size,
    [],
    program.slot_count,
    input,
    0,
    values,
    0,
    0,
  )
}
