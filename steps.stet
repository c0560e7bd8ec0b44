// Compiles a parsed template into the steps that pack and unpack it.

import ./counts { Count, Scope, holds_scope }
import ./extents { Extent }
import ./integers { Encoding, Range }
import ./lengths { BlockLength }
import ./soundness { are_sound, is_sound, verify_steps }
import ./strings { Fill }
import ./syntax { FieldId, Item, Parsed }

// A short repeat is written out, so that it shares a bounds check with its neighbors. These limits
// keep a large count from making a large template, and don't change what a template means.
const max_folded_fields = 64
const max_folded_size = 1 << 16

pub type Program { pub readonly steps: List<Step>, pub readonly slot_count: Size }
  claim are_sound(@steps, 0, @slot_count)

pub type Step =
  | stretch(Stretch)
  // All the repetitions share one bounds check.
  | repeat(Stretch, Count)
  // A repeat whose body isn't a single stretch.
  | group(List<Step>, Count)
  | sized_string(Fill, Count)
  | counted_string(Encoding)
  | terminated_string
  // A length, and then steps that take that many bytes, less its extra.
  | block(BlockLength, Contents)

pub data Contents { steps: List<Step>, rest: Rest }

// What fills a block after its steps. A repeat's count is a value, but it takes no bytes.
pub type Rest = nothing | string | repeat(Stretch) | group(List<Step>)

// A run of fields whose offsets are known in advance. The rules below are tested as the template is
// compiled, so that a record only needs one test that the whole stretch is in bounds.
pub type Stretch {
  pub readonly size: Size,
  pub readonly ints: List<IntField>,
  pub readonly strings: List<StringField>,
  pub readonly counts: List<KeptCount>,
  pub readonly has_padding: Bool,
}
  where every field in ints { field.offset + field.encoding.size <= size },
    every field in strings { field.offset + field.size <= size },
    every field in counts {
      field.index < ints.size and ints[field.index].encoding.min == 0
    }
  claim are_laid_out(@ints, @strings, @size)
  claim @has_padding or have_no_gaps(@ints, @strings, @size)

// The fields are in order, none of them overlap, and each integer is tested against its own range.
pub spec fn are_laid_out(ints: [IntField], strings: [StringField], size: Int) -> Bool {
  (every field in ints {
    field.end() <= size and field.range == field.encoding.range()
  })
    and (every field in strings { field.end() <= size })
    and (every j in 0..ints.size {
      every i in 0..j { ints[i].end() <= ints[j].offset }
    })
    and (every j in 0..strings.size {
      every i in 0..j { strings[i].end() <= strings[j].offset }
    })
    and every int in ints {
      every string in strings { int.end() <= string.offset or string.end() <= int.offset }
    }
}

pub spec fn is_in_field(ints: [IntField], strings: [StringField], offset: Int) -> Bool {
  opaque

  (any field in ints { field.offset <= offset < field.end() })
    or any field in strings { field.offset <= offset < field.end() }
}

spec fn have_no_gaps(ints: [IntField], strings: [StringField], size: Int) -> Bool {
  every offset in 0..size { is_in_field(ints, strings, offset) }
}

pub const empty_stretch = Stretch { size: 0, ints: [], strings: [], counts: [], has_padding: false }

// Returns the stretch that has just one integer.
pub spec fn stretch_of(encoding: Encoding) -> Stretch {
  field = IntField { offset: 0, encoding, range: encoding.range() }
  Stretch { size: encoding.size, ints: [field], strings: [], counts: [], has_padding: false }
}

// Keeps those of the stretch's values, which start at `first`, that later steps use as counts.
pub inline fn Stretch.keep_counts(
  self,
  values: [i128],
  first: Size,
  edit counts: [u64],
  scope: Scope,
) {
  proved require is_sound(:stretch(self), scope.size, counts.size), holds_scope(counts, scope)
  claim holds_scope(counts, scope + @counts_among(values, first))

  for field in @counts { counts[field.slot] = u64(values[first + field.index]) }
}

pub spec fn Stretch.counts_among(self, values: [i128], first: Int) -> [u64] {
  opaque

  claim result.size == @counts.size
  claim every i, field in @counts {
    result[i] == u64.wrap(values.get(first + field.index) else 0)
  }

  @counts.map(field => u64.wrap(values.get(first + field.index) else 0))
}

pub fn Stretch.value_count(self) -> Int { @ints.size + @strings.size }

// This is a stretch's one bounds check. It returns none if the stretch would pass the limit.
pub inline fn Stretch.end(self, start: Extent, limit: Extent) -> Extent? {
  start_plus(start, @size, @ints.size, @strings.size, limit)
}

pub inline fn Stretch.end_of_repeat(self, start: Extent, count: u64, limit: Extent) -> Extent? {
  spec bytes_end = start.bytes + count * @size
  spec ints_end = start.ints + count * @ints.size
  spec strings_end = start.strings + count * @strings.size
  claim if result is some(end) {
    end.bytes == bytes_end and end.ints == ints_end and end.strings == strings_end
  }

  claim if @size + @value_count() > 0 {
    (result is not none)
      == (bytes_end <= limit.bytes and ints_end <= limit.ints and strings_end <= limit.strings)
  }

  // No stretch is empty, so a count that's too large for a Size is past any limit.
  times = try Size.of(count)
  bytes = try Size.of(try times.checked_mul(@size))
  ints = try Size.of(try times.checked_mul(@ints.size))
  strings = try Size.of(try times.checked_mul(@strings.size))
  start_plus(start, bytes, ints, strings, limit)
}

inline fn start_plus(
  start: Extent,
  bytes: Size,
  ints: Size,
  strings: Size,
  limit: Extent,
) -> Extent? {
  end = (start.bytes + bytes, start.ints + ints, start.strings + strings)
  if end.0 > limit.bytes or end.1 > limit.ints or end.2 > limit.strings { return none }
  Extent { bytes: end.0, ints: end.1, strings: end.2 }
}

pub data IntField { offset: Size, encoding: Encoding, range: Range }

pub spec fn IntField.end(self) -> Int { @offset + @encoding.size }

pub data StringField { offset: Size, size: Size, fill: Fill }

pub spec fn StringField.end(self) -> Int { @offset + @size }

// The integer at this index of its stretch is a count.
pub data KeptCount { index: Size, slot: Size }

// A stretch that's still growing. It has no `where`, which would be tested again for each field.
type OpenStretch {
  size: Size = 0,
  ints: List<IntField> = [],
  strings: List<StringField> = [],
  counts: List<KeptCount> = [],
  has_padding: Bool = false,
}
  claim are_laid_out(@ints, @strings, @size)
  claim @has_padding or have_no_gaps(@ints, @strings, @size)

// `depth` is how many counts are in scope, which is also the slot that the next one gets.
type Builder { depth: Size, steps: List<Step> = [], open: OpenStretch = OpenStretch {} }

// The parser numbers the fields that are used as counts, and this gives each number its slot.
type Slots { numbers: Map<FieldId, Size>, slots: List<Size> }

fn Slots.resolve(self, count: Count) -> Count {
  if count is :slot(number) { :slot(@slots[number]) } else { count }
}

pub fn compile(parsed: Parsed) -> Program {
  slot_count = parsed.slots.size
  var slots = Slots { numbers: parsed.slots, slots: List.filled(slot_count, 0) }
  steps = compile_items(parsed.items, 0, edit slots)
  if not verify_steps(steps, 0, slot_count) { panic("a template was compiled to unsound steps") }
  Program { steps, slot_count }
}

fn compile_items(items: [Item], depth: Size, edit slots: Slots) -> List<Step> {
  build(items, depth, edit slots).steps
}

fn compile_contents(contents: syntax.ParsedContents, depth: Size, edit slots: Slots) -> Contents {
  builder = build(contents.items, depth, edit slots)
  rest: Rest = match contents.rest {
    :nothing => :nothing
    :string => :string
    :repeat(items) => {
      body = compile_items(items, builder.depth, edit slots)
      if body is [:stretch(stretch)] { :repeat(stretch) } else { :group(body) }
    }
  }

  Contents { steps: builder.steps, rest }
}

fn build(items: [Item], depth: Size, edit slots: Slots) -> Builder {
  var builder = Builder { depth }
  for item in items { builder.add(item, edit slots) }
  builder.close_stretch()
  builder
}

fn Builder.add(edit self, item: Item, edit slots: Slots) {
  match item {
    :integer(encoding, id) => {
      if slots.numbers.get(id) is some(number) {
        slots.slots[number] = @depth
        @open.counts.push(KeptCount { index: @open.ints.size, slot: @depth })
        @depth += 1
      }

      @open.ints.push(IntField { offset: @open.size, encoding, range: encoding.range() })
      @open.size += encoding.size
    }
    :padding => {
      @open.has_padding = true
      @open.size += 1
    }
    :sized_string(fill, :fixed(size)) if size <= max_folded_size => {
      @open.strings.push(StringField { offset: @open.size, size: Size(size), fill })
      @open.size += Size(size)
    }
    :sized_string(fill, size) => @add_step(:sized_string(fill, slots.resolve(size)))
    :counted_string(length) => @add_step(:counted_string(length))
    :terminated_string => @add_step(:terminated_string)
    // A group that comes once is just its items, so a stretch can run through its parentheses.
    :repeat(body, :fixed(1)) => for inner in body { @add(inner, edit slots) }
    :repeat(body, count) =>
      @add_repeat(compile_items(body, @depth, edit slots), slots.resolve(count))
    :block(length, contents) =>
      @add_step(:block(length, compile_contents(contents, @depth, edit slots)))
  }
}

fn Builder.add_repeat(edit self, take body: List<Step>, count: Count) {
  match body {
    [] => {}
    [:stretch(stretch)] if count is :fixed(times) and is_worth_folding(stretch, times) =>
      @open.append(stretch, times)
    [:stretch(stretch)] => @add_step(:repeat(stretch, count))
    else => @add_step(:group(body, count))
  }
}

fn is_worth_folding(stretch: Stretch, count: u64) -> Bool {
  i128(count) * stretch.value_count() <= max_folded_fields
    and i128(count) * stretch.size <= max_folded_size
}

// The stretch is the whole body of a repeat, so no step can use its counts.
fn OpenStretch.append(edit self, more: Stretch, count: u64) {
  // Padding alone has no fields to write out, however often it repeats.
  copies = if more.value_count() == 0 { 0 } else { Size(count) }
  for done in 0..copies {
    invariant are_laid_out(@ints, @strings, @size + done * more.size)

    // Writing skips the zeroing of a stretch with no padding, so its fields have to cover it.
    invariant @has_padding
      or more.has_padding
      or have_no_gaps(@ints, @strings, @size + done * more.size)

    start = @size + done * more.size
    spec (ints_before, strings_before) = (@ints, @strings)
    for i, field in more.ints {
      invariant @ints.size == ints_before.size + i and @ints[..ints_before.size] == ints_before
      invariant every k in ints_before.size..@ints.size {
        @ints[k].is_moved(more.ints[k - ints_before.size], start)
      }

      @ints.push(IntField { ..field, offset: start + field.offset })
    }

    for i, field in more.strings {
      invariant @strings.size == strings_before.size + i
        and @strings[..strings_before.size] == strings_before

      @strings.push(StringField { ..field, offset: start + field.offset })
    }

    proof if not @has_padding and not more.has_padding {
      no_gap_between(ints_before, strings_before, start, more, @ints, @strings)
    }
  }

  @size += Size(count) * more.size
  @has_padding |= more.has_padding
}

spec fn IntField.is_moved(self, field: IntField, distance: Int) -> Bool {
  @offset == field.offset + distance and @encoding == field.encoding and @range == field.range
}

spec fn StringField.is_moved(self, field: StringField, distance: Int) -> Bool {
  @offset == field.offset + distance and @size == field.size
}

// `ints` and `strings` are the old fields, and then those of `more`, moved to where the old ones
// end.
proof fn no_gap_between(
  old_ints: [IntField],
  old_strings: [StringField],
  start: Int,
  more: Stretch,
  ints: [IntField],
  strings: [StringField],
) {
  require have_no_gaps(old_ints, old_strings, start), not more.has_padding
  require old_ints.is_prefix_of(ints), ints.size == old_ints.size + more.ints.size
  require old_strings.is_prefix_of(strings), strings.size == old_strings.size + more.strings.size
  require every k, field in more.ints { ints[old_ints.size + k].is_moved(field, start) }
  require every k, field in more.strings { strings[old_strings.size + k].is_moved(field, start) }
  claim have_no_gaps(ints, strings, start + more.size)

  prove every offset in 0..start + more.size { is_in_field(ints, strings, offset) }
}

fn Builder.add_step(edit self, take step: Step) {
  @close_stretch()
  @steps.push(step)
}

fn Builder.close_stretch(edit self) {
  OpenStretch { size, ints, strings, counts, has_padding } = replace(edit @open, OpenStretch {})

  // allow(slow-guard): each stretch is tested once, as its template is compiled.
  if size > 0 or not strings.is_empty() {
    @steps.push(:stretch(Stretch { size, ints, strings, counts, has_padding }))
  }
}
