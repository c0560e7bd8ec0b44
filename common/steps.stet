// A compiled template, as the steps that pack and unpack it.

import ../compiler/soundness { are_sound, is_sound, verify_steps }
import ./counts { Count, Scope, holds_scope }
import ./extents { Extent }
import ./integers { Encoding, Range }
import ./lengths { BlockLength }
import ./strings { Fill }

pub type Program { pub readonly steps: List<Step>, pub readonly slot_count: Size }
  claim are_sound(@steps, 0, @slot_count)

pub fn Program.new(take steps: List<Step>, slot_count: Size) -> Program {
  if not verify_steps(steps, 0, slot_count) { panic("a template was compiled to unsound steps") }
  Program { steps, slot_count }
}

pub type Step =
  | stretch(Stretch)
  // All the repetitions share one bounds check.
  | repeat(Stretch, Count)
  // A repeat whose body isn't a single stretch.
  | group(List<Step>, Count)
  | sized_string(Fill, Count)
  | counted_string(Encoding)
  | terminated_string
  // A length, and then steps that take that many bytes, less its extra.
  | block(BlockLength, Contents)

pub data Contents { steps: List<Step>, rest: Rest }

// What fills a block after its steps. A repeat's count is a value, but it takes no bytes.
pub type Rest = nothing | string | repeat(Stretch) | group(List<Step>)

// A run of fields whose offsets are known in advance. The rules below are tested as the template is
// compiled, so that a record only needs one test that the whole stretch is in bounds.
pub type Stretch {
  pub readonly size: Size,
  pub readonly ints: List<IntField>,
  pub readonly strings: List<StringField>,
  pub readonly counts: List<KeptCount>,
  pub readonly has_padding: Bool,
}
  where every field in ints { field.offset + field.encoding.size <= size },
    every field in strings { field.offset + field.size <= size },
    every field in counts {
      field.index < ints.size and ints[field.index].encoding.min == 0
    }
  claim are_laid_out(@ints, @strings, @size)
  claim @has_padding or have_no_gaps(@ints, @strings, @size)

pub fn Stretch.new(
  size: Size,
  take ints: List<IntField>,
  take strings: List<StringField>,
  take counts: List<KeptCount>,
  has_padding: Bool,
) -> Stretch {
  proved require are_laid_out(ints, strings, size), has_padding or have_no_gaps(ints, strings, size)

  // allow(slow-guard): each stretch is tested once, as its template is compiled.
  Stretch { size, ints, strings, counts, has_padding }
}

// The fields are in order, none of them overlap, and each integer is tested against its own range.
pub spec fn are_laid_out(ints: [IntField], strings: [StringField], size: Int) -> Bool {
  (every field in ints {
    field.end() <= size and field.range == field.encoding.range()
  })
    and (every field in strings { field.end() <= size })
    and (every j in 0..ints.size {
      every i in 0..j { ints[i].end() <= ints[j].offset }
    })
    and (every j in 0..strings.size {
      every i in 0..j { strings[i].end() <= strings[j].offset }
    })
    and every int in ints {
      every string in strings { int.end() <= string.offset or string.end() <= int.offset }
    }
}

pub spec fn is_in_field(ints: [IntField], strings: [StringField], offset: Int) -> Bool {
  opaque

  (any field in ints { field.offset <= offset < field.end() })
    or any field in strings { field.offset <= offset < field.end() }
}

pub spec fn have_no_gaps(ints: [IntField], strings: [StringField], size: Int) -> Bool {
  every offset in 0..size { is_in_field(ints, strings, offset) }
}

pub const empty_stretch = Stretch { size: 0, ints: [], strings: [], counts: [], has_padding: false }

// Returns the stretch that has just one integer.
pub spec fn stretch_of(encoding: Encoding) -> Stretch {
  field = IntField { offset: 0, encoding, range: encoding.range() }
  Stretch { size: encoding.size, ints: [field], strings: [], counts: [], has_padding: false }
}

// Keeps those of the stretch's values, which start at `first`, that later steps use as counts.
pub inline fn Stretch.keep_counts(
  self,
  values: [i128],
  first: Size,
  edit counts: [u64],
  scope: Scope,
) {
  proved require is_sound(:stretch(self), scope.size, counts.size), holds_scope(counts, scope)
  claim holds_scope(counts, scope + @counts_among(values, first))

  for field in @counts { counts[field.slot] = u64(values[first + field.index]) }
}

pub spec fn Stretch.counts_among(self, values: [i128], first: Int) -> [u64] {
  opaque

  claim result.size == @counts.size
  claim every i, field in @counts {
    result[i] == u64.wrap(values.get(first + field.index) else 0)
  }

  @counts.map(field => u64.wrap(values.get(first + field.index) else 0))
}

pub fn Stretch.value_count(self) -> Int { @ints.size + @strings.size }

// This is a stretch's one bounds check. It returns none if the stretch would pass the limit.
pub inline fn Stretch.end(self, start: Extent, limit: Extent) -> Extent? {
  start_plus(start, @size, @ints.size, @strings.size, limit)
}

pub inline fn Stretch.end_of_repeat(self, start: Extent, count: u64, limit: Extent) -> Extent? {
  spec bytes_end = start.bytes + count * @size
  spec ints_end = start.ints + count * @ints.size
  spec strings_end = start.strings + count * @strings.size
  claim if result is some(end) {
    end.bytes == bytes_end and end.ints == ints_end and end.strings == strings_end
  }

  claim if @size + @value_count() > 0 {
    (result is not none)
      == (bytes_end <= limit.bytes and ints_end <= limit.ints and strings_end <= limit.strings)
  }

  // No stretch is empty, so a count that's too large for a Size is past any limit.
  times = try Size.of(count)
  bytes = try Size.of(try times.checked_mul(@size))
  ints = try Size.of(try times.checked_mul(@ints.size))
  strings = try Size.of(try times.checked_mul(@strings.size))
  start_plus(start, bytes, ints, strings, limit)
}

inline fn start_plus(
  start: Extent,
  bytes: Size,
  ints: Size,
  strings: Size,
  limit: Extent,
) -> Extent? {
  end = (start.bytes + bytes, start.ints + ints, start.strings + strings)
  if end.0 > limit.bytes or end.1 > limit.ints or end.2 > limit.strings { return none }
  Extent { bytes: end.0, ints: end.1, strings: end.2 }
}

pub data IntField { offset: Size, encoding: Encoding, range: Range }

pub spec fn IntField.end(self) -> Int { @offset + @encoding.size }

pub data StringField { offset: Size, size: Size, fill: Fill }

pub spec fn StringField.end(self) -> Int { @offset + @size }

// The integer at this index of its stretch is a count.
pub data KeptCount { index: Size, slot: Size }
