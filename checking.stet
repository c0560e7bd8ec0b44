// The first of pack's two passes. It finds every reason to refuse a record, so that writing.stet
// has none.

import ./counts { with_counts }
import ./steps { Extent, Program, Step, Stretch }

pub type PackError =
  // The integer at this index doesn't fit its field.
  | out_of_range(Size)
  | too_few_ints
  // The record ends after this many values, and there are more. They'd be lost.
  | too_many_values(Extent)
  // The record has more than 2^56 bytes, which no memory can hold.
  | too_large
  // The output has to have this many bytes.
  | output_too_small(Size)

pub PackError is Shown {
  fn text(self) -> Text {
    match self {
      :out_of_range(index) => "integer {index} doesn't fit its field"
      :too_few_ints => "the template calls for more integers"
      :too_many_values(record) => "the template only calls for {record}"
      :too_large => "the record is too large for any memory"
      :output_too_small(size) => "the record needs an output of {size.with_noun("byte", "bytes")}"
    }
  }
}

// Returns the size in bytes of the record that has exactly these values.
pub inline fn check_record(program: Program, ints: [i128]) -> Size fails PackError {
  record = with_counts(
    program.slot_count,
    (edit counts) => check_steps(program.steps, Extent {}, ints, edit counts),
  )
  if record.ints < ints.size { fail :too_many_values(record) }
  record.bytes
}

inline fn check_steps(steps: [Step], start: Extent, ints: [i128], edit counts: [u64]) -> Extent
    fails PackError {
  var at = start
  for step in steps {
    match step {
      :stretch(stretch) => {
        end = check_stretch(stretch, at, ints)
        stretch.keep_counts(ints[at.ints..end.ints], edit counts)
        at = end
      }
      :repeat(stretch, count) => at = check_repeat(stretch, count.value(counts), at, ints)
      :group(body, count) => at = check_group(body, count.value(counts), at, ints, edit counts)
    }
  }

  at
}

fn check_group(body: [Step], count: u64, start: Extent, ints: [i128], edit counts: [u64]) -> Extent
    fails PackError {
  var at = start
  for done in 0..count {
    end = check_steps(body, at, ints, edit counts)

    // If a repetition takes no values then the rest are just like it, and there may be 2^64 of
    // them.
    if end.ints == at.ints {
      return after_bytes(at, i128(count - done) * (end.bytes - at.bytes))
    }

    at = end
  }

  at
}

fn check_repeat(stretch: Stretch, count: u64, start: Extent, ints: [i128]) -> Extent
    fails PackError {
  if not stretch.has_values() { return after_bytes(start, i128(count) * stretch.size) }

  var at = start
  for _ in 0..count { at = check_stretch(stretch, at, ints) }
  at
}

inline fn check_stretch(stretch: Stretch, at: Extent, ints: [i128]) -> Extent fails PackError {
  end = at.ints + stretch.ints.size
  if end > ints.size { fail :too_few_ints }
  for i, field in stretch.ints {
    if not field.encoding.holds(ints[at.ints + i]) { fail :out_of_range(at.ints + i) }
  }

  after_bytes(Extent { ..at, ints: end }, stretch.size)
}

inline fn after_bytes(at: Extent, size: i128) -> Extent fails PackError {
  Extent { ..at, bytes: Size.of(at.bytes + size) else fail :too_large }
}
