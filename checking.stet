// The first of pack's two passes. It finds every reason to refuse a record, so that writing.stet
// has none.

import ./steps { Extent, Step, Stretch }

pub type PackError =
  // The integer at this index doesn't fit its field.
  | out_of_range(Size)
  | too_few_ints
  // The record ends after this many values, and there are more. They'd be lost.
  | too_many_values(Extent)
  // The output has to have this many bytes.
  | output_too_small(Size)

pub PackError is Shown {
  fn text(self) -> Text {
    match self {
      :out_of_range(index) => "integer {index} doesn't fit its field"
      :too_few_ints => "the template calls for more integers"
      :too_many_values(record) => "the template only calls for {record}"
      :output_too_small(size) => "the record needs an output of {size.with_noun("byte", "bytes")}"
    }
  }
}

// Returns the size in bytes of the record that has exactly these values.
pub inline fn check_record(steps: [Step], ints: [i128]) -> Size fails PackError {
  var at = Extent {}
  for step in steps {
    match step {
      :stretch(stretch) => {
        if stretch.ints.size > ints.size - at.ints { fail :too_few_ints }
        check_stretch(stretch, ints, at)
        at = Extent { bytes: at.bytes + stretch.size, ints: at.ints + stretch.ints.size }
      }
    }
  }

  if at.ints < ints.size { fail :too_many_values(at) }
  at.bytes
}

inline fn check_stretch(stretch: Stretch, ints: [i128], at: Extent) fails PackError {
  require at.ints + stretch.ints.size <= ints.size

  for i, field in stretch.ints {
    if not field.encoding.holds(ints[at.ints + i]) { fail :out_of_range(at.ints + i) }
  }
}
