// Unpacks a record. This is the hot path, so it only notices that something ran out, and leaves it
// to measuring.stet to say what and by how much.

import ./steps { Extent, Step, Stretch }

// Returns none if the input is too short, or there's too little room for the values.
pub inline fn read_record(steps: [Step], input: [u8], edit ints: [i128]) -> Extent? {
  var at = Extent {}
  for step in steps {
    match step {
      :stretch(stretch) => {
        end = Extent { bytes: at.bytes + stretch.size, ints: at.ints + stretch.ints.size }
        if end.bytes > input.size or end.ints > ints.size { return none }
        read_stretch(stretch, input[at.bytes..end.bytes], edit ints[at.ints..end.ints])
        at = end
      }
    }
  }

  at
}

inline fn read_stretch(stretch: Stretch, bytes: [u8], edit ints: [i128]) {
  require bytes.size == stretch.size, ints.size == stretch.ints.size

  for i, field in stretch.ints { ints[i] = field.encoding.load(bytes, field.offset) }
}
