// Unpacks a record. This is the hot path, so it only notices that something ran out, and leaves it
// to measuring.stet to say what and by how much.

import ./counts { with_counts }
import ./steps { Extent, Program, Step, Stretch }

// Returns none if the input is too short, or there's too little room for the values.
pub inline fn read_record(program: Program, input: [u8], edit ints: [i128]) -> Extent? {
  with_counts(
    program.slot_count,
    (edit counts) => read_steps(program.steps, Extent {}, input, edit ints, edit counts),
  )
}

inline fn read_steps(
  steps: [Step],
  start: Extent,
  input: [u8],
  edit ints: [i128],
  edit counts: [u64],
) -> Extent? {
  var at = start
  for step in steps {
    match step {
      :stretch(stretch) => {
        end = stretch.end(at)
        if end.bytes > input.size or end.ints > ints.size { return none }
        read_stretch(stretch, input[at.bytes..end.bytes], edit ints[at.ints..end.ints])
        stretch.keep_counts(ints[at.ints..end.ints], edit counts)
        at = end
      }
      :repeat(stretch, times) => {
        count = times.value(counts)
        end = try stretch.end_of_repeat(at, count)
        if end.bytes > input.size or end.ints > ints.size { return none }
        read_repeat(stretch, count, input[at.bytes..end.bytes], edit ints[at.ints..end.ints])
        at = end
      }
      :group(body, count) =>
        at = try read_group(body, count.value(counts), at, input, edit ints, edit counts)
    }
  }

  at
}

fn read_group(
  body: [Step],
  count: u64,
  start: Extent,
  input: [u8],
  edit ints: [i128],
  edit counts: [u64],
) -> Extent? {
  var at = start
  for _ in 0..count {
    end = try read_steps(body, at, input, edit ints, edit counts)
    if end == at { break }  // The rest would be empty too, and there may be 2^64 of them.
    at = end
  }

  at
}

fn read_repeat(stretch: Stretch, count: u64, bytes: [u8], edit ints: [i128]) {
  if not stretch.has_values() { return }

  var at = Extent {}
  for _ in 0..count {
    end = stretch.end(at)
    read_stretch(stretch, bytes[at.bytes..end.bytes], edit ints[at.ints..end.ints])
    at = end
  }
}

inline fn read_stretch(stretch: Stretch, bytes: [u8], edit ints: [i128]) {
  require bytes.size == stretch.size, ints.size == stretch.ints.size

  for i, field in stretch.ints { ints[i] = field.encoding.load(bytes, field.offset) }
}
