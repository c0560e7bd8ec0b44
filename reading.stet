// Unpacks a record by its steps. It only notices that something ran out, and leaves it to
// measuring.stet to say what and by how much.

import ./columns { load_column, rows_per_block }
import ./counts { with_counts }
import ./steps { Extent, Program, Step, Stretch }

// Returns none if the input is too short, or there's too little room for the values.
pub fn read_record(
  program: Program,
  input: [u8],
  edit ints: [i128],
  edit strings: [[u8]],
) -> Extent? {
  from input

  // A fixed record needs no loop over steps, and no counts.
  if program.steps is [:stretch(stretch)] {
    limit = Extent { bytes: input.size, ints: ints.size, strings: strings.size }
    end = try stretch.end(Extent {}, limit)
    read_stretch(stretch, input[..end.bytes], edit ints[..end.ints], edit strings[..end.strings])
    return end
  }

  with_counts(
    program.slot_count,
    (edit counts) => read_steps(
      program.steps,
      Extent {},
      input,
      edit ints,
      edit strings,
      edit counts,
    ),
  )
}

pub fn is_within(at: Extent, input: [u8], ints: [i128], strings: [[u8]]) -> Bool {
  at.bytes <= input.size and at.ints <= ints.size and at.strings <= strings.size
}

inline fn read_steps(
  steps: [Step],
  start: Extent,
  input: [u8],
  edit ints: [i128],
  edit strings: [[u8]],
  edit counts: [u64],
) -> Extent? {
  from input

  proved require is_within(start, input, ints, strings)
  claim never allocates
  claim if result is some(end) { is_within(end, input, ints, strings) }

  limit = Extent { bytes: input.size, ints: ints.size, strings: strings.size }
  var at = start
  for step in steps {
    match step {
      :stretch(stretch) => {
        end = try stretch.end(at, limit)
        read_stretch(
          stretch,
          input[at.bytes..end.bytes],
          edit ints[at.ints..end.ints],
          edit strings[at.strings..end.strings],
        )
        stretch.keep_counts(ints[at.ints..end.ints], edit counts)
        at = end
      }
      :repeat(stretch, times) => {
        count = times.value(counts)
        end = try stretch.end_of_repeat(at, count, limit)
        read_repeat(
          stretch,
          count,
          input[at.bytes..end.bytes],
          edit ints[at.ints..end.ints],
          edit strings[at.strings..end.strings],
        )
        at = end
      }
      :group(body, count) => at =
        try read_group(body, count.value(counts), at, input, edit ints, edit strings, edit counts)
      :sized_string(fill, count) => {
        size = count.value(counts)
        if size > input.size - at.bytes or at.strings >= strings.size { return none }
        strings[at.strings] = fill.load(input[at.bytes..at.bytes + Size(size)])
        at.bytes += Size(size)
        at.strings += 1
      }
      :counted_string(length) => {
        first = at.bytes + length.size
        if first > input.size or at.strings >= strings.size { return none }
        size = length.load(input, at.bytes)
        if size > input.size - first { return none }
        at.bytes = first + Size(size)
        strings[at.strings] = input[first..at.bytes]
        at.strings += 1
      }
      :terminated_string => {
        size = try input[at.bytes..].find(0)
        if at.strings >= strings.size { return none }
        strings[at.strings] = input[at.bytes..at.bytes + size]
        at.bytes += size + 1
        at.strings += 1
      }
    }
  }

  at
}

fn read_group(
  body: [Step],
  count: u64,
  start: Extent,
  input: [u8],
  edit ints: [i128],
  edit strings: [[u8]],
  edit counts: [u64],
) -> Extent? {
  from input

  proved require is_within(start, input, ints, strings)
  claim if result is some(end) { is_within(end, input, ints, strings) }

  var at = start
  for _ in 0..count {
    end = try read_steps(body, at, input, edit ints, edit strings, edit counts)
    if end == at { break }  // The rest would be empty too, and there may be 2^64 of them.
    at = end
  }

  at
}

fn read_repeat(stretch: Stretch, count: u64, bytes: [u8], edit ints: [i128], edit strings: [[u8]]) {
  from bytes

  if stretch.value_count() == 0 { return }

  // A repetition has a value, and there's room for them all, so the count is small.
  rows = Size(count)
  for first in 0..rows by rows_per_block {
    last = min(first + rows_per_block, rows)
    block = bytes[first * stretch.size..last * stretch.size]
    width = stretch.ints.size
    for column, field in stretch.ints {
      load_column(
        field.encoding,
        block[field.offset..],
        stretch.size,
        edit ints[first * width + column..last * width],
        width,
      )
    }

    for column, field in stretch.strings {
      for row in first..last {
        at = row * stretch.size + field.offset
        strings[row * stretch.strings.size + column] = field.fill.load(bytes[at..at + field.size])
      }
    }
  }
}

inline fn read_stretch(stretch: Stretch, bytes: [u8], edit ints: [i128], edit strings: [[u8]]) {
  require bytes.size == stretch.size,
    ints.size == stretch.ints.size,
    strings.size == stretch.strings.size
  from bytes

  for i, field in stretch.ints { ints[i] = field.encoding.load(bytes, field.offset) }
  for i, field in stretch.strings {
    strings[i] = field.fill.load(bytes[field.offset..field.offset + field.size])
  }
}
