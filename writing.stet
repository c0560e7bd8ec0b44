// The second of pack's two passes. It takes for granted that checking.stet has accepted the values,
// and that the output has the size that it worked out.

import ./columns { rows_per_block, store_column }
import ./counts { with_counts }
import ./steps { Extent, Program, Step, Stretch, Values }

pub inline fn write_record(program: Program, values: Values, edit output: [u8]) {
  // A fixed record needs no loop over steps, and no counts.
  if program.steps is [:stretch(stretch)] { return write_stretch(stretch, values, edit output) }

  _ = with_counts(
    program.slot_count,
    (edit counts) => write_steps(program.steps, Extent {}, values, edit output, edit counts),
  )
}

inline fn write_steps(
  steps: [Step],
  start: Extent,
  values: Values,
  edit output: [u8],
  edit counts: [u64],
) -> Extent {
  claim never allocates

  limit = Extent { bytes: output.size, ints: values.ints.size, strings: values.strings.size }
  var at = start
  for step in steps {
    match step {
      :stretch(stretch) => {
        end = stretch.end(at, limit) else panic("the record's size was checked")
        write_stretch(stretch, values.between(at, end), edit output[at.bytes..end.bytes])
        stretch.keep_counts(values.ints[at.ints..end.ints], edit counts)
        at = end
      }
      :repeat(stretch, times) => {
        count = times.value(counts)
        end = stretch.end_of_repeat(at, count, limit) else panic("the record's size was checked")
        write_repeat(stretch, count, values.between(at, end), edit output[at.bytes..end.bytes])
        at = end
      }
      :group(body, count) =>
        at = write_group(body, count.value(counts), at, values, edit output, edit counts)
      :sized_string(fill, count) => {
        end = at.bytes + Size(count.value(counts))
        fill.store(edit output[at.bytes..end], values.strings[at.strings])
        at.bytes = end
        at.strings += 1
      }
      :counted_string(length) => {
        string = values.strings[at.strings]
        first = at.bytes + length.size
        length.store(edit output, at.bytes, string.size)
        at.bytes = first + string.size
        output[first..at.bytes].copy_from(string)
        at.strings += 1
      }
      :terminated_string => {
        string = values.strings[at.strings]
        output[at.bytes..at.bytes + string.size].copy_from(string)
        output[at.bytes + string.size] = 0
        at.bytes += string.size + 1
        at.strings += 1
      }
    }
  }

  at
}

fn write_group(
  body: [Step],
  count: u64,
  start: Extent,
  values: Values,
  edit output: [u8],
  edit counts: [u64],
) -> Extent {
  var at = start
  for _ in 0..count {
    end = write_steps(body, at, values, edit output, edit counts)
    if end == at { break }  // The rest would be empty too, and there may be 2^64 of them.
    at = end
  }

  at
}

fn write_repeat(stretch: Stretch, count: u64, values: Values, edit bytes: [u8]) {
  if stretch.has_padding { bytes.fill(0) }
  if stretch.value_count() == 0 { return }

  // A repetition has a value, and they've all been checked, so the count is small.
  rows = Size(count)
  for first in 0..rows by rows_per_block {
    last = min(first + rows_per_block, rows)
    edit block = bytes[first * stretch.size..last * stretch.size]
    width = stretch.ints.size
    for column, field in stretch.ints {
      store_column(
        field.encoding,
        edit block[field.offset..],
        stretch.size,
        values.ints[first * width + column..last * width],
        width,
      )
    }

    for column, field in stretch.strings {
      for row in first..last {
        at = row * stretch.size + field.offset
        field.fill.store(
          edit bytes[at..at + field.size],
          values.strings[row * stretch.strings.size + column],
        )
      }
    }
  }
}

inline fn write_stretch(stretch: Stretch, values: Values, edit bytes: [u8]) {
  require bytes.size == stretch.size, values.ints.size == stretch.ints.size
  require values.strings.size == stretch.strings.size

  if stretch.has_padding { bytes.fill(0) }
  for i, field in stretch.ints {
    field.encoding.store(edit bytes, field.offset, values.ints[i])
  }

  for i, field in stretch.strings {
    field.fill.store(edit bytes[field.offset..field.offset + field.size], values.strings[i])
  }
}
