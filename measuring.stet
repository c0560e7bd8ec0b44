// Works out how large a record is from as much of it as has arrived.
//
// The shortest way to finish any record is with zeros, since those make each count as small as it
// can still be. So this measures the input as if endless zeros came after it.

import ./counts { with_counts }
import ./integers { Encoding }
import ./steps { Extent, Program, Step, Stretch, max_size }

// Returns the extent of the shortest record that agrees with the input.
pub fn measure(program: Program, input: [u8]) -> Extent {
  with_counts(
    program.slot_count,
    (edit counts) => measure_steps(program.steps, Extent {}, input, edit counts),
  )
}

fn measure_steps(steps: [Step], start: Extent, input: [u8], edit counts: [u64]) -> Extent {
  claim never allocates

  var at = start
  for step in steps {
    at = match step {
      :stretch(stretch) => {
        load_counts(stretch, at.bytes, input, edit counts)
        advance(at, 1, stretch.extent())
      }
      :repeat(stretch, count) => advance(at, count.value(counts), stretch.extent())
      :group(body, count) => measure_group(body, count.value(counts), at, input, edit counts)
      :sized_string(_, size) => after_string(at, size.value(counts))
      :counted_string(length) =>
        after_string(at, length.size + load_padded(length, input, at.bytes))
      :terminated_string => after_string(at, rest_of(input, at.bytes).find_or_end(0) + 1)
    }
  }

  at
}

fn measure_group(
  body: [Step],
  count: u64,
  start: Extent,
  input: [u8],
  edit counts: [u64],
) -> Extent {
  var at = start
  for done in 0..count {
    end = measure_steps(body, at, input, edit counts)

    // If a repetition reads no input then the rest are just like it, and there may be 2^64 of them.
    if at.bytes >= input.size or end.bytes == at.bytes {
      return advance(at, count - done, Extent {
        bytes: end.bytes - at.bytes,
        ints: end.ints - at.ints,
        strings: end.strings - at.strings,
      })
    }

    at = end
  }

  at
}

fn load_counts(stretch: Stretch, start: Size, input: [u8], edit counts: [u64]) {
  for count in stretch.counts {
    field = stretch.ints[count.index]
    counts[count.slot] = u64(load_padded(field.encoding, input, start + field.offset))
  }
}

pub fn load_padded(encoding: Encoding, input: [u8], offset: Int) -> i128 {
  encoding.load(rest_of(input, offset).load_le64_padded().le_bytes(), 0)
}

// Returns as much as has arrived from this offset on, which may be nothing.
fn rest_of(input: [u8], offset: Int) -> [u8] { input[min(offset, input.size)..] }

fn advance(at: Extent, count: u64, each: Extent) -> Extent {
  Extent {
    bytes: capped(at.bytes + i128(count) * each.bytes),
    ints: capped(at.ints + i128(count) * each.ints),
    strings: capped(at.strings + i128(count) * each.strings),
  }
}

fn after_string(at: Extent, size: i128) -> Extent {
  Extent { ..at, bytes: capped(at.bytes + size), strings: capped(at.strings + 1) }
}

// A record that's too large for any memory is measured as less than it needs, and never as more.
fn capped(size: i128) -> Size { Size(min(size, max_size)) }
