// Works out how large a record is from as much of it as has arrived.

import ./steps { Extent, Step }

// No memory can hold a record this large. A larger one is measured as this, which is still no more
// than it needs.
const max_size: Size = 1 << 56

// Returns the extent of the shortest record that agrees with the input.
pub fn measure(steps: [Step], input: [u8]) -> Extent { measure_steps(steps, Extent {}, input) }

fn measure_steps(steps: [Step], start: Extent, input: [u8]) -> Extent {
  var at = start
  for step in steps {
    at = match step {
      :stretch(stretch) => advance(at, 1, stretch.extent())
      :repeat(stretch, count) => advance(at, count, stretch.extent())
      :group(body, count) => advance(at, count, measure_steps(body, Extent {}, input))
    }
  }

  at
}

fn advance(at: Extent, count: u64, each: Extent) -> Extent {
  Extent {
    bytes: Size(min(at.bytes + i128(count) * each.bytes, max_size)),
    ints: Size(min(at.ints + i128(count) * each.ints, max_size)),
  }
}
