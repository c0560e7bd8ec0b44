// Lemmas about the parts of a tally, for the code that checks values and the code that writes them.

import ../common/extents { Values }
import ../common/steps { Step, Stretch }
import ../spec/valid_values {
  Tally, stretch_fits, tally_group, tally_rows, tally_scope, tally_step, tally_steps,
  with_counts_of,
}

pub proof fn next_tally(
  steps: [Step],
  done: Int,
  values: Values,
  int: Int,
  string: Int,
  scope: [u64],
) {
  spec before = tally_steps(steps, done, values, int, string, scope)
  spec inner = tally_scope(steps, done, values, int, string, scope)

  require 0 <= done < steps.size

  claim tally_steps(steps, done + 1, values, int, string, scope) == before.then(
    tally_step(steps[done], values, int + before.ints, string + before.strings, inner)
  )
  claim tally_scope(steps, done + 1, values, int, string, scope)
    == with_counts_of(steps[done], values, int + before.ints, inner)
}

pub spec fn is_part(part: Tally, whole: Tally) -> Bool {
  part.size <= whole.size and (part.fits or not whole.fits)
}

pub proof fn part_of_steps(
  steps: [Step],
  done: Int,
  count: Int,
  values: Values,
  int: Int,
  string: Int,
  scope: [u64],
) {
  require 0 <= done <= count <= steps.size
  decreases count
  claim is_part(
    tally_steps(steps, done, values, int, string, scope),
    tally_steps(steps, count, values, int, string, scope),
  )

  if done < count {
    part_of_steps(steps, done, count - 1, values, int, string, scope)
  }
}

pub proof fn part_of_group(
  body: [Step],
  done: Int,
  count: Int,
  values: Values,
  int: Int,
  string: Int,
  scope: [u64],
) {
  require 0 <= done <= count
  decreases count
  claim is_part(
    tally_group(body, done, values, int, string, scope),
    tally_group(body, count, values, int, string, scope),
  )

  if done < count {
    part_of_group(body, done, count - 1, values, int, string, scope)
  }
}

// Once a repetition takes no values, the rest are just like it.
pub proof fn rest_are_padding(
  body: [Step],
  done: Int,
  count: Int,
  values: Values,
  int: Int,
  string: Int,
  scope: [u64],
) {
  spec before = tally_group(body, done, values, int, string, scope)
  spec next =
    tally_steps(body, body.size, values, int + before.ints, string + before.strings, scope)

  require 0 <= done <= count, next.ints == 0, next.strings == 0, next.fits
  decreases count

  claim tally_group(body, count, values, int, string, scope)
    == Tally { ..before, size: before.size + (count - done) * next.size }

  if count > done {
    rest_are_padding(body, done, count - 1, values, int, string, scope)
  }
}

// Each integer fits its column of the stretch.
pub spec fn columns_fit(row: Stretch, ints: [i128], size: Int) -> Bool {
  require row.ints.size > 0, size <= ints.size

  every i in 0..size { row.ints[i % row.ints.size].encoding.holds(ints[i]) }
}

// The rows' values are all there.
pub proof fn rows_alone(row: Stretch, count: u64, values: Values, int: Int, string: Int) {
  spec tally = tally_rows(row, count, values, int, string)

  require tally.fits, 0 <= int <= values.ints.size, 0 <= string <= values.strings.size

  claim int + tally.ints <= values.ints.size and string + tally.strings <= values.strings.size
}

// Each row's values fit, where the slices have just the rows' values.
pub spec fn cells_fit(row: Stretch, count: Int, values: Values) -> Bool {
  every i in 0..count {
    stretch_fits(row, values, i * row.ints.size, i * row.strings.size)
  }
}
