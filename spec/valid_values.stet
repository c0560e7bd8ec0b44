// Says whether values fit a template, and how large their record is. None of it is ever run.

import ../common/extents { Extent, Values, max_size }
import ../common/steps { Contents, Program, Rest, Step, Stretch }
import ../common/strings { Fill }
import ../compiler/soundness { counts_kept }
import ./format { count_in }

// How many bytes and values some part of a record takes, and whether its values are there and fit.
pub spec data Tally { size: Int, ints: Int, strings: Int, fits: Bool }
  where size >= 0, ints >= 0, strings >= 0

pub spec fn no_values() -> Tally { Tally { size: 0, ints: 0, strings: 0, fits: true } }

pub spec fn Tally.then(self, next: Tally) -> Tally {
  Tally {
    size: @size + next.size,
    ints: @ints + next.ints,
    strings: @strings + next.strings,
    fits: @fits and next.fits,
  }
}

pub spec fn Tally.is_between(self, start: Extent, end: Extent) -> Bool {
  end.bytes == start.bytes + @size
    and end.ints == start.ints + @ints
    and end.strings == start.strings + @strings
}

// This part of a record begins at `start`, and ends at `end`, within the values.
pub spec fn Tally.ends_within(self, start: Extent, end: Extent, values: Values) -> Bool {
  @is_between(start, end) and values.are_enough_for(end)
}

// The values fit, and so would the record in memory, if this part of it began at `start`.
pub spec fn Tally.is_valid(self, start: Extent) -> Bool {
  @fits and start.bytes + @size <= max_size
}

// Tallies the first `done` steps, whose values start at the indexes `int` and `string`.
pub spec fn tally_steps(
  steps: [Step],
  done: Int,
  values: Values,
  int: Int,
  string: Int,
  scope: [u64],
) -> Tally {
  opaque

  claim if done == 0 { result == no_values() }

  if not 0 < done <= steps.size { return no_values() }
  before = tally_steps(steps, done - 1, values, int, string, scope)
  inner = tally_scope(steps, done - 1, values, int, string, scope)
  before.then(
    tally_step(steps[done - 1], values, int + before.ints, string + before.strings, inner)
  )
}

// Returns the counts that are in scope after the first `done` steps.
pub spec fn tally_scope(
  steps: [Step],
  done: Int,
  values: Values,
  int: Int,
  string: Int,
  scope: [u64],
) -> [u64] {
  opaque

  claim result.size == scope.size + counts_kept(steps, done)
  claim every i in 0..scope.size { result[i] == scope[i] }

  if not 0 < done <= steps.size { return scope }
  first = int + tally_steps(steps, done - 1, values, int, string, scope).ints
  with_counts_of(
    steps[done - 1],
    values,
    first,
    tally_scope(steps, done - 1, values, int, string, scope),
  )
}

pub spec fn with_counts_of(step: Step, values: Values, int: Int, scope: [u64]) -> [u64] {
  if step is :stretch(stretch) { scope + stretch.counts_among(values.ints, int) } else { scope }
}

pub spec fn tally_step(step: Step, values: Values, int: Int, string: Int, scope: [u64]) -> Tally {
  opaque

  size = if values.strings.get(string) is some(next) { next.size } else { 0 }
  match step {
    :stretch(stretch) => tally_stretch(stretch, values, int, string)
    :repeat(stretch, count) => tally_rows(stretch, count_in(count, scope), values, int, string)
    :group(body, count) => tally_group(body, count_in(count, scope), values, int, string, scope)
    :sized_string(fill, count) => Tally {
      size: count_in(count, scope),
      ints: 0,
      strings: 1,
      fits: values.strings.get(string) is some(next) and fills(next, fill, count_in(count, scope)),
    }
    :counted_string(length) => Tally {
      size: length.size + size,
      ints: 0,
      strings: 1,
      fits: 0 <= string < values.strings.size and size <= length.max,
    }
    :terminated_string => Tally {
      size: size + 1,
      ints: 0,
      strings: 1,
      fits: values.strings.get(string) is some(next) and not next.has(0),
    }
    :block(length, contents) => {
      inside = tally_contents(contents, values, int, string, scope)
      Tally {
        ..inside,
        size: length.encoding.size + inside.size,
        fits: inside.fits and inside.size + length.extra <= length.encoding.max,
      }
    }
  }
}

pub spec fn tally_contents(
  contents: Contents,
  values: Values,
  int: Int,
  string: Int,
  scope: [u64],
) -> Tally {
  steps = contents.steps
  before = tally_steps(steps, steps.size, values, int, string, scope)
  inner = tally_scope(steps, steps.size, values, int, string, scope)
  before.then(tally_rest(contents.rest, values, int + before.ints, string + before.strings, inner))
}

pub spec fn tally_rest(rest: Rest, values: Values, int: Int, string: Int, scope: [u64]) -> Tally {
  opaque

  count = u64.wrap(values.ints.get(int) else 0)
  is_count = values.ints.get(int) is some(value) and value == count
  first = Tally { size: 0, ints: 1, strings: 0, fits: is_count }
  match rest {
    :nothing => no_values()
    :string => Tally {
      size: if values.strings.get(string) is some(next) { next.size } else { 0 },
      ints: 0,
      strings: 1,
      fits: 0 <= string < values.strings.size,
    }
    :repeat(row) => first.then(tally_rows(row, count, values, int + 1, string))
    :group(body) => first.then(tally_group(body, count, values, int + 1, string, scope))
  }
}

pub spec fn tally_group(
  body: [Step],
  count: Int,
  values: Values,
  int: Int,
  string: Int,
  scope: [u64],
) -> Tally {
  opaque

  claim if count == 0 { result == no_values() }

  if count <= 0 { return no_values() }
  before = tally_group(body, count - 1, values, int, string, scope)
  before.then(
    tally_steps(body, body.size, values, int + before.ints, string + before.strings, scope)
  )
}

pub spec fn tally_rows(row: Stretch, count: u64, values: Values, int: Int, string: Int) -> Tally {
  Tally {
    size: count * row.size,
    ints: count * row.ints.size,
    strings: count * row.strings.size,
    fits: every i in 0..count {
      stretch_fits(row, values, int + i * row.ints.size, string + i * row.strings.size)
    },
  }
}

pub spec fn tally_stretch(stretch: Stretch, values: Values, int: Int, string: Int) -> Tally {
  Tally {
    size: stretch.size,
    ints: stretch.ints.size,
    strings: stretch.strings.size,
    fits: stretch_fits(stretch, values, int, string),
  }
}

pub spec fn stretch_fits(stretch: Stretch, values: Values, int: Int, string: Int) -> Bool {
  opaque

  0 <= int
    and int + stretch.ints.size <= values.ints.size
    and 0 <= string
    and string + stretch.strings.size <= values.strings.size
    and (every i, field in stretch.ints { field.encoding.holds(values.ints[int + i]) })
    and every i, field in stretch.strings {
      fills(values.strings[string + i], field.fill, field.size)
    }
}

pub spec fn fills(string: [u8], fill: Fill, size: Int) -> Bool {
  match fill {
    :exact => string.size == size
    :zero_padded => string.size <= size and not string.has(0)
  }
}

// The values are exactly those of one record, which some memory could hold.
pub spec fn is_record(program: Program, values: Values) -> Bool {
  tally = tally_record(program, values)
  tally.is_valid(Extent {})
    and tally.ints == values.ints.size
    and tally.strings == values.strings.size
}

pub spec fn tally_record(program: Program, values: Values) -> Tally {
  tally_steps(program.steps, program.steps.size, values, 0, 0, [])
}
