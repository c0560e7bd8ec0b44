// No way of finishing a record is shorter than finishing it with zeros.
//
// These lemmas read an input and a longer one side by side. The two are in step until the short one
// runs out. From there on its counts are no larger, so it never gets ahead.

import ../common/integers { Encoding }
import ../common/steps { Program, Step }
import ../spec/field_format { bits_at, digit_at }
import ../spec/format { count_in, counts_at, group_at, record_at, scope_after, step_at, steps_at }
import ./locality { same_group, same_steps }
import ./repeats { group_grows }

pub proof fn zeros_are_shortest(program: Program, short: [u8], long: [u8]) {
  require short.is_prefix_of(long)
  claim record_at(program, short).size <= record_at(program, long).size

  start = Point { at: 0, scope: [] }
  shorter_steps(program.steps, program.steps.size, short, start, long, start)
}

// A point in a record, with the counts that are in scope there.
spec data Point { at: Int, scope: List<u64> }

spec fn trails(short: [u8], a: Point, b: Point) -> Bool {
  a.at <= b.at
    and a.scope.size == b.scope.size
    and (every slot in 0..a.scope.size { a.scope[slot] <= b.scope[slot] })
    and (a.at >= short.size or (a.at == b.at and a.scope == b.scope))
}

proof fn smaller_bits(encoding: Encoding, short: [u8], a: Int, long: [u8], b: Int) {
  require short.is_prefix_of(long), a >= short.size or a == b
  claim bits_at(encoding, short, a) <= bits_at(encoding, long, b)

  prove every byte in 0..8 {
    digit_at(encoding, short, a, byte) <= digit_at(encoding, long, b, byte)
  }
}

proof fn shorter_step(step: Step, short: [u8], a: Point, long: [u8], b: Point) {
  require short.is_prefix_of(long), trails(short, a, b)
  claim a.at + step_at(step, short, a.at, a.scope).size
    <= b.at + step_at(step, long, b.at, b.scope).size

  // The short input has no more repetitions, and is never ahead after the same number of them.
  if step is :group(body, count) {
    shorter_group(body, count_in(count, a.scope), short, a, long, b)
    group_grows(body, count_in(count, a.scope), count_in(count, b.scope), long, b.at, b.scope)
  }

  if step is :counted_string(length) { smaller_bits(length, short, a.at, long, b.at) }
  if step is :block(length, _) { smaller_bits(length.encoding, short, a.at, long, b.at) }
}

proof fn shorter_steps(steps: [Step], done: Int, short: [u8], a: Point, long: [u8], b: Point) {
  require short.is_prefix_of(long), trails(short, a, b), 0 <= done <= steps.size
  claim trails(short, after(steps, done, short, a), after(steps, done, long, b))

  if done > 0 {
    shorter_steps(steps, done - 1, short, a, long, b)
    c = after(steps, done - 1, short, a)
    d = after(steps, done - 1, long, b)
    shorter_step(steps[done - 1], short, c, long, d)
    if steps[done - 1] is :stretch(stretch) {
      prove every i, count in stretch.counts {
        counts_at(stretch, short, c.at)[i] <= counts_at(stretch, long, d.at)[i]
      } by {
        field = stretch.ints[count.index]
        smaller_bits(field.encoding, short, c.at + field.offset, long, d.at + field.offset)
      }
    }

    // Until the short input runs out, the two have read the same bytes.
    if after(steps, done, short, a).at < short.size {
      same_steps(steps, done, a.scope, short, a.at, long, b.at)
    }
  }
}

spec fn after(steps: [Step], done: Int, input: [u8], start: Point) -> Point {
  Point {
    at: start.at + steps_at(steps, done, input, start.at, start.scope).size,
    scope: scope_after(steps, done, input, start.at, start.scope),
  }
}

proof fn shorter_group(body: [Step], count: Int, short: [u8], a: Point, long: [u8], b: Point) {
  require short.is_prefix_of(long), trails(short, a, b)
  claim a.at + group_at(body, count, short, a.at, a.scope).size
    <= b.at + group_at(body, count, long, b.at, b.scope).size

  if count > 0 {
    shorter_group(body, count - 1, short, a, long, b)
    c = Point { ..a, at: a.at + group_at(body, count - 1, short, a.at, a.scope).size }
    d = Point { ..b, at: b.at + group_at(body, count - 1, long, b.at, b.scope).size }
    if c.at < short.size {
      same_group(body, count - 1, a.scope, short, a.at, long, b.at)
    }

    shorter_steps(body, body.size, short, c, long, d)
  }
}
