// Tries the rules in NOTES.md on made-up templates and records.

import packing { Extent, Template }
import random { Rng }
import ./helpers { expect_record, pack_record, strings_of, unpack }
import ./model { Misfits, Node, Record }

const cases_per_seed = 14
const nested_cases_per_seed = 10
const block_cases_per_seed = 8

data Case { nodes: List<Node>, template: Template, record: Record, misfits: Misfits }

fn for_each_case(seed: Int, check: fn(Case, edit Rng)) {
  var rng = random.new(seed)
  for i in 0..cases_per_seed {
    (nodes, limits) = if i < nested_cases_per_seed {
      (model.any_template(edit rng), model.Limits {})
    } else {
      (model.any_flat_template(edit rng), model.any_flat_limits(edit rng))
    }

    check(any_case(edit rng, nodes, limits), edit rng)
  }

  // The records that have too long a block have a test of their own.
  for _ in 0..block_cases_per_seed {
    case = any_case(edit rng, model.any_block_template(edit rng), model.Limits { length: 8 })
    if case.misfits.long_blocks.is_empty() { check(case, edit rng) }
  }
}

fn any_case(edit rng: Rng, nodes: [Node], limits: model.Limits) -> Case {
  text = model.text_of(nodes)
  template = packing.compile(text) catch e { panic("{text}: {e}") }
  (record, misfits) = model.any_record(edit rng, nodes, limits)
  Case { nodes, template, record, misfits }
}

test "a record packs to the model's bytes, and unpacks to the same values" (seed: Int) {
  for_each_case(seed, (Case { template, record, .. }, _) => {
    expect_record(template, record.ints, strings_of(record), record.bytes)

    // The slices may have room for more values too.
    input = record.bytes + [0xee; 9]
    expect unpack(template, input, record.ints.size + 9, record.strings.size + 9) == record
  })
}

test "a value just outside its field is refused, wherever it is" (seed: Int) {
  for_each_case(seed, (Case { template, record, misfits, .. }, edit rng) => {
    if record.ints.is_empty() { return }
    index = rng.below(record.ints.size)
    var changed = record
    (below, above) = misfits.ints[index]
    changed.ints[index] = if rng.below(2) == 0 { below } else { above }
    expect pack_record(template, changed, record.bytes.size) fails :out_of_range(found)
      and found == index
  })
}

test "a string that doesn't fit is refused, with its index and what's wrong" (seed: Int) {
  for_each_case(seed, (Case { template, record, misfits, .. }, edit rng) => {
    if record.strings.is_empty() { return }
    index = rng.below(record.strings.size)
    rule = misfits.strings[index]
    var changed = record
    if rule.longest < 1000 {
      changed.strings[index] = List.filled(Int(rule.longest) + 1, u8(1))
      expect pack_record(template, changed, 9999) fails :string_too_long(found) and found == index
    }

    if rule.shortest > 0 {
      changed.strings[index] = List.filled(Int(rule.shortest) - 1, u8(1))
      expect pack_record(template, changed, 9999) fails :string_too_short(found) and found == index
    }

    if not rule.allows_zero and rule.longest > 0 {
      changed.strings[index] = [0]
      expect pack_record(template, changed, 9999) fails :zero_in_string(found) and found == index
    }
  })
}

test "a record is refused exactly when a block is too long, and that block is named" (seed: Int) {
  var rng = random.new(seed)
  for _ in 0..block_cases_per_seed {
    nodes = model.any_block_template(edit rng)
    Case { template, record, misfits, .. } = any_case(edit rng, nodes, model.Limits { length: 200 })
    bytes = pack_record(template, record, record.bytes.size) catch e {
      expect e is :block_too_long(at) and misfits.long_blocks.has((at.bytes, at.ints, at.strings))
      continue
    }

    expect misfits.long_blocks.is_empty() and bytes == record.bytes
  }
}

test "whatever values are accepted come back the same" (seed: Int) {
  for_each_case(seed, (Case { template, record, .. }, edit rng) => {
    var changed = record
    match rng.below(6) {
      0 => changed.ints.push(0)
      1 => changed.strings.push([])
      2 if record.ints.size > 0 => changed.ints[rng.below(record.ints.size)] = rng.below(4)
      3 if record.ints.size > 0 => changed.ints.remove(rng.below(record.ints.size))
      4 if record.strings.size > 0 => changed.strings[rng.below(record.strings.size)].pop()
      5 if record.strings.size > 0 =>
        changed.strings[rng.below(record.strings.size)].push(u8(rng.below(2)))
      else => {}
    }

    changed.bytes = pack_record(template, changed, 4 * record.bytes.size + 99) catch _ { return }
    expect unpack(template, changed.bytes, changed.ints.size, changed.strings.size) == changed
  })
}

test "a slice that's one too small is refused, with the size that would do" (seed: Int) {
  for_each_case(seed, (Case { template, record, .. }, _) => {
    (bytes, ints, strings) = (record.bytes.size, record.ints.size, record.strings.size)
    if bytes > 0 {
      expect pack_record(template, record, bytes - 1) fails :output_too_small(size)
        and size == bytes
    }

    for (int_room, string_room) in [(ints - 1, strings), (ints, strings - 1)] {
      if int_room < 0 or string_room < 0 { continue }
      expect unpack(template, record.bytes, int_room, string_room) fails :too_many_values(extent)
        and extent == Extent { bytes, ints, strings }
    }
  })
}

test "a record that's cut short is incomplete, and asks for no more than the rest" (seed: Int) {
  for_each_case(seed, (Case { template, record, .. }, edit rng) => {
    size = record.bytes.size
    cuts = if size <= 60 {
      List.filled_by(size, i => i)
    } else {
      List.filled_by(60, _ => rng.below(size))
    }

    for cut in cuts {
      needed = template.needed(record.bytes[..cut])
      expect 1 <= needed <= size - cut
      expect unpack(
        template,
        record.bytes[..cut],
        record.ints.size,
        record.strings.size,
      ) fails :incomplete(more) and more == needed
    }
  })
}

test "damaged input is read as the model reads it" (seed: Int) {
  for_each_case(seed, (Case { nodes, template, record, .. }, edit rng) => {
    var input = copy record.bytes
    for edit byte in input {
      if rng.below(input.size) < 2 { byte = [u8(0), 1, 2, 5, 128, 255][rng.below(6)] }
    }

    if rng.below(2) == 0 { input.truncate(rng.below(input.size + 1)) }
    needed = template.needed(input)
    expected = model.read_record(nodes, input) catch e {
      if e is :short {
        expect unpack(template, input, 99, 99) fails :incomplete(more) and more == needed
        if needed < 5000 { expect_fewest(nodes, input, needed, edit rng) }
      }

      if e is :malformed(size, offset) {
        room = [0, 3, 9999][rng.below(3)]
        expect needed == 0
        expect unpack(template, input, room, room) fails :malformed(found)
          and found == packing.Malformed { size, offset }
      }

      return
    }

    expect needed == 0
    expect unpack(template, input, expected.ints.size, expected.strings.size) == expected
    expect pack_record(template, expected, expected.bytes.size).size == expected.bytes.size
  })
}

// Expects that this many more bytes can finish the record, and that fewer don't.
fn expect_fewest(nodes: [Node], input: [u8], needed: Size, edit rng: Rng) {
  finished = model.size_of_record(nodes, input + List.filled(needed, u8(0))) catch e {
    expect e is :gave_up
    return
  }

  expect finished == input.size + needed
  expect model.size_of_record(
    nodes,
    input + List.filled_by(needed - 1, _ => u8(rng.below(3))),
  ) fails _
}
