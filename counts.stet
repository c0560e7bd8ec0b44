// Counts that are written in a template, or taken from an earlier field of the record.
//
// Each field that's used as a count has a slot. As a record is packed or unpacked, that field's
// latest value is kept at its slot in a scratch array. The slots are used like a stack: a count
// takes the first one after those that are in scope, so a group never overwrites an outer count.

const stack_slots = 8

pub type Count = fixed(u64) | slot(Size)

pub inline fn Count.value(self, counts: [u64]) -> u64 {
  match self {
    :fixed(count) => count
    :slot(slot) => counts[slot]
  }
}

// Lends the scratch array, which only needs the heap if a template has unusually many counts.
pub inline fn with_counts<R, E>(slot_count: Size, f: fn(edit [u64]) -> R fails E) -> R fails E {
  var few = [u64(0); stack_slots], many = List<u64>()
  if slot_count > stack_slots { many.grow_to(slot_count, 0) }
  edit counts = if slot_count > stack_slots { many[..] } else { few[..] }
  f(edit counts)
}
