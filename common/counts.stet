// Counts that are written in a template, or taken from an earlier field of the record.
//
// Each field that's used as a count has a slot. As a record is packed or unpacked, that field's
// latest value is kept at its slot in a scratch array. The slots are used like a stack: a count
// takes the first one after those that are in scope, so a group never overwrites an outer count.

const stack_slots = 8

pub type Count = fixed(u64) | slot(Size)

pub inline fn Count.value(self, counts: [u64]) -> u64 {
  match self {
    :fixed(count) => count
    :slot(slot) => counts[slot]
  }
}

pub fn Count.is_never_zero(self) -> Bool { self is :fixed(count) and count > 0 }

// Lends the scratch array, which only needs the heap if a template has unusually many counts.
pub inline fn with_counts<R, E>(slot_count: Size, f: fn(edit [u64]) -> R fails E) -> R fails E {
  var few = [u64(0); stack_slots], many = List<u64>()
  if slot_count > stack_slots { many.grow_to(slot_count, 0) }
  edit counts = if slot_count > stack_slots { many[..] } else { few[..slot_count] }
  f(edit counts)
}

// The values of the counts that are in scope, by slot. Only proofs can see them.
pub type Scope = ProofOnly<List<u64>>

pub fn empty_scope() -> Scope {
  claim result.size == 0

  proof_only([])
}

// The scratch array starts with these counts.
pub spec fn holds_scope(counts: [u64], scope: [u64]) -> Bool {
  scope.size <= counts.size and every slot in 0..scope.size { counts[slot] == scope[slot] }
}
