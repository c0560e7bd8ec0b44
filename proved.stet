// The brief's promises about whole records. Each is about the calls that a user makes, and holds
// for every template.

import ./packing { Template }
import ./steps { max_size }

// However the record goes on, it takes at least as many more bytes as were asked for.
pub proof fn never_asks_for_too_much(template: Template, start: [u8], whole: [u8]) {
  require start.is_prefix_of(whole), template.needed(whole) == 0
  claim start.size + template.needed(start) <= whole.size

  packing.record_grows(template, start, whole)
}

// Nor does it ask for too little, since that many zeros would finish the record.
pub proof fn zeros_finish_a_record(template: Template, start: [u8], whole: [u8]) {
  require start.is_prefix_of(whole), whole.size == start.size + template.needed(start)
  require whole.size < max_size, every i in start.size..whole.size { whole[i] == 0 }
  claim template.needed(whole) == 0

  packing.record_is_local(template, start, whole)
}
