// Makes a promise of its own about each call, so its release needs the package's claims about all
// five. A program that makes no promises only needs those behind each `proved require`.

import packing { Template }

fn main() {
  [text] = Env.args() else panic("expected a template")
  template = compiled(text.utf8_lossy())

  var buffer = [u8(0); 64], ints = [i128(0); 4], strings: [[u8]; 1] = [[]]
  Console.print("{packs_a_whole_record(template, [81], ["SELECT 1"], edit buffer)}")
  Console.print("{unpacks_a_whole_record(template, buffer, edit ints, edit strings)}")
}

fn compiled(text: Str) -> Template {
  claim terminates

  packing.compile(text)
}

fn packs_a_whole_record(
  template: Template,
  ints: [i128],
  strings: [[u8]],
  edit output: [u8],
) -> Bool {
  claim result
  claim never panics except ["deep recursion"]
  claim terminates

  size = template.pack(ints, strings, edit output) catch _ { return true }
  expected = template.packed_size(ints, strings) catch _ { return false }
  size == expected and template.needed(output) == 0
}

fn unpacks_a_whole_record(
  template: Template,
  input: [u8],
  edit ints: [i128],
  edit strings: [[u8]],
) -> Bool {
  from input
  claim result
  claim never panics except ["deep recursion"]
  claim terminates

  record = template.unpack(input, edit ints, edit strings) catch _ { return true }
  record.bytes <= input.size and template.needed(input) == 0
}
