// Makes all five calls, with the template that's given as its argument.

import packing

fn main() {
  [text] = Env.args() else panic("expected a template")
  template = packing.compile(text.utf8_lossy())

  var buffer = [u8(0); 64]
  size = template.pack([81], ["SELECT 1"], edit buffer)
  Console.print("packed {size} of {template.packed_size([81], ["SELECT 1"])}")
  Console.print("needs {template.needed(buffer[..size])}")

  var ints = [i128(0); 4], strings: [[u8]; 1] = [[]]
  record = template.unpack(buffer[..size], edit ints, edit strings)
  Console.print("{ints[..record.ints]} {strings[0].utf8_lossy()}")
}
