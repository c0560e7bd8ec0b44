// Unpacks one record, and makes no other call.

import packing

fn main() {
  input = [u8(7)]
  var ints = [i128(0)], strings: [[u8]; 0] = []
  _ = packing.compile("u8").unpack(input, edit ints, edit strings)
  Console.print("{ints[0]}")
}
