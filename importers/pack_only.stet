// Packs one record, and makes no other call.

import codec
import packing

fn main() {
  var buffer = [u8(0); 8]
  size = packing.compile("u8").pack([7], [], edit buffer)
  Console.print(codec.hex(buffer[..size]))
}
