// Compiles its template as a constant, when the program is built.

import codec
import packing

const pair = packing.compile("u16 < u16")

fn main() {
  var buffer = [u8(0); 8]
  size = pair.pack([1, 2], [], edit buffer)
  Console.print(codec.hex(buffer[..size]))
}
