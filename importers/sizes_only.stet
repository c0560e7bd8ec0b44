// Asks about sizes, and never packs or unpacks.

import packing

fn main() {
  query = packing.compile("u8 block32+4(cstr)")
  Console.print("{query.needed([0x51, 0, 0, 0, 0x0d])}")
  Console.print("{query.packed_size([81], ["SELECT 1"])}")
}
