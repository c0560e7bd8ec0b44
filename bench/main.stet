// Times packing and unpacking a few shapes of record, each through a buffer of about 200 MB.

import packing

const buffer_size = 200_000_000

const client_hello =
  "u8 u16 block16(u8 block24(u16 bytes[32] str8 block16(u16[*]) str8 block16((u16 str16)[*])))"

fn main() {
  time("u8 u16 u32 i64 < u16 u32 > i16 u8", [1, 2, 3, -4, 5, 6, -7, 8], [], buffer_size)
  time("u32 str8 pad[2] u16 cstr chars[8]", [1, 2], ["harbor", "north pier", "gull"], buffer_size)
  time("u32 n:u8 (i16 i16 u8)[n]", [1, 4] + [i128(2); 12], [], buffer_size)
  time("u32 n:u8 (u16 str8)[n]", [1, 3, 4, 5, 6], ["tern", "heron", "auk"], buffer_size)
  time("u32 n:u16 i16[n]", [1, 500] + [i128(-3); 500], [], buffer_size)

  // A tiny record, and some unusual ones.
  time("u8", [1], [], buffer_size / 10)
  time("u32 n:u8 u16[n]", [1, 20] + [i128(3); 20], [], buffer_size)
  time("u8 str16 cstr", [1], ["a".repeat(300), "b".repeat(300)], buffer_size)
  time("u8 n:u8 (u32 str8)[n]", [1, 60] + [i128(3); 60], List<[u8]>.filled(60, "gull"), buffer_size)
  time("u8 n:u8 (m:u8 u16[m])[n]", [1, 2, 1, 7, 2, 8, 9], [], buffer_size / 2)

  // Blocks. The second ClientHello has 16 cipher suites and 10 extensions, as a browser's might.
  random = "r".repeat(32)
  time(
    client_hello,
    [22, 769, 1, 771, 2, 4865, 4866, 1, 43],
    [random, "", "\0", "abc"],
    buffer_size,
  )
  time(
    client_hello,
    [22, 769, 1, 771, 16] + [i128(4865); 16] + [i128(10)] + [i128(43); 10],
    List<[u8]>.filled(2, random)
      + List<[u8]>.filled(1, "\0")
      + List<[u8]>.filled(10, "e".repeat(36)),
    buffer_size,
  )
  time("u32 block16(i16[*])", [1, 500] + [i128(-3); 500], [], buffer_size)
  time("u8 block32+4(cstr)", [81], ["SELECT 1"], buffer_size)
}

// Each record gets its own first value, and those are added up to show that they all came back.
fn time(text: Str, first_ints: [i128], strings: [[u8]], room: Size) {
  template = packing.compile(text)
  size = template.packed_size(first_ints, strings)
  count = room / size
  var buffer = List.filled(count * size, u8(1)), ints = copy first_ints

  start = Clock.monotonic()
  var at = 0, written = i128(0)
  for i in 0..count {
    ints[0] = i % 256
    written += ints[0]
    at += template.pack(ints, strings, edit buffer[at..])
  }

  middle = Clock.monotonic()
  var found = List<[u8]>.filled(strings.size, []), total = i128(0)
  at = 0
  while at < buffer.size {
    at += template.unpack(buffer[at..], edit ints, edit found).bytes
    total += ints[0]
  }

  end = Clock.monotonic()
  if total != written or found != strings { panic("different values came back") }
  Console.print(
    "{text.pad_end(34)} {count.with_commas().pad_start(10)} records of {size} bytes: "
      + "pack {each_of(middle - start, count)}, unpack {each_of(end - middle, count)}"
  )
}

fn each_of(total: Duration, count: Int) -> Text {
  "{(total.float_seconds() * 1e9 / F64(count)).to_fixed(1)} ns"
}
