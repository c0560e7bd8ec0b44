import packing { Template }

type ReceiveError = too_large | ended_early

// Reads until the buffer starts with a whole record of at most `limit` bytes, and returns how often
// it asked. `next_piece` returns whatever has arrived, or none once the stream has ended.
fn receive(
  template: Template,
  edit buffer: List<u8>,
  limit: Size,
  next_piece: fn() -> [u8]?,
) -> Int {
  var wanted = 1, asks = 0
  loop {
    // Take all that has arrived, and don't ask again until the bytes that were asked for are there.
    while buffer.size < wanted {
      buffer.extend(next_piece() else fail ReceiveError.ended_early)
    }

    start = buffer.first_items(limit)
    more = template.needed(start)
    asks += 1
    if more == 0 { return asks }

    wanted = start.size + more
    if wanted > limit { fail ReceiveError.too_large }
  }
}

fn main() {
  template = packing.compile("n:u32 (u16 str8)[n]")
  ints = [i128(500_000)] + List.filled(500_000, i128(7))
  strings = List<[u8]>.filled(500_000, "heron")
  var sent = List.filled(template.packed_size(ints, strings), u8(0))
  _ = template.pack(ints, strings, edit sent)

  var pieces = sent.chunks(1460), buffer = List<u8>()
  asks = receive(template, edit buffer, 8_000_000, () => pieces.next())

  // 4000004 bytes, after asking 17 times
  Console.print("{buffer.size} bytes, after asking {asks} times")
}
