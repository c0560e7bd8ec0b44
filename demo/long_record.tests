const entries = "n:u32 (u16 str8)[n]"

// 500,000 entries, whose strings have 5 bytes.
fn long_record() -> List<u8> {
  var bytes = List<u8>()
  bytes.put_be32(500_000)
  for _ in 0..500_000 { bytes.extend("\0\0\u{5}heron") }
  bytes
}

test "a record of 4 MB, in 2,740 pieces, is asked about 17 times" {
  sent = long_record()
  expect sent.size == 4_000_004 and sent.chunks(1460).count() == 2740

  var pieces = sent.chunks(1460), buffer = List<u8>()
  asks = receive(packing.compile(entries), edit buffer, 8_000_000, () => pieces.next())
  expect asks == 17
  expect buffer == sent
}

test "a limit of 1 MB gives up on that record after its first piece" {
  template = packing.compile(entries)
  sent = long_record()

  var pieces = sent.chunks(1460), buffer = List<u8>()
  expect receive(template, edit buffer, 1_000_000, () => pieces.next()) fails :too_large
  expect buffer.size == 1460 and template.needed(buffer) == 1_499_454
}
