import random { Rng }
import ../tests/model

const entries = "n:u32 (u16 str8)[n]"

// 500,000 entries, whose strings have 5 bytes.
fn long_record() -> List<u8> {
  var bytes = List<u8>()
  bytes.put_be32(500_000)
  for _ in 0..500_000 { bytes.extend("\0\0\u{5}heron") }
  bytes
}

test "a record of 4 MB, in 2,740 pieces, is asked about 17 times" {
  sent = long_record()
  expect sent.size == 4_000_004 and sent.chunks(1460).count() == 2740

  var pieces = sent.chunks(1460), buffer = List<u8>()
  asks = receive(packing.compile(entries), edit buffer, 8_000_000, () => pieces.next())
  expect asks == 17
  expect buffer == sent
}

test "a limit of 1 MB gives up on that record after its first piece" {
  template = packing.compile(entries)
  sent = long_record()

  var pieces = sent.chunks(1460), buffer = List<u8>()
  expect receive(template, edit buffer, 1_000_000, () => pieces.next()) fails :too_large
  expect buffer.size == 1460 and template.needed(buffer) == 1_499_454
}

// The first byte keeps a record from being empty, as none in a stream can be.
fn any_record(edit rng: Rng) -> (Template, List<u8>) {
  nodes = [model.Node.pad] + match rng.below(3) {
    0 => model.any_template(edit rng)
    1 => model.any_flat_template(edit rng)
    else => model.any_block_template(edit rng)
  }

  (record, misfits) = model.any_record(edit rng, nodes, model.Limits {})
  if not misfits.long_blocks.is_empty() { return any_record(edit rng) }
  (packing.compile(model.text_of(nodes)), record.bytes)
}

// This is how often a receiver asks if it reads just the bytes that it's asked for.
fn asks_of_exact_reads(template: Template, record: [u8]) -> Int {
  var size = 0, asks = 1
  while size < record.size {
    size += template.needed(record[..size])
    asks += 1
  }

  asks
}

test "taking whatever has arrived never means asking more often" (seed: Int) {
  var rng = random.new(seed)
  (template, record) = any_record(edit rng)

  var pieces = record.chunks(1 + rng.below(20)), buffer = List<u8>()
  asks = receive(template, edit buffer, record.size, () => pieces.next())
  expect asks <= asks_of_exact_reads(template, record)
  expect buffer == record
}

test "a record is received exactly when it's within the limit, whatever follows it" (seed: Int) {
  var rng = random.new(seed)
  (template, record) = any_record(edit rng)
  sent = record + record
  piece_size = 1 + rng.below(sent.size)

  var pieces = sent.chunks(piece_size), buffer = List<u8>()
  _ = receive(template, edit buffer, record.size, () => pieces.next())
  expect buffer.size == min(record.size.round_up(piece_size), sent.size)

  // The bytes that came after it are the start of the next one.
  buffer.remove_range(0, record.size)
  _ = receive(template, edit buffer, record.size, () => pieces.next())
  expect buffer == record

  var again = sent.chunks(piece_size)
  buffer.clear()
  expect receive(template, edit buffer, record.size - 1, () => again.next()) fails :too_large
  expect buffer.size < record.size + piece_size
}

test "a stream that ends anywhere in a record has ended early" (seed: Int) {
  var rng = random.new(seed)
  (template, record) = any_record(edit rng)

  var pieces = record[..rng.below(record.size)].chunks(1 + rng.below(20)), buffer = List<u8>()
  expect receive(template, edit buffer, record.size, () => pieces.next()) fails :ended_early
}
