// Times a stream of 20 million mixed records. They're packed back to back into a reused buffer, and
// unpacked as if they arrived from a network. The times include making up the values and using
// them.
//
// With an argument (header, log, report, list or samples), it sends only that kind of record.

import packing { Template }

const record_count = 20_000_000
const buffer_size = 4 << 20
const piece_size = 1460
const max_record_size = 8100
const max_ints = 2002
const max_strings = 12

type Kind = header | log | report | list | samples

// A field's values are `mask` random bits, less `shift`.
data Field { mask: u64, shift: u64 }

// A template, with what the sender has to know to make up its values.
data Layout { kind: Kind, template: Template, head: List<Field>, row: List<Field> }

fn layouts() -> List<Layout> {
  [
    layout(:header, "u8 u8 u16 < u16 i16 > u32 u8 pad i8 chars[8]"),
    layout(
      :header,
      "u32 u16 u8 pad u64 chars[12] < u32 i16 i32 pad[2] > i24 u8 i64 < u16 u16 > u8",
    ),
    layout(:log, "u64 u8 u32 str8 cstr str16"),
    layout(:log, "u32 str8 < i32 u16 cstr cstr"),
    layout(:report, "u32 n:u8 (u16 i32 u8)[n]"),
    layout(:report, "< n:u16 (i16 i16 u32)[n]"),
    layout(:list, "u16 n:u8 (u32 str8)[n]"),
    layout(:list, "n:u8 (i16 str16)[n]"),
    layout(:samples, "u32 n:u16 (i16)[n]"),
    layout(:samples, "< n:u16 (u32)[n]"),
  ]
}

fn layout(kind: Kind, text: Str) -> Layout {
  (head, row) = text.cut('(')
  Layout { kind, template: packing.compile(text), head: fields(head), row: fields(row else "") }
}

fn fields(text: Str) -> List<Field> {
  text.split_in(ascii_set(" :)")).filter_map(word => {
    bits = try (word.strip_prefix("u") else try word.strip_prefix("i")).to_int()
    Field {
      mask: u64.max_value() >> (64 - bits),
      shift: if word.starts_with("i") { u64(1) << (bits - 1) } else { 0 },
    }
  })
}

// This is a cheap source of random numbers, so that little of the time goes to it.
type Dice { state: u64 = 1 }

inline fn Dice.bits(edit self) -> u64 {
  @state = @state +% 0x9e37_79b9_7f4a_7c15
  other = @state ^ 0xe703_7ed1_a0b4_28db
  @state.mul_high(other) ^ (@state *% other)
}

inline fn Dice.between(edit self, low: u16, high: u16) -> Size {
  low + Size(@bits().mul_high(u64(high - low) + 1))
}

inline fn Dice.value(edit self, field: Field) -> i128 { i128(@bits() & field.mask) - field.shift }

inline fn Dice.string(edit self, text: [u8], longest: u16) -> [u8] {
  from text

  start = Size(@bits() & 1023)
  text[start..start + @between(3, longest)]
}

// Adds up every value, to show that they all came back.
inline fn sum_of(ints: [i128], strings: [[u8]]) -> u64 {
  var sum = u64(0)
  for value in ints { sum = sum +% u64.wrap(value) }
  for string in strings {
    sum = sum +% u64(string.size) *% u64(string[string.size - 1])
  }

  sum
}

data Sent { size: Size, sum: u64 }

// Packs records until the buffer is full or there are `wanted`, and notes the layout of each.
fn send(
  all: [Layout],
  menu: [u8],
  text: [u8],
  wanted: Size,
  edit dice: Dice,
  edit order: List<u8>,
  edit buffer: [u8],
) -> Sent {
  var ints = [i128(0); max_ints], strings: [[u8]; max_strings] = [[]; max_strings]
  var size = 0, sum = u64(0), rolls = dice
  while order.size < wanted and size + max_record_size <= buffer.size {
    choice = menu[Size(rolls.bits().mul_high(u64(menu.size)))]
    order.push(choice)
    Layout { kind, template, head, row } = all[choice]
    for i, field in head { ints[i] = rolls.value(field) }

    var int_count = head.size, string_count = 0
    match kind {
      :header => {
        strings[0] = rolls.string(text, 8)
        string_count = 1
      }
      :log => {
        for i in 0..3 { strings[i] = rolls.string(text, 80) }
        string_count = 3
      }
      :report => {
        rows = rolls.between(0, 12)
        ints[head.size - 1] = rows
        for _ in 0..rows {
          for i in 0..3 { ints[int_count + i] = rolls.value(row[i]) }
          int_count += 3
        }
      }
      :list => {
        string_count = rolls.between(0, 12)
        ints[head.size - 1] = string_count
        for i in 0..string_count {
          ints[int_count + i] = rolls.value(row[0])
          strings[i] = rolls.string(text, 20)
        }

        int_count += string_count
      }
      :samples => {
        count = rolls.between(200, 2000)
        ints[head.size - 1] = count
        field = row[0]
        for edit value in ints[int_count..int_count + count] { value = rolls.value(field) }
        int_count += count
      }
    }

    sum = sum +% sum_of(ints[..int_count], strings[..string_count])
    size += template.pack(ints[..int_count], strings[..string_count], edit buffer[size..])
  }

  dice = rolls
  Sent { size, sum }
}

// Unpacks each record as soon as the pieces that have arrived hold all of it.
fn receive(all: [Layout], order: [u8], stream: [u8]) -> u64 {
  var ints = [i128(0); max_ints], strings: [[u8]; max_strings] = [[]; max_strings]
  var at = 0, arrived = 0, sum = u64(0), done = 0
  while done < order.size {
    template = all[order[done]].template
    record = template.unpack(stream[at..arrived], edit ints, edit strings) catch e {
      if e is not :incomplete(_) { fail e }
      wanted = arrived + template.needed(stream[at..arrived])
      arrived = min(wanted.round_up(piece_size), stream.size)
      continue
    }

    sum = sum +% sum_of(ints[..record.ints], strings[..record.strings])
    at += record.bytes
    done += 1
  }

  sum
}

// Lists the layouts to choose from. One choice in a hundred is an array of samples.
fn menu_of(all: [Layout], only: Kind?) -> List<u8> {
  var menu = List<u8>()
  for i, layout in all {
    if only is some(kind) and kind != layout.kind { continue }
    menu.grow_by(if layout.kind is :samples { 4 } else { 99 }, u8(i))
  }

  menu
}

fn main() {
  only = Env.args().first().map(name => Kind.from_name("{name}") else panic("no such kind"))
  count = if only is some(:samples) { record_count / 100 } else { record_count }
  all = layouts()
  menu = menu_of(all, only)
  text = List.filled_by(1200, i => u8('a' + i * i % 26))

  var buffer = List.filled(buffer_size, u8(0)), order = List<u8>(), dice = Dice {}
  var packing_time = 0s, unpacking_time = 0s, done = 0, bytes = 0
  while done < count {
    order.clear()
    start = Clock.monotonic()
    sent = send(all, menu, text, count - done, edit dice, edit order, edit buffer)
    middle = Clock.monotonic()
    if receive(all, order, buffer[..sent.size]) != sent.sum { panic("different values came back") }
    packing_time += middle - start
    unpacking_time += Clock.monotonic() - middle
    done += order.size
    bytes += sent.size
  }

  Console.print("{count.with_commas()} records, {bytes.with_commas()} bytes")
  Log.line("pack {each_of(packing_time, count)} ns, unpack {each_of(unpacking_time, count)} ns")
}

fn each_of(total: Duration, count: Int) -> F64 {
  (total.float_seconds() * 1e10 / F64(count)).round() / 10.0
}
