import parallel
import random { Rng }
import ./tests/helpers { expect_record, expect_refused, hex, pack, pack_record, strings_of, unpack }
import ./tests/model { Record }

test "integers are big-endian until the template switches" {
  expect unpack(compile("u16 < u16 i24 > i8 u32"), hex("0102 0102 feffff 80 00000100"), 5, 0).ints
    == [0x0102, 0x0201, -2, -128, 256]
}

test "padding is skipped, whatever it holds" {
  expect unpack(compile("pad u8 pad"), hex("ff 07 ff"), 1, 0).ints == [7]
}

test "bytes after the record are left for the next one" {
  var ints = [i128(9); 3], strings: [[u8]; 0] = []
  expect compile("u8 u16").unpack(hex("01 0002 03"), edit ints, edit strings)
    == Extent { bytes: 3, ints: 2 }
  expect ints == [1, 2, 9]
}

test "a short input says how much is missing" {
  size = each(0..7)
  input = List.filled(size, u8(1))
  expect unpack(compile("u16 pad u32"), input) fails :incomplete(more) and more == 7 - size
  expect compile("u16 pad u32").needed(input) == 7 - size
}

test "a whole record needs nothing more" {
  expect compile("u16").needed(hex(each("0102", "010203"))) == 0
  expect compile("").needed([]) == 0
}

test "too little room for the values isn't mistaken for a short input" {
  var ints = [i128(0); 1], strings: [[u8]; 0] = []
  template = compile("u8 u8")
  expect template.unpack([1, 2], edit ints, edit strings) fails :too_many_values(Extent {
    ints: 2,
    ..,
  })

  expect template.unpack([1], edit ints, edit strings) fails :incomplete(1)
}

test "packing follows the byte order, and writes padding as zeros" {
  expect pack(compile("u16 pad < u16 i24 > i8"), [0x0102, 0x0102, -2, -128])
    == hex("0102 00 0201 feffff 80")
}

test "a field takes the ends of its range, and nothing beyond them" {
  (word, low, high) = each(
    ("u8", i128(0), i128(255)),
    ("i24", i128(-8_388_608), i128(8_388_607)),
    ("u64", i128(0), i128(u64.max_value())),
    ("i64", i128(Int.min_value()), i128(Int.max_value())),
  )

  template = compile("{word} {word}")
  expect_record(template, [low, high], [], pack(template, [low, high]))
  expect pack(template, [low - 1, high]) fails :out_of_range(0)
  expect pack(template, [low, high + 1]) fails :out_of_range(1)
  expect pack(template, [low, each(i128.min_value(), i128.max_value())]) fails :out_of_range(1)
}

test "there has to be exactly one value for each field" {
  expect pack(compile("u8 u8"), [1]) fails :too_few_ints
  expect pack(compile("u8 u8"), [1, 2, 3]) fails :too_many_values(Extent { ints: 2, .. })
}

test "an output that's too small is left alone" {
  template = compile("u8 u16")
  var output = [u8(9); 2]
  expect template.pack([1, 2], [], edit output) fails :output_too_small(3)
  expect output == [9, 9] and template.packed_size([1, 2], []) == 3
}

test "fields and groups repeat" {
  template = compile("u8[2] (u16 pad[2] (i8)[2])[2] u32[0]")
  bytes = hex("0102 0003 0000 04ff 0005 0000 06fe")
  expect_record(template, [1, 2, 3, 4, -1, 5, 6, -2], [], bytes)
}

test "a switch of byte order ends with its group" {
  expect pack(compile("(u16 < u16)[2] u16"), [1, 2, 3, 4, 5]) == hex("0001 0200 0003 0400 0005")
}

test "a group that comes once still ends its names and its byte order" {
  template = compile("(< n:u16 u16[n]) (n:u16 u16[n]) u16")
  bytes = hex("0100 0700 0002 0008 0009 000a")
  expect_record(template, [1, 7, 2, 8, 9, 10], [], bytes)
}

test "repeats that are too long to fold mean the same" {
  template = compile("((u8 pad)[70] u8)[2]")
  ints = List.filled_by(142, i => i128(i))
  bytes = ints.flat_map(n => if n % 71 == 70 { [u8(n)] } else { [u8(n), 0] })
  expect_record(template, ints, [], bytes)
  expect unpack(template, bytes[..100]) fails :incomplete(182)
  expect pack(template, ints[..141]) fails :too_few_ints
  expect pack(template, ints[..140] + [256, 0]) fails :out_of_range(140)
}

test "a record that's too large for any memory is refused, or else incomplete" {
  template = compile(each("pad[18446744073709551615]", "(pad[4294967296])[4294967296]"))
  expect pack(template, []) fails :too_large
  expect unpack(template, [0]) fails :incomplete(more) and more == (1 << 56) - 1
}

test "a count can come from an earlier field" {
  template = compile("rows:u8 columns:u16 (extra:u8 i8[columns] pad[extra])[rows] u8")
  ints: List<i128> = [2, 3, 0, 1, 2, 3, 2, -1, -2, -3, 9]
  bytes = hex("02 0003 00 010203 02 fffefd 0000 09")
  expect_record(template, ints, [], bytes)
  expect pack(template, [0, 3, 9]) == hex("00 0003 09")
}

test "a count has to agree with the values that follow it" {
  expect pack(compile("n:u8 u8[n]"), [2, 1]) fails :too_few_ints
  expect pack(compile("n:u8 u8[n]"), [1, 1, 2]) fails :too_many_values(_)
  expect pack(compile("n:u8 u8[n]"), [-1]) fails :out_of_range(0)
}

fn needed(text: Str, digits: Str) -> Size { compile(text).needed(hex(digits)) }

test needed {
  "str16 u8", ""                              => 3
  "str16 u8", "0005 61"                       => 5
  "cstr u16", "6162"                          => 3
  "cstr u16", "616200 01"                     => 1
  "n:u8 cstr[n] str8", "03 6100 62"           => 3
  "n:u16 u32[n] u8", ""                       => 3
  "n:u16 u32[n] u8", "01"                     => 1026
  "< n:u16 u32[n] u8", "01"                   => 6
  "n:u16 u32[n] u8", "0002 00"                => 8
  "n:u8 (m:u8 u8[m] u16)[n]", "03 05"         => 13
  "n:u8 (m:u8 u8[m] u16)[n]", "02 00 0000 04" => 6
  "n:u64 (m:u8 u8[m])[n]", "0000010000000000" => 0x100_0000_0000
}

test "a huge count of nothing takes no time" {
  template = compile("n:u64 m:u8 ((u8[m] pad[m])[n])[n] (pad[m])[n] ()[n] u8")
  ints: List<i128> = [u64.max_value(), 0, 7]
  bytes = hex("ffffffffffffffff 00 07")
  expect_record(template, ints, [], bytes)
  expect unpack(template, bytes[..9]) fails :incomplete(1)
}

test "a template can have any number of counts" {
  names = List.filled_by(each(8, 9, 40), i => "n{i}")
  template =
    compile(names.map(name => "{name}:u8").join(" ") + names.map(name => " u8[{name}]").join(""))
  lengths = List.filled_by(names.size, i => i128(i % 3))
  ints = lengths + List.filled(Int(lengths.sum()), i128(7))
  bytes = pack(template, ints)
  expect_record(template, ints, [], bytes)
  expect template.needed(bytes[..names.size]) == lengths.sum()
}

test "bytes have exactly their size, and chars are padded with zeros" {
  template = compile("bytes[2] chars[4] n:u8 (chars[2])[n] bytes[n] chars[n] bytes[0]")
  bytes = hex("6100 62630000 02 6465 0000 6667 6800")
  expect_record(template, [2], ["a\0", "bc", "de", "", "fg", "h", ""], bytes)
  expect unpack(template, bytes[..7]) fails :incomplete(8)
}

test "chars end at their first zero, whatever follows it" {
  expect unpack(compile("chars[4]"), "a\0bc").strings == [['a']]
}

test "a string that wouldn't be read back is refused" {
  template = compile(each("u8 bytes[2] chars[2]", "n:u8 bytes[n] chars[n]"))
  expect pack(template, [2], ["abc", "ab"]) fails :string_too_long(0)
  expect pack(template, [2], ["a", "ab"]) fails :string_too_short(0)
  expect pack(template, [2], ["ab", "abc"]) fails :string_too_long(1)
  expect pack(template, [2], ["ab", "a\0"]) fails :zero_in_string(1)
  expect pack(template, [2], ["ab"]) fails :too_few_strings
  expect pack(template, [2], ["ab", "a", ""]) fails :too_many_values(Extent { strings: 2, .. })
}

test "a huge count of empty strings runs out of room" {
  template = compile(each("n:u64 m:u8 (bytes[m])[n]", "n:u64 u8 (bytes[0])[n]"))
  expect unpack(template, hex("0000010000000000 00")) fails :too_many_values(record)
    and record.strings == 1 << 40
  expect pack(template, [1 << 40, 0], ["", ""]) fails :too_few_strings
}

test "a string can carry its own length, or end with a zero" {
  template = compile("str8 str16 < str24 cstr[2]")
  bytes = hex("02 6100 0001 62 010000 63 646500 00")
  expect_record(template, [], ["a\0", "b", "c", "de", ""], bytes)
}

test "a group that sizes its own string has the same bytes as a str" {
  strings: [[u8]; 3] = ["ab", "abc", "abcd"]
  bytes = hex("03 02 6162 03 616263 04 61626364")
  expect pack(compile("n:u8 (m:u8 bytes[m])[n]"), [3, 2, 3, 4], strings) == bytes
  expect pack(compile("n:u8 str8[n]"), [3], strings) == bytes
}

test "a string's length has to fit its prefix, and a cstr can't have a zero" {
  expect pack(compile("str8"), [], ["a".repeat(255)]).size == 256
  expect pack(compile("str8 str8"), [], ["", "a".repeat(256)]) fails :string_too_long(1)
  expect pack(compile("str8 cstr"), [], ["", "a\0b"]) fails :zero_in_string(1)
}

test "the largest length is just incomplete" {
  expect unpack(compile("str64"), hex("ffffffffffffffff")) fails :incomplete(more)
    and more == (1 << 56) - 8
}

test "a failure can be shown to a person" {
  expect pack(compile("u8 str8"), [1, 2], ["a"]) fails extra
    and "{extra}" == "the template only calls for 1 integer and 1 string"
  expect pack(compile("u8 u8"), [1, 256]) fails large
    and "{large}" == "integer 1 doesn't fit its field"
  expect unpack(compile("u32"), [1]) fails short
    and "{short}" == "the record needs at least 3 more bytes"
  expect unpack(compile("str8"), [0], string_room: 0) fails full
    and "{full}" == "there's no room for the record's 0 integers and 1 string"
}

fn refusal(text: Str, ints: [i128], strings: [[u8]], room: Size) -> Text {
  _ = pack(compile(text), ints, strings, room) catch e { return "{e}" }
  "none"
}

test refusal {
  "bytes[2]", [], ["abc"], 9           => "string 0 is too long for its field"
  "bytes[2]", [], ["a"], 9             => "string 0 is too short for its field"
  "u8 str8 cstr", [1], ["a", "b\0"], 9 => "string 1 has a zero byte, which would end it"
  "u8", [], [], 9                      => "the template calls for more integers"
  "cstr", [], [], 9                    => "the template calls for more strings"
  "u8", [1], [], 0                     => "the record needs an output of 1 byte"
  "pad[72057594037927937]", [], [], 9  => "the record is too large for any memory"
}

test "a record can have several repeats, each with its own count" {
  template = compile("n:u8 u16[n] m:u8 (u8 str8)[m] k:u8 chars[k]")
  ints: List<i128> = [2, 1, 2, 1, 9, 4]
  strings: [[u8]; 2] = ["hi", "ab"]
  bytes = hex("02 00 01 00 02 01 09 02 68 69 04 61 62 00 00")
  expect_record(template, ints, strings, bytes)
  expect unpack(template, bytes[..6]) fails :incomplete(3)
  expect_refused(template, [2, 1, 2, 1, 256, 4], strings, :out_of_range(4))
  expect pack(template, ints, strings, room: 14) fails :output_too_small(15)
}

// These bytes came from struct.pack(">BbHhIiQq", …), and the same with "<".
test "integers are laid out as Python's struct lays them out" {
  (order, bytes) = each(
    (">", hex("c89cea608ad0ee6b280088ca6c00fffffffffffffffe8000000000000001")),
    ("<", hex("c89c60ead08a00286bee006cca88feffffffffffffff0100000000000080")),
  )

  template = compile("{order} u8 i8 u16 i16 u32 i32 u64 i64")
  ints: List<i128> = [
    200,
    -100,
    60_000,
    -30_000,
    4_000_000_000,
    -2_000_000_000,
    u64.max_value() - 1,
    Int.min_value() + 1,
  ]
  expect_record(template, ints, [], bytes)
}

// These bytes came from pack("n/a* C/a* Z* a6 x2 V/a* C (s> s<)2", …).
test "strings and groups are laid out as Perl's pack lays them out" {
  template = compile("str16 str8 cstr chars[6] pad[2] (< str32) n:u8 (i16 < i16)[n]")
  bytes = hex("000467756c6c047465726e61756b007069657200000000020000006162020001feff0003fcff")
  expect_record(template, [2, 1, -2, 3, -4], ["gull", "tern", "auk", "pier", "ab"], bytes)
}

test "a repeat of several batches keeps every row in its place" {
  rows = each(127, 128, 129, 256, 300)
  names = List.filled_by(rows, i => "{i % 100}")
  ints = [i128(rows)] + List.filled_by(2 * rows, i => i128(i))
  var expected = List<u8>()
  expected.put_be16(u16(rows))
  for row, name in names {
    expected.put_be16(u16(2 * row))
    expected.extend("{name.pad_end(2, '\0')}\0")
    expected.put_le32(u32(2 * row + 1))
  }

  template = compile("n:u16 (u16 chars[2] pad < i32)[n]")
  var bytes = List.filled(expected.size, u8(0xee))
  expect template.pack(ints, names.map(name => name.bytes), edit bytes) == bytes.size
  expect bytes == expected

  var found = List.filled(ints.size, i128(-1)), strings = List<[u8]>.filled(rows, [])
  _ = template.unpack(expected, edit found, edit strings)
  expect found == ints and strings.map(string => string.utf8_lossy()) == names

  // The last batch is checked too.
  too_large = ints[..2 * rows] + [1 << 31]
  expect_refused(compile("n:u16 (u16 i32)[n]"), too_large, [], :out_of_range(2 * rows))
}

test "the deepest template packs and unpacks" {
  template = compile("n:u8 " + "(".repeat(64) + "u8" + ")[n]".repeat(64))
  expect_record(template, [1, 7], [], [1, 7])
  expect unpack(template, [255, 7]) fails :incomplete(more) and more == (1 << 56) - 2
}

test "the deepest group has the byte order of those around it" {
  expect pack(compile("< " + "(".repeat(64) + "u16" + ")".repeat(64)), [1]) == [1, 0]
}

test "threads can share a template" {
  template = compile("n:u8 (m:u8 u8[m])[n]")
  sizes = parallel.map(List.filled_by(64, i => u8(i)), m => {
    var ints = [i128(0); 200], strings: [[u8]; 0] = []
    template.unpack([2] + List.filled(200, m), edit ints, edit strings).bytes
  })

  expect sizes == List.filled_by(64, m => 3 + 2 * m)
}

// A template with no plan just runs its steps, so it's the plain version of one that has a plan.
fn Template.plain(self) -> Template { Template { program: @program, plan: none } }

// These have the shapes that are in bench/stream.stet.
fn everyday_templates() -> List<List<model.Node>> {
  count = model.Node.integer("n", 1, false)
  (a, b, c) = (
    model.Node.integer("a", 4, false),
    model.Node.integer("b", 2, true),
    model.Node.integer("c", 8, true),
  )
  [
    [
      a,
      count,
      :pad,
      c,
      :chars(:number(12)),
      :order(true),
      b,
      :integer("d", 3, true),
      :integer("e", 8, false),
    ],
    [a, b, c, :str(1), :cstr, :str(2)],
    [count, :repeat([a, b, c], :name("n"))],
    [b, count, :repeat([a, :str(1)], :name("n"))],
    [count, :repeat([b], :name("n"))],
  ]
}

fn for_each_planned(seed: Int, check: fn(Template, Record, edit Rng)) {
  var rng = random.new(seed)
  everyday = everyday_templates()
  for i in 0..10 {
    nodes = if i < 2 {
      everyday[rng.below(everyday.size)]
    } else {
      model.any_flat_template(edit rng)
    }

    limits = model.any_flat_limits(edit rng)
    check(compile(model.text_of(nodes)), model.any_record(edit rng, nodes, limits).0, edit rng)
  }
}

type Outcome<T, E> = answer(T) | failure(E)

// Keeps what a call returns, or how it fails, so that two calls can be compared.
fn outcome<T, E>(call: fn() -> T fails E) -> Outcome<T, E> {
  :answer(call() catch e { return :failure(e) })
}

test "a plan unpacks just as the steps do" (seed: Int) {
  for_each_planned(seed, (template, record, edit rng) => {
    for _ in 0..4 {
      var input = record.bytes + List.filled([0, 5, 20, 100][rng.below(4)], u8(rng.below(2)))
      if input.size > 0 and rng.below(3) == 0 { input[rng.below(input.size)] = u8(rng.below(4)) }
      if rng.below(3) == 0 { input.truncate(rng.below(input.size + 1)) }
      int_room = max(record.ints.size + [-1, 0, 0, 5, 5][rng.below(5)], 0)
      string_room = max(record.strings.size + [-1, 0, 0, 5, 5][rng.below(5)], 0)
      expect outcome(() => unpack(template, input, int_room, string_room))
        == outcome(() => unpack(template.plain(), input, int_room, string_room))
      expect template.needed(input) == template.plain().needed(input)
    }
  })
}

test "a plan measures just as the steps do, wherever the input ends" (seed: Int) {
  for_each_planned(seed, (template, record, edit rng) => {
    var input = copy record.bytes
    if input.size > 0 and rng.below(2) == 0 { input[rng.below(min(input.size, 24))] = 0xff }
    for _ in 0..20 {
      cut = input[..rng.below(min(input.size, [30, 1000][rng.below(2)]) + 1)]
      expect template.needed(cut) == template.plain().needed(cut)
    }
  })
}

test "a plan measures the largest counts just as the steps do" {
  body =
    each("u8", "i64", "(u8 u16)", "(u8 str64)", "cstr", "(bytes[0])", "(bytes[0] str8)", "bytes")
  template = compile("n:u64 {body}[n] {each("", "u8", "m:u64 u16[m]")}")
  input = hex(
    each(
      "ffffffffffffffff",
      "00fffffffffffff8",
      "00fffffffffffff9",
      "0000000000000002 07 ffffffffffffffff",
    )
  )
  expect template.plan is not none and template.needed(input) == template.plain().needed(input)
  expect outcome(() => unpack(template, input, 9, 9))
    == outcome(() => unpack(template.plain(), input, 9, 9))
}

// Changes a record in a way that may make it invalid.
fn disturb(edit record: Record, edit rng: Rng) {
  (int_count, string_count) = (record.ints.size, record.strings.size)
  match rng.below(9) {
    0 => record.ints.push(0)
    1 => record.strings.push([])
    2 => _ = record.ints.pop()
    3 => _ = record.strings.pop()
    4 | 5 if int_count > 0 => {
      bit = i128(1) << [0, 7, 8, 15, 16, 23, 24, 31, 32, 63, 64, 65, 126][rng.below(13)]
      edit value = record.ints[rng.below(int_count)]
      value = [value + bit, value - bit, bit, bit - 1, -bit, -bit - 1][rng.below(6)]
    }
    6 | 7 if string_count > 0 => {
      edit string = record.strings[rng.below(string_count)]
      if string.size > 0 { string[rng.below(string.size)] = 0 }
    }
    8 if string_count > 0 =>
      record.strings[rng.below(string_count)].grow_by([1, 256][rng.below(2)], 1)
    else => {}
  }
}

test "a plan packs and refuses just as the steps do" (seed: Int) {
  for_each_planned(seed, (template, record, edit rng) => {
    for attempt in 0..5 {
      var changed = record
      if attempt > 0 { disturb(edit changed, edit rng) }
      room = max(record.bytes.size + [-1, 0, 0, 1, 300, 300][rng.below(6)], 0)
      expect outcome(() => pack_record(template, changed, room))
        == outcome(() => pack_record(template.plain(), changed, room))
    }
  })
}

test "a valid record that fits a draft is packed by its plan" (seed: Int) {
  for_each_planned(seed, (template, record, _) => {
    plan = template.plan else return
    if record.bytes.size > 250 or record.strings.size > fast_writing.max_drafted_strings { return }

    var output = List.filled(record.bytes.size, u8(0xee))
    strings = strings_of(record)
    expect fast_writing.write_record(plan, record.ints, strings, edit output) == output.size
    expect output == record.bytes
  })
}
