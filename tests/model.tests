// A slow, plain version of the format, which makes up templates and records and reads them a byte
// at a time. It calls nothing of the package's, and has no parser, folding or shortcuts.

import random { Rng }

// `to_end` is the count `*`.
pub type Times = number(Int) | name(Text) | to_end

pub type Node =
  | order(Bool)               // This is true for little-endian.
  | integer(Text, Int, Bool)  // Its name, its size in bytes, and whether it's signed.
  | pad
  | str(Int)
  | cstr
  | bytes(Times)
  | chars(Times)
  | repeat(List<Node>, Times)
  // The size of its length in bytes, the number after its `+`, and its items.
  | block(Int, i128, List<Node>)

pub data Record { bytes: List<u8> = [], ints: List<i128> = [], strings: List<List<u8>> = [] }

pub fn any_template(edit rng: Rng) -> List<Node> { any_nodes(edit rng, [], 0) }

// The fields whose names start with n can be counts, and `any_record` keeps those small. The
// tag keeps these names apart from those of the blocks around them.
fn any_nodes(edit rng: Rng, outer_counts: [Text], depth: Int, tag: Str = "") -> List<Node> {
  var nodes = List<Node>(), counts = copy outer_counts
  for i in 0..rng.below(9 - 2 * depth) {
    size = any_size(edit rng)
    times: Times = if counts.size > 0 and rng.below(3) > 0 {
      :name(counts[rng.below(counts.size)])
    } else if depth == 0 and rng.below(6) == 0 {
      :number(65)  // This is too many to fold.
    } else {
      :number(rng.below(4))
    }

    nodes.push(match rng.below(13) {
      0 => :order(rng.below(2) == 0)
      1 | 2 => :integer("x{tag}{depth}_{i}", size, rng.below(2) == 0)
      3 | 4 => {
        counts.push("n{tag}{depth}_{i}")
        :integer("n{tag}{depth}_{i}", size, false)
      }
      5 => :pad
      6 => :str(size)
      7 => :cstr
      8 => :bytes(times)
      9 => :chars(times)
      else =>
        :repeat(if depth < 3 { any_nodes(edit rng, counts, depth + 1, tag) } else { [:pad] }, times)
    })
  }

  nodes
}

// Makes a template that has a block, with other items around it.
pub fn any_block_template(edit rng: Rng) -> List<Node> { any_with_block(edit rng, [], 0) }

fn any_with_block(edit rng: Rng, outer_counts: [Text], depth: Int) -> List<Node> {
  count = "n_outer{depth}"
  counts = outer_counts + [count]
  block = any_block(edit rng, counts, depth)
  middle: Node = match rng.below(5) {
    0 => :repeat([block], :number(rng.below(3)))
    1 => :repeat([block], :name(counts[rng.below(counts.size)]))
    else => block
  }

  before = [Node.order(rng.below(2) == 0), :integer(count, any_size(edit rng), false)]
  before + [middle, :repeat(any_nodes(edit rng, counts, 3, "after"), :number(1))]
}

fn any_block(edit rng: Rng, counts: [Text], depth: Int) -> Node {
  var items = if depth < 2 and rng.below(2) == 0 {
    any_with_block(edit rng, counts, depth + 1)
  } else {
    any_nodes(edit rng, counts, 2, "in{depth}_")
  }

  var inner = copy counts
  for item in items {
    if item is :integer(name, _, _) and name.starts_with("n") { inner.push(name) }
  }

  match rng.below(7) {
    0 => items.push(:bytes(:to_end))
    1 => items.push(:repeat([any_integer(edit rng, "each")], :to_end))
    2 | 3 => {
      body = any_nodes(edit rng, inner, 3, "each") + [[Node.pad, :cstr, :str(1)][rng.below(3)]]
      items.push(:repeat(body, :to_end))
    }
    4 if depth < 2 => items.push(:repeat([any_block(edit rng, inner, depth + 1)], :to_end))
    else => {}
  }

  // Half of the blocks add nothing, and a few add nearly all that their length can say.
  size = any_size(edit rng)
  nearly_all = (i128(1) << (8 * size)) - 1 - rng.below(100)
  added = if rng.below(2) == 0 { 0 } else { [i128(1), 2, size, 6, 130, nearly_all][rng.below(6)] }
  :block(size, added, items)
}

// Makes a template whose repeats aren't nested, and come just after their counts, as most do.
pub fn any_flat_template(edit rng: Rng) -> List<Node> {
  var nodes = List<Node>()
  for i in 0..1 + rng.below(3) / 2 {
    nodes.append(any_fields(edit rng, "x{i}", [0, 1, 3, 14][rng.below(4)]))
    if rng.below(4) == 0 { continue }

    var times = Times.number([0, 1, 3, 70][rng.below(4)])
    if rng.below(4) > 0 {
      times = :name("n{i}")
      nodes.push(:integer("n{i}", any_size(edit rng), false))
      if rng.below(3) == 0 { nodes.push(any_integer(edit rng, "y{i}")) }
    }

    nodes.push(match rng.below(9) {
      0 => if rng.below(2) == 0 { :bytes(times) } else { :chars(times) }
      1 | 2 => :repeat([any_integer(edit rng, "key"), :str(any_size(edit rng))], times)
      3 | 4 => :repeat([any_integer(edit rng, "sample")], times)
      5 | 6 => :repeat(List.filled_by(2 + rng.below(4), k => any_integer(edit rng, "v{k}")), times)
      else => :repeat(any_fields(edit rng, "v", 1 + rng.below(4)), times)
    })
  }

  nodes
}

fn any_fields(edit rng: Rng, prefix: Str, count: Int) -> List<Node> {
  choices = [14, 17, 22][rng.below(3)]
  List.filled_by(count, i => match rng.below(choices) {
    0..=9 => any_integer(edit rng, "{prefix}_{i}")
    10 | 11 => :order(rng.below(2) == 0)
    12 => :pad
    13 => :repeat([:pad], :number(rng.below(20)))
    14 | 15 => :chars(:number(rng.below([10, 40, 120][rng.below(3)])))
    16 => :bytes(:number(rng.below(40)))
    17..=19 => :str(any_size(edit rng))
    else => :cstr
  })
}

fn any_size(edit rng: Rng) -> Int { [1, 2, 3, 4, 8][rng.below(5)] }

fn any_integer(edit rng: Rng, name: Str) -> Node {
  :integer(name, any_size(edit rng), rng.below(2) == 0)
}

pub fn text_of(nodes: [Node]) -> Text {
  words = nodes.map(node => match node {
    :order(is_little) => if is_little { "<" } else { ">" }
    :integer(name, size, is_signed) => "{name}:{if is_signed { "i" } else { "u" }}{8 * size}"
    :pad => "pad"
    :str(size) => "str{8 * size}"
    :cstr => "cstr"
    :bytes(times) => "bytes[{times_text(times)}]"
    :chars(times) => "chars[{times_text(times)}]"
    :repeat(body, times) if body is [:integer(..) | :pad | :str(_) | :cstr] and times is :name(_) =>
      "{text_of(body).cut(':').1 else text_of(body)}[{times_text(times)}]"
    :repeat(body, times) if body is [:block(..)] => "{text_of(body)}[{times_text(times)}]"
    :repeat(body, :number(1)) if body.size % 2 == 0 => "({text_of(body)})"
    :repeat(body, times) => "({text_of(body)})[{times_text(times)}]"
    :block(size, 0, items) => "block{8 * size}({text_of(items)})"
    :block(size, added, items) => "block{8 * size}+{added}({text_of(items)})"
  })

  words.join(" ")
}

fn times_text(times: Times) -> Text {
  match times {
    :number(number) => "{number}"
    :name(name) => name
    :to_end => "*"
  }
}

fn value_of(times: Times, fields: Map<Text, i128>) -> i128 {
  match times {
    :number(number) => number
    :name(name) => fields[name]
    :to_end => panic("a * has no value in the template")
  }
}

// A record's counts and the lengths of its strings are below these.
pub data Limits { count: Int = 4, length: Int = 20 }

pub fn any_flat_limits(edit rng: Rng) -> Limits {
  Limits { count: [4, 14, 50][rng.below(3)], length: [5, 28, 110, 300][rng.below(4)] }
}

// A string's field takes any size in this range.
pub data StringRule { shortest: i128 = 0, longest: i128 = 1 << 64, allows_zero: Bool }

// For each integer, this has the nearest values below and above its range, and for each string,
// what its field takes. For each block that's too long, it has how many bytes, integers and strings
// come before it.
pub data Misfits {
  ints: List<(i128, i128)> = [],
  strings: List<StringRule> = [],
  long_blocks: List<(Int, Int, Int)> = [],
}

pub fn any_record(edit rng: Rng, nodes: [Node], limits: Limits) -> (Record, Misfits) {
  var maker = Maker { rng, limits }
  maker.add(nodes, false)
  rng = maker.rng
  (maker.record, maker.misfits)
}

type Maker {
  rng: Rng,
  limits: Limits,
  record: Record = Record {},
  misfits: Misfits = Misfits {},
  fields: Map<Text, i128> = Map(),
}

fn Maker.add(edit self, nodes: [Node], starts_little: Bool) {
  var is_little = starts_little
  for node in nodes {
    match node {
      :order(now_little) => is_little = now_little
      :integer(name, size, is_signed) => {
        span = i128(1) << (8 * size)
        low = if is_signed { -span / 2 } else { 0 }
        value = if name.starts_with("n") {
          @rng.below(@limits.count)
        } else {
          low + @any_below(span)
        }

        @fields[name] = value
        @record.ints.push(value)
        @misfits.ints.push((low - 1, low + span))
        @add_number(value.floor_mod(span), size, is_little)
      }
      :pad => @record.bytes.push(0)
      :str(size) => {
        length = @rng.below(if size == 1 { min(@limits.length, 256) } else { @limits.length })
        @add_number(length, size, is_little)
        @add_string(length, StringRule { longest: (i128(1) << (8 * size)) - 1, allows_zero: true })
      }
      :cstr => {
        @add_string(@rng.below(@limits.length), StringRule { allows_zero: false })
        @record.bytes.push(0)
      }
      :bytes(:to_end) => @add_string(@rng.below(@limits.length), StringRule { allows_zero: true })
      :bytes(times) => {
        size = Int(value_of(times, @fields))
        @add_string(size, StringRule { shortest: size, longest: size, allows_zero: true })
      }
      :chars(times) => {
        size = Int(value_of(times, @fields))
        length = @rng.below(size + 1)
        @add_string(length, StringRule { longest: size, allows_zero: false })
        @record.bytes.grow_by(size - length, 0)
      }
      :repeat(body, :to_end) => {
        count = @rng.below(@limits.count)
        @record.ints.push(count)
        @misfits.ints.push((-1, i128(1) << 64))
        for _ in 0..count { @add(body, is_little) }
      }
      :repeat(body, times) => for _ in 0..value_of(times, @fields) { @add(body, is_little) }
      :block(size, added, items) => {
        before = (@record.bytes.size, @record.ints.size, @record.strings.size)
        @record.bytes.grow_by(size, 0)
        @add(items, is_little)
        inside = @record.bytes.split_off(before.0 + size)
        length = inside.size + added
        if length >= i128(1) << (8 * size) { @misfits.long_blocks.push(before) }
        @record.bytes.truncate(before.0)
        @add_number(length, size, is_little)
        @record.bytes.append(inside)
      }
    }
  }
}

fn Maker.any_below(edit self, span: i128) -> i128 {
  anywhere = ((i128(@rng.below(1 << 32)) << 32) + @rng.below(1 << 32)) % span
  [0, span / 2 - 1, span / 2, span - 1, anywhere, anywhere][@rng.below(6)]
}

fn Maker.add_number(edit self, number: i128, size: Int, is_little: Bool) {
  digits = List.filled_by(size, i => u8((number >> (8 * i)) % 256))
  @record.bytes.append(if is_little { digits } else { digits.reversed() })
}

fn Maker.add_string(edit self, size: Int, rule: StringRule) {
  lowest_byte = if rule.allows_zero { 0 } else { 1 }
  string = List.filled_by(size, _ => u8([lowest_byte, 1, 'a', 255][@rng.below(4)]))
  @record.bytes.extend(string)
  @record.strings.push(string)
  @misfits.strings.push(rule)
}

// A huge count of empty items would take this version forever, so it gives up on those.
// A malformed record has its size, and the offset of the faulty block.
pub type Unread = short | malformed(Int, Int) | gave_up

pub fn read_record(nodes: [Node], input: [u8]) -> Record fails Unread {
  size = size_of_record(nodes, input)
  var reader = Reader { input, size, looks_inside: true }
  reader.read(nodes, false)
  reader.record
}

// Finds where the record ends, by skipping the bytes that each block's items have to fill.
pub fn size_of_record(nodes: [Node], input: [u8]) -> Int fails Unread {
  var reader = Reader { input, size: input.size, looks_inside: false }
  reader.read(nodes, false)
  reader.record.bytes.size
}

data OpenBlock { offset: Int, end: i128 }

type Reader {
  input: [u8],
  size: Int,
  looks_inside: Bool,
  blocks: List<OpenBlock> = [],
  record: Record = Record {},
  fields: Map<Text, i128> = Map(),
  repetitions: Int = 0,
}

fn Reader.read(edit self, nodes: [Node], starts_little: Bool) fails Unread {
  var is_little = starts_little
  for node in nodes {
    match node {
      :order(now_little) => is_little = now_little
      :integer(name, size, is_signed) => {
        span = i128(1) << (8 * size)
        number = @number(size, is_little)
        @fields[name] = if is_signed and number >= span / 2 { number - span } else { number }
        @record.ints.push(@fields[name])
      }
      :pad => _ = @byte()
      :str(size) => @record.strings.push(@bytes(@number(size, is_little)))
      :cstr => {
        var string = List<u8>()
        while string.last() != 0 { string.push(@byte()) }
        @record.strings.push(string[..string.size - 1])
      }
      :bytes(:to_end) => @record.strings.push(@bytes(@left_in_block()))
      :bytes(times) => @record.strings.push(@bytes(value_of(times, @fields)))
      :chars(times) => {
        field = @bytes(value_of(times, @fields))
        @record.strings.push(field.cut(0).0)
      }
      :block(size, added, _) if not @looks_inside => {
        length = @number(size, is_little)
        if length > added { _ = @bytes(length - added) }
      }
      :block(size, added, items) => {
        offset = @record.bytes.size
        to_fill = @number(size, is_little) - added
        if to_fill < 0 { fail :malformed(@size, offset) }
        @expect_room(to_fill)
        @blocks.push(OpenBlock { offset, end: @record.bytes.size + to_fill })
        @read(items, is_little)
        if @left_in_block() > 0 { fail :malformed(@size, offset) }
        @blocks.pop()
      }
      :repeat(body, :to_end) => {
        index = @record.ints.size
        @record.ints.push(0)
        while @left_in_block() > 0 {
          @read(body, is_little)
          @record.ints[index] += 1
        }
      }
      :repeat(body, times) => for _ in 0..value_of(times, @fields) {
        @repetitions += 1
        if @repetitions > 20_000 { fail :gave_up }
        @read(body, is_little)
      }
    }
  }
}

fn Reader.left_in_block(self) -> i128 { @blocks[@blocks.size - 1].end - @record.bytes.size }

fn Reader.expect_room(self, size: i128) fails Unread {
  if @blocks.last() is some(block) and size > @left_in_block() {
    fail :malformed(@size, block.offset)
  }
}

fn Reader.byte(edit self) -> u8 fails Unread {
  @expect_room(1)
  byte = @input.get(@record.bytes.size) else fail :short
  @record.bytes.push(byte)
  byte
}

fn Reader.bytes(edit self, size: i128) -> List<u8> fails Unread {
  var bytes = List<u8>()
  for _ in 0..size { bytes.push(@byte()) }
  bytes
}

fn Reader.number(edit self, size: Int, is_little: Bool) -> i128 fails Unread {
  digits = @bytes(size)
  var number = i128(0)
  for digit in if is_little { digits.reversed() } else { digits } { number = number * 256 + digit }
  number
}
