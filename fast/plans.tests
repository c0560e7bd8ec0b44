import random { Rng }
import ../common/extents { Extent }
import ../compiler/compiling
import ../compiler/syntax
import ../tests/model { Node, Times }

fn shape(text: Str) -> Text {
  plan_of(compiling.program_of(syntax.parse(text))).map(plan => describe(plan)) else "none"
}

fn describe(plan: Plan) -> Text {
  match plan {
    :fields(fields) => "lanes {fields.bundles.map(bundle => Int(bundle.lanes))}"
    :segments(segments) => "{segments.size} segments"
    :rows(..) => "rows"
    :array(..) => "array"
    :entries(..) => "entries"
    :group(..) => "group"
    :sized_string(..) => "string"
    :several(plans) => plans.map(each => describe(each)).join(", ")
  }
}

test shape {
  ""                                 => ""
  "u8 u16 < u32 i64 u64 u64 > i24"   => "lanes [4, 3]"
  "u64 pad u64 u8 u8 chars[20] u8"   => "lanes [1, 3, 1]"
  "u32 u8 str8 cstr[2]"              => "4 segments"
  "u32 n:u8 (u16 i32 u8)[n]"         => "rows"
  "n:u8 u32 (u16 str8)[n]"           => "entries"
  "n:u8 (u16 pad str8)[n]"           => "group"
  "i16[1000]"                        => "array"
  "str8 n:u8 bytes[n] m:u8 u8[m] u8" => "1 segments, string, array, lanes [1]"
  "n:u8 u16 u8[n]"                   => "array"
  "n:u8 cstr u8[n]"                  => "none"
  "n:u8 (m:u8 u8[m])[n]"             => "none"
  "(bytes[65536])[3]"                => "rows"
  "(bytes[65537])[3]"                => "none"
  "n:u8 (u16 u8[4] cstr)[n]"         => "group"
  "n:u8 (pad pad)[n]"                => "none"
  "n:u8 u8[65] u8[n]"                => "none"
  "u8 pad u16"                       => "none"
  "n:u8 pad[n]"                      => "none"
  "u8 u8 u8 block8(u8)"              => "none"
}

test "parentheses around a switch of byte order aren't a nested repeat" {
  expect shape("u32 n:u8 (u16 (< str16))[n]") == "entries"
}

// These are README.md's conditions for a plan, under Speed. Change the two together.
fn is_promised_a_plan(nodes: [Node]) -> Bool {
  fields = ungrouped(nodes)
  if fixed_extent(fields) is some(all) { return all.ints > 2 or all.strings > 0 }

  var just_before = List<Text>()
  for node in fields {
    if node is :integer(name, _, _) { just_before.push(name) }
    if fixed_extent([node]) is not none { continue }

    if node is :block(..) { return false }
    if node is :repeat(body, _) and not is_simple_body(ungrouped(body)) { return false }
    if count_of(node) is some(:name(name)) and not just_before.has(name) { return false }
    just_before.clear()
  }

  true
}

fn is_simple_body(fields: [Node]) -> Bool {
  if fixed_extent(fields) is some(all) { return all.ints + all.strings > 0 }
  fields.all(node => node is :str(_) | :cstr or fixed_extent([node]) is not none)
}

// Returns the bytes and values of these fields, or none if one of them isn't a fixed field.
fn fixed_extent(fields: [Node]) -> Extent? {
  var total = Extent {}
  for node in fields {
    total = total.plus(match node {
      :integer(_, size, _) => Extent { bytes: size, ints: 1 }
      :pad => Extent { bytes: 1 }
      :bytes(:number(size)) | :chars(:number(size)) if size <= 65_536 => Extent {
        bytes: size,
        strings: 1,
      }
      :repeat(body, :number(count)) => {
        one = try fixed_extent(ungrouped(body))
        if count * (one.ints + one.strings) > 64 or count * one.bytes > 65_536 { return none }
        Extent { bytes: count * one.bytes, ints: count * one.ints, strings: count * one.strings }
      }
      else => return none
    })
  }

  total
}

// Replaces each group that comes once with its items, and leaves out switches of byte order.
fn ungrouped(nodes: [Node]) -> List<Node> {
  nodes.flat_map(node => match node {
    :repeat(body, :number(1)) => ungrouped(body)
    :order(_) => []
    else => [node]
  })
}

fn count_of(node: Node) -> Times? {
  match node {
    :bytes(times) | :chars(times) | :repeat(_, times) => times
    else => none
  }
}

test "a reader of README.md can tell whether a repeat of strings has a plan" {
  n = Node.integer("n", 1, false)
  sized = [Node.integer("m", 1, false), :bytes(:name("m"))]
  expect_as_promised([n, :repeat([:str(1)], :name("n"))], "group")
  expect_as_promised([n, :repeat(sized, :name("n"))], "none")
  expect_as_promised([:repeat(sized, :number(3))], "none")
}

fn expect_as_promised(nodes: [Node], expected: Str) {
  expect shape(model.text_of(nodes)) == expected
  expect is_promised_a_plan(nodes) == (expected != "none")
}

// Makes a short template, whose counts are on both sides of each limit in README.md's conditions.
fn any_nodes(edit rng: Rng, outer_names: [Text], tag: Str) -> List<Node> {
  numbers = [0, 1, 2, 3, 16, 17, 32, 33, 64, 65, 32_768, 32_769, 65_536, 65_537]
  var nodes = List<Node>(), names = copy outer_names
  for i in 0..rng.below(6 - min(2 * tag.size, 3)) {
    times: Times = if names.size > 0 and rng.below(2) == 0 {
      :name(names[rng.below(names.size)])
    } else {
      :number(numbers[rng.below(if rng.below(2) == 0 { 4 } else { numbers.size })])
    }

    nodes.push(match rng.below(if tag.size < 3 { 24 } else { 16 }) {
      0..=5 => {
        names.push("n{tag}{i}")
        :integer("n{tag}{i}", 1 + rng.below(2), false)
      }
      6 => :order(true)
      7 | 8 => :pad
      9 => :str(1)
      10 => :cstr
      11 | 12 => :bytes(times)
      13 => :chars(times)
      14 | 15 => :repeat([:pad], times)
      16 => :block(1, 0, [])
      else => :repeat(any_nodes(edit rng, names, "{tag}{i}"), times)
    })
  }

  nodes
}

// The template is empty, or has a repeat that's empty or comes no times.
fn has_empty_part(nodes: [Node]) -> Bool {
  fields = ungrouped(nodes)
  fields.is_empty()
    or fields.any(
      node => node is :repeat(body, times) and (times is :number(0) or has_empty_part(body))
    )
}

test "a template gets a plan if README.md says so, and otherwise doesn't" (seed: Int) {
  var rng = random.new(seed)
  for _ in 0..50 {
    nodes = any_nodes(edit rng, [], "")
    text = model.text_of(nodes)
    is_promised = is_promised_a_plan(nodes)
    if is_promised or not has_empty_part(nodes) {
      expect (text, shape(text) != "none") == (text, is_promised)
    }
  }
}
