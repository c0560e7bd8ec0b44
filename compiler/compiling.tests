import random { Rng }
import ./syntax

// Describes the steps of a template, with each stretch as its size in bytes.
fn outline(text: Str) -> Text { describe(program_of(syntax.parse(text)).steps) }

fn describe(steps: [Step]) -> Text {
  parts = steps.map(step => match step {
    :stretch(stretch) => "{stretch.size}"
    :repeat(stretch, count) => "{stretch.size}x{count_text(count)}"
    :sized_string(_, size) => "string[{count_text(size)}]"
    :counted_string(_) | :terminated_string => "string"
    :group(body, count) => "({describe(body)})x{count_text(count)}"
    :block(length, contents) =>
      "block{8 * length.encoding.size}({describe(contents.steps)}{rest_text(contents.rest)})"
  })

  parts.join(" ")
}

fn rest_text(rest: Rest) -> Text {
  match rest {
    :nothing => ""
    :string => " string[*]"
    :repeat(stretch) => " {stretch.size}x*"
    :group(body) => " ({describe(body)})x*"
  }
}

fn count_text(count: Count) -> Text {
  match count {
    :fixed(times) => "{times}"
    :slot(slot) => "#{slot}"
  }
}

test outline {
  "u8 (u8[60] u8[60]) u8"                   => "122"
  "u8 pad[65536] u8"                        => "65538"
  "u8 u32 str8 u16 u16 cstr[2] pad"         => "5 string 4 (string)x2 1"
  "n:u8 (bytes[4] chars[6])[2] bytes[n] chars[100000]" => "21 string[#0] string[100000]"
  "a:u8 b:u8 c:u8 (u8 u32)[c] pad[a] u8[c]" => "3 5x#1 1x#0 1x#1"
  "a:u8 (b:u8 u8[b])[a] c:u8 (u8[a] u8[c])" => "1 (1 1x#1)x#0 1 1x#0 1x#1"
  "a:u8 (b:u8 u8[b])[a] c:u8 (u8[a] u8[c])[2]" => "1 (1 1x#1)x#0 1 (1x#0 1x#1)x2"
  "(n:u8 u8[n]) (n:u8 u8[n])"               => "1 1x#0 1 1x#1"
  ""                                        => ""
  "u8 < u16 pad[3] (u32 (i8)[2])[3] > u64"  => "32"
  "u8 u16[64] u8"                           => "130"
  "u8 u16[65] u8"                           => "1 2x65 1"
  "(u8 u16[100])[3]"                        => "(1 2x100)x3"
  "u8 ()[18446744073709551615] u8"          => "2"
  "u8 block16(u8 u16 block8()) u8"          => "1 block16(3 block8()) 1"
  "a:u8 block8(b:u8 u8[b])[2] c:u8 u8[c] u8[a]" => "1 (block8(1 1x#1))x2 1 1x#1 1x#0"
  "block8(u8 (u16 (pad[2] i8))[*])"         => "block8(1 5x*)"
  "block8(a:u8 (b:u8 u8[a] u8[b])[*])"      => "block8(1 (1 1x#0 1x#1)x*)"
  "block8(u8 bytes[*])"                     => "block8(1 string[*])"
}

test "padding takes no time to compile" {
  expect outline("pad[65536] ".repeat(10_000)) == "655360000"
}

test "a stretch runs through parentheses that don't repeat" {
  expect outline("u32 (< u16 str8 u16) u8") == "6 string 3"
}

// Returns some items, and then the same ones with parentheses around runs of them.
fn any_items(edit rng: Rng, depth: Int) -> (Text, Text) {
  words = ["u8", "i32", "pad", "chars[3]", "u16[2]", "u16[99]", "u8[n]", "bytes[n]", "str8", "cstr"]
  var bare = "", grouped = ""
  for _ in 0..rng.below(5) {
    if depth == 0 or rng.below(2) == 0 {
      word = words[rng.below(words.size)]
      bare.add(" {word}")
      grouped.add(" {word}")
      continue
    }

    (inner_bare, inner_grouped) = any_items(edit rng, depth - 1)
    count = ["", "[1]", "[2]", "[n]"][rng.below(4)]
    bare.add(if count is "" | "[1]" { inner_bare } else { " ({inner_bare}){count}" })
    grouped.add(" ({inner_grouped}){count}")
  }

  (bare, grouped)
}

// A plan is made from the steps alone, so this goes for plans too.
test "a group that comes once compiles to the same steps as its items" (seed: Int) {
  var rng = random.new(seed)
  (bare, grouped) = any_items(edit rng, 3)
  expected = program_of(syntax.parse("n:u8 {bare}")).steps
  for text in ["n:u8 {grouped}", "(n:u8 {grouped})"] {
    expect outline(text) == describe(expected)
    expect program_of(syntax.parse(text)).steps == expected
  }
}
