// Compiles made-up texts. The model only writes sensible templates, so these have the counts at
// which the compiler's arithmetic could overflow, and typing mistakes too.

import packing
import random { Rng }

const counts: List<Text> = [
  "n", "m", "0", "1", "2", "16", "64", "65", "65536", "65537", "4294967296", "72057594037927936",
  "4611686018427387904", "9223372036854775808", "18446744073709551615",
]

const words: List<Text> = ["u8", "i24", "u64", "pad", "str8", "cstr", "bytes", "chars"]

const openers: List<Text> = [
  "", "", "", "", "block8", "block64", "block8+255", "block64+18446744073709551615",
]

fn any_items(edit rng: Rng, depth: Int) -> Text {
  var text = ""
  for _ in 0..rng.below(4) {
    word = if depth > 0 and rng.below(2) == 0 {
      "{openers[rng.below(openers.size)]}({any_items(edit rng, depth - 1)})"
    } else {
      words[rng.below(words.size)]
    }

    has_count = word is "bytes" | "chars" or rng.below(3) > 0
    text.add(if has_count { " {word}[{counts[rng.below(counts.size)]}]" } else { " {word}" })
  }

  text
}

test "a template compiles whatever its counts are, and its shortest record is whole" (seed: Int) {
  var rng = random.new(seed)
  for _ in 0..20 {
    template = packing.compile("n:u8 m:u64 {any_items(edit rng, 3)}")
    size = template.needed([])
    expect size >= 9
    if size > 1000 { continue }

    zeros = List.filled(size, u8(0))
    expect template.needed(zeros) == 0 and template.needed(zeros[..size - 1]) == 1
  }
}

test "a * is accepted exactly when the shortest repetition has a byte" (seed: Int) {
  var rng = random.new(seed)
  for _ in 0..20 {
    items = any_items(edit rng, 3)
    takes_a_byte = packing.compile("n:u8 m:u64 {items}").needed([]) > 9
    text = "n:u8 block8(m:u64 ({items})[*])"
    _ = packing.compile(text) catch e {
      expect not takes_a_byte and e.offset == text.size - 3
      continue
    }

    expect takes_a_byte
  }
}

test "a mistyped template compiles, or else fails at a place in its text" (seed: Int, typo: Char) {
  var rng = random.new(seed)
  right = "n:u8 m:u64 {any_items(edit rng, 3)}"
  for wrong in [
    "",
    "(",
    ")",
    "[",
    "]",
    ":",
    "<",
    " ",
    "n",
    "9",
    "k:",
    "*",
    "[*]",
    "block8",
    "+",
    "+1",
    "-",
    "{typo}",
  ] {
    at = rng.below(right.size)
    text = "{right[..at]}{wrong}{right[at + rng.below(2)..]}"
    _ = packing.compile(text) catch e { expect e.offset <= text.size }
  }
}
