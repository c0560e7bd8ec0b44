fn mistake(text: Str) -> Text {
  _ = parse(text) catch e { return "{e.offset}: {e.message}" }
  "none"
}

test mistake {
  ""                           => "none"
  " <u8>u16\n\t "              => "none"
  "u8 u12"                     => "3: `u12` isn't a type of field"
  "u8u8"                       => "0: `u8u8` isn't a type of field"
  "u8, u8"                     => "2: expected a field or a group"
  "u8 é"                       => "3: expected a field or a group"
  "( u8 [ 2 ] ) [3] ()"        => "none"
  "u8 (u8 (u8)"                => "3: this `(` has no `)`"
  "u8) u8"                     => "2: this `)` has no `(`"
  "[2]"                        => "0: expected a field or a group"
  "u8[2][3]"                   => "5: expected a field or a group"
  "u8[]"                       => "3: expected a number or a name"
  "u8[-1]"                     => "3: expected a number or a name"
  "u8[0x10]"                   => "3: expected a decimal number that fits in a u64"
  "u8[18446744073709551616]"   => "3: expected a decimal number that fits in a u64"
  "n : u8 (n2:u8 u8[n])[n]"    => "none"
  "(n:u8) (n:u8) n:u8"         => "none"
  "u8[n] n:u8"                 => "3: no earlier field is named `n`"
  "(n:u8) u8[n]"               => "10: no earlier field is named `n`"
  "(n:u8)[n]"                  => "7: no earlier field is named `n`"
  "n:u8[n]"                    => "5: `n` isn't a single unsigned integer"
  "n:i8 u8[n]"                 => "8: `n` isn't a single unsigned integer"
  "n:u8[1] u8[n]"              => "11: `n` isn't a single unsigned integer"
  "n:u8 (n:u8)"                => "6: the name `n` is already in use"
  "2n:u8"                      => "0: a name can't start with a digit"
  ":u8"                        => "0: expected a field or a group"
  "n:"                         => "2: expected a field or a group"
  "u8 bytes u8"                => "3: `bytes` needs a size, as in `bytes[8]`"
  "str"                        => "0: `str` isn't a type of field"
  "s:str8 u8[s]"               => "10: `s` isn't a single unsigned integer"
  "N:u8 n:u8 _:u8 u8[N] u8[_]" => "none"
  "u8[2"                       => "4: expected `]`"
  "b:block24 (n:u8 u8[n])[2]"  => "none"
  "block8:u8 u8[block8]"       => "none"
  "block8 u8"                  => "0: `block8` needs its items in parentheses, as in `block8(u8)`"
  "block8+1[2]"                => "0: `block8` needs its items in parentheses, as in `block8(u8)`"
  "block8+256()"               => "7: expected a decimal number from 0 to 255 after the `+`"
  "block8+"                    => "7: expected a decimal number from 0 to 255 after the `+`"
  "block12(u8)"                => "0: `block12` isn't a type of field"
  "block8(u8"                  => "6: this `(` has no `)`"
  "block8(n:u8) u8[n]"         => "16: no earlier field is named `n`"
  "b:block8() u8[b]"           => "14: `b` isn't a single unsigned integer"
}

test "groups nest 64 deep, and no deeper" {
  expect mistake("(".repeat(64) + ")".repeat(64)) == "none"
  expect mistake("(".repeat(100_000)) == "64: groups can only nest 64 deep"
}

test "a * is only for the last field or group directly in a block" {
  (text, offset) = each(
    ("u8[*]", 3),
    ("bytes[*]", 6),
    ("block8(u8)[*]", 11),
    ("block8(u8[*] u8)", 10),
    ("block8(u8[*] < ())", 10),
    ("block8(bytes[*] u8[*])", 13),
    ("block8((u8[*]))", 11),
    ("block8((u8[*])[*])", 11),
  )

  expect mistake(text)
    == "{offset}: only the last field or group directly in a block can have the count `*`"
}

test "a * can't be the size of chars, or part of a longer count" {
  expect mistake("block8(chars[*])") == "13: `chars` can't have the size `*`, but `bytes` can"
  expect mistake("block8(u8[*2])") == "11: expected `]`"
  expect mistake("block8(u8[2*])") == "11: expected `]`"
  expect mistake("block8(u8[2][*])") == "12: expected a field or a group"
  expect mistake("block8(bytes[2][*])") == "15: expected a field or a group"
}

test "a * can't repeat something that could take no bytes" {
  item =
    each("(bytes[m])", "()", "(<)", "(u8[m] chars[0])", "(u8[0])", "((u8[m])[2])", "(block8()[m])")
  expect mistake("m:u8 block8({item}[*])")
    == "{13 + item.size}: `*` can't repeat something that could take no bytes"
}

test "a * repeats anything that always takes a byte" {
  item = each("pad", "x:cstr", "str8", "block8()", "(k:u8 bytes[k])", "(u8[m] (chars[1])[2])")
  expect mistake("m:u8 block8({item}{each("[*]", " [ * ] ", "[*] <")})") == "none"
}

test "a block's + needs a decimal number that its length can say" {
  (bits, most) = each((8, "255"), (24, "16777215"), (64, "18446744073709551615"))
  word = "block{bits}"
  expect mistake("n:u8 {word}{each("+", " +\n")}{each("0", most)}{each("", " ")}()") == "none"

  number = each("", "n", "0x1", "1_0", "{(i128(1) << bits)}", "9".repeat(50))
  expect mistake("n:u8 {word}+{number}()")
    == "{6 + word.size}: expected a decimal number from 0 to {most} after the `+`"
}

test "a + is only for just after a block's word" {
  (text, offset) = each(
    ("block8+1+1()", 8),
    ("block8(u8)+1", 10),
    ("block8(+1)", 7),
    ("block8()[2]+1", 11),
    ("str8+1", 4),
    ("u8 + 1", 3),
    ("u8+1", 2),
    ("bytes+1[4]", 5),
    ("(u8)+1", 4),
    ("+1", 0),
    ("<+1", 1),
    ("block8:+1()", 7),
    ("block8:u8 u8[block8+1]", 19),
    ("u8[+1]", 3),
    ("block8(u8[*+1])", 11),
  )

  expect mistake(text)
    == "{offset}: a `+` can only come just after a block's word, as in `block8+1(u8)`"
}

test "a block's length can't subtract a number" {
  (text, offset) = each(("block8-1()", 6), ("block8 + -1()", 9), ("block8+2-1()", 8))
  expect mistake(text)
    == "{offset}: a block's length can add a number with `+`, but can't subtract one"
}

test "blocks count toward the 64 levels" {
  expect mistake("block8((".repeat(32) + "))".repeat(32)) == "none"
  expect mistake("block8((".repeat(32) + "block8()") == "262: groups can only nest 64 deep"
}

test "an integer of any size can be a count exactly when it's unsigned" {
  bits = each(8, 16, 24, 32, 64)
  order = each(">", "<")
  expect mistake("{order} n:u{bits} u8[n]") == "none"
  expect mistake("{order} n:i{bits} u8[n]").ends_with("`n` isn't a single unsigned integer")
}

test "a mistake has its line and column" {
  expect parse("u8\n  u12") fails error
    and error
      == scan.ParseError { message: "`u12` isn't a type of field", offset: 5, line: 2, column: 3 }
}

test "of two mistakes, the same one is always reported" {
  (text, expected) = each(
    ("u8[n+1]", "4: a `+` can only come just after a block's word, as in `block8+1(u8)`"),
    ("u12+1", "0: `u12` isn't a type of field"),
    ("block8+256-1()", "7: expected a decimal number from 0 to 255 after the `+`"),
    ("block8++1()", "7: expected a decimal number from 0 to 255 after the `+`"),
    ("block8+1-", "8: a block's length can add a number with `+`, but can't subtract one"),
    (
      "block8(u8[*]+1)",
      "10: only the last field or group directly in a block can have the count `*`",
    ),
    ("(u8[*]", "4: only the last field or group directly in a block can have the count `*`"),
  )

  expect mistake(text) == expected
}

test "a - that isn't in a block's length is like any other stray character" {
  expect mistake("u8-1") == "2: expected a field or a group"
  expect mistake("block8(u8)-1") == "10: expected a field or a group"
}
