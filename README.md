# packing
This is a Stet package for programs that exchange binary records, such as network messages or the entries of a file. You describe a record's layout in a line of text, called a template, and compile that once. The template then packs values into bytes, unpacks them again, and says how many more bytes an unfinished record needs. It works in slices that you provide.

## Packing and unpacking a record
Make a project with `stet new app tool empty`. In its folder, run `stet add DIR you/packing`, where DIR is this package's folder. Then put this program in src/main.stet, and run it with `stet run`.

```stet
import you/packing

fn main() {
  // The record is an id, a name, a count, and then that many little-endian integers.
  point = packing.compile("id:u16 name:str8 n:u8 < i32[n]")

  var buffer = [u8(0); 64]
  size = point.pack([7, 2, -1, 500], ["gull"], edit buffer)

  var ints = [i128(0); 8], strings: [[u8]; 1] = [[]]
  record = point.unpack(buffer[..size], edit ints, edit strings)
  Console.print("{ints[..record.ints]} {strings[0].utf8_lossy()}")  // [7, 2, -1, 500] gull

  Console.print("{point.needed(buffer[..8])}")  // 8, for the two i32s
}
```

A record's values are two flat lists, in the template's order: its integers and its strings. Integers are i128s, so that every u64 and every i64 is exact, and you can pass any integer where one is expected. Strings are any bytes. demo/main.stet goes on to read records from a stream.

Your first `stet release` proves the package's claims again for your program, which takes up to about a minute on four cores.

## Templates
Items are separated by whitespace.

| Item | What it is | Values |
|-|-|-|
| `u8` `u16` `u24` `u32` `u64` | An unsigned integer | An integer |
| `i8` `i16` `i24` `i32` `i64` | A signed integer, in two's complement | An integer |
| `str8` `str16` `str24` `str32` `str64` | An unsigned length of that many bits, and then that many bytes | A string |
| `cstr` | Bytes that end with a zero | A string with no zeros |
| `bytes[COUNT]` | Exactly that many bytes | A string |
| `chars[COUNT]` | That many bytes, which hold a string and then zeros, if there's room for any. It's read up to its first zero | A string with no zeros |
| `pad` | A byte that's written as zero, and ignored when it's read | None |
| `( ITEMS )` | A group | Its items' values |
| `block8( ITEMS )` `block16` `block24` `block32` `block64` | An unsigned length of that many bits, and then items that take exactly that many bytes | Its items' values |
| `block8+NUMBER( ITEMS )` and so on | The same, but its length is the items' bytes plus that number | Its items' values |
| `ITEM[COUNT]` | An integer, `str`, `cstr`, `pad`, group or block, that many times | Those of each repetition |
| `ITEM[*]` | The same, until its block is full | How many times, and then those of each repetition |
| `bytes[*]` | The rest of its block | A string |
| `NAME:ITEM` | The same item, with a name | The item's |
| `>` `<` | Big-endian or little-endian, from here to the end of the group. A template starts big-endian | None |

A COUNT is a decimal number, or the name of an earlier unsigned integer in the same group or one around it. That integer is a value like any other, so you pass it to `pack`, and the values that follow have to agree with it. Nothing is aligned for you. Groups nest up to 64 deep.

    width:u16 height:u16 ((u8 u8 u8)[width] pad[2])[height]
    < bytes[4] size:u32 chars[16] (key:cstr > value:str16)[3] bytes[size]

## Calls
| Call | What it does |
|-|-|
| `compile(text)` | Returns a `Template`, or fails with a `TemplateError` that says what's wrong and where. |
| `pack(ints, strings, edit output)` | Writes one record at the start of the output, and returns its size. It fails with a `PackError`, having written nothing, if a value doesn't fit, if a block is too long, if there are too few or too many values, or if the output is too small. |
| `packed_size(ints, strings)` | Makes the same checks of the values, and returns the size. |
| `unpack(input, edit ints, edit strings)` | Reads the record at the start of the input, and returns how many `bytes`, `ints` and `strings` it has. The strings borrow the input. It fails with `:incomplete(more)` if the input is short, or else `:malformed(record)` if a block is at fault, or else `:too_many_values(record)` if the slices are short. A call that fails may have overwritten some values. |
| `needed(input)` | Returns the fewest further bytes that could complete the record, or 0 if it's whole. It's the `more` of `:incomplete`. Ask again once they've come, since they may hold more counts. |

A sender can make `needed` as large as it likes, so compare it with your own limit before you allocate. The same goes for the numbers in `unpack`'s `:too_many_values`, since an empty `bytes` or `chars` takes no input: with `n:u64 m:u8 (bytes[m])[n]`, nine bytes can call for 2^40 strings.

## What's proved
These rules hold for every compiled template and every input. They all rest on two things that are only tested: that `compile` builds the template that your text describes, and that a word such as `i24` has the size, range and byte order that it says.

**Packing**
- A record that `pack` accepts is unpacked to the same values and the same size, whatever follows it in the buffer. Whatever `unpack` returns can be packed again.
- `pack` succeeds exactly when there's a value for each field and no more, each one fits, no block is too long for its length, and the output has room. `packed_size` accepts the same values, and gives the same size.
- An integer, `bytes` or `chars` value fits its field exactly when it would be read back the same.
- When `pack` refuses a record, the output is unchanged. When it succeeds, nothing changes past the size that it returns.
- `pack` writes zeros for each `pad`, and in all the rest of a `chars` field. The same values give the same bytes, whatever the buffer held before.
- `pack` fails with `:output_too_small`, and the record's exact size, just when the values are valid and the output is too small. Values are only called too few or too many if they are, and `:too_large` means more than 2^56 bytes. An error's index is within your slice, but that it points to the very value or block at fault is only tested.

**Unpacking**
- `unpack` succeeds exactly when the record is whole, no block is at fault, and your slices have room for its values. They're then unchanged past those values. `:too_many_values` has the record's exact numbers of bytes and values, up to 2^56.
- A record that's cut anywhere before its end is `:incomplete`, and a whole one never is.
- However a record goes on, it takes at least as many more bytes as `needed` says. That many zeros would finish it, though perhaps as a malformed one, unless it would then have 2^56 bytes or more.
- In a record that's packed or unpacked, each block's length is exactly the bytes that its items take, plus any number after its `+`, and its values come from those bytes alone. Where a record ends depends on a block's length, and not on what's inside.
- A whole record with a faulty block is `:malformed`, however small your slices are, and no other record is. The error has the record's exact size, and the offset of the first fault in reading order. Any less of that record is `:incomplete`, and what follows it makes no difference.

**Hostile input**
- No bytes or values make `pack`, `packed_size`, `unpack` or `needed` panic or loop forever. That the deepest nesting fits on the stack is only tested.
- Whatever its count says, a group repeats no more than about once for each byte and value in the slices that you pass, or 384 times if that's more. How long a whole call takes isn't proved.
- `compile` always ends, and no text makes it panic while parsing. That it doesn't panic afterward, as it builds the template, is only tested.
- The code that goes through a record's fields never allocates. That the rest of a call allocates nothing but the scratch list (see Speed) is only checked by hand.

## What's only tested
Besides the gaps that are named above, these things are only tested:
- `pack` gives the right kind of error for a value that doesn't fit. A string that's too long isn't called too short, or the other way around, and `:block_too_long` is only given for a block that's too long. A count that doesn't fit its field is refused as that, and not for the values or bytes that it would call for.
- Each error has the right text, and a mistake in a template is reported at the right place.
- The loop under Long records keeps to its limit, and asks no more often than a receiver that reads just what's needed.
- The templates that Speed names get a plan, and their small records are then packed by the faster code.

The tests compare the package with a plain model on made-up templates, cut-off records and damaged input, and with bytes from Python's `struct` and Perl's `pack`. The times on this page were measured by hand, and so was the fact that nesting doesn't multiply them.

The proofs also rely on a few facts that are checked as each template is compiled, such as that each named count comes from an earlier unsigned integer. If a bug broke one of them, `compile` would panic.

## Blocks
A block is a group of items with their length in front. That length isn't a value: `pack` works it out, and `unpack` doesn't return it. It has the byte order that's in force before the block. Like any group, a block can be empty, named, repeated and nested, counts toward the 64 levels, can use earlier counts, and ends the names and the byte order that are set inside it.

The last field or group directly in a block may have the count `*`. `ITEM[*]` repeats until the block is full, perhaps no times. How many times is an integer that fits a u64, comes just before the repetitions' values, and takes no bytes. `compile` refuses a `*` anywhere else, `chars[*]`, and an `ITEM[*]` whose item could take no bytes, as `(bytes[m])[*]` does when m is 0.

A TLS ClientHello has four nested lengths, and is one template:

```stet
import you/packing

fn main() {
  hello = packing.compile(
    "u8 u16 block16(u8 block24(u16 bytes[32] str8 block16(u16[*]) str8 block16((u16 str16)[*])))"
  )

  // It has 2 cipher suites, 4865 and 4866, and 1 extension, whose type is 43.
  var buffer = [u8(0); 512]
  size = hello.pack(
    [22, 769, 1, 771, 2, 4865, 4866, 1, 43],
    [[0xaa; 32], "", [0], [2, 3, 4]],
    edit buffer,
  )

  var ints = [i128(0); 64], strings: [[u8]; 32] = [[]; 32]
  record = hello.unpack(buffer[..size], edit ints, edit strings)
  Console.print("{record.bytes} bytes, with the suites {ints[5..5 + Int(ints[4])]}")
  // 61 bytes, with the suites [4865, 4866]
}
```

In many formats a length counts more than what follows it. For those, put `+` and a number after the block's word. The number takes no bytes and isn't a value. A PostgreSQL message's length counts its own four bytes:

```stet
import codec
import you/packing

fn main() {
  query = packing.compile("u8 block32+4(cstr)")

  var buffer = [u8(0); 64]
  size = query.pack([81], ["SELECT 1"], edit buffer)  // 81 is the letter Q.
  Console.print(codec.hex(buffer[..size]))  // 510000000d53454c454354203100, whose length is 9 + 4

  Console.print("{query.needed(buffer[..5])}")  // 9
}
```

The number is decimal, from 0 to the most that the length can say, which is 255 for `block8`. `+0` is the same as no `+`, and there may be whitespace on either side of the `+`. `compile` refuses a name in place of the number, a `-`, and a `+` anywhere else. Each block has its own number, as in a RADIUS packet, which is `u8 u8 block16+4(bytes[16] (u8 block8+2(bytes[*]))[*])`.

- If a block's items' bytes, plus its number, are more than its length can say, `pack` and `packed_size` fail with `:block_too_long(before)`, which has how many `bytes`, `ints` and `strings` come before that block.
- To find where a record ends and how much more it needs, a block counts just as a `str` with the same size of length does, once its number is taken from that length. What's inside isn't looked at, so a malformed record that's all there needs 0.
- A block is at fault if one of its items would pass its end, or if bytes are left over after them. An inner block that would pass the outer one's end is the outer one's fault, whatever it holds. `unpack` then fails with `:malformed(record)`. The next record starts after `record.size` bytes, and `record.offset` is where the faulty block's length is in this one. Of several faults, it's the first that's met in reading order.
- A block whose length is less than its number is at fault too, even if it has no items, and is taken to end just after its length. The sender may have meant the record to end elsewhere, so think twice before you read on from `record.size`.

## Long records
Each call starts from the record's first byte, so asking after every piece of a long record can take time that grows with the square of its size. Instead, take whatever has arrived, and don't call `needed` or `unpack` again until at least the bytes that it asked for are there. Put a limit on the record's size too.

```stet
import you/packing { Template }

type ReceiveError = too_large | ended_early

// Reads until the buffer starts with a whole record of at most `limit` bytes, and returns how often
// it asked. `next_piece` returns whatever has arrived, or none once the stream has ended.
fn receive(
  template: Template,
  edit buffer: List<u8>,
  limit: Size,
  next_piece: fn() -> [u8]?,
) -> Int {
  var wanted = 1, asks = 0
  loop {
    // Take all that has arrived, and don't ask again until the bytes that were asked for are there.
    while buffer.size < wanted {
      buffer.extend(next_piece() else fail ReceiveError.ended_early)
    }

    start = buffer.first_items(limit)
    more = template.needed(start)
    asks += 1
    if more == 0 { return asks }

    wanted = start.size + more
    if wanted > limit { fail ReceiveError.too_large }
  }
}

fn main() {
  template = packing.compile("n:u32 (u16 str8)[n]")
  ints = [i128(500_000)] + List.filled(500_000, i128(7))
  strings = List<[u8]>.filled(500_000, "heron")
  var sent = List.filled(template.packed_size(ints, strings), u8(0))
  _ = template.pack(ints, strings, edit sent)

  var pieces = sent.chunks(1460), buffer = List<u8>()
  asks = receive(template, edit buffer, 8_000_000, () => pieces.next())

  // 4000004 bytes, after asking 17 times
  Console.print("{buffer.size} bytes, after asking {asks} times")
}
```

This program is also demo/long_record.stet. Its record comes in 2,740 pieces. This loop took 0.02 s, where asking after each piece took 1.3 s. Next, `unpack` the buffer, and remove the record's `bytes` from its front. Whatever is left is the start of the next record.

Waiting can't help a `cstr` outside a block, since an unfinished one may need only one more byte. A byte at a time, one of 64 KB took 0.02 s, but one of 1 MB took up to 16 s. It also helps less with a repeat of long strings, since those that haven't begun are taken to be empty. The sender chooses the pieces, so set the limit by the time that you can spare as well as the memory.

## Speed
Neighboring fields of fixed size share one bounds check, as do all the repetitions of a group of them. A repeat of more than 64 values or 65,536 bytes, or a string field of more than that many bytes, has a check of its own, and a group around it is then checked for each repetition. Only `compile` allocates, unless a template takes counts from more than eight different fields, which costs a small scratch list in each call. Blocks allocate nothing, and a `*` isn't one of those counts.

`compile` turns every template into general steps. Most also get a plan, which is faster code for common shapes, and moves up to four integers at once. Which ones do depends on their *fixed fields*. Those are integers, `pad`, a `bytes` or `chars` whose size is a number up to 65,536, and a repeat of fixed fields whose count is a number, if it comes to at most 64 values and 65,536 bytes. A group that comes once counts as just its items. A template gets a plan if all of these hold:

- It has no blocks.
- Each repeat that isn't a fixed field holds only fixed fields, `str`s and `cstr`s, and has a value among them. So `n:u8 str8[n]` gets a plan. `n:u8 (m:u8 bytes[m])[n]` and `(m:u8 bytes[m])[3]` get none, since `bytes[m]` isn't fixed. `n:u8 pad[n]` gets none, since `pad` has no value.
- Only fixed fields come between a named count and each use of it. So `n:u8 u16 u8[n]` gets a plan, and `n:u8 cstr u8[n]` gets none.
- If all its fields are fixed, it has a string or at least three integers. For less than that, the steps are quicker.

No other template gets one, unless it's empty or has a repeat of nothing, such as `cstr[0]`.

A plan packs a record of up to 384 bytes and 32 strings in one pass, through a draft on the stack, so long as no `str` has more than 255 bytes. Any other record is packed by the steps, which test it and then write it.

Compiling takes time and memory in proportion to the text. Short repeats are written out, so a contrived template can take 8 KB for each byte of its text. If templates come from strangers, limit their size.

bench/main.stet gave these times for each record, as the best of several runs on one core of a 2 GHz Xeon with AVX2. bench/stream.stet sends mixed records of 114 bytes on average, which take 146 ns to pack and 86 ns to unpack, counting the caller's own work.

| Template | Bytes | Pack | Unpack |
|-|-:|-:|-:|
| `u8` | 1 | 9 ns | 7 ns |
| `u8 u16 u32 i64 < u16 u32 > i16 u8` | 24 | 19 ns | 13 ns |
| `u32 str8 pad[2] u16 cstr chars[8]` | 34 | 62 ns | 28 ns |
| `u32 n:u8 (i16 i16 u8)[n]` | 25 | 24 ns | 19 ns |
| `u32 n:u8 (u16 str8)[n]` | 26 | 27 ns | 16 ns |
| `u32 n:u16 i16[n]` | 1006 | 510 ns | 330 ns |
| `u8 str16 cstr` | 604 | 150 ns | 80 ns |
| `u8 n:u8 (m:u8 u16[m])[n]`, which has no plan | 10 | 130 ns | 78 ns |
| The ClientHello above | 61 | 161 ns | 83 ns |
| One with 16 cipher suites and 10 extensions | 514 | 378 ns | 178 ns |
| `u32 block16(i16[*])` | 1006 | 440 ns | 330 ns |

Templates with blocks run by their steps, with or without a `+`. A block's length is written after its items, so nesting doesn't multiply a call's time.

## A map of the source
Start with packing.stet, which has the five calls and their claims. proved.stet has the rules that are about two calls, such as the round trip.

| Folder | What's in it |
|-|-|
| compiler/ | It turns text into steps. syntax.stet parses, compiling.stet builds the steps, and soundness.stet checks them. |
| general/ | It runs the steps of any template. `pack` is value_checks.stet and then writing.stet, and `needed` is measuring.stet. `unpack` is reading.stet, and diagnosis.stet says why that failed. |
| fast/ | It gives the same answers sooner, for a template that has a plan. plans.stet makes one, and the three fast_ files run it. |
| common/ | The steps themselves are in steps.stet. The other files have the integers, strings, lengths and counts that both paths use. |
| spec/ | It never runs. format.stet says what a record's bytes mean, and valid_values.stet says which values fit. Both paths are proved to agree with them. |
| proofs/ | These lemmas never run either. found/ has the long proofs that `stet prove --thorough` saved. |
| demo/, bench/ | These are sample programs and benchmarks. |

Where a test goes depends on what it needs:
- A .tests file beside a module can see its private names. packing.tests has the basic cases, and compares plans with steps.
- tests/ has those that only make the public calls, along with the model and the shared helpers.
- test/ has the scripts that `stet test --scripts` runs, since stet looks for them there. large.stet runs the largest records. release.sh releases and runs each program on this page and in importers/, from a project of its own.
- importers/ is apart from test/, where stet would take its programs for scripts.
- slow/ has a script that takes too long for .ci/run, and releases every mix of the five calls. Run it by hand after you change a claim or a lemma.
