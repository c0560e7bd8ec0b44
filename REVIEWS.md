# Reviews

## 2027-01-07, of 6bbadca
**No bug found.**

I read the code, and then tried it through a built program that imports the package:

- 80,000 made-up templates and 1.5 million calls, against a model written in Python. They had nested groups and blocks, `+`, `*`, named counts and both byte orders, with integers at and past their limits, buffers and slices that were just too small, and cut or damaged records. No answer differed.
- Odd text: an empty template, CRLF, a byte order mark, comments, leading zeros, and numbers just past their limits.
- The largest input: blocks nested 64 deep, counts of 2^64 - 1 on empty groups nested 60 deep, 100,000 named counts, and 4 MB of template. Each took less than a second.
- README.md's three programs, which print what it says.

### For the owner to decide
README.md or NOTES.md names each of these, so none is counted as a bug. Each could still hurt a user. The worst is first.

1. **Reading just what `needed` asks for is very slow on a long `cstr`.** With the template `cstr`, a loop like the demo's `receive` took 3.7 s for a string of 1 MB, 21 s for 2 MB and 102 s for 4 MB. README.md says to read whatever has arrived, but a sender who sends a byte at a time forces as many calls. The demo is safe, since it stops at 256 bytes. Should a caller be able to go on from where its last call stopped?
2. **A length that's less than its `+` number can put a stream out of step.** `u8 block32+4(cstr)` on `51 00 00 00 03 00` is `:malformed` with the size 5. That looks like any other malformed record, so a caller that skips those may read the rest of this one as a new record. Should it be an error of its own? NOTES.md's open question is about this case.
3. **A few bytes can ask for more room than any machine has.** `w:u32 h:u32 (bytes[w])[h]` on `00 00 00 00 ff ff ff ff` is a whole record of 8 bytes, and `:too_many_values` asks for 4,294,967,295 strings. A limit on the record's bytes doesn't protect a caller that grows its slices to match. Likewise `block32(u8)` on `ff ff ff ff 01` needs 4 GB more, though it can only turn out malformed. Is README.md's warning enough?
4. **A small template can take a lot of memory to compile.** `(u8[64]u8[64]u8[64]u8[64]u8[64]u8[64]u8[64]u8[64]cstr)[8]`, written 1,000 times, is 57 KB of text and took 325 MB. That only matters if templates ever come from strangers.
5. **A failed `unpack` changes the caller's slices.** `u8 u8 str8` on `01 02 05` is `:incomplete`, and has stored 1 and 2. A caller that keeps its last good record in those slices loses it.
