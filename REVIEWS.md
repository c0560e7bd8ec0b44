# Reviews

## 2027-01-07, of 6bbadca
**No bug found.**

I read the code, and then tried it through a built program that imports the package:

- 80,000 made-up templates and 1.5 million calls, against a model written in Python. They had nested groups and blocks, `+`, `*`, named counts and both byte orders, with integers at and past their limits, buffers and slices that were just too small, and cut or damaged records. No answer differed.
- Odd text: an empty template, CRLF, a byte order mark, comments, leading zeros, and numbers just past their limits.
- The largest input: blocks nested 64 deep, counts of 2^64 - 1 on empty groups nested 60 deep, 100,000 named counts, and 4 MB of template. Each took less than a second.
- README.md's three programs, which print what it says.

### For the owner to decide
README.md or NOTES.md names each of these, so none is counted as a bug. Each could still hurt a user. The worst is first.

1. **Reading just what `needed` asks for is very slow on a long `cstr`.** With the template `cstr`, a loop like the demo's `receive` took 3.7 s for a string of 1 MB, 21 s for 2 MB and 102 s for 4 MB. README.md says to read whatever has arrived, but a sender who sends a byte at a time forces as many calls. The demo is safe, since it stops at 256 bytes. Should a caller be able to go on from where its last call stopped?
2. **A length that's less than its `+` number can put a stream out of step.** `u8 block32+4(cstr)` on `51 00 00 00 03 00` is `:malformed` with the size 5. That looks like any other malformed record, so a caller that skips those may read the rest of this one as a new record. Should it be an error of its own? NOTES.md's open question is about this case.
3. **A few bytes can ask for more room than any machine has.** `w:u32 h:u32 (bytes[w])[h]` on `00 00 00 00 ff ff ff ff` is a whole record of 8 bytes, and `:too_many_values` asks for 4,294,967,295 strings. A limit on the record's bytes doesn't protect a caller that grows its slices to match. Likewise `block32(u8)` on `ff ff ff ff 01` needs 4 GB more, though it can only turn out malformed. Is README.md's warning enough?
4. **A small template can take a lot of memory to compile.** `(u8[64]u8[64]u8[64]u8[64]u8[64]u8[64]u8[64]u8[64]cstr)[8]`, written 1,000 times, is 57 KB of text and took 325 MB. That only matters if templates ever come from strangers.
5. **A failed `unpack` changes the caller's slices.** `u8 u8 str8` on `01 02 05` is `:incomplete`, and has stored 1 and 2. A caller that keeps its last good record in those slices loses it.

## 2027-01-07, of d05cf46
**One bug found.** This review looked where the one above didn't.

### Bug: a program that calls `pack` or `unpack` can't be released
**Input.** Follow README.md, in a new project:

1. Run `stet new app tool`, and then in app, `stet add DIR you/packing`, where DIR is a clean clone of this package.
2. Put README.md's first program in src/main.stet, and delete the starter's other sources and tests.
3. Run `stet release`.

**The right answer** is a release in out/. SPEC.md asks for "a package that other programs import", and `stet release` is how a Stet program ships. The same steps succeed with the package at 8867409, just before blocks were added.

**What it did.** `stet run` prints the right answers, but the release stops after about 75 s and builds nothing:

    release: FAILED: 6 claims aren't proved (deps/you.packing/blocks.stet:259, deps/you.packing/packing.stet:299, deps/you.packing/proofs/filling.stet:76 and 3 more).

The other three are reading.stet:111, surveying.stet:64 and writing.stet:79.

- It fails alike with `--fresh --thorough`, with `--no-tests`, and with the package at 1029c64, which has blocks but no `+`. The program's `stet prove` fails too.
- One call of `pack` or `unpack` is enough, even with the template `u8`. A program that only calls `compile`, `needed` or `packed_size` is released.
- Nothing in this project shows it. The package's own `stet release --scripts` passes, as does a release of demo/main.stet. Even the program's `stet prove deps` passes, though its release still fails afterward. So check a fix from a separate project.
- No claim was shown to be false, and I didn't work out whether the package or the toolchain is at fault.

### What else I tried
None of this gave a wrong answer or a panic.

- **Large records and other builds.** 12,000 made-up templates, with counts and sizes on both sides of 64, 128, 384 and 65,536, and integers out to the ends of an i128, against a new model in Python. Plain, `--dev` and `--min` builds ran them all. JavaScript, Wasm and valgrind ran the first 2,000. JavaScript and Wasm also ran 64-deep groups and blocks.
- **The grammar.** 550,000 texts against a separate parser: every sequence of up to five of 13 tokens, and mistyped templates. Both accepted the same ones, and each error's line and column matched its offset.
- **Records of 4 GB,** with `str32` and `block32+4` at their limits and a byte past them, and other fields past 2^32 bytes.
- **Real data.** OpenSSL's ClientHellos for TLS 1.2 and 1.3 unpack, pack to the same bytes, and are incomplete wherever they're cut.
- **Borrows.** A program doesn't compile if it packs strings into the buffer that they came from, or reads them after replacing that buffer, even if the `unpack` failed.
- **Memory and speed.** Calls allocated nothing on six templates, one with eight counts, whether they succeeded or failed. The benchmarks' times are within the noise of those from before blocks and before `+`. A template can be compiled as a `const`.

### For the owner to decide
1. **README.md's advice for long records can be the slow way.** It says to "read whatever has arrived, and not just what's needed". With `n:u32 (u16 str8)[n]`, calling `unpack` after each piece of 1,460 bytes took 4.5 s for a record of 4 MB, and 84 s for one of 16 MB. Waiting until at least `more` bytes had come took 0.25 s for the 16 MB. README.md does say that each call starts from the first byte, so this isn't counted as a bug. Should it also say not to ask again until those bytes are there?
2. **A group that sizes its own string gets no plan.** `n:u8 (m:u8 bytes[m])[n]` and `(m:u8 bytes[m])[3]` run by their steps, though they seem to meet the conditions under Speed in README.md. Only their speed is affected. Should the words change, or the plans?
