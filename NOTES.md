# Notes

## Open questions about the spec
- SPEC.md gives no syntax for templates. This package has its own, in words such as `u16` and `str8`, and doesn't read Perl's or Python's letters.
- SPEC.md doesn't say which byte order a template starts in. It's big-endian, on every machine.
- SPEC.md folds a fixed stretch into a single bounds check. A repeat of more than 64 values or 65,536 bytes gets a check of its own, so `u8 u16[65] u8` has three. Should it have one? That would take stretches that can hold repeats.
- SPEC.md doesn't say whether a template can come from a stranger. They're trusted, so `compile` has no limit on a template's size. Should it have one?

## Rules that must always hold
1. When I unpack a record that I packed, I get the same values back.
2. A value that doesn't fit its field is refused, and a refused record leaves my buffer as it was.
3. A record that's cut short is reported as incomplete, and never read as if it were whole.
4. I'm never asked for more bytes than the record needs, so I never wait for bytes that won't come.
5. The bytes are the ones that the template describes, with nothing in them that my buffer held before, and nothing past the record is written.
6. No input, however large its counts, makes a call crash, hang or allocate memory for those counts.

## Other rules
- A record of more than 2^56 bytes can't be held in any memory. `pack` refuses it as `:too_large`. `unpack` and `needed` treat it as incomplete, and ask for what would bring it to 2^56 bytes.
- A name can't start with a digit, or repeat a name that's still in scope. It can be the same as a type's, since it only appears before `:` or inside brackets.
- If several values don't fit, `pack` reports just one of them.
