# Notes

## Rules that must always hold
1. When I unpack a record that I packed, I get the same values back, and whatever unpacks can be packed again.
2. A value that doesn't fit its field is refused.
3. `pack` changes only the record's own bytes, so a refused record leaves my buffer as it was. Those bytes are the ones that the template describes, with nothing in them that my buffer held before.
4. A record that's cut short is reported as incomplete, and never read as if it were whole. I'm never asked for more bytes than it needs, so I never wait for bytes that won't come.
5. No input, however false its lengths and counts, makes a call crash, hang or allocate memory for them.
6. A block's length is always exactly the bytes that its items take, plus the number after its `+` if it has one. I can't pack a record where it isn't, and unpacking never accepts one, or takes a block's values from outside it.
7. A program that imports the package as README.md says can be released, whichever of the five calls it makes.
8. What README.md says about speed is true, so every template that meets its conditions gets a plan.

## Other rules
- If several values don't fit, or several blocks are too long, `pack` reports just one of them. It may refuse a record of more than 2^56 bytes as `:too_large` even if one of its blocks is too long as well.
- `unpack` and `needed` treat a record of more than 2^56 bytes as incomplete, and ask for what would bring it to 2^56 bytes.
- A name can't start with a digit, or repeat a name that's still in scope. It can be the same as a type's, or a word such as `block8`, since it only appears before `:` or inside brackets.
- A switch of byte order isn't a field, so one may follow the item whose count is `*`, where it has no effect.
- There may be whitespace before a block's `(`, and before a `[`.
- A block whose items can never fit its length, such as `block8(pad[256])` or `block8+255(u8)`, compiles. `pack` refuses it as too long.
