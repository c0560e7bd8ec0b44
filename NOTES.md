# Notes

## Open questions about the spec
None.

## Rules that must always hold
1. When I unpack a record that I packed, I get the same values back, and whatever unpacks can be packed again.
2. A value that doesn't fit its field is refused, and a refused record leaves my buffer as it was.
3. A record that's cut short is reported as incomplete, and never read as if it were whole.
4. I'm never asked for more bytes than the record needs, so I never wait for bytes that won't come.
5. The bytes are the ones that the template describes, with nothing in them that my buffer held before, and nothing past the record is written.
6. No input, however false its lengths and counts, makes a call crash, hang or allocate memory for them.
7. A block's length is always exactly the bytes that its items take, plus the number after its `+` if it has one. I can't pack a record where it isn't, and unpacking never accepts one, or takes a block's values from outside it.
8. A program that imports the package as README.md says can be released, whichever of the five calls it makes.
9. What README.md says about speed is true, so every template that meets its conditions gets a plan.

## Other rules
- A record of more than 2^56 bytes can't be held in any memory. `pack` refuses it as `:too_large`, which it may do even if one of its blocks is too long as well. `unpack` and `needed` treat it as incomplete, and ask for what would bring it to 2^56 bytes.
- A name can't start with a digit, or repeat a name that's still in scope. It can be the same as a type's, or a word such as `block8`, since it only appears before `:` or inside brackets.
- If several values don't fit, or several blocks are too long, `pack` reports just one of them.
- A switch of byte order isn't a field, so one may follow the item whose count is `*`, where it has no effect.
- There may be whitespace between a word such as `block8`, or the number after its `+`, and its `(`, as there may before a `[`.
- A block whose number leaves too little room for its items, such as `block8+255(u8)`, still compiles, as `block8(pad[256])` does. `pack` refuses it as too long.
