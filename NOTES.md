# Notes

## Open questions about the spec
- **What is the house's table?** The spec doesn't give it, so it's a file that every run names.
  tables/nepali.txt is a sample after Bharati Braille, and no braille reader has checked it.
- **What if one syllable is wider than a line?** It can be neither broken nor set whole. It's
  reported as a fault, and the table's fault mark stands in its place.
- **Should a malformed syllable be mended?** It isn't. It's reported, and transcribed as it was typed.

## Rules that must always hold
1. A character that the table has no rule for is in the fault list, and never just disappears.
2. Two manuscripts that are canonically equivalent give the same braille.
3. No braille line has more cells than the limit.
4. No line breaks inside a syllable.
5. Reordering and layout never lose or repeat any braille.
6. A doubled vowel sign, a stray joiner or any other misplaced sign is reported, with its
   manuscript line.
