# Notes

## Open questions about the spec
- **Is a mark doubled if it's typed twice, but normalizes to different marks?** U+0344 typed twice
  becomes U+0308, U+0301, U+0308, U+0301, where no accent directly follows the same one. So it isn't
  reported as doubled, though rule 8 below could be read to ask for that. Unicode 14 has 45 such marks,
  and none is Devanagari or Vedic. They only pass unreported if the table has rules for their parts.

## Rules that must always hold
1. A character that the table has no rule for is in the fault list, and never just disappears.
2. Two manuscripts that are canonically equivalent give the same braille, within the limit on
   Unicode's version that README.md gives.
3. No braille line has more cells than the limit.
4. No line breaks inside a syllable.
5. Reordering and layout never lose or repeat any braille.
6. A doubled vowel sign, a stray joiner or any other misplaced sign is reported, with its
   manuscript line.
7. An accent between two syllables never hides a cell that the table inserts between them.
8. An accent that's typed twice in a row is reported, with its manuscript line.

## Other rules
- Each manuscript line starts a new row, and a blank line gives a blank row. Rows aren't padded, and
  nor is the last page. An empty manuscript has no pages.
- Lines end at LF or CR LF, and a byte-order mark at the start of the file is ignored.
- Spaces and tabs part words. A run of them is one blank cell, or nothing at either end of a row. Any
  other space, such as a no-break space, needs a rule. A danda typed after a space is a word.
- A word whose rules give it no cells still has its blanks, so a row can have two together or one at
  its end, or be empty.
- A word is broken only if it's wider than a row. It then starts on a new row.
- A syllable that's wider than a row is a fault, and the table's fault mark stands in its place.
- A malformed syllable, or a doubled accent, is reported and transcribed as it was typed. It's never mended.
- A run of digits is one syllable. A comma or a point ends it, so the number sign comes again. So
  does an accent.
- A well-formed syllable is a vowel with an optional modifier, or consonants joined by viramas that
  end in a virama, or in an optional vowel sign and an optional modifier. A consonant may have a nukta.
- An independent vowel after a virama is a fault, even with an accent between them, since र्इ is a
  common slip for ई. So is a second modifier. Both are right in a few Sanskrit words.
- Any other combining mark, such as a Vedic accent, is only misplaced at the start of a word. It doesn't
  end a conjunct, and is no fault on a virama, but a vowel sign or a modifier after it is a fault.
- An accent is a "doubled sign" if the character directly before it in the normalized text is the same
  accent. So U+0951, U+0952, U+0951 has one, and three of the same have two. Two different accents are
  no fault. If a doubled accent has no rule, it's reported for that too, after the doubling.
- A vowel sign or a modifier after a virama is a fault, and ends the conjunct, so a row may break after it.
- A joiner is only right directly between a virama and a consonant, so not beside an accent. Any other
  control or format character is always a fault, and is a second one if it has no rule.
- A character with no rule is set as the fault mark. Faults don't stop the pages from being printed.
- Faults quote the normalized (NFD) text, up to 20 characters on each side within the word.
- With `--braille-only`, a fault list that can't be written is lost output. The pages are still printed.
- A manuscript that isn't UTF-8, or a table with a mistake, is refused with the first bad line.
