# Notes

## Rules that must always hold
1. A character that the table has no rule for is in the fault list, and never just disappears. The
   one exception is a heading's marker, with `--book`.
2. Two manuscripts that are canonically equivalent give the same braille, within the limit on
   Unicode's version that README.md gives.
3. The proof, the bare pages and the embosser's file have the same cells on the same pages and rows.
   No row is wider than the width, no page is taller than the height, and the pages are numbered
   without a gap.
4. No row breaks inside a syllable.
5. No braille is lost or repeated. Reordering only moves cells within a syllable. Layout keeps every
   syllable's cells as they are, once and in order, and adds only blanks and page numbers. All that it
   leaves out is a heading's marker.
6. Every misspelling in the normalized text is reported, with its manuscript line. That includes a
   doubled vowel sign, a stray joiner, any other misplaced sign, an accent that directly follows the
   same one, and a colon in the places that README.md gives.
7. A fault has the page and row where it's embossed. Apart from headings' markers, neither `--book` nor
   keeping a closing mark with its word changes which faults there are, or their lines and words.
8. A closing mark is on the same row as the word before it, wherever the two can be kept together.
9. An accent between two syllables never hides a cell that the table inserts between them.
10. Within a syllable of the normalized text, a joiner or an accent that prints nothing changes no cell,
    unless a longer `cell` rule names it.

## Other rules
Reading:
- Lines end at LF or CR LF, and a byte-order mark at the start of the file is ignored.
- A manuscript that isn't UTF-8, or a table with a mistake, is refused with the first bad line.
- The normalized text is NFD, except that a nukta or a virama always comes before the accents on it. So
  whichever accent is on one, it's checked and set as U+0951 would be there, with its own cells.

Syllables and spelling:
- A well-formed syllable is a vowel with an optional modifier, or consonants joined by viramas that
  end in a virama, or in an optional vowel sign and an optional modifier. A consonant may have a nukta.
  So a second modifier is a fault, though it's right in a few Sanskrit words.
- A vowel sign or a modifier after a virama ends the conjunct, so a row may break after it.
- An accent is only misplaced at the start of a word, but a vowel sign or a modifier after it is a fault.
  On a virama it doesn't end the conjunct, or hide the fault of an independent vowel that follows.
- An accent is doubled if the character directly before it in the normalized text is the same accent. So
  U+0951, U+0952, U+0951 has one such fault, and three of the same have two. Two different accents have none.
- A run of digits is one syllable. A comma, a point or an accent ends it, so the number sign comes again.
- A `reorder` rule that names a silent character is accepted, and never matches it. A longer `cell` rule
  that begins with one still has its kind. To `insert`, a syllable begins with its first character
  that isn't silent.

Rows:
- Without `--book`, a blank line gives a blank row, and an empty manuscript has no pages.
- Spaces and tabs part words. A run of them is one blank cell, or nothing at either end of a row.
- A word whose rules give it no cells still has its blanks, so a row can have two together or one at
  its end, or be empty.
- A word that has to be broken starts on a new row, even if it's a closing mark. The last syllable that
  goes down with its marks is the last one that has cells.
- A word that can keep none of its closing marks on a row stays where it would have been without them,
  and so does a broken word's last syllable.

The fault list:
- Faults quote the normalized text, up to 20 characters on each side within the word.
- With `--braille-only` or `--brf`, a fault list that can't be written is lost output. The pages are
  still printed.

With `--book`:
- A heading's marker may have spaces before it. The text after a heading starts a new paragraph.
- A section needs room for one more row even if none follows it, as at the end of the book.
- Indents and centering go by the cells that are set, so a syllable that's too wide counts as its one
  fault mark, and a word with no cells as none.
- In the print under a row, a line end is one space, and other spaces stay as they were typed.
- Only the numbers of the book's own pages need rules and room, and they may run past 9999. If one is
  refused, the manuscript's faults aren't listed.
