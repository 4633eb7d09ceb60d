# Notes

## Open questions about the spec
- Should an accent with no combining class, such as U+1CE1, pass if it's typed *before* a virama or a
  nukta? Unicode doesn't take that for the same text, so it's still "sign out of place".
- A silent joiner keeps Unicode from sorting the marks on its two sides. So क, virama, joiner, nukta is set
  in that order, and not as it would be without the joiner, which is reported as stray. A silent U+034F
  does the same between two accents, with no fault. Should rule 16 cover those too?
- A chapter's heading is left alone on its page if the sections right after it don't fit there. Should
  they stay with it?

## Rules that must always hold
1. A character that the table has no rule for is in the fault list, and never just disappears. The
   one exception is a heading's marker, with `--book`.
2. Two manuscripts that are canonically equivalent give the same braille, within the limit on
   Unicode's version that README.md gives.
3. No braille line has more cells than the limit.
4. No line breaks inside a syllable.
5. Reordering and layout never lose or repeat any braille.
6. A doubled vowel sign, a stray joiner or any other misplaced sign is reported, with its
   manuscript line.
7. An accent between two syllables never hides a cell that the table inserts between them.
8. An accent that directly follows the same one in the normalized text is reported, with its
   manuscript line.
9. The book, the proof and the embosser's file have the same cells on the same pages and rows, within
   the width and the height, and the pages are numbered without a gap.
10. Apart from headings' markers, `--book` keeps every syllable's braille once and in order, and adds
    only blanks and page numbers.
11. Apart from those markers, `--book` reports the same faults, under the same lines and words, each
    with the page and row where it's embossed.
12. A closing mark is on the same row as the word before it, wherever the two can be kept together.
13. Keeping a mark with its word changes no word's cells, and no fault's line or word. A fault has the
    page and row where it's embossed.
14. A manuscript with no closing marks is set just as it would be without the rule for them.
15. A colon that directly follows a consonant, nukta, vowel or vowel sign, and directly precedes a
    consonant or vowel in the normalized text, is reported, with its manuscript line.
16. Within a syllable of the normalized text, a joiner or an accent that prints nothing changes no cell,
    unless a longer `cell` rule names it.

## Other rules
- Without `--book`, each manuscript line starts a new row, and a blank line gives a blank row. Rows
  aren't padded, and nor is the last page. An empty manuscript has no pages.
- Lines end at LF or CR LF, and a byte-order mark at the start of the file is ignored.
- Spaces and tabs part words. A run of them is one blank cell, or nothing at either end of a row. Any
  other space, such as a no-break space, needs a rule.
- A closing mark is a word whose normalized text begins with `।`, `॥`, `?`, `!`, `,`, `;` or `:`,
  whatever rule the table has for it. So U+037E, the Greek question mark, begins one too. A mark with no
  word before it in its line, or with `--book` in its paragraph or heading, is an ordinary word.
- A word whose rules give it no cells still has its blanks, so a row can have two together or one at
  its end, or be empty.
- A word is broken only if it's wider than a row. It then starts on a new row, even if it's a closing
  mark. The last syllable that goes down with its marks is the last one that has cells.
- A word that can keep none of its closing marks on a row stays where it would have been without them,
  and so does a broken word's last syllable.
- A syllable that's wider than a row is a fault, and the table's fault mark stands in its place.
- A malformed syllable, or a doubled accent, is reported and transcribed as it was typed. It's never mended.
- A run of digits is one syllable. A comma or a point ends it, so the number sign comes again. So
  does an accent.
- A well-formed syllable is a vowel with an optional modifier, or consonants joined by viramas that
  end in a virama, or in an optional vowel sign and an optional modifier. A consonant may have a nukta.
- An independent vowel after a virama is a fault, even with an accent between them, since र्इ is a
  common slip for ई. So is a second modifier. Both are right in a few Sanskrit words.
- Any other combining mark, such as a Vedic accent, is only misplaced at the start of a word. It doesn't
  end a conjunct, and is no fault on a virama, but a vowel sign or a modifier after it is a fault.
- Whichever accent is on a virama or a nukta, it's checked and set as U+0951 would be there, with its own
  cells. An accent that has no combining class, such as U+1CE1, is only on one if it's typed after it. A
  virama or a nukta that follows an accent which isn't on one is a fault.
- An accent is a "doubled sign" if the character directly before it in the normalized text is the same
  accent. So U+0951, U+0952, U+0951 has one, and three of the same have two. Two different accents are
  no fault. If a doubled accent has no rule, it's reported for that too, after the doubling.
- A vowel sign or a modifier after a virama is a fault, and ends the conjunct, so a row may break after it.
- A `reorder` rule that names a silent character is accepted, and never matches it. A longer `cell` rule
  that begins with one still has its kind. To `insert`, a syllable begins with its first character
  that isn't silent.
- A joiner is only right directly between a virama and a consonant, so not beside an accent. Any other
  control or format character is always a fault, and is a second one if it has no rule.
- A "colon in place of a visarga" is set as it was typed. If it has no rule, that's reported second.
- A character with no rule is set as the fault mark. Faults don't stop the pages from being printed.
- The normalized text is NFD, except that a nukta or a virama always comes before the accents on it.
- Faults quote the normalized text, up to 20 characters on each side within the word.
- With `--braille-only` or `--brf`, a fault list that can't be written is lost output. The pages are
  still printed.
- A manuscript that isn't UTF-8, or a table with a mistake, is refused with the first bad line.

With `--book`:
- A width over 1000 is refused.
- A paragraph is indented only if its first word and all that word's marks fit after the indent, even
  if no row could hold them all.
- A heading's marker may have spaces before it. The text after a heading starts a new paragraph.
- A section needs room for one more row even if none follows it, as at the end of the book.
- Indents and centering go by the cells that are set, so a syllable that's too wide counts as its one
  fault mark, and a word with no cells as none.
- In the print under a row, a line end is one space, and other spaces stay as they were typed.
- Only the numbers of the book's own pages need rules and room, and they may run past 9999. If one is
  refused, the manuscript's faults aren't listed.
