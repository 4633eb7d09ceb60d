# Reviews

## 2027-01-07, at f8f10a7
Two bugs were found. Neither shows with the sample table as it is, and none was found in closing marks.

### Bugs, worst first
**1. A `cell` rule for several characters doesn't give its kind to `insert … between`, so one word
reads as another, with no fault.**
- Input: `बड़ई बड़ी`, under tables/nepali.txt with `cell ड़ 1246-5` in place of
  `insert 1 between nukta vowel`. A house could well give ड़ a rule of its own.
- Right answer: ⠃⠫⠐⠁⠔ and ⠃⠫⠐⠔. README.md says "Several characters with one `cell` rule have the kind
  of the first", so ड़ is a consonant, and `insert 1 between consonant vowel` applies, as it does in बडई.
  If the owner meant that sentence for `reorder` alone, then it's README.md that's wrong.
- It did: ⠃⠫⠐⠔ for both words, "No faults", and exit 0.

**2. Eight Vedic accents, U+1CD4 and U+1CE2 to U+1CE8, put a correct virama or nukta at fault.**
- Input: स, त, U+094D, U+1CD4, य, under tables/nepali.txt with `cell U+1CD4 none` added.
- Right answer: ⠎⠈⠞⠽ and no fault, as with U+0951 in that place. NOTES.md says that an accent "is no
  fault on a virama", and the owner settled that in the ticket on accents.
- It did: "sign out of place: U+094D DEVANAGARI SIGN VIRAMA" and exit 1, and set ⠎⠞⠈⠽, with the virama
  after its consonant. The nukta of ज, U+093C, U+1CD4 is likewise reported and not reordered. The other
  seven accents weren't run, but Unicode orders them in the same way.

### For the owner to decide
Each of these is as README.md or NOTES.md describes it, and each run ends with "No faults".
- **A mark can still be alone on a row, and nothing points to it.** At 40 cells, a word of 39 cells and
  ` ।` leave the danda by itself on the next row. That's the open question in NOTES.md. Should the proof
  flag such a row, so that an editor can find it?
- **Other closing punctuation can start a row.** At width 5, `घर घर ”`, `घर घर )` and `घर घर .` each
  leave the last word alone on a row, though the sample gives `.` the danda's very cell. Should those
  be closing marks too?
- **A word that's wider than a row is broken with no hyphen or flag,** so it reads as two words.
- **An accent inside a conjunct hides the conjunct's own cell.** With `cell U+0951 none`, क्ष is ⠟, but
  क, U+094D, U+0951, ष is ⠈⠅⠯. Should an accent that prints nothing change the braille?

The two limits that the owner has settled are as README.md gives them: U+0344 typed twice isn't
reported, and U+10EFD, from Unicode 15, isn't normalized. Both need a table with rules for such marks.

### What was tried
- 4,000 random manuscripts and tables, at widths from 1 to 40, through the built program, against a
  model written for this review. They had runs of marks, marks and words wider than a row, rules with
  no cells, headings, CR LF and NFC, with and without `--book`, in all three outputs. Every cell, page,
  exit code and refused page number agreed, as did each fault's character, line, word, page and row.
- Byte-order marks, bare CRs, UTF-16, a manuscript or a table cut short, a table given twice, bad code
  points, text that resembles a heading, the limits of each option, and the program's own output as input.
- A full or closed output, a closed input, starting it by a link or without its Python, and killing its
  Python during a run. It never exited with 0 or 1 after losing output.
- A 20 MB book, an 11 MB paragraph and line, and runs of 300,000 marks, accents, joiners, digits or
  empty lines, also at a width of a billion. None took over about 4 s or 560 MB.
