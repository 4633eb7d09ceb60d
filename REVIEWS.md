# Reviews
The bugs below have since been mended, and the owner has answered the questions. README.md says what holds now.

## 2027-01-07, second review, at 0dfd876
No new bug was found. The two in the first review, below, are still there.

### For the owner to decide
None of these breaks a written rule. All but the last end with "No faults".
- **A colon that's typed for a visarga passes.** `दु:ख` looks like `दुःख` in print, but is ⠙⠥⠒⠨ and not
  ⠙⠥⠠⠨, and the sample gives ञ that same cell. Should a colon between two letters be a fault? In the
  same way, `कॉं` passes for `काँ` once the table has a rule for U+0949.
- **A correct joiner hides a conjunct's own cell.** क्षमा is ⠟⠍⠜, but with U+200D or U+200C after its
  virama it's ⠈⠅⠯⠍⠜, and ज्ञान changes likewise. A test expects this, but README.md and NOTES.md don't
  mention it, and the sample says that joiners "only choose the shape of a conjunct in print".
- **A heading can end a page.** With `--book`, take 21 one-row paragraphs, then `## एक`, `## दुई` and some
  text. एक is the last thing on page 1, and the next heading starts page 2. Should the two stay together?
- **No-break spaces don't part paragraphs.** With `cell U+00A0 0` and `--book`, a line of just U+00A0
  looks blank, and one that begins with it looks indented, but both carry on the paragraph.
- **Of two `cell` rules that overlap, the earlier match wins, even if it's shorter.** With
  `cell ष्मी 1-2-3` added, लक्ष्मी is ⠇⠈⠟⠍⠔, by the rule for क्ष. README.md only says "The longest match wins".
- **A joiner before the virama moves it.** पुर, U+200D, ्याउनु is rightly reported as a stray joiner, but has
  ⠗⠈⠽ where the correct spelling has ⠈⠗⠽. So unlike most stray joiners, it has to be mended before embossing.

### What was tried
- 1,500 random manuscripts, against the build from before closing marks (cc8f5e3). Those with no marks
  gave the same proof, byte for byte, and the rest the same faults under the same lines and words. In
  all of them the print under the rows, each `!`, and each fault's excerpt and name were right.
- 1,000 damaged tables and some 40 odd rules. Each was read or refused, with no crash, and the damaged
  ones gave the same output for equivalent manuscripts.
- Interrupting it while it reads, works and writes, suspending it, pipes that stall for 75 s or don't
  block, and 16 runs at once. It never exited with 0 or 1 without its whole output.
- An empty environment, other locales, Python modules of the same names in the current folder, and a
  copy of the program in a folder with a Devanagari name. None changed the output.
- 5 MB in a legacy font's ASCII, where most characters are faults, 18 MB at a width or height of 1,
  200,000 headings, a conjunct of 300,000 letters, and tables with 36,000 cells or 1,000 reorderings.
  None took over about 6 s or 1 GB.

## 2027-01-07, at f8f10a7
Two bugs were found. Neither shows with the sample table as it is, and none was found in closing marks.

### Bugs, worst first
**1. A `cell` rule for several characters doesn't give its kind to `insert … between`, so one word
reads as another, with no fault.**
- Input: `बड़ई बड़ी`, under tables/nepali.txt with `cell ड़ 1246-5` in place of
  `insert 1 between nukta vowel`. A house could well give ड़ a rule of its own.
- Right answer: ⠃⠫⠐⠁⠔ and ⠃⠫⠐⠔. README.md says "Several characters with one `cell` rule have the kind
  of the first", so ड़ is a consonant, and `insert 1 between consonant vowel` applies, as it does in बडई.
  If the owner meant that sentence for `reorder` alone, then it's README.md that's wrong.
- It did: ⠃⠫⠐⠔ for both words, "No faults", and exit 0.

**2. Eight Vedic accents, U+1CD4 and U+1CE2 to U+1CE8, put a correct virama or nukta at fault.**
- Input: स, त, U+094D, U+1CD4, य, under tables/nepali.txt with `cell U+1CD4 none` added.
- Right answer: ⠎⠈⠞⠽ and no fault, as with U+0951 in that place. NOTES.md says that an accent "is no
  fault on a virama", and the owner settled that in the ticket on accents.
- It did: "sign out of place: U+094D DEVANAGARI SIGN VIRAMA" and exit 1, and set ⠎⠞⠈⠽, with the virama
  after its consonant. The nukta of ज, U+093C, U+1CD4 is likewise reported and not reordered. The other
  seven accents weren't run, but Unicode orders them in the same way.

### For the owner to decide
Each of these is as README.md or NOTES.md describes it, and each run ends with "No faults".
- **A mark can still be alone on a row, and nothing points to it.** At 40 cells, a word of 39 cells and
  ` ।` leave the danda by itself on the next row. That's the open question in NOTES.md. Should the proof
  flag such a row, so that an editor can find it?
- **Other closing punctuation can start a row.** At width 5, `घर घर ”`, `घर घर )` and `घर घर .` each
  leave the last word alone on a row, though the sample gives `.` the danda's very cell. Should those
  be closing marks too?
- **A word that's wider than a row is broken with no hyphen or flag,** so it reads as two words.
- **An accent inside a conjunct hides the conjunct's own cell.** With `cell U+0951 none`, क्ष is ⠟, but
  क, U+094D, U+0951, ष is ⠈⠅⠯. Should an accent that prints nothing change the braille?

The two limits that the owner has settled are as README.md gives them: U+0344 typed twice isn't
reported, and U+10EFD, from Unicode 15, isn't normalized. Both need a table with rules for such marks.

### What was tried
- 4,000 random manuscripts and tables, at widths from 1 to 40, through the built program, against a
  model written for this review. They had runs of marks, marks and words wider than a row, rules with
  no cells, headings, CR LF and NFC, with and without `--book`, in all three outputs. Every cell, page,
  exit code and refused page number agreed, as did each fault's character, line, word, page and row.
- Byte-order marks, bare CRs, UTF-16, a manuscript or a table cut short, a table given twice, bad code
  points, text that resembles a heading, the limits of each option, and the program's own output as input.
- A full or closed output, a closed input, starting it by a link or without its Python, and killing its
  Python during a run. It never exited with 0 or 1 after losing output.
- A 20 MB book, an 11 MB paragraph and line, and runs of 300,000 marks, accents, joiners, digits or
  empty lines, also at a width of a billion. None took over about 4 s or 560 MB.
