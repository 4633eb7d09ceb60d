// Checks generated manuscripts, most of them malformed, under the sample table.
import unicode
import ./book
import ./braille
import ./helpers { sample_house }
import ./paging { Page }
import ./plain
import ./report { bare_pages, fault_list, proof_pages }
import ./rows { Row }

type SmallSize = Int where 1 <= it <= 8

// The model works on one ASCII letter for each character, and shares no code with the program.
table Typed  | text: Str  | letter: Str {
  ka         | "क"        | "k"
  ssa        | "ष"        | "s"
  vowel      | "इ"        | "V"
  vowel_sign | "\u{93f}"  | "i"
  virama     | "\u{94d}"  | "h"
  half_ka    | "क्"        | "kh"
  joiner     | "\u{200d}" | "j"
  digit      | "१"        | "1"
  unknown    | "x"        | "x"
  space      | " "        | " "
  line_end   | "\n"       | "\n"
}

fn model_syllables(word: Str) -> List<Text> {
  var syllables = List<Text>()
  for at, letter in word.bytes {
    before = word[..at].replace("j", "")
    continues = letter is 'i' | 'h' | 'j'
      or (letter is 'k' | 's' and before.ends_with("h"))
      or (letter == '1' and before.ends_with("1"))
    if at == 0 or not continues { syllables.push("") }
    syllables[syllables.size - 1].add(word[at..at + 1])
  }

  syllables
}

// The sample table's braille for a syllable that follows `before` in its word.
fn model_cells(before: Str, syllable: Str) -> Text {
  previous = before.replace("j", "").last_bytes(1)
  var cells = syllable.replace("j", "")
  if syllable[0] == '1' { cells = "⠼{cells}" }
  if syllable[0] == 'V' and previous is "k" | "s" { cells = "⠁{cells}" }
  if syllable[0] is 'V' | 'k' | 's' and previous == "1" { cells = "⠰{cells}" }
  for (from, to) in [
    ("khs", "Q"),
    ("kh", "⠈k"),
    ("sh", "⠈s"),
    ("Qh", "⠈Q"),
    ("Q", "⠟"),
    ("k", "⠅"),
    ("s", "⠯"),
    ("V", "⠊"),
    ("i", "⠊"),
    ("h", "⠈"),
    ("1", "⠁"),
    ("x", "⠻"),
  ] {
    cells = cells.replace(from, to)
  }

  cells
}

fn model_rows(line: Str, width: Int) -> List<Text> {
  var rows: List<Text> = [""]
  for word_index, word in line.words().list() {
    var pieces = List<Text>(), before = ""
    for syllable in model_syllables(word) {
      cells = model_cells(before, syllable)
      pieces.push(if cells.char_count() > width { "⠻" } else { cells })
      before.add(syllable)
    }

    if word_index > 0 {
      fits = "{rows[rows.size - 1]} {pieces.join("")}".char_count() <= width
      if fits { rows[rows.size - 1].add("\u{2800}") } else { rows.push("") }
    }

    for piece in pieces {
      if "{rows[rows.size - 1]}{piece}".char_count() > width { rows.push("") }
      rows[rows.size - 1].add(piece)
    }
  }

  rows
}

test "the pages match a plain model" (typed: List<Typed>, width: SmallSize, height: SmallSize) {
  letters = typed.map(each => each.letter).join("")
  expected = letters.lines().flat_map(line => model_rows(line, width))
  pages = expected.chunks(height).map(page => "{page.join("\n")}\n\x0c")

  rows = plain.typeset(sample_house(), typed.map(each => each.text).join(""), width)
  expect bare_pages(paging.plain(rows, height), :unicode) == pages.join("")

  // Each character with no rule is listed once, under its own line and word.
  listed = fault_list(paging.plain(rows, height))
  expect listed.count("no rule") == letters.count("x")
  for line_index, line in letters.lines() {
    for word_index, word in line.words().list() {
      place = "line {line_index + 1}, word {word_index + 1} "
      count = listed.lines().count(entry => entry.starts_with(place) and entry.contains("no rule"))
      expect count == word.count("x")
    }
  }
}

// Two canonically equivalent ways to type the same thing.
table Spelling | one: Str         | other: Str {
  za           | "\u{95b}"        | "ज\u{93c}"
  rra          | "\u{931}"        | "र\u{93c}"
  half_nnna    | "\u{929}\u{94d}" | "न\u{94d}\u{93c}"
  marks        | "\u{93c}\u{94d}" | "\u{94d}\u{93c}"
  accents      | "\u{952}\u{951}" | "\u{951}\u{952}"
  latin        | "é"              | "e\u{301}"
  semicolon    | "\u{37e}"        | ";"
  quad         | "\u{2000}"       | "\u{2002}"
  ka           | "क"              | "क"
  vowel        | "इ"              | "इ"
  vowel_sign   | "\u{93f}"        | "\u{93f}"
  space        | " "              | " "
}

test "equivalent manuscripts give the same proof and faults" (
  typed: List<(Spelling, Bool)>,
  width: SmallSize,
) {
  house = sample_house()
  one = typed.map(((spelling, swap)) => if swap { spelling.other } else { spelling.one }).join("")
  other = typed.map(((spelling, swap)) => if swap { spelling.one } else { spelling.other }).join("")
  expected = plain.typeset(house, one, width)
  for manuscript in [other, unicode.nfc(one), unicode.nfd(one)] {
    rows = plain.typeset(house, manuscript, width)
    expect proof_pages(paging.plain(rows, 5)) == proof_pages(paging.plain(expected, 5))
    expect fault_list(paging.plain(rows, 5)) == fault_list(paging.plain(expected, 5))
  }
}

test "any text is set within the width, and prints no controls" (text: Text, width: SmallSize) {
  rows = plain.typeset(sample_house(), text, width)
  expect bare_pages(paging.plain(rows, 1), :unicode)
    .split('\x0c')
    .all(page => page.trim_suffix("\n").char_count() <= width)
  printed = proof_pages(paging.plain(rows, 1)) + fault_list(paging.plain(rows, 1))
  expect not printed.replace("\n", "").has_controls()
}

// What a book's manuscript is made of.
table Part   | text: Str {
  word       | "कलम"
  conjunct   | "स्त्री"
  vowel_sign | "\u{93f}"
  joiner     | "\u{200d}"
  unknown    | "x"
  hash       | "#"
  space      | " "
  tab        | "\t"
  line_end   | "\n"
  chapter    | "\n# "
  section    | "\n## "
}

type BookWidth = Int where 4 <= it <= 12
type BookHeight = Int where 2 <= it <= 8

fn book_pages(manuscript: Str, width: BookWidth, height: BookHeight) -> List<Page> {
  house = sample_house()
  paging.numbered(house, book.typeset(house, manuscript, width), width, height, 8)
}

fn is_heading(line: Str) -> Bool { line.words().list() is ["#" | "##", _, ..] }

fn dotted_cells(rows: [Row]) -> List<braille.Cell> {
  rows.flat_map(row => row.cells.filter(cell => cell != braille.blank))
}

test "a book has the same braille and faults as its lines, apart from its markers" (
  parts: List<Part>,
  width: BookWidth,
  height: BookHeight,
) {
  manuscript = parts.map(each => each.text).join("")
  lines = manuscript.lines()
  rows = book_pages(manuscript, width, height).flat_map(page => copy page.rows[1..])

  unmarked = lines.map(line => if is_heading(line) { line.trim()[2..] } else { line })
  expect dotted_cells(rows)
    == dotted_cells(plain.typeset(sample_house(), unmarked.join("\n"), width))

  findings = plain.typeset(sample_house(), manuscript, width).flat_map(row => row.findings)
  expect rows.flat_map(row => row.findings)
    == findings.filter(each => each.word_number > 1 or not is_heading(lines[each.line_number - 1]))
}

test "equivalent manuscripts give the same book" (typed: List<Spelling>, width: BookWidth) {
  one = typed.map(spelling => spelling.one).join("")
  other = typed.map(spelling => spelling.other).join("")
  pages = [one, other].map(text => book_pages("# {text}\n{text}\n{text}", width, 8))
  expect proof_pages(pages[0]) == proof_pages(pages[1])
  expect fault_list(pages[0]) == fault_list(pages[1])
}
