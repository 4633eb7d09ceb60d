// Checks random manuscripts under random tables, which are read from their text.
import random { Rng }
import unicode
import ./book
import ./braille
import ./characters { Character }
import ./helpers { characters_of }
import ./house_table
import ./paging
import ./plain
import ./report
import ./rows { Row }
import ./slow_model {
  Insertion, Letter, ModelFault, ModelRow, ModelTable, Reordering, first_page, letter_of,
  unaccented,
}
import ./transcription

// The pairs of marks that normalizing swaps, and what it gives.
const mark_orders: [(Str, Str); 3] = [("hn", "nh"), ("an", "na"), ("ah", "ha")]

fn normalized(letters: Str) -> Text {
  var text = copy letters
  for _ in 0..letters.size {
    for (from, to) in mark_orders { text = text.replace(from, to) }
  }

  text
}

// Types the letters in one of their canonically equivalent spellings.
fn spelled(letters: Str, edit rng: Rng) -> Text {
  var text = "", at = 0
  while at < letters.size {
    pair = letters[at..].first_bytes(2)
    if pair == "kn" and rng.chance(0.5) {
      text.add("\u{958}")
      at += 2
    } else if mark_orders.any(((_, to)) => pair == to) and rng.chance(0.5) {
      text.add("{letter_of(pair[1..]).text}{letter_of(pair).text}")
      at += 2
    } else {
      text.add(
        if pair.starts_with(";") and rng.chance(0.5) { "\u{37e}" } else { letter_of(pair).text }
      )
      at += 1
    }
  }

  text
}

fn pick(words: Str, edit rng: Rng) -> Text {
  rng.choice(words.words().list()) else panic("there are some")
}

fn random_cells(count: Int, lowest: Int, edit rng: Rng) -> Text {
  List
    .filled_by(count, _ => "{Char.of(u32(0x2800 + lowest + rng.below(64 - lowest))) else ' '}")
    .join("")
}

fn random_table(edit rng: Rng) -> ModelTable {
  var cells = Map<Text, Text>()
  for key in "k s V i n h m a j 1 ; kh kn knh khs khsi hs ha ki im 11 shjk khj js".words() {
    if rng.chance(if key.size == 1 { 0.85 } else { 0.4 }) {
      cells[key] = random_cells(rng.below(3), 0, edit rng)
    }
  }

  patterns =
    "consonant consonant virama virama vowel_sign nukta modifier digit {cells.keys().join(" ")}"
  reorderings = List.filled_by(rng.below(12), _ => {
    var order = List.filled_by(1 + rng.below(3), at => at)
    rng.shuffle(edit order)
    Reordering { patterns: order.map(_ => pick(patterns, edit rng)), order }
  })

  kinds = "consonant vowel digit other vowel_sign accent"
  insertions = List.filled_by(rng.below(5), _ => Insertion {
    cells: random_cells(rng.below(3), 0, edit rng),
    after: if rng.chance(0.3) { none } else { pick("{kinds} space nukta", edit rng) },
    before: pick(kinds, edit rng),
  })

  ModelTable { cells, reorderings, insertions, fault_mark: random_cells(1, 1, edit rng) }
}

fn random_manuscript(edit rng: Rng) -> Text {
  pieces = "k k s kh kh sh kn knh khs shjk khjs khas V i i m n h a j 1 11 ; _; _; _;_ _;_ _ _ _ _ /"
  letters = List.filled_by(rng.below(80), _ => pick(pieces, edit rng)).join("")
  normalized(letters.replace("_", " ").replace("/", "\n"))
}

fn random_book(edit rng: Rng) -> Text {
  pieces = "k k s kh sh V i i n h a j 1 ; _; _;_ /;_ # _ _ _ _ _ / / // /_ /#_ /##_ /##_ /_#_ /###_"
  letters = List.filled_by(rng.below(50), _ => pick(pieces, edit rng)).join("")
  normalized("{pick("k #_ ##_", edit rng)}{letters}".replace("_", " ").replace("/", "\n"))
}

fn dots_of(cells: Str) -> Text {
  if cells.is_empty() { return "none" }
  cells.char_list()
    .map(cell => {
      dots = [1, 2, 3, 4, 5, 6].filter(dot => ((Int(cell) >> (dot - 1)) & 1) == 1)
      if dots.is_empty() { "0" } else { dots.map(dot => "{dot}").join("") }
    })
    .join("-")
}

// Any equivalent spelling of a key, as itself or by its code points.
fn written_key(letters: Str, edit rng: Rng) -> Text {
  key = spelled(letters, edit rng)
  if rng.chance(0.5) {
    key
  } else {
    key.char_list().map(char => "U+{Int(char).hex(4)}").join(",")
  }
}

// The table's file.
fn written(model: ModelTable, edit rng: Rng) -> Text {
  var lines: List<Text> = ["fault-mark {dots_of(model.fault_mark)}"]
  for key, cells in model.cells {
    lines.push("cell {written_key(key, edit rng)} {dots_of(cells)}")
  }

  rng.shuffle(edit lines)

  for rule in model.reorderings {
    patterns = rule.patterns.map(each => if model.cells.has(each) {
      written_key(each, edit rng)
    } else {
      copy each
    })

    lines.push("reorder {patterns.join(" ")} -> {rule.order.map(at => "{at + 1}").join(" ")}")
  }

  for rule in model.insertions {
    place = if rule.after is some(kind) { "between {kind}" } else { "before" }
    lines.push("insert {dots_of(rule.cells)} {place} {rule.before}")
  }

  lines.join(pick("_ _#_a_comment", edit rng).replace("_", " ") + "\n")
}

// The program's row in the model's terms, with one space between words.
fn as_model(row: Row) -> ModelRow {
  var letters = row.print.replace("<U+200D>", "j").words().list().join(" ")
  for letter in Letter.all { letters = letters.replace(letter.text, letter.ascii) }
  faults: List<ModelFault> = row.findings
    .filter(finding => finding.problem is :no_rule | :too_wide)
    .map(
      finding => (
        finding.line_number,
        finding.word_number,
        finding.problem.name,
        "{finding.character}",
      )
    )
  ModelRow { line: row.line_number, cells: braille.patterns(row.cells), letters, faults }
}

type Width = Int where 1 <= it <= 12
type Height = Int where 2 <= it <= 16

test "the rows match a plain model, under any table" (seed: u64, width: Width) {
  var rng = random.new(seed)
  model = random_table(edit rng)
  letters = random_manuscript(edit rng)

  house = house_table.parse(written(model, edit rng))
  rows = plain.typeset(house, spelled(letters, edit rng), width)
  expect rows.map(row => as_model(row)) == model.plain_rows(letters, width)
}

test "equivalent manuscripts and tables print the same, under any table" (seed: u64, width: Width) {
  var rng = random.new(seed)
  model = random_table(edit rng)
  letters = random_manuscript(edit rng)
  outputs = List.filled_by(2, _ => {
    house = house_table.parse(written(model, edit rng))
    manuscript = spelled(letters, edit rng)
    rows = plain.typeset(
      house,
      if rng.chance(0.3) { unicode.nfc(manuscript) } else { manuscript },
      width,
    )
    pages = paging.plain(rows, 5)
    report.bare_pages(pages, :unicode) + report.proof_pages(pages) + report.fault_list(pages)
  })

  expect outputs[0] == outputs[1]
}

test "a character that prints nothing changes no syllable's cells, under any table" (seed: u64) {
  var rng = random.new(seed)
  var model = random_table(edit rng)
  for key in "a j".words() { model.cells[key] = "" }
  for key in "ha shjk khj js".words() {
    _ = model.cells.swap_remove(key)
    model.reorderings.retain(rule => not rule.patterns.has(key))
  }

  house = house_table.parse("{written(model, edit rng)}\ncell U+200B none")
  silent = characters_of("\u{200d}\u{200b}\u{951}")
  letters = unaccented(random_manuscript(edit rng)).replace("j", "").replace("\n", " ")
  line = characters_of(spelled(letters, edit rng))

  // They follow any character, except that an accent would end a number.
  var mixed = List<Character>()
  for character in line {
    mixed.push(character)
    choices = if character.kind is :digit { 2 } else { 3 }
    while rng.chance(0.4) { mixed.push(silent[rng.below(choices)]) }
  }

  // At the start of a word they can make a syllable of their own, which has to be empty.
  expect transcription.transcribe(house, mixed)
      .filter(
        syllable => syllable.cells.size > 0
          or not mixed[syllable.span.start..syllable.span.end].all(each => silent.has(each))
      )
      .map(syllable => syllable.cells)
    == transcription.transcribe(house, line).map(syllable => syllable.cells)
}

test "a book matches a plain model, under any table" (seed: u64, width: Width, height: Height) {
  var rng = random.new(seed)
  var model = random_table(edit rng)
  for key in "0 2 3".words() { model.cells[key] = random_cells(rng.below(3), 0, edit rng) }
  letters = random_book(edit rng)

  house = house_table.parse(written(model, edit rng))
  blocks = book.typeset(house, spelled(letters, edit rng), width)
  if model.book_of(letters, width, height) is some(expected) {
    pages = paging.numbered(house, blocks, width, height, first_page)
    expect pages.map(page => page.rows.map(row => as_model(row))) == expected
    expect pages.map(page => page.number) == List.filled_by(pages.size, at => first_page + at)
  } else {
    expect paging.numbered(house, blocks, width, height, first_page) fails _
  }
}
