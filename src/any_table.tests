// Checks random manuscripts under random tables, which are read from their text. The model works on
// one ASCII letter for each normalized character, and shares no code with the program.
import random { Rng }
import unicode
import ./book
import ./braille
import ./characters { Character }
import ./helpers { characters_of }
import ./house_table
import ./paging
import ./plain
import ./report
import ./rows { Row }
import ./transcription

table Letter | ascii: Str | text: Str  | kind: Str {
  ka         | "k"        | "क"        | "consonant"
  ssa        | "s"        | "ष"        | "consonant"
  vowel      | "V"        | "इ"        | "vowel"
  vowel_sign | "i"        | "\u{93f}"  | "vowel_sign"
  nukta      | "n"        | "\u{93c}"  | "nukta"
  virama     | "h"        | "\u{94d}"  | "virama"
  anusvara   | "m"        | "\u{902}"  | "modifier"
  udatta     | "a"        | "\u{951}"  | "accent"
  joiner     | "j"        | "\u{200d}" | "joiner"
  digit      | "1"        | "१"        | "digit"
  semicolon  | ";"        | ";"        | "other"
  hash       | "#"        | "#"        | "other"
  zero       | "0"        | "०"        | "digit"
  two        | "2"        | "२"        | "digit"
  three      | "3"        | "३"        | "digit"
  space      | " "        | " "        | "space"
  line_end   | "\n"       | "\n"       | "space"
}

fn letter_of(ascii: Str) -> Letter {
  Letter.all.first_where(letter => ascii.starts_with(letter.ascii)) else panic("it's a letter")
}

// The pairs of marks that normalizing swaps, and what it gives.
const mark_orders: [(Str, Str); 3] = [("hn", "nh"), ("an", "na"), ("ah", "ha")]

fn normalized(letters: Str) -> Text {
  var text = copy letters
  for _ in 0..letters.size {
    for (from, to) in mark_orders { text = text.replace(from, to) }
  }

  text
}

// Types the letters in one of their canonically equivalent spellings.
fn spelled(letters: Str, edit rng: Rng) -> Text {
  var text = "", at = 0
  while at < letters.size {
    pair = letters[at..].first_bytes(2)
    if pair == "kn" and rng.chance(0.5) {
      text.add("\u{958}")
      at += 2
    } else if mark_orders.any(((_, to)) => pair == to) and rng.chance(0.5) {
      text.add("{letter_of(pair[1..]).text}{letter_of(pair).text}")
      at += 2
    } else {
      text.add(
        if pair.starts_with(";") and rng.chance(0.5) { "\u{37e}" } else { letter_of(pair).text }
      )
      at += 1
    }
  }

  text
}

// Cells are written as braille. A pattern is the name of a kind, or the letters of a cell rule.
data Reordering { patterns: List<Text>, order: List<Int> }
data Insertion { cells: Text, after: Text?, before: Text }

data ModelTable {
  cells: Map<Text, Text>,
  reorderings: List<Reordering>,
  insertions: List<Insertion>,
  fault_mark: Text,
}

fn pick(words: Str, edit rng: Rng) -> Text {
  rng.choice(words.words().list()) else panic("there are some")
}

fn random_cells(count: Int, lowest: Int, edit rng: Rng) -> Text {
  List
    .filled_by(count, _ => "{Char.of(u32(0x2800 + lowest + rng.below(64 - lowest))) else ' '}")
    .join("")
}

fn random_table(edit rng: Rng) -> ModelTable {
  var cells = Map<Text, Text>()
  for key in "k s V i n h m a j 1 ; kh kn knh khs khsi hs ha ki im 11 shjk khj js".words() {
    if rng.chance(if key.size == 1 { 0.85 } else { 0.4 }) {
      cells[key] = random_cells(rng.below(3), 0, edit rng)
    }
  }

  patterns =
    "consonant consonant virama virama vowel_sign nukta modifier digit {cells.keys().join(" ")}"
  reorderings = List.filled_by(rng.below(12), _ => {
    var order = List.filled_by(1 + rng.below(3), at => at)
    rng.shuffle(edit order)
    Reordering { patterns: order.map(_ => pick(patterns, edit rng)), order }
  })

  kinds = "consonant vowel digit other vowel_sign accent"
  insertions = List.filled_by(rng.below(5), _ => Insertion {
    cells: random_cells(rng.below(3), 0, edit rng),
    after: if rng.chance(0.3) { none } else { pick("{kinds} space nukta", edit rng) },
    before: pick(kinds, edit rng),
  })

  ModelTable { cells, reorderings, insertions, fault_mark: random_cells(1, 1, edit rng) }
}

fn random_manuscript(edit rng: Rng) -> Text {
  pieces = "k k s kh kh sh kn knh khs shjk khjs khas V i i m n h a j 1 11 ; _; _; _;_ _;_ _ _ _ _ /"
  letters = List.filled_by(rng.below(80), _ => pick(pieces, edit rng)).join("")
  normalized(letters.replace("_", " ").replace("/", "\n"))
}

fn dots_of(cells: Str) -> Text {
  if cells.is_empty() { return "none" }
  cells.char_list()
    .map(cell => {
      dots = [1, 2, 3, 4, 5, 6].filter(dot => ((Int(cell) >> (dot - 1)) & 1) == 1)
      if dots.is_empty() { "0" } else { dots.map(dot => "{dot}").join("") }
    })
    .join("-")
}

// Any equivalent spelling of a key, as itself or by its code points.
fn written_key(letters: Str, edit rng: Rng) -> Text {
  key = spelled(letters, edit rng)
  if rng.chance(0.5) {
    key
  } else {
    key.char_list().map(char => "U+{Int(char).hex(4)}").join(",")
  }
}

fn ModelTable.written(self, edit rng: Rng) -> Text {
  var lines: List<Text> = ["fault-mark {dots_of(@fault_mark)}"]
  for key, cells in @cells {
    lines.push("cell {written_key(key, edit rng)} {dots_of(cells)}")
  }

  rng.shuffle(edit lines)

  for rule in @reorderings {
    patterns = rule.patterns.map(each => if @cells.has(each) {
      written_key(each, edit rng)
    } else {
      copy each
    })

    lines.push("reorder {patterns.join(" ")} -> {rule.order.map(at => "{at + 1}").join(" ")}")
  }

  for rule in @insertions {
    place = if rule.after is some(kind) { "between {kind}" } else { "before" }
    lines.push("insert {dots_of(rule.cells)} {place} {rule.before}")
  }

  lines.join(pick("_ _#_a_comment", edit rng).replace("_", " ") + "\n")
}

// The kind of the last letter that shows in print.
fn kind_at_end(letters: Str) -> Str { letter_of(" {letters}".replace("j", "").last_bytes(1)).kind }

fn unaccented(letters: Str) -> Text { letters.replace("a", "") }

fn syllables_of(word: Str) -> List<Text> {
  var syllables = List<Text>()
  for at, letter in word.bytes {
    continues = letter is 'i' | 'n' | 'h' | 'm' | 'a' | 'j'
      or (letter is 'k' | 's' and kind_at_end(unaccented(word[..at])) == "virama")
      or (letter == '1' and kind_at_end(word[..at]) == "digit")
    if at == 0 or not continues { syllables.push("") }
    syllables[syllables.size - 1].add(word[at..at + 1])
  }

  syllables
}

// Leaves out accents and joiners, if they print nothing.
fn ModelTable.without_silent(self, letters: Str) -> Text {
  var text = copy letters
  for silent in ["a", "j"] {
    if @cells.get(silent) is some(cells) and cells.is_empty() { text = text.replace(silent, "") }
  }

  text
}

fn ModelTable.symbols_of(self, syllable: Str) -> List<Text> {
  if syllable.is_empty() { return [] }
  naming = @cells.keys().filter(key => key.size > 1 and @without_silent(key) != key)
  if naming.filter(key => syllable.starts_with(key)).map(key => key.size).max() is some(named) {
    typed: List<Text> = [syllable[..named]]
    return typed + @symbols_of(syllable[named..])
  }

  if @without_silent(syllable[..1]).is_empty() { return @symbols_of(syllable[1..]) }
  seen = @without_silent(syllable)
  size = @cells.keys().filter(key => seen.starts_with(key)).map(key => key.size).max() else 1
  var end = size
  while @without_silent(syllable[..end]).size < size { end += 1 }
  first: List<Text> = [seen[..size]]
  first + @symbols_of(syllable[end..])
}

fn ModelTable.reordered(self, symbols: [Text]) -> List<Text> {
  if symbols.is_empty() { return [] }
  rule = @reorderings.first_where(each => {
    each.patterns.size <= symbols.size and every at, pattern in each.patterns {
      pattern == symbols[at] or pattern == letter_of(symbols[at]).kind
    }
  })

  order = rule?.order else [0]
  order.map(at => copy symbols[at]) + @reordered(symbols[order.size..])
}

data Word { line: Int, number: Int, letters: Text }

fn words_of(line: Str, line_number: Int) -> List<Word> {
  words = line.words().list()
  List.filled_by(words.size, at => Word { line: line_number, number: at + 1, letters: words[at] })
}

// A fault that depends on the table: its line, its word, its problem and its character.
type ModelFault = (Int, Int, Text, Text)

data ModelRow {
  line: Int? = none,  // the one that it begins on
  cells: Text = "",
  letters: Text = "",
  faults: List<ModelFault> = [],
}

// A row with just this syllable in it, which follows `before` in its word.
fn ModelTable.piece(self, word: Word, before: Str, syllable: Str, width: Int) -> ModelRow {
  symbols = @symbols_of(syllable)
  previous = copy kind_at_end(unaccented(before))
  follows = if previous == "nukta" { "nukta consonant" } else { previous }
  seen = @without_silent(syllable)
  insertion = @insertions.first_where(each => {
    seen != ""
      and each.before == letter_of(seen).kind
      and follows.words().has(each.after else previous)
  })

  written = @reordered(symbols).map(symbol => copy @cells.get(symbol) else @fault_mark).join("")
  cells = "{insertion?.cells else ""}{written}"
  var faults: List<ModelFault> = symbols
    .filter(symbol => not @cells.has(symbol))
    .map(symbol => (word.line, word.number, "no_rule", letter_of(symbol).text))
  if cells.char_count() <= width { return ModelRow { cells, letters: syllable, faults } }

  faults.push((word.line, word.number, "too_wide", letter_of(syllable).text))
  ModelRow { cells: @fault_mark, letters: syllable, faults }
}

fn ModelRow.add(edit self, piece: ModelRow) {
  @cells.add(piece.cells)
  @letters.add(piece.letters)
  @faults.extend(piece.faults)
}

fn ModelTable.pieces_of(self, word: Word, width: Int) -> List<ModelRow> {
  var pieces = List<ModelRow>(), before = ""
  for syllable in syllables_of(word.letters) {
    pieces.push(@piece(word, before, syllable, width))
    before.add(syllable)
  }

  pieces
}

fn ModelTable.size_of(self, word: Word, width: Int) -> Int {
  @pieces_of(word, width).sum(piece => piece.cells.char_count())
}

// The cells that some of a word takes, alone and then with each of the marks that `later` begins
// with.
fn ModelTable.with_marks(self, size: Int, later: [Word], width: Int) -> List<Int> {
  alone: List<Int> = [size]
  if later.is_empty() or not later[0].letters.starts_with(";") { return alone }
  alone + @with_marks(size + 1 + @size_of(later[0], width), later[1..], width)
}

// The room that a word asks for. A mark has already been counted with the word before it.
fn ModelTable.room_for(self, words: [Word], width: Int) -> Int {
  size = @size_of(words[0], width)
  if words[0].letters.starts_with(";") { return size }
  @with_marks(size, words[1..], width).filter(each => each <= width).max() else size
}

// The room that each of a word's syllables asks for. If the word has to be broken, the last one
// that shows asks for its marks' room too.
fn ModelTable.rooms_for(self, pieces: [ModelRow], later: [Word], width: Int) -> List<Int> {
  var rooms = pieces.map(piece => Int(piece.cells.char_count()))
  if rooms.sum() > width and rooms.find_last_where(room => room > 0) is some(last) {
    rooms[last] = @with_marks(rooms[last], later, width).filter(each => each <= width).max()
      else panic("a syllable fits by itself")
  }

  rooms
}

// Puts the words on rows, starting on `first`, which may hold an indent.
fn ModelTable.wrapped(self, take first: ModelRow, words: [Word], width: Int) -> List<ModelRow> {
  var rows = List<ModelRow>(), row = first
  for index, word in words {
    next_row = ModelRow { line: word.line }
    if index > 0 {
      if row.cells.char_count() + 1 + @room_for(words[index..], width) <= width {
        row.add(ModelRow { cells: blanks(1), letters: " " })
      } else {
        rows.push(replace(edit row, next_row))
      }
    }

    pieces = @pieces_of(word, width)
    rooms = @rooms_for(pieces, words[index + 1..], width)
    for at, piece in pieces {
      if row.cells.char_count() + rooms[at] > width { rows.push(replace(edit row, next_row)) }
      row.add(piece)
    }
  }

  rows + [row]
}

fn blanks(count: Int) -> Text { "\u{2800}".repeat(count) }

// The manuscript's rows without --book.
fn ModelTable.plain_rows(self, letters: Str, width: Int) -> List<ModelRow> {
  var rows = List<ModelRow>()
  for index, line in letters.lines() {
    rows.append(@wrapped(ModelRow { line: index + 1 }, words_of(line, index + 1), width))
  }

  rows
}

// The program's row in the model's terms, with one space between words.
fn as_model(row: Row) -> ModelRow {
  var letters = row.print.replace("<U+200D>", "j").words().list().join(" ")
  for letter in Letter.all { letters = letters.replace(letter.text, letter.ascii) }
  faults: List<ModelFault> = row.findings
    .filter(finding => finding.problem is :no_rule | :too_wide)
    .map(
      finding => (
        finding.line_number,
        finding.word_number,
        finding.problem.name,
        "{finding.character}",
      )
    )
  ModelRow { line: row.line_number, cells: braille.patterns(row.cells), letters, faults }
}

type Width = Int where 1 <= it <= 12

test "the rows match a plain model, under any table" (seed: u64, width: Width) {
  var rng = random.new(seed)
  model = random_table(edit rng)
  letters = random_manuscript(edit rng)

  house = house_table.parse(model.written(edit rng))
  rows = plain.typeset(house, spelled(letters, edit rng), width)
  expect rows.map(row => as_model(row)) == model.plain_rows(letters, width)
}

test "equivalent manuscripts and tables print the same, under any table" (seed: u64, width: Width) {
  var rng = random.new(seed)
  model = random_table(edit rng)
  letters = random_manuscript(edit rng)
  outputs = List.filled_by(2, _ => {
    house = house_table.parse(model.written(edit rng))
    manuscript = spelled(letters, edit rng)
    rows = plain.typeset(
      house,
      if rng.chance(0.3) { unicode.nfc(manuscript) } else { manuscript },
      width,
    )
    pages = paging.plain(rows, 5)
    report.bare_pages(pages, :unicode) + report.proof_pages(pages) + report.fault_list(pages)
  })

  expect outputs[0] == outputs[1]
}

test "a character that prints nothing changes no syllable's cells, under any table" (seed: u64) {
  var rng = random.new(seed)
  var model = random_table(edit rng)
  for key in "a j".words() { model.cells[key] = "" }
  for key in "ha shjk khj js".words() {
    _ = model.cells.swap_remove(key)
    model.reorderings.retain(rule => not rule.patterns.has(key))
  }

  house = house_table.parse("{model.written(edit rng)}\ncell U+200B none")
  silent = characters_of("\u{200d}\u{200b}\u{951}")
  letters = unaccented(random_manuscript(edit rng)).replace("j", "").replace("\n", " ")
  line = characters_of(spelled(letters, edit rng))

  // They follow any character, except that an accent would end a number.
  var mixed = List<Character>()
  for character in line {
    mixed.push(character)
    choices = if character.kind is :digit { 2 } else { 3 }
    while rng.chance(0.4) { mixed.push(silent[rng.below(choices)]) }
  }

  // At the start of a word they can make a syllable of their own, which has to be empty.
  expect transcription.transcribe(house, mixed)
      .filter(
        syllable => syllable.cells.size > 0
          or not mixed[syllable.span.start..syllable.span.end].all(each => silent.has(each))
      )
      .map(syllable => syllable.cells)
    == transcription.transcribe(house, line).map(syllable => syllable.cells)
}

// A finished book. Its pages are numbered from 10, so the few digits above reach to page 13.
const first_page = 10

type Height = Int where 2 <= it <= 16

fn random_book(edit rng: Rng) -> Text {
  pieces = "k k s kh sh V i i n h a j 1 ; _; _;_ /;_ # _ _ _ _ _ / / // /_ /#_ /##_ /##_ /_#_ /###_"
  letters = List.filled_by(rng.below(50), _ => pick(pieces, edit rng)).join("")
  normalized("{pick("k #_ ##_", edit rng)}{letters}".replace("_", " ").replace("/", "\n"))
}

// A heading with its marker, or else a paragraph.
data Passage { marker: Text, words: List<Word> }

fn passages_of(letters: Str) -> List<Passage> {
  var passages: List<Passage> = [Passage { marker: "", words: [] }]
  for index, line in letters.lines() {
    words = words_of(line, index + 1)
    if words.size > 1 and words[0].letters is "#" | "##" {
      passages.push(Passage { marker: words[0].letters, words: words[1..] })
      passages.push(Passage { marker: "", words: [] })
    } else if words.is_empty() or line.starts_with(" ") {
      passages.push(Passage { marker: "", words })
    } else {
      passages[passages.size - 1].words.extend(words)
    }
  }

  passages.filter(passage => not passage.words.is_empty())
}

fn ModelTable.passage_rows(self, passage: Passage, width: Int) -> List<ModelRow> {
  words = passage.words
  fits = @with_marks(@size_of(words[0], width), words[1..], width).all(each => 2 + each <= width)
  indent = if passage.marker == "" and fits { 2 } else { 0 }
  var rows = @wrapped(ModelRow { line: words[0].line, cells: blanks(indent) }, words, width)
  if passage.marker != "" {
    for edit row in rows {
      row.cells = blanks((width - row.cells.char_count()) / 2) + row.cells
    }
  }

  rows
}

// Returns none if a page's number can't be set.
fn ModelTable.book_of(self, letters: Str, width: Int, height: Int) -> List<List<ModelRow>>? {
  var pages = List<List<ModelRow>>()
  passages = passages_of(letters)
  for index, passage in passages {
    var rows = @passage_rows(passage, width), starts_page = passage.marker == "#"
    if passage.marker == "##" {
      var needed = rows.size + 2
      if index > 0 and passages[index - 1].marker != "##" {
        for later in passages[index + 1..] {
          if later.marker != "##" { break }
          needed += 1 + @passage_rows(later, width).size
        }
      }

      starts_page = pages.is_empty() or pages[pages.size - 1].size + needed > height
      if not starts_page { rows.insert(0, ModelRow {}) }
    }

    for at, row in rows {
      if pages.is_empty() or pages[pages.size - 1].size == height or (starts_page and at == 0) {
        if pages.size == 4 { return none }
        digits = "{first_page + pages.size}"
        number = @piece(Word { line: 1, number: 1, letters: digits }, "", digits, width)
        if not number.faults.is_empty() { return none }
        cells = blanks(width - number.cells.char_count()) + number.cells
        pages.push([ModelRow { cells }])
      }

      pages[pages.size - 1].push(row)
    }
  }

  pages
}

test "a book matches a plain model, under any table" (seed: u64, width: Width, height: Height) {
  var rng = random.new(seed)
  var model = random_table(edit rng)
  for key in "0 2 3".words() { model.cells[key] = random_cells(rng.below(3), 0, edit rng) }
  letters = random_book(edit rng)

  house = house_table.parse(model.written(edit rng))
  blocks = book.typeset(house, spelled(letters, edit rng), width)
  if model.book_of(letters, width, height) is some(expected) {
    pages = paging.numbered(house, blocks, width, height, first_page)
    expect pages.map(page => page.rows.map(row => as_model(row))) == expected
    expect pages.map(page => page.number) == List.filled_by(pages.size, at => first_page + at)
  } else {
    expect paging.numbered(house, blocks, width, height, first_page) fails _
  }
}
