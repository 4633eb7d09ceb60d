// A slow, plain model of how a manuscript is set under any table. It works on one ASCII letter for
// each normalized character, and shares no code with the program.

pub table Letter | ascii: Str | text: Str  | kind: Str {
  ka             | "k"        | "क"        | "consonant"
  ssa            | "s"        | "ष"        | "consonant"
  vowel          | "V"        | "इ"        | "vowel"
  vowel_sign     | "i"        | "\u{93f}"  | "vowel_sign"
  nukta          | "n"        | "\u{93c}"  | "nukta"
  virama         | "h"        | "\u{94d}"  | "virama"
  anusvara       | "m"        | "\u{902}"  | "modifier"
  udatta         | "a"        | "\u{951}"  | "accent"
  joiner         | "j"        | "\u{200d}" | "joiner"
  digit          | "1"        | "१"        | "digit"
  semicolon      | ";"        | ";"        | "other"
  hash           | "#"        | "#"        | "other"
  zero           | "0"        | "०"        | "digit"
  two            | "2"        | "२"        | "digit"
  three          | "3"        | "३"        | "digit"
  space          | " "        | " "        | "space"
  line_end       | "\n"       | "\n"       | "space"
}

pub fn letter_of(ascii: Str) -> Letter {
  Letter.all.first_where(letter => ascii.starts_with(letter.ascii)) else panic("it's a letter")
}

// Cells are written as braille. A pattern is the name of a kind, or the letters of a cell rule.
pub data Reordering { patterns: List<Text>, order: List<Int> }
pub data Insertion { cells: Text, after: Text?, before: Text }

pub data ModelTable {
  cells: Map<Text, Text>,
  reorderings: List<Reordering>,
  insertions: List<Insertion>,
  fault_mark: Text,
}

// The kind of the last letter that shows in print.
fn kind_at_end(letters: Str) -> Str { letter_of(" {letters}".replace("j", "").last_bytes(1)).kind }

pub fn unaccented(letters: Str) -> Text { letters.replace("a", "") }

fn syllables_of(word: Str) -> List<Text> {
  var syllables = List<Text>()
  for at, letter in word.bytes {
    continues = letter is 'i' | 'n' | 'h' | 'm' | 'a' | 'j'
      or (letter is 'k' | 's' and kind_at_end(unaccented(word[..at])) == "virama")
      or (letter == '1' and kind_at_end(word[..at]) == "digit")
    if at == 0 or not continues { syllables.push("") }
    syllables[syllables.size - 1].add(word[at..at + 1])
  }

  syllables
}

// Leaves out accents and joiners, if they print nothing.
fn ModelTable.without_silent(self, letters: Str) -> Text {
  var text = copy letters
  for silent in ["a", "j"] {
    if @cells.get(silent) is some(cells) and cells.is_empty() { text = text.replace(silent, "") }
  }

  text
}

fn ModelTable.symbols_of(self, syllable: Str) -> List<Text> {
  if syllable.is_empty() { return [] }
  naming = @cells.keys().filter(key => key.size > 1 and @without_silent(key) != key)
  if naming.filter(key => syllable.starts_with(key)).map(key => key.size).max() is some(named) {
    typed: List<Text> = [syllable[..named]]
    return typed + @symbols_of(syllable[named..])
  }

  if @without_silent(syllable[..1]).is_empty() { return @symbols_of(syllable[1..]) }
  seen = @without_silent(syllable)
  size = @cells.keys().filter(key => seen.starts_with(key)).map(key => key.size).max() else 1
  var end = size
  while @without_silent(syllable[..end]).size < size { end += 1 }
  first: List<Text> = [seen[..size]]
  first + @symbols_of(syllable[end..])
}

fn ModelTable.reordered(self, symbols: [Text]) -> List<Text> {
  if symbols.is_empty() { return [] }
  rule = @reorderings.first_where(each => {
    each.patterns.size <= symbols.size and every at, pattern in each.patterns {
      pattern == symbols[at] or pattern == letter_of(symbols[at]).kind
    }
  })

  order = rule?.order else [0]
  order.map(at => copy symbols[at]) + @reordered(symbols[order.size..])
}

data Word { line: Int, number: Int, letters: Text }

fn words_of(line: Str, line_number: Int) -> List<Word> {
  words = line.words().list()
  List.filled_by(words.size, at => Word { line: line_number, number: at + 1, letters: words[at] })
}

// A fault that depends on the table: its line, its word, its problem and its character.
pub type ModelFault = (Int, Int, Text, Text)

pub data ModelRow {
  line: Int? = none,  // the one that it begins on
  cells: Text = "",
  letters: Text = "",
  faults: List<ModelFault> = [],
}

// A row with just this syllable in it, which follows `before` in its word.
fn ModelTable.piece(self, word: Word, before: Str, syllable: Str, width: Int) -> ModelRow {
  symbols = @symbols_of(syllable)
  previous = copy kind_at_end(unaccented(before))
  follows = if previous == "nukta" { "nukta consonant" } else { previous }
  seen = @without_silent(syllable)
  insertion = @insertions.first_where(each => {
    seen != ""
      and each.before == letter_of(seen).kind
      and follows.words().has(each.after else previous)
  })

  written = @reordered(symbols).map(symbol => copy @cells.get(symbol) else @fault_mark).join("")
  cells = "{insertion?.cells else ""}{written}"
  var faults: List<ModelFault> = symbols
    .filter(symbol => not @cells.has(symbol))
    .map(symbol => (word.line, word.number, "no_rule", letter_of(symbol).text))
  if cells.char_count() <= width { return ModelRow { cells, letters: syllable, faults } }

  faults.push((word.line, word.number, "too_wide", letter_of(syllable).text))
  ModelRow { cells: @fault_mark, letters: syllable, faults }
}

fn ModelRow.add(edit self, piece: ModelRow) {
  @cells.add(piece.cells)
  @letters.add(piece.letters)
  @faults.extend(piece.faults)
}

fn ModelTable.pieces_of(self, word: Word, width: Int) -> List<ModelRow> {
  var pieces = List<ModelRow>(), before = ""
  for syllable in syllables_of(word.letters) {
    pieces.push(@piece(word, before, syllable, width))
    before.add(syllable)
  }

  pieces
}

fn ModelTable.size_of(self, word: Word, width: Int) -> Int {
  @pieces_of(word, width).sum(piece => piece.cells.char_count())
}

// The cells that some of a word takes, alone and then with each of the marks that `later` begins
// with.
fn ModelTable.with_marks(self, size: Int, later: [Word], width: Int) -> List<Int> {
  alone: List<Int> = [size]
  if later.is_empty() or not later[0].letters.starts_with(";") { return alone }
  alone + @with_marks(size + 1 + @size_of(later[0], width), later[1..], width)
}

// The room that a word asks for. A mark has already been counted with the word before it.
fn ModelTable.room_for(self, words: [Word], width: Int) -> Int {
  size = @size_of(words[0], width)
  if words[0].letters.starts_with(";") { return size }
  @with_marks(size, words[1..], width).filter(each => each <= width).max() else size
}

// The room that each of a word's syllables asks for. If the word has to be broken, the last one
// that shows asks for its marks' room too.
fn ModelTable.rooms_for(self, pieces: [ModelRow], later: [Word], width: Int) -> List<Int> {
  var rooms = pieces.map(piece => Int(piece.cells.char_count()))
  if rooms.sum() > width and rooms.find_last_where(room => room > 0) is some(last) {
    rooms[last] = @with_marks(rooms[last], later, width).filter(each => each <= width).max()
      else panic("a syllable fits by itself")
  }

  rooms
}

// Puts the words on rows, starting on `first`, which may hold an indent.
fn ModelTable.wrapped(self, take first: ModelRow, words: [Word], width: Int) -> List<ModelRow> {
  var rows = List<ModelRow>(), row = first
  for index, word in words {
    next_row = ModelRow { line: word.line }
    if index > 0 {
      if row.cells.char_count() + 1 + @room_for(words[index..], width) <= width {
        row.add(ModelRow { cells: blanks(1), letters: " " })
      } else {
        rows.push(replace(edit row, next_row))
      }
    }

    pieces = @pieces_of(word, width)
    rooms = @rooms_for(pieces, words[index + 1..], width)
    for at, piece in pieces {
      if row.cells.char_count() + rooms[at] > width { rows.push(replace(edit row, next_row)) }
      row.add(piece)
    }
  }

  rows + [row]
}

fn blanks(count: Int) -> Text { "\u{2800}".repeat(count) }

// The manuscript's rows without --book.
pub fn ModelTable.plain_rows(self, letters: Str, width: Int) -> List<ModelRow> {
  var rows = List<ModelRow>()
  for index, line in letters.lines() {
    rows.append(@wrapped(ModelRow { line: index + 1 }, words_of(line, index + 1), width))
  }

  rows
}

// A finished book. Its pages are numbered from 10, so the few digits above reach to page 13.
pub const first_page = 10

// A heading with its marker, or else a paragraph.
data Passage { marker: Text, words: List<Word> }

fn passages_of(letters: Str) -> List<Passage> {
  var passages: List<Passage> = [Passage { marker: "", words: [] }]
  for index, line in letters.lines() {
    words = words_of(line, index + 1)
    if words.size > 1 and words[0].letters is "#" | "##" {
      passages.push(Passage { marker: words[0].letters, words: words[1..] })
      passages.push(Passage { marker: "", words: [] })
    } else if words.is_empty() or line.starts_with(" ") {
      passages.push(Passage { marker: "", words })
    } else {
      passages[passages.size - 1].words.extend(words)
    }
  }

  passages.filter(passage => not passage.words.is_empty())
}

fn ModelTable.passage_rows(self, passage: Passage, width: Int) -> List<ModelRow> {
  words = passage.words
  fits = @with_marks(@size_of(words[0], width), words[1..], width).all(each => 2 + each <= width)
  indent = if passage.marker == "" and fits { 2 } else { 0 }
  var rows = @wrapped(ModelRow { line: words[0].line, cells: blanks(indent) }, words, width)
  if passage.marker != "" {
    for edit row in rows {
      row.cells = blanks((width - row.cells.char_count()) / 2) + row.cells
    }
  }

  rows
}

// Returns none if a page's number can't be set.
pub fn ModelTable.book_of(self, letters: Str, width: Int, height: Int) -> List<List<ModelRow>>? {
  var pages = List<List<ModelRow>>()
  passages = passages_of(letters)
  for index, passage in passages {
    var rows = @passage_rows(passage, width), starts_page = passage.marker == "#"
    if passage.marker == "##" {
      var needed = rows.size + 2
      if index > 0 and passages[index - 1].marker != "##" {
        for later in passages[index + 1..] {
          if later.marker != "##" { break }
          needed += 1 + @passage_rows(later, width).size
        }
      }

      starts_page = pages.is_empty() or pages[pages.size - 1].size + needed > height
      if not starts_page { rows.insert(0, ModelRow {}) }
    }

    for at, row in rows {
      if pages.is_empty() or pages[pages.size - 1].size == height or (starts_page and at == 0) {
        if pages.size == 4 { return none }
        digits = "{first_page + pages.size}"
        number = @piece(Word { line: 1, number: 1, letters: digits }, "", digits, width)
        if not number.faults.is_empty() { return none }
        cells = blanks(width - number.cells.char_count()) + number.cells
        pages.push([ModelRow { cells }])
      }

      pages[pages.size - 1].push(row)
    }
  }

  pages
}
