import ./syllables { Span }

fn syllable_of(size: Size, starts_word: Bool) -> Syllable {
  cells = List.filled(size, Cell(1))
  Syllable { span: Span { start: 0, end: 1 }, starts_word, cells, faults: [] }
}

// Each digit is a syllable of that many cells, and spaces part the words.
fn wrapped(words: Str, width: Width) -> List<Text> {
  var pieces = List<Piece>()
  for word in words.words() {
    for at, digit in word.bytes {
      syllable = syllable_of(Int(digit - '0'), at == 0)
      pieces.push(Piece { syllable, manuscript_line: 1, print: "", findings: [] })
    }
  }

  wrap(pieces, width).map(line => {
    line.cells.map(cell => if cell == braille.blank { " " } else { "x" }).join("")
  })
}

test "words fill a line exactly" {
  expect wrapped("11 2 3", 5) == ["xx xx", "xxx"]
  expect wrapped("11 2 3", 4) == ["xx", "xx", "xxx"]
}

test "a word that fits on a line isn't broken" { expect wrapped("1 1111", 4) == ["x", "xxxx"] }

test "a longer word is broken between syllables" {
  expect wrapped("1 2321 1", 5) == ["x", "xxxxx", "xxx x"]
  expect wrapped("232", 4) == ["xx", "xxx", "xx"]
  expect wrapped("11 1", 1) == ["x", "x", "x"]
}

test "an empty manuscript line is an empty braille line" { expect wrapped("", 4) == [""] }

test "a syllable that's wider than a line is marked and reported" {
  expect fitted(syllable_of(4, true), 4, 20) == syllable_of(4, true)
  too_wide = fitted(syllable_of(5, true), 4, 20)
  expect too_wide.cells == [20] and too_wide.faults == [Fault { at: 0, problem: :too_wide }]
}
