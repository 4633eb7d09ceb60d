import ./helpers { syllable_of }

// Each digit is a syllable of that many cells, and spaces part the words. A closing mark begins
// with a !, and its cells are shown that way.
fn wrapped(words: Str, width: Width) -> List<Text> {
  var pieces = List<Piece>()
  for word in words.words() {
    is_mark = word.starts_with("!")
    for at, digit in word.trim_prefix("!").bytes {
      syllable = syllable_of(Int(digit - '0'), at == 0, if is_mark { 2 } else { 1 })
      starts_mark = is_mark and at == 0
      pieces.push(Piece { syllable, starts_mark, line_number: 1, print: "", findings: [] })
    }
  }

  wrap(pieces, width).map(row => {
    row.cells
      .map(cell => if cell == braille.blank { " " } else if cell == 1 { "x" } else { "!" })
      .join("")
  })
}

test "words fill a row exactly" {
  expect wrapped("11 2 3", 5) == ["xx xx", "xxx"]
  expect wrapped("11 2 3", 4) == ["xx", "xx", "xxx"]
}

test "a word that fits on a row isn't broken" { expect wrapped("1 1111", 4) == ["x", "xxxx"] }

test "a longer word is broken between syllables" {
  expect wrapped("1 2321 1", 5) == ["x", "xxxxx", "xxx x"]
  expect wrapped("232", 4) == ["xx", "xxx", "xx"]
  expect wrapped("11 1", 1) == ["x", "x", "x"]
}

test "a word goes to the next row if its marks don't fit on this one" {
  expect wrapped("2 2 !1", 7) == ["xx xx !"]
  expect wrapped("2 2 !1 1", 6) == ["xx", "xx ! x"]
  expect wrapped("1 1 !1 !11", 7) == ["x", "x ! !!"]
  expect wrapped("2 2 !0", 5) == ["xx", "xx "]
}

test "a word that no row can hold with its mark is neither broken nor moved" {
  expect wrapped("1111 !1 1", 5) == ["xxxx", "! x"]
  expect wrapped("1 11 !111", 5) == ["x xx", "!!!"]
  expect wrapped("1 1 !222 !1", 5) == ["x x", "!!!!", "!! !"]
}

test "a word keeps as many of its marks as a row can hold" {
  expect wrapped("1 2 !1 !1 !1", 5) == ["x", "xx !", "! !"]
  expect wrapped("1 1 !1 !3", 5) == ["x x !", "!!!"]
  expect wrapped("1 1 !1 !1 !1 !1", 6) == ["x", "x ! !", "! !"]
}

test "a broken word's last syllable goes to the next row if its marks don't fit on this one" {
  expect wrapped("2221 !1", 5) == ["xxxx", "xxx !"]
  expect wrapped("22221 !1 1", 5) == ["xxxx", "xxxx", "x ! x"]
  expect wrapped("2221 !1 !1", 5) == ["xxxx", "xx", "x ! !"]
  expect wrapped("2222100 !1", 5) == ["xxxx", "xxxx", "x !"]
  expect wrapped("!22221 !1", 5) == ["!!!!", "!!!!", "! !"]

  // It stays if that wouldn't help, and a word after it is still kept whole.
  expect wrapped("2214 !1", 5) == ["xxxxx", "xxxx", "!"]
  expect wrapped("2222 !3", 5) == ["xxxx", "xxxx", "!!!"]
  expect wrapped("51 111 !2", 5) == ["xxxxx", "x xxx", "!!"]
}

test "a mark with no word before it is set as a word" {
  expect wrapped("!1 1 2 !1", 6) == ["! x", "xx !"]
  expect wrapped("!3 !1 !1", 5) == ["!!! !", "!"]
}

test "an empty manuscript line is an empty row" { expect wrapped("", 4) == [""] }
