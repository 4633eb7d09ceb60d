import ./faults { Problem }
import ./helpers { sample_house }
import ./spelling

fn places_of_faults(manuscript: Str, width: Width = 40) -> List<(Int, Int, Problem)> {
  typeset(sample_house(), manuscript, width).flat_map(row => {
    row.findings.map(finding => (finding.line_number, finding.word_number, finding.problem))
  })
}

test "each manuscript line starts a row, and a blank one is kept" {
  rows = typeset(sample_house(), "\u{feff}मेरो नाम राम\r\n \r\nहो\n", 8)
  expect rows.map(row => (row.line_number, row.print[..]))
    == [(1, "मेरो नाम"), (1, "राम"), (2, ""), (3, "हो")]
  expect rows.map(row => braille.patterns(row.cells)) == ["⠍⠑⠗⠕\u{2800}⠝⠜⠍", "⠗⠜⠍", "", "⠓⠕"]
  expect rows.all(row => row.findings.is_empty())
}

test "a fault keeps its line and word, however the line is broken" {
  expect places_of_faults("म\n\nमेरो नयाँ कििताब\nx", each(3, 5, 40))
    == [(3, 3, :doubled_vowel_sign), (4, 1, :no_rule)]
}

test "a syllable that's too wide keeps its other faults" {
  expect places_of_faults("कििि", 3)
    == [(1, 1, :doubled_vowel_sign), (1, 1, :doubled_vowel_sign), (1, 1, :too_wide)]
}

test "what only looks like a line end or a space is reported" {
  odd = each("\r", "\x0c", "\u{85}", "\u{2028}", "\u{a0}", "\u{feff}")
  expect places_of_faults(each("म\n{odd}म", "म\nम{odd}", "म\nम{odd}\r\n")).has((2, 1, :no_rule))
}

test "no character makes a line a comment" {
  house = sample_house()
  for code in 0x21..0x7f {
    rows = typeset(house, "{Char(u8(code))}म", 40)
    expect rows.map(row => row.print) == ["{Char(u8(code))}म"]
    expect braille.patterns(rows[0].cells).ends_with("⠍")
  }
}

test "a row isn't broken inside a conjunct that has an accent" {
  table_text = helpers.sample_table.utf8_lossy()
  house = house_table.parse("{table_text}cell U+0951 none")

  // Normalizing puts the accent after the virama, whichever was typed first.
  rows = typeset(house, each("नमस\u{951}\u{94d}ते", "नमस\u{94d}\u{951}ते"), 4)
  expect rows.map(row => braille.patterns(row.cells)) == ["⠝⠍", "⠈⠎⠞⠑"]
}

test "a syllable of any length keeps every cell" {
  rows = typeset(sample_house(), "{"म्".repeat(500)}म", 1001)
  expect rows.map(row => braille.patterns(row.cells)) == ["{"⠈⠍".repeat(500)}⠍"]
}

test "a closing mark goes by its first character, whatever rule that has" {
  house = house_table.parse("fault-mark 1\ncell क 13\n{each("", "cell । none\ncell ? 1-1")}")
  mark = each("।", "॥", "?", "!", ",", ";", ":", "\u{37e}", "।”")
  expect typeset(house, "ककक क {mark}", 5).map(row => row.print.starts_with("क ")) == [false, true]
}

test "no other word is a closing mark" {
  word = each("-", ".", "”।", "क।", "|", "॰", "\u{200b}।", "\u{a0}।")
  expect typeset(sample_house(), "ककककक क {word}", 7)[0].print == "ककककक क"
}

test "wherever a visarga is right before a letter, a colon in its place is reported" {
  house = sample_house()
  block = List.filled_by(0x80, at => Char.of(u32(0x900 + at)) else panic("it's in the block"))
  carriers = block.map(char => "क{char}") + block.map(char => "क्{char}")
  words = carriers.map(carrier => "{carrier}:ख") + block.map(char => "दु:{char}")

  // Each word has a line to itself.
  manuscript = words.join("\n")
  reported = typeset(house, manuscript, 40)
    .flat_map(row => row.findings)
    .filter(finding => finding.character == ':')
    .map(finding => words[finding.line_number - 1])
  expect reported == words.filter(word => {
    meant = helpers.characters_of(word.replace(":", "ः"))
    at = meant.find_last_where(each => each.value == 'ः') else panic("it has a visarga")
    spelling.problem_at(meant, at) is none and meant.get(at + 1)?.kind is some(:consonant | :vowel)
  })
}
