import ./helpers { characters_of, one_of_each_kind, text_of, words_over }

fn HouseTable.braille_for(self, text: Str) -> Text? {
  braille.patterns(try @cells.get(characters_of(text)))
}

test "cell rules are read, and comments are skipped" {
  house = parse("\u{feff}# ours\r\n\r\nfault-mark 35\r\ncell क्ष\t12345  # ksha\ncell ऋ 5-1235")
  expect braille.patterns([house.fault_mark]) == "⠔"
  expect house.braille_for("क्ष") == "⠟"
  expect house.braille_for("ऋ") == "⠐⠗"
  expect house.braille_for("क") is none
}

test "characters can be given by their code points" {
  house = parse("fault-mark 35\ncell U+200D none\ncell U+0930,U+094d 1\ncell U+23 2")
  expect house.braille_for("\u{200d}") == ""
  expect house.braille_for("र्") == "⠁"
  expect house.braille_for("#") == "⠂"
}

test "a rule can begin in the middle of a conjunct" {
  house = parse("fault-mark 35\ncell U+200D,U+092F 1")
  expect house.braille_for("\u{200d}य") == "⠁"
}

test "a rule is for every equivalent spelling" {
  expect parse("fault-mark 35\ncell U+095B 1356").braille_for("ज\u{93c}") == "⠵"
  expect parse("cell \u{95b} 1\ncell ज\u{93c} 2") fails :on_line(2, :second_rule)
}

test "a mistake is refused, with its line" {
  expect parse(each("cells क 1", "cell क", "cell क 1 3")) fails :on_line(1, :unknown_rule)
  expect parse("\ncell क 17") fails :on_line(2, :bad_dots)
  expect parse(
    "cell {each("U+", "U+D800", "U+110000", "U+100000915", "U+915,94D")} 1"
  ) fails :on_line(1, :bad_code_point)
  expect parse("cell {each("कम", "...", "U+0020")} 1") fails :on_line(1, :never_matches)
}

test "a cell rule is accepted just if some word has its characters within a syllable" {
  alphabet = characters_of(one_of_each_kind)
  var possible = Set<Text>()
  for word in words_over(alphabet, 4) {
    for span in syllables.split(word) {
      for start in span.start..span.end { possible.add(text_of(word[start..span.end])) }
    }
  }

  for word in words_over(alphabet, 3) {
    if word.is_empty() { continue }
    key = text_of(characters_of(text_of(word)))
    source = "fault-mark 35\ncell {key} 1"
    if possible.has(key) {
      expect parse(source).braille_for(key) == "⠁"
    } else {
      expect parse(source) fails :on_line(2, :never_matches)
    }
  }
}

test "a table has one fault mark, which a reader can feel" {
  expect parse("cell क 13") fails :no_fault_mark
  expect parse("fault-mark {each("0", "none", "1-1")}") fails :on_line(1, :bad_fault_mark)
  expect parse("fault-mark 1\nfault-mark 2") fails :on_line(2, :second_fault_mark)
}

test "a reordering that would lose or repeat a symbol is refused" {
  order = each("", "->", "-> 1", "-> 1 1", "-> 1 3", "-> 0 1", "-> 2 1 2", "-> two one")
  expect parse("reorder consonant virama {order}") fails :on_line(1, :bad_order)
  expect parse("reorder ->") fails :on_line(1, :bad_order)
}

test "a reordering names kinds, or characters that have cells" {
  expect parse("reorder {each("consonent", "क")} virama -> 2 1") fails :on_line(1, :unknown_pattern)
}

test "an insertion names kinds" {
  expect parse("insert 3456 {each("before १", "between digit letter")}") fails :on_line(
    1,
    :unknown_kind,
  )
  expect parse("insert 3456 after digit") fails :on_line(1, :unknown_rule)
}

test "a damaged table is read or refused, and never panics" (position: u16, new_byte: u8?) {
  var source = copy helpers.sample_table
  index = Int(position) % source.size
  if new_byte is some(byte) { source[index] = byte } else { source.truncate(index) }
  house = parse(source.utf8_lossy()) catch _ { return }
  expect house.fault_mark != braille.blank
}
