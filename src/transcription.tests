import ./helpers { characters_of, one_of_each_kind, text_of, words_over }
import ./unicode_data { Kind }

const cell_rules = """
  fault-mark 35
  cell क 13
  cell ष 12346
  cell म 134
  cell क्ष 12345
  cell ज्ञ 156
  cell इ 24
  cell U+093F 24
  cell U+094D 4
  cell U+200D none
  """

fn transcribed(text: Str, more_rules: Str = "") -> List<Syllable> {
  transcribe(house_table.parse("{cell_rules}\n{more_rules}"), characters_of(text))
}

// Shows a bar between syllables, or a space between words.
fn braille_of(text: Str, more_rules: Str = "") -> Text {
  parts = transcribed(text, more_rules).map(syllable => {
    "{if syllable.starts_word { " " } else { "|" }}{braille.patterns(syllable.cells)}"
  })

  parts.join("").trim()
}

fn faults_of(text: Str) -> List<Fault> { transcribed(text).flat_map(syllable => syllable.faults) }

test "each character gets its cells" {
  expect braille_of(" किम \t म ") == "⠅⠊|⠍ ⠍"
  expect faults_of(" किम \t म ") == []
}

test "the longest rule wins" {
  expect braille_of("क्षि") == "⠟⠊"
  expect braille_of("क्\u{200d}ष") == "⠟"
  expect braille_of("क्षि", "cell क्षि 1") == "⠁"
}

test "a rule that names a silent character matches only as typed, and wins however short it is" {
  rules = "cell U+200C none\ncell क्षि 1\ncell U+0915,U+094D,U+200D 2"
  expect braille_of("क्\u{200d}षि क्\u{200d}\u{200c}षि", rules) == "⠂⠯⠊ ⠂⠯⠊"
  expect braille_of("क्\u{200c}\u{200d}षि क\u{200c}\u{94d}\u{200d}षि क्षि", rules) == "⠁ ⠁ ⠁"
}

test "of overlapping rules, the one that starts first wins" {
  expect braille_of("क्षि म्षि", "cell षि 1") == "⠟⠊ ⠍⠈⠁"
  expect braille_of("क्\u{200d}ष म्\u{200d}ष", "cell U+200D,U+0937 1") == "⠟ ⠍⠈⠁"
}

test "no rule looks past a sign that prints nothing, or an accent that has no rule" {
  expect braille_of("क\u{93c}\u{94d}ष", "cell U+093C none") == "⠅⠈⠯"
  expect braille_of("क्\u{951}ष") == "⠅⠈⠔⠯"
}

test "a character with no rule is marked and reported" {
  expect braille_of("कxम") == "⠅|⠔|⠍"
  expect faults_of("कxम") == [Fault { at: 1, problem: :no_rule }]
}

test "a character that only has a rule as part of a conjunct is reported elsewhere" {
  expect faults_of("ज्ञ ज") == [Fault { at: 4, problem: :no_rule }]
  expect faults_of("ज्\u{200d}ञ") == []
}

test "a malformed syllable is transcribed as typed, and reported" {
  expect braille_of("किि") == "⠅⠊⠊"
  expect faults_of("किि") == [Fault { at: 2, problem: :doubled_vowel_sign }]
}

test "a stray joiner is reported, though its rule prints nothing" {
  expect braille_of("क\u{200d}म") == "⠅|⠍"
  expect faults_of("क\u{200d}म") == [Fault { at: 1, problem: :stray_joiner }]
}

const virama_first = "reorder consonant virama -> 2 1"

test "a reordering applies to each match in a syllable" {
  expect braille_of("क्म्षि म्", virama_first) == "⠈⠅⠈⠍⠯⠊ ⠈⠍"
  expect braille_of("क्ष्म", virama_first) == "⠈⠟⠍"
}

test "a reordering moves the mark of a character that has no rule" {
  expect braille_of("त्", virama_first) == "⠈⠔"
}

test "a reordering can name one symbol" {
  expect braille_of("कि क्", "reorder consonant U+093F -> 2 1") == "⠊⠅ ⠅⠈"
}

test "a reordering doesn't see a character that prints nothing" {
  expect braille_of("क्\u{200d}षि", "reorder क्ष U+093F -> 2 1") == "⠊⠟"
  rule = "reorder consonant virama {each("joiner", "U+200D")} -> 3 2 1"
  expect braille_of("क्\u{200d}म", rule) == "⠅⠈⠍"
}

test "the first reordering that matches is the only one applied" {
  rotation = "reorder consonant virama consonant -> 3 1 2"
  expect braille_of("क्म", "{rotation}\n{virama_first}") == "⠍⠅⠈"
  expect braille_of("क्म", "{virama_first}\n{rotation}") == "⠈⠅⠍"
}

test "nothing is reordered across syllables" {
  expect braille_of("कम", "reorder consonant consonant -> 2 1") == "⠅|⠍"
}

test "the inherent vowel can be written out before an independent one" {
  inherent_vowel = "insert 1 between consonant vowel"
  expect braille_of("कइ कि किइ क इ", inherent_vowel) == "⠅|⠁⠊ ⠅⠊ ⠅⠊|⠊ ⠅ ⠊"
  expect braille_of("क\u{200d}इ", inherent_vowel) == "⠅|⠁⠊"
}

test "a number gets one number sign" {
  numbers = "cell १ 1\ninsert 3456 before digit\ninsert 56 between digit consonant"
  expect braille_of("११म १ म", numbers) == "⠼⠁⠁|⠰⠍ ⠼⠁ ⠍"
}

test "only the first insertion that applies is made" {
  rules = "insert 1 between space consonant\ninsert 2 before consonant"
  expect braille_of("मम म", rules) == "⠁⠍|⠂⠍ ⠁⠍"
}

test "a nukta never hides what's inserted after its consonant, whatever cell rules there are" {
  nukta_rule = each("", "cell U+093C 5", "cell U+093C none", "cell क़ 1", "cell क्क़ 1")
  next = characters_of(each("क", "इ", "१", "।"))[0]
  rules = "{nukta_rule}\ninsert 2-2-2 between consonant {next.kind.name}"
  word = each("क\u{93c}", "क्क\u{93c}", "क\u{93c}\u{951}", "क\u{93c}\u{200d}")
  expect braille_of("{word}{next.value}", rules).contains("|⠂⠂⠂")
}

test "after a nukta, the first insertion for a nukta or a consonant is made" {
  for_nukta = "insert 1 between nukta vowel"
  for_consonant = "insert 2 between consonant vowel"
  expect braille_of("कइ क़इ", "{for_nukta}\n{for_consonant}") == "⠅|⠂⠊ ⠅⠔|⠁⠊"
  expect braille_of("कइ क़इ", "{for_consonant}\n{for_nukta}") == "⠅|⠂⠊ ⠅⠔|⠂⠊"
  expect braille_of("कइ क़इ", for_nukta) == "⠅|⠊ ⠅⠔|⠁⠊"
}

// A table that inserts different cells between each pair of kinds, and has no cells for U+0951.
fn house_with_every_insertion() -> HouseTable {
  var source = "fault-mark 35\ncell U+0951 none\ncell U+200D none\ncell U+200B none\n"
  for row, after in Kind.all {
    for column, before in Kind.all {
      dots = "{"1-".repeat(row)}{"2-".repeat(column)}3"
      source.add("insert {dots} between {after.name} {before.name}\n")
    }
  }

  house_table.parse(source)
}

fn cells_in(house: HouseTable, line: [Character]) -> Text {
  braille.patterns(transcribe(house, line).flat_map(syllable => syllable.cells))
}

test "a silent accent between two syllables never changes their braille" {
  house = house_with_every_insertion()
  mix = characters_of(each("\u{951}", "\u{951}\u{200d}\u{951}", "\u{200b}\u{951}\u{200b}"))
  for word in words_over(characters_of(one_of_each_kind), 3) {
    for span in syllables.split(word) {
      if span.start == 0 { continue }
      accented = word[..span.start] + mix + word[span.start..]
      text = text_of(accented)
      expect (text, cells_in(house, accented)) == (text, cells_in(house, word))
    }
  }
}

test "a syllable with only accents before it in its word follows a space" {
  rules = "cell U+0951 none\ninsert 1 between space vowel\ninsert 2 between consonant vowel"
  expect braille_of("\u{951}इ क \u{951}\u{200d}\u{951}इ", rules) == "|⠁⠊ ⠅ |⠁⠊"
}

test "a silent character that begins a syllable neither brings nor hides an insertion" {
  rules = "insert 1 before joiner\ninsert 2 before vowel_sign"
  expect braille_of("\u{200d}क \u{200d}\u{93f} \u{93f}", rules) == "|⠅ ⠂⠊ ⠂⠊"
}

test "the sample table writes everyday Nepali" {
  house = helpers.sample_house()
  for (word, expected) in [
    ("नेपाल", "⠝⠑⠏⠜⠇"),
    ("स्त्री", "⠈⠎⠈⠞⠗⠔"),
    ("गई", "⠛⠁⠔"),
    ("ज\u{93c}ई", "⠐⠚⠁⠔"),
    ("लक्ष्मी", "⠇⠈⠟⠍⠔"),
    ("गर्\u{200d}यो।", "⠛⠈⠗⠽⠕⠲"),
    ("ज़्यादा", "⠈⠐⠚⠽⠜⠙⠜"),
    ("२०औँ", "⠼⠃⠚⠰⠪⠄"),
  ] {
    result = transcribe(house, characters_of(word))
    expect braille.patterns(result.flat_map(syllable => syllable.cells)) == expected
    expect result.all(syllable => syllable.faults.is_empty())
  }
}

test "the sample table's fault mark can't be taken for anything else" {
  house = helpers.sample_house()
  expect house.cells.all((_, cells) => not cells.has(house.fault_mark))
}
