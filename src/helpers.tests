// Shared by the tests of several modules.
import ./braille { Cell }
import ./characters { Character, Reader }
import ./house_table { HouseTable }
import ./syllables { Span }
import ./transcription { Syllable }

pub fn characters_of(text: Str) -> List<Character> {
  var reader = Reader()
  reader.read(text)
}

pub fn text_of(characters: [Character]) -> Text {
  var text = ""
  for character in characters { text.push_char(character.value) }
  text
}

// One character of each kind that can be in a word, and a second accent that has no combining
// class.
pub const one_of_each_kind = "कइ\u{93f}\u{93c}\u{94d}\u{902}\u{951}\u{34f}\u{200d}\u{200b}१।"

// Every word of up to `max_size` characters from the alphabet.
pub fn words_over(alphabet: [Character], max_size: Int) -> List<List<Character>> {
  if max_size == 0 { return [[]] }
  var words: List<List<Character>> = [[]]
  for rest in words_over(alphabet, max_size - 1) {
    for first in alphabet { words.push([first] + rest) }
  }

  words
}

// A made-up syllable, which is one cell repeated.
pub fn syllable_of(size: Size, starts_word: Bool, cell: Cell = 1) -> Syllable {
  cells = List.filled(size, cell)
  Syllable { span: Span { start: 0, end: 1 }, starts_word, cells, faults: [] }
}

pub const sample_table: [u8] = embed "../tables/nepali.txt"

pub fn sample_house() -> HouseTable {
  house_table.parse(sample_table.utf8() else panic("the sample table is UTF-8"))
}
