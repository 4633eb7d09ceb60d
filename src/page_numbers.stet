// Sets a page's number, as the table has it in Devanagari digits.
import ./braille { Cell, Width }
import ./characters { Character }
import ./house_table { HouseTable }
import ./transcription

// Why a page's number can't be set.
pub type BadNumber = no_rule(Int, Char) | too_wide(Int)

const digits: [Char; 10] = ['०', '१', '२', '३', '४', '५', '६', '७', '८', '९']

// These digits are their own normal form, so Python needn't be asked.
fn in_devanagari(number: Int) -> List<Character> {
  require number >= 0

  "{number}".bytes.map(digit => Character { value: digits[digit - '0'], kind: :digit })
}

// The row is as wide as the page, and ends in the cells that the table gives this number as a word.
// None of its digits is at fault.
pub spec fn shows_number(row: [Cell], house: HouseTable, number: Int, width: Width) -> Bool {
  opaque
  if not 0 <= number <= Int.max_value() { return false }
  syllables = transcription.transcribe(house, in_devanagari(number))
  cells = syllables.flat_map(syllable => syllable.cells)
  row.size == width
    and braille.is_indented(row, cells, width - cells.size)
    and every syllable in syllables { syllable.faults.is_empty() }
}

// The number's cells, with blanks before them to fill the width.
pub fn row_cells(house: HouseTable, number: Int, width: Width) -> List<Cell> {
  require number >= 0
  claim if succeeds {
    result.size == width and shows_number(result, house, number, width)
  }

  word = in_devanagari(number)
  syllables = transcription.transcribe(house, word)
  for syllable in syllables {
    // Digits can't be misspelled, so their only fault is to have no rule.
    if syllable.faults.first() is some(fault) {
      fail BadNumber.no_rule(number, word[fault.at].value)
    }
  }

  cells = syllables.flat_map(syllable => syllable.cells)
  if cells.size > width { fail BadNumber.too_wide(number) }
  braille.indented(cells, width - cells.size)
}
