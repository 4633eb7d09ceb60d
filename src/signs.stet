// Divides a syllable into signs: the runs of characters that the table has cells for.
import ./braille { Cell }
import ./characters { Character }
import ./house_table { HouseTable }
import ./syllables { Span }

// `cells` is none for a character that has no rule.
pub data Sign { span: Span, cells: List<Cell>? }

// The sign has the table's own cells for its characters, or is one character that has none.
pub spec fn follows_table(house: HouseTable, line: [Character], sign: Sign) -> Bool {
  sign.span.end <= line.size
    and sign.cells == house.cells.get(line[sign.span.start..sign.span.end])
    and (sign.cells is not none or sign.span.end == sign.span.start + 1)
}

pub fn signs_in(house: HouseTable, line: [Character], syllable: Span) -> List<Sign> {
  require syllable.end <= line.size

  // Every character is in exactly one sign, in order.
  claim result.flat_map(sign => range_list(sign.span.start, sign.span.end))
    == range_list(syllable.start, syllable.end)
  claim every place in syllable.start..syllable.end {
    any sign in result { sign.span.start <= place < sign.span.end }
  }

  claim every sign in result { follows_table(house, line, sign) }

  var signs = List<Sign>(), at = syllable.start
  while at < syllable.end {
    sign = longest_sign(house, line, Span { start: at, end: syllable.end })
    at = sign.span.end
    signs.push(sign)
  }

  signs
}

fn longest_sign(house: HouseTable, line: [Character], rest: Span) -> Sign {
  require rest.end <= line.size
  claim result.span.start == rest.start and result.span.end <= rest.end
  claim follows_table(house, line, result)

  start = rest.start
  for end in reverse start + 2..min(rest.end, start + house.longest_key) + 1 {
    if house.cells.get(line[start..end]) is some(cells) {
      return Sign { span: Span { start, end }, cells }
    }
  }

  Sign { span: Span { start, end: start + 1 }, cells: house.cells.get(line[start..start + 1]) }
}
