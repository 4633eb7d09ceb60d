// Divides a syllable into signs: the runs of characters that the table has cells for.
import ./braille { Cell }
import ./characters { Character }
import ./house_table { HouseTable }
import ./syllables { Span }

// `cells` is none for a character that has no rule.
pub data Sign { span: Span, cells: List<Cell>? }

// The sign has the table's own cells for its characters, or is one character that has none.
pub spec fn follows_table(house: HouseTable, line: [Character], sign: Sign) -> Bool {
  sign.span.end <= line.size
    and sign.cells == house.cells.get(line[sign.span.start..sign.span.end])
    and (sign.cells is not none or sign.span.end == sign.span.start + 1)
}

// The sign is at the start of `rest`, and no rule matches more of it.
spec fn is_longest(house: HouseTable, line: [Character], rest: Span, sign: Sign) -> Bool {
  sign.span.start == rest.start
    and sign.span.end <= rest.end <= line.size
    and follows_table(house, line, sign)
    and every end in sign.span.end + 1..rest.end + 1 { not house.cells.has(line[rest.start..end]) }
}

// The longest run of characters at the start of `rest` that has a rule, or else just the first one.
spec fn first_sign(house: HouseTable, line: [Character], rest: Span) -> Sign {
  require rest.end <= line.size
  decreases rest.end
  claim is_longest(house, line, rest, result)

  cells = house.cells.get(line[rest.start..rest.end])
  if cells is not none or rest.end == rest.start + 1 { return Sign { span: rest, cells } }
  first_sign(house, line, Span { start: rest.start, end: rest.end - 1 })
}

// The signs from `start` up to `end`, with the longest match taken each time.
pub spec fn signs_between(house: HouseTable, line: [Character], start: Size, end: Size) -> [Sign] {
  require end <= line.size
  decreases end - start
  claim every sign in result { sign.span.end <= end }

  if start >= end { return [] }
  sign = first_sign(house, line, Span { start, end })
  [sign] + signs_between(house, line, sign.span.end, end)
}

pub fn signs_in(house: HouseTable, line: [Character], syllable: Span) -> List<Sign> {
  require syllable.end <= line.size
  claim result == signs_between(house, line, syllable.start, syllable.end)

  // Every character is in exactly one sign, in order.
  claim result.flat_map(sign => range_list(sign.span.start, sign.span.end))
    == range_list(syllable.start, syllable.end)
  claim every place in syllable.start..syllable.end {
    any sign in result { sign.span.start <= place < sign.span.end }
  }

  claim every sign in result { follows_table(house, line, sign) }

  var signs = List<Sign>(), at = syllable.start
  while at < syllable.end {
    invariant signs + signs_between(house, line, at, syllable.end)
      == signs_between(house, line, syllable.start, syllable.end)

    sign = longest_sign(house, line, Span { start: at, end: syllable.end })
    prove sign == first_sign(house, line, Span { start: at, end: syllable.end })
    at = sign.span.end
    signs.push(sign)
  }

  signs
}

fn longest_sign(house: HouseTable, line: [Character], rest: Span) -> Sign {
  require rest.end <= line.size
  claim is_longest(house, line, rest, result)

  start = rest.start
  for end in reverse start + 2..min(rest.end, start + house.longest_key) + 1 {
    if house.cells.get(line[start..end]) is some(cells) {
      return Sign { span: Span { start, end }, cells }
    }
  }

  Sign { span: Span { start, end: start + 1 }, cells: house.cells.get(line[start..start + 1]) }
}
