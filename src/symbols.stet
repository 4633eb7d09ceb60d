// Divides a syllable into symbols: the runs of characters that the table has cells for.
part proofs/symbols

import ./braille { Cell }
import ./characters { Character }
import ./house_table { HouseTable }
import ./syllables { Span }

// The characters of one cell rule, with its cells, or one character that has none.
pub data Symbol { characters: [Character], cells: [Cell]? }

// A symbol, and where it is in its line. The span has any silent characters that were looked past.
pub data Match { span: Span, symbol: Symbol }

pub spec fn without_silent(house: HouseTable, run: [Character]) -> [Character] {
  run.filter(character => not house.is_silent(character))
}

spec fn has_silent(house: HouseTable, run: [Character]) -> Bool {
  any character in run { house.is_silent(character) }
}

// There's a rule for just these characters, and it names a silent one.
pub spec fn names_silent(house: HouseTable, run: [Character]) -> Bool {
  house.cells.has(run) and has_silent(house, run)
}

// No rule for several characters that names a silent one matches between `start` and `end`.
pub spec fn has_no_naming_rule(
  house: HouseTable,
  line: [Character],
  start: Size,
  end: Size,
) -> Bool {
  end <= line.size and every from in start..end {
    every to in from + 2..end + 1 { not names_silent(house, line[from..to]) }
  }
}

// There's a rule for these characters, as they were typed or without the silent ones.
pub spec fn has_cells(house: HouseTable, run: [Character]) -> Bool {
  house.cells.has(run) or house.cells.has(without_silent(house, run))
}

// The symbol has the table's own cells for the characters in its span, or is one that has none.
pub spec fn follows_table(house: HouseTable, line: [Character], found: Match) -> Bool {
  if found.span.end > line.size { return false }
  run = line[found.span.start..found.span.end]
  symbol = found.symbol
  (symbol.characters == run or symbol.characters == without_silent(house, run))
    and symbol.cells == house.cells.get(symbol.characters)
    and (symbol.cells is not none or (run.size == 1 and symbol.characters == run))
}

// Of the rules that match at the start of `rest`, the longest that names a silent character, or
// else the longest that matches without them. If there's neither, it's just the first character.
spec fn first_match(house: HouseTable, line: [Character], rest: Span) -> Match {
  require rest.end <= line.size
  decreases rest.end
  claim result.span.start == rest.start and result.span.end <= rest.end
  claim follows_table(house, line, result)

  run = line[rest.start..rest.end]
  if run.size == 1 or names_silent(house, run) { return match_of(house, rest, run) }
  shorter = first_match(house, line, Span { start: rest.start, end: rest.end - 1 })
  if names_silent(house, shorter.symbol.characters) or house.is_silent(line[rest.end - 1]) {
    return shorter
  }

  seen = without_silent(house, run)
  if house.cells.has(seen) { match_of(house, rest, seen) } else { shorter }
}

fn match_of(house: HouseTable, span: Span, characters: [Character]) -> Match {
  Match { span, symbol: Symbol { characters, cells: house.cells.get(characters) } }
}

// The matches from `start` up to `end`, each of which begins where the one before it ends.
pub spec fn matches_between(
  house: HouseTable,
  line: [Character],
  start: Size,
  end: Size,
) -> [Match] {
  require end <= line.size
  decreases end - start
  claim every found in result { found.span.end <= end }

  if start >= end { return [] }
  found = first_match(house, line, Span { start, end })
  [found] + matches_between(house, line, found.span.end, end)
}

pub fn matches_in(house: HouseTable, line: [Character], syllable: Span) -> List<Match> {
  require syllable.end <= line.size
  claim result == matches_between(house, line, syllable.start, syllable.end)

  // Every character is in exactly one match, in order.
  claim result.flat_map(found => range_list(found.span.start, found.span.end))
    == range_list(syllable.start, syllable.end)
  claim every place in syllable.start..syllable.end {
    any found in result { found.span.start <= place < found.span.end }
  }

  claim every found in result { follows_table(house, line, found) }

  var matches = List<Match>(), at = syllable.start
  while at < syllable.end {
    found = best_match(house, line, Span { start: at, end: syllable.end })
    at = found.span.end
    matches.push(found)
  }

  matches
}

fn best_match(house: HouseTable, line: [Character], rest: Span) -> Match {
  require rest.end <= line.size
  claim result == first_match(house, line, rest)

  typed = longest_as_typed(house, line, rest)
  proof typed_is_first(house, line, typed)
  if may_match_past_silent(house, line, rest, typed.end) {
    longest_past_silent(house, line, rest, typed)
  } else {
    proof match_is_settled(house, line, rest, typed.end)
    match_of(house, typed, line[typed.start..typed.end])
  }
}

// The longest run at the start of `rest` that has a rule, or else just the first character.
fn longest_as_typed(house: HouseTable, line: [Character], rest: Span) -> Span {
  require rest.end <= line.size
  claim result.start == rest.start and has_no_longer_rule(house, line, rest, result.end)
  claim result.end == result.start + 1 or house.cells.has(line[result.start..result.end])

  start = rest.start
  for end in reverse start + 2..min(rest.end, start + house.longest_key) + 1 {
    if house.cells.has(line[start..end]) { return Span { start, end } }
  }

  Span { start, end: start + 1 }
}

// Whether a rule could beat the one that matches as typed, up to `end`. None can if that names a
// silent character. Otherwise it would have to look past one, and few syllables have any.
fn may_match_past_silent(house: HouseTable, line: [Character], rest: Span, end: Size) -> Bool {
  require rest.start < end <= rest.end <= line.size

  // To reach a silent character that's further on, a rule would have to match all of these first,
  // and no rule is that long.
  ahead = line[end..rest.end].first_items(house.longest_key)
  not line[rest.start..end].any(character => house.is_silent(character))
    and ahead.any(character => house.is_silent(character))
}

// Carries on from the match as it was typed, leaving out the silent characters after it.
fn longest_past_silent(house: HouseTable, line: [Character], rest: Span, typed: Span) -> Match {
  require typed.start == rest.start and typed.end <= rest.end <= line.size
  proved require has_no_longer_rule(house, line, rest, typed.end)
  proved require not has_silent(house, line[typed.start..typed.end])
  proved require first_match(house, line, typed)
    == match_of(house, typed, line[typed.start..typed.end])
  claim result == first_match(house, line, rest)

  start = rest.start
  var best = match_of(house, typed, line[start..typed.end]), seen = copy line[start..typed.end]
  for at in typed.end..rest.end {
    invariant seen == without_silent(house, line[start..at])
    invariant best == first_match(house, line, Span { start, end: at })
    invariant not has_silent(house, best.symbol.characters)

    if seen.size >= house.longest_key {
      proof match_is_settled(house, line, rest, at)
      break
    }

    proof silence_splits(house, line, start, at, at + 1)
    if house.is_silent(line[at]) { continue }
    seen.push(line[at])
    if house.cells.position(seen) is some(rule) {
      best = match_of(house, Span { start, end: at + 1 }, house.cells.key_at(rule))
    }
  }

  best
}

// A silent character that's a symbol by itself isn't set, so reorderings don't see it.
spec fn symbol_to_set(house: HouseTable, found: Match) -> Symbol? {
  if found.symbol.characters is [only] and house.is_silent(only) { none } else { found.symbol }
}

pub spec fn symbols_between(
  house: HouseTable,
  line: [Character],
  start: Size,
  end: Size,
) -> [Symbol] {
  require end <= line.size

  matches_between(house, line, start, end).filter_map(found => symbol_to_set(house, found))
}

pub fn symbols_of(house: HouseTable, take matches: List<Match>) -> List<Symbol> {
  claim result == (old matches).filter_map(found => symbol_to_set(house, found))

  var symbols = List<Symbol>()
  for found in take matches {
    if found.symbol.characters.size != 1 or not house.is_silent(found.symbol.characters[0]) {
      symbols.push(take found.symbol)
    }
  }

  symbols
}
