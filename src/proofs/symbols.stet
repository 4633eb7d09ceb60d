part of symbols

// No rule matches the start of `rest` as it was typed, and ends after `end`.
spec fn has_no_longer_rule(house: HouseTable, line: [Character], rest: Span, end: Int) -> Bool {
  rest.start < end <= rest.end <= line.size
    and every later in end + 1..rest.end + 1 { not house.cells.has(line[rest.start..later]) }
}

// A rule for the whole span, as it was typed, is the first match in it.
proof fn typed_is_first(house: HouseTable, line: [Character], span: Span) {
  require span.end <= line.size
  require span.end == span.start + 1 or house.cells.has(line[span.start..span.end])
  claim first_match(house, line, span) == match_of(house, span, line[span.start..span.end])
}

// What comes after `end` can't change the first match, if that names a silent character, or if
// nothing can be looked past before the match would be longer than any rule.
proof fn match_is_settled(house: HouseTable, line: [Character], rest: Span, end: Size) {
  require has_no_longer_rule(house, line, rest, end)
  require names_silent(
    house,
    first_match(house, line, Span { start: rest.start, end }).symbol.characters,
  )
    or without_silent(house, line[rest.start..end]).size >= house.longest_key
    or not has_silent(house, line[rest.start..min(rest.end, end + house.longest_key)])
  decreases rest.end
  claim first_match(house, line, rest) == first_match(house, line, Span { start: rest.start, end })

  if rest.end > end {
    match_is_settled(house, line, Span { start: rest.start, end: rest.end - 1 }, end)
    near = min(rest.end, end + house.longest_key)
    if not has_silent(house, line[rest.start..near]) {
      prove without_silent(house, line[rest.start..near]) == line[rest.start..near]
    }
  }
}

proof fn silence_splits(house: HouseTable, line: [Character], start: Int, middle: Int, end: Int) {
  require 0 <= start <= middle <= end <= line.size
  claim without_silent(house, line[start..end])
    == without_silent(house, line[start..middle]) + without_silent(house, line[middle..end])
}

// A run has the same symbols without its silent characters, unless a longer rule names one of them.
pub proof fn silence_changes_no_symbol(
  house: HouseTable,
  line: [Character],
  start: Size,
  end: Size,
  plain: [Character],
  plain_start: Size,
  plain_end: Size,
) {
  require start <= end <= line.size and plain_start <= plain_end <= plain.size
  require plain[plain_start..plain_end] == without_silent(house, line[start..end])
  require has_no_naming_rule(house, line, start, end)
  decreases end - start
  claim symbols_between(house, line, start, end)
    == symbols_between(house, plain, plain_start, plain_end)

  if start < end {
    rest = Span { start, end }
    found = first_match(house, line, rest)
    if house.is_silent(line[start]) {
      silent_is_first(house, line, rest)
      silence_changes_no_symbol(house, line, start + 1, end, plain, plain_start, plain_end)
    } else {
      plain_rest = Span { start: plain_start, end: plain_end }
      first_symbols_agree(house, line, rest, plain, plain_rest)
      next = first_match(house, plain, plain_rest).span.end
      silence_changes_no_symbol(house, line, found.span.end, end, plain, next, plain_end)
    }
  }
}

proof fn silent_is_first(house: HouseTable, line: [Character], rest: Span) {
  require rest.end <= line.size and house.is_silent(line[rest.start])
  require has_no_naming_rule(house, line, rest.start, rest.end)
  decreases rest.end
  claim first_match(house, line, rest).span.end == rest.start + 1
  claim first_match(house, line, rest).symbol.characters == [line[rest.start]]

  if rest.end > rest.start + 1 {
    silent_is_first(house, line, Span { start: rest.start, end: rest.end - 1 })
  }
}

proof fn first_symbols_agree(
  house: HouseTable,
  line: [Character],
  rest: Span,
  plain: [Character],
  plain_rest: Span,
) {
  require rest.end <= line.size and plain_rest.end <= plain.size
  require plain[plain_rest.start..plain_rest.end]
    == without_silent(house, line[rest.start..rest.end])
  require has_no_naming_rule(house, line, rest.start, rest.end)
  require not house.is_silent(line[rest.start])
  decreases rest.end

  spec found = first_match(house, line, rest)
  spec plain_found = first_match(house, plain, plain_rest)
  claim found.symbol == plain_found.symbol
  claim found.symbol.characters == without_silent(house, line[rest.start..found.span.end])
  claim found.symbol.characters == plain[plain_rest.start..plain_found.span.end]

  run = plain[plain_rest.start..plain_rest.end]
  prove without_silent(house, run) == run
  if rest.end > rest.start + 1 {
    shorter = Span { start: rest.start, end: rest.end - 1 }
    silence_splits(house, line, rest.start, shorter.end, rest.end)
    if house.is_silent(line[shorter.end]) {
      first_symbols_agree(house, line, shorter, plain, plain_rest)
    } else {
      plain_shorter = Span { start: plain_rest.start, end: plain_rest.end - 1 }
      first_symbols_agree(house, line, shorter, plain, plain_shorter)
    }
  }
}
