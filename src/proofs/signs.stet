part of signs

// No rule matches the start of `rest` as it was typed, and ends after `end`.
spec fn has_no_longer_rule(house: HouseTable, line: [Character], rest: Span, end: Int) -> Bool {
  rest.start < end <= rest.end <= line.size
    and every later in end + 1..rest.end + 1 { not house.cells.has(line[rest.start..later]) }
}

spec fn has_silent(house: HouseTable, run: [Character]) -> Bool {
  any character in run { house.is_silent(character) }
}

// A rule for the whole span, as it was typed, is the first match in it.
proof fn typed_is_first(house: HouseTable, line: [Character], span: Span) {
  require span.end <= line.size
  require span.end == span.start + 1 or house.cells.has(line[span.start..span.end])
  claim first_match(house, line, span) == match_of(house, span, line[span.start..span.end])

  run = line[span.start..span.end]
  if not has_silent(house, run) { prove without_silent(house, run) == run }
}

// What comes after `end` can't change the first match, if that names a silent character, or if
// nothing can be looked past before the match would be longer than any rule.
proof fn match_is_settled(house: HouseTable, line: [Character], rest: Span, end: Size) {
  require has_no_longer_rule(house, line, rest, end)
  require names_silent(
    house,
    first_match(house, line, Span { start: rest.start, end }).sign.characters,
  )
    or without_silent(house, line[rest.start..end]).size >= house.longest_key
    or not has_silent(house, line[rest.start..min(rest.end, end + house.longest_key)])
  decreases rest.end
  claim first_match(house, line, rest) == first_match(house, line, Span { start: rest.start, end })

  if rest.end > end {
    match_is_settled(house, line, Span { start: rest.start, end: rest.end - 1 }, end)
    near = min(rest.end, end + house.longest_key)
    silence_splits(house, line, rest.start, end, rest.end - 1)
    silence_splits(house, line, rest.start, rest.end - 1, rest.end)
    if not has_silent(house, line[rest.start..near]) {
      prove without_silent(house, line[rest.start..near]) == line[rest.start..near]
      silence_splits(house, line, rest.start, near, rest.end)
    }
  }
}

proof fn silence_splits(house: HouseTable, line: [Character], start: Int, middle: Int, end: Int) {
  require 0 <= start <= middle <= end <= line.size
  claim without_silent(house, line[start..end])
    == without_silent(house, line[start..middle]) + without_silent(house, line[middle..end])

  prove line[start..end] == line[start..middle] + line[middle..end]
}
