// Turns one manuscript line into braille syllables, each with its faults.
part proofs/transcription

import ./braille { Cell }
import ./characters { Character, unaccented_kind_before }
import ./faults { Fault }
import ./house_table { HouseTable }
import ./reordering
import ./spelling
import ./syllables { Span }
import ./symbols { Match, Symbol }
import ./unicode_data { Kind }

pub data Syllable { span: Span, starts_word: Bool, cells: List<Cell>, faults: List<Fault> }

// The syllable has just the cells and the faults that the table and the spelling rules give it.
pub spec fn is_transcribed(house: HouseTable, line: [Character], syllable: Syllable) -> Bool {
  span = syllable.span
  span.end <= line.size
    and syllable.starts_word == starts_word(line, span)
    and syllable.cells == cells_for(house, line, span)
    and syllable.faults == faults_for(house, line, span)
}

pub spec fn starts_word(line: [Character], span: Span) -> Bool {
  (line.get(span.start - 1)?.kind else :space) is :space
}

// Any inserted cells, and then the cells of each symbol, in the house's order.
pub spec fn cells_for(house: HouseTable, line: [Character], span: Span) -> [Cell] {
  require span.end <= line.size

  written = symbols.symbols_between(house, line, span.start, span.end)
  expected_insertion(house, line, span) + reordered_cells(house, written)
}

spec fn reordered_cells(house: HouseTable, written: [Symbol]) -> [Cell] {
  reordering.in_braille_order(house.reorderings, written).flat_map(each => cells_of(house, each))
}

// Taking the silent characters out of a syllable changes none of its cells, unless a longer rule
// names one there.
pub proof fn silence_changes_no_cell(
  house: HouseTable,
  line: [Character],
  span: Span,
  plain: [Character],
  plain_span: Span,
) {
  require span.end <= line.size and plain_span.end <= plain.size
  require plain[..plain_span.start] == line[..span.start]
  require plain[plain_span.start..plain_span.end]
    == symbols.without_silent(house, line[span.start..span.end])
  require symbols.has_no_naming_rule(house, line, span.start, span.end)
  claim cells_for(house, line, span) == cells_for(house, plain, plain_span)

  symbols.silence_changes_no_symbol(
    house, line, span.start, span.end, plain, plain_span.start, plain_span.end,
  )
}

// A syllable that only has silent characters has no cells.
pub proof fn silence_has_no_cells(house: HouseTable, line: [Character], span: Span) {
  require symbols.has_no_naming_rule(house, line, span.start, span.end)
  require every character in line[span.start..span.end] { house.is_silent(character) }
  claim cells_for(house, line, span).is_empty()

  symbols.silence_changes_no_symbol(house, line, span.start, span.end, [], 0, 0)
}

// What the table inserts at the start of a syllable, which goes by its first character that isn't
// silent.
spec fn expected_insertion(house: HouseTable, line: [Character], span: Span) -> [Cell] {
  require span.end <= line.size

  first = line[span.start..span.end].first_where(each => not house.is_silent(each)) else return []
  house.inserted_cells(kind_followed(line, span.start), first.kind)
}

// The kind that a syllable at this place follows, to an `insert … between` rule.
spec fn kind_followed(line: [Character], at: Size) -> Kind {
  require at < line.size

  // Accents and invisible characters never hide the character before them.
  claim every place in 0..at {
    if line[place].kind is not (:accent | :joiner | :invisible)
        and every later in place + 1..at { line[later].kind is :accent | :joiner | :invisible } {
      result == line[place].kind
    }
  }

  // Nor the start of a line, which counts as a space.
  claim if every place in 0..at { line[place].kind is :accent | :joiner | :invisible } {
    result is :space
  }

  unaccented_kind_before(line, at) else :space
}

spec fn cells_of(house: HouseTable, symbol: Symbol) -> [Cell] {
  if symbol.cells is some(cells) { cells } else { [house.fault_mark] }
}

// How many times the cell is among these symbols' cells.
spec fn count_in(house: HouseTable, all: [Symbol], cell: Cell) -> Int {
  all.sum(symbol => cells_of(house, symbol).count_of(cell))
}

pub spec fn faults_for(house: HouseTable, line: [Character], span: Span) -> [Fault] {
  require span.end <= line.size

  symbols.matches_between(house, line, span.start, span.end)
    .flat_map(found => faults_of_match(line, found))
}

spec fn faults_of_match(line: [Character], found: Match) -> [Fault] {
  opaque
  span = found.span
  range_list(span.start, span.end).flat_map(at => misspelling_at(line, at))
    + if found.symbol.cells is not none {
      []
    } else {
      [Fault { at: span.start, problem: :no_rule }]
    }
}

spec fn misspelling_at(line: [Character], at: Int) -> [Fault] {
  if 0 <= at < line.size and spelling.problem_at(line, at) is some(problem) {
    [Fault { at, problem }]
  } else {
    []
  }
}

// Some rule of the table matches the line at a place that includes this character.
pub spec fn has_rule(house: HouseTable, line: [Character], at: Size) -> Bool {
  any span: Span {
    span.start <= at < span.end <= line.size
      and symbols.has_cells(house, line[span.start..span.end])
  }
}

// All that's wrong with the character is among these faults.
spec fn is_reported(house: HouseTable, line: [Character], at: Size, faults: [Fault]) -> Bool {
  at < line.size
    and (has_rule(house, line, at) or faults.has(Fault { at, problem: :no_rule }))
    and if spelling.problem_at(line, at) is some(problem) { faults.has(Fault { at, problem }) }
}

pub spec fn accounts_for(
  house: HouseTable,
  line: [Character],
  at: Size,
  syllable: Syllable,
) -> Bool {
  syllable.span.start <= at < syllable.span.end and is_reported(house, line, at, syllable.faults)
}

pub fn transcribe(house: HouseTable, line: [Character]) -> List<Syllable> {
  claim every syllable in result { syllables.is_syllable(line, syllable.span) }
  claim every syllable in result { is_transcribed(house, line, syllable) }

  // Only spaces are left out, and no fault goes unreported.
  claim syllables.places_in(result.map(syllable => syllable.span)) == syllables.places_to_set(line)
  claim every at in 0..line.size {
    line[at].kind is :space or any syllable in result { accounts_for(house, line, at, syllable) }
  }

  syllables.in_words(line).map(span => transcribe_syllable(house, line, span))
}

fn transcribe_syllable(house: HouseTable, line: [Character], span: Span) -> Syllable {
  require span.end <= line.size
  claim result.span == span and is_transcribed(house, line, result)

  // The cells of every symbol are there once, however they're reordered.
  spec as_written = symbols.symbols_between(house, line, span.start, span.end)
  claim every cell: Cell {
    result.cells.count_of(cell)
      == expected_insertion(house, line, span).count_of(cell) + count_in(house, as_written, cell)
  }

  // A character with no rule leaves a mark in the braille, as well as a fault.
  claim every at in span.start..span.end {
    has_rule(house, line, at) or result.cells.has(house.fault_mark)
  }

  claim every at in span.start..span.end { is_reported(house, line, at, result.faults) }

  matches = symbols.matches_in(house, line, span)
  faults = matches.flat_map(found => faults_in(line, found))
  prove every at in span.start..span.end { is_reported(house, line, at, faults) }

  var cells = insertion_for(house, line, span)
  add_in_braille_order(edit cells, house, symbols.symbols_of(house, matches))
  Syllable {
    span,
    starts_word: span.start == 0 or line[span.start - 1].kind is :space,
    cells,
    faults,
  }
}

fn insertion_for(house: HouseTable, line: [Character], span: Span) -> List<Cell> {
  require span.end <= line.size
  claim result == expected_insertion(house, line, span)

  first = line[span.start..span.end].first_where(each => not house.is_silent(each)) else return []
  house.inserted_cells(unaccented_kind_before(line, span.start) else :space, first.kind)
}

// Reorders the symbols, and adds the cells of each, or the fault mark if it has none.
fn add_in_braille_order(edit cells: List<Cell>, house: HouseTable, written: [Symbol]) {
  claim cells == old cells + reordered_cells(house, written)
  claim every cell: Cell {
    cells.count_of(cell) == (old cells).count_of(cell) + count_in(house, written, cell)
  }

  claim if any symbol in written { symbol.cells is none } { cells.has(house.fault_mark) }

  reordered = reordering.reorder(house.reorderings, written)
  for symbol in reordered {
    if symbol.cells is some(own) { cells.extend(own) } else { cells.push(house.fault_mark) }
  }

  proof reordering_keeps_cells(house, written, reordered)
}

fn faults_in(line: [Character], found: Match) -> List<Fault> {
  require found.span.end <= line.size
  claim result == faults_of_match(line, found)
  claim result.has(Fault { at: found.span.start, problem: :no_rule })
    or found.symbol.cells is not none
  claim every at in found.span.start..found.span.end {
    if spelling.problem_at(line, at) is some(problem) { result.has(Fault { at, problem }) }
  }

  var faults = List<Fault>()
  for at in found.span.start..found.span.end {
    invariant faults
      == range_list(found.span.start, at).flat_map(done => misspelling_at(line, done))

    if spelling.problem_at(line, at) is some(problem) { faults.push(Fault { at, problem }) }
  }

  if found.symbol.cells is none {
    faults.push(Fault { at: found.span.start, problem: :no_rule })
  }

  faults
}
