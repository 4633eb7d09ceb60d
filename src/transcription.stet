// Turns one manuscript line into braille syllables, each with its faults.
import ./braille { Cell }
import ./characters { Character, visible_kind_before }
import ./faults { Fault }
import ./house_table { HouseTable }
import ./reordering
import ./signs { Sign }
import ./spelling
import ./syllables { Span }

pub data Syllable { span: Span, starts_word: Bool, cells: List<Cell>, faults: List<Fault> }

// Some rule of the table matches the line at a place that includes this character.
spec fn has_rule(house: HouseTable, line: [Character], at: Size) -> Bool {
  any span: Span {
    span.start <= at < span.end <= line.size and house.cells.has(line[span.start..span.end])
  }
}

// All that's wrong with the character is among these faults.
spec fn is_reported(house: HouseTable, line: [Character], at: Size, faults: [Fault]) -> Bool {
  at < line.size
    and (has_rule(house, line, at) or faults.has(Fault { at, problem: :no_rule }))
    and if spelling.problem_at(line, at) is some(problem) { faults.has(Fault { at, problem }) }
}

pub spec fn accounts_for(
  house: HouseTable,
  line: [Character],
  at: Size,
  syllable: Syllable,
) -> Bool {
  syllable.span.start <= at < syllable.span.end and is_reported(house, line, at, syllable.faults)
}

pub fn transcribe(house: HouseTable, line: [Character]) -> List<Syllable> {
  claim every syllable in result { syllables.is_syllable(line, syllable.span) }

  // Only spaces are left out, and no fault goes unreported.
  claim every at in 0..line.size {
    line[at].kind is :space or any syllable in result { accounts_for(house, line, at, syllable) }
  }

  spans = syllables.split(line).filter(span => line[span.start].kind is not :space)
  prove every at in 0..line.size {
    line[at].kind is :space or any span in spans { span.start <= at < span.end }
  }

  spans.map(span => transcribe_syllable(house, line, span))
}

fn transcribe_syllable(house: HouseTable, line: [Character], span: Span) -> Syllable {
  require span.end <= line.size
  claim result.span == span
  claim every at in span.start..span.end { is_reported(house, line, at, result.faults) }

  written = signs.signs_in(house, line, span)
  faults = written.flat_map(sign => faults_in(line, sign))

  reordered = reordering.reorder(house.reorderings, line, written)
  previous = visible_kind_before(line, span.start) else :space
  inserted = house.inserted_cells(previous, line[span.start].kind)
  Syllable {
    span,
    starts_word: span.start == 0 or line[span.start - 1].kind is :space,
    cells: inserted + reordered.flat_map(sign => sign.cells else [house.fault_mark]),
    faults,
  }
}

fn faults_in(line: [Character], sign: Sign) -> List<Fault> {
  require sign.span.end <= line.size
  claim result.has(Fault { at: sign.span.start, problem: :no_rule }) or sign.cells is not none
  claim every at in sign.span.start..sign.span.end {
    if spelling.problem_at(line, at) is some(problem) { result.has(Fault { at, problem }) }
  }

  var faults = List<Fault>()
  for at in sign.span.start..sign.span.end {
    if spelling.problem_at(line, at) is some(problem) { faults.push(Fault { at, problem }) }
  }

  if sign.cells is none {
    faults.push(Fault { at: sign.span.start, problem: :no_rule })
  }

  faults
}
