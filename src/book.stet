// Sets a whole manuscript as rows of braille, each tied to the manuscript line that it came from.
part proofs/book

import ./braille { Cell }
import ./characters { Character }
import ./excerpts
import ./faults { Fault, Finding, Problem }
import ./house_table { HouseTable }
import ./layout { Line, Piece, Width }
import ./reading { lines_read }
import ./spelling
import ./syllables
import ./transcription { Syllable }

// One braille line. `print` is the part of the manuscript that it holds.
pub data Row {
  manuscript_line: Int?,  // the one that it begins on, if it's from the manuscript
  cells: List<Cell>,
  print: Text,
  findings: List<Finding>,
  pieces: ProofOnly<List<Piece>>,  // what the cells and the findings were made from
}

// A row that isn't from the manuscript, such as a page number's.
pub fn added_row(take cells: List<Cell>) -> Row {
  Row { manuscript_line: none, cells, print: "", findings: [], pieces: proof_only([]) }
}

// The rows of each of these lines in turn, numbered from 1.
spec fn book_of(house: HouseTable, lines: [List<Character>], width: Width) -> [Row] {
  last = lines.last() else return []
  number = Int.of(lines.size) else 0
  book_of(house, lines[..lines.size - 1], width) + rows_of(house, last, number, width)
}

// These rows hold the whole of one manuscript line, and nothing else.
spec fn is_set(
  house: HouseTable,
  source: [Character],
  number: Int,
  width: Width,
  rows: [Row],
) -> Bool {
  opaque
  rows.size > 0
    and are_pieces_of(house, source, number, width, pieces_in(rows))
    and pieces_in(rows) == pieces_of(house, source, number, width)
    and every row in rows { shows_its_pieces(row, 0) }
    and breaks_well(rows, width)
}

pub spec fn pieces_in(rows: [Row]) -> [Piece] { rows.flat_map(row => row.pieces) }

pub spec fn breaks_well(rows: [Row], width: Width) -> Bool {
  layout.breaks_well(rows.map(row => row.pieces), [], width)
}

spec fn are_pieces_of(
  house: HouseTable,
  source: [Character],
  number: Int,
  width: Width,
  pieces: [Piece],
) -> Bool {
  holds_line(house, source, width, pieces.map(piece => piece.syllable)) and every piece in pieces {
    piece.manuscript_line == number
      and reports_its_faults(piece, source)
      and piece.starts_mark == begins_mark(piece.syllable, source)
  }
}

spec fn begins_mark(syllable: Syllable, source: [Character]) -> Bool {
  syllable.starts_word
    and source.get(syllable.span.start)?.value is some(first)
    and ['।', '॥', '?', '!', ',', ';', ':'].has(first)
}

// Every character but a space is there once and in order, in whole syllables with the right cells.
spec fn holds_line(house: HouseTable, source: [Character], width: Width, all: [Syllable]) -> Bool {
  syllables.places_in(all.map(syllable => syllable.span)) == syllables.places_to_set(source)
    and every syllable in all {
      syllables.is_syllable(source, syllable.span) and is_fitted(house, source, width, syllable)
    }
}

// The syllable is as the table has it, or else it's too wide, and is marked and reported.
spec fn is_fitted(
  house: HouseTable,
  source: [Character],
  width: Width,
  syllable: Syllable,
) -> Bool {
  span = syllable.span
  span.end <= source.size
    and if transcription.cells_for(house, source, span).size <= width {
      transcription.is_transcribed(house, source, syllable)
    } else {
      syllable.starts_word == transcription.starts_word(source, span)
        and syllable.cells == [house.fault_mark]
        and syllable.faults
          == transcription.faults_for(house, source, span)
            + [Fault { at: span.start, problem: :too_wide }]
    }
}

// The piece has one finding for each of its syllable's faults, under its own line.
spec fn reports_its_faults(piece: Piece, source: [Character]) -> Bool {
  piece.findings.map(finding => (finding.problem, some(finding.character)))
      == piece.syllable.faults.map(fault => (fault.problem, source.get(fault.at)?.value))
    and every finding in piece.findings { finding.manuscript_line == piece.manuscript_line }
}

// The row has its pieces' cells and findings, and nothing else but its indent.
pub spec fn shows_its_pieces(row: Row, indent: Int) -> Bool {
  braille.is_indented(row.cells, layout.joined(row.pieces), indent)
    and row.findings == findings_in(row.pieces)
}

spec fn findings_in(pieces: [Piece]) -> [Finding] { pieces.flat_map(piece => piece.findings) }

// No character without a rule, and no misspelled one, is missing from these findings.
spec fn lists_every_fault(house: HouseTable, source: [Character], findings: [Finding]) -> Bool {
  opaque
  every at, character in source {
    character.kind is :space
      or ((transcription.has_rule(house, source, at)
          or is_listed(findings, :no_rule, character.value))
        and if spelling.problem_at(source, at) is some(problem) {
          is_listed(findings, problem, character.value)
        })
  }
}

spec fn is_listed(findings: [Finding], problem: Problem, character: Char) -> Bool {
  any finding in findings {
    finding.problem == problem and finding.character == character
  }
}

spec fn findings_on(rows: [Row]) -> [Finding] { rows.flat_map(row => row.findings) }

spec fn line_of(row: Row) -> Int { row.manuscript_line else 0 }

spec fn numbered(rows: [Row], number: Int) -> [Row] {
  rows.filter(row => row.manuscript_line == number)
}

pub fn typeset(house: HouseTable, manuscript: Str, width: Width) -> List<Row> {
  claim every row in result { row.cells.size <= width }
  claim reading.was_read_in_full(manuscript)

  // The rows depend on nothing else in the manuscript, so equivalent ones give the same rows.
  claim result == book_of(house, lines_read(), width)

  // Every line is set in full, in order and under its own number.
  claim every row in result { 1 <= line_of(row) <= lines_read().size }
  claim every at in 1..result.size { line_of(result[at - 1]) <= line_of(result[at]) }
  claim every index, source in lines_read() {
    is_set(house, source, index + 1, width, numbered(result, index + 1))
  }

  // Nothing is silently dropped, and each fault is listed under the line that it's on.
  claim every index, source in lines_read() {
    lists_every_fault(house, source, findings_on(numbered(result, index + 1)))
  }

  var lines = reading.read_lines(manuscript), rows = List<Row>()
  spec all = lines
  for index, line in take lines {
    invariant rows == book_of(house, all[..index], width)
    invariant every row in rows { 1 <= line_of(row) <= index }
    invariant every earlier, source in all[..index] {
      is_set(house, source, earlier + 1, width, numbered(rows, earlier + 1))
        and lists_every_fault(house, source, findings_on(numbered(rows, earlier + 1)))
    }

    added = rows_of(house, line, index + 1, width)
    proof numbers_stay_apart(rows, added, index + 1)
    rows.append(added)
  }

  rows
}

fn rows_of(
  house: HouseTable,
  source: [Character],
  manuscript_line: Int,
  width: Width,
) -> List<Row> {
  claim every row in result {
    row.cells.size <= width and row.manuscript_line == manuscript_line
  }

  claim is_set(house, source, manuscript_line, width, result)
  claim lists_every_fault(house, source, findings_on(result))

  pieces = pieces_of(house, source, manuscript_line, width)
  lines = layout.wrap(pieces, width)
  rows = lines.map(line => row_of(line, manuscript_line))
  proof rows_keep_pieces(lines, rows)
  proof rows_keep_findings(rows)
  rows
}

// The syllables of one manuscript line, each with its print and its findings.
pub fn pieces_of(
  house: HouseTable,
  source: [Character],
  manuscript_line: Int,
  width: Width,
) -> List<Piece> {
  claim are_pieces_of(house, source, manuscript_line, width, result)
  claim every piece in result { piece.syllable.cells.size <= width }
  claim lists_every_fault(house, source, findings_in(result))

  var fitted = fitted_syllables(house, source, width)
  spec all = fitted
  var pieces = List<Piece>(), word_number = 0, quoted = 0
  for syllable in take fitted {
    if syllable.starts_word { word_number += 1 }
    findings = syllable.faults.map(fault => Finding {
      problem: fault.problem,
      manuscript_line,
      word_number,
      character: source[fault.at].value,
      excerpt: excerpts.point_at(source, fault.at),
    })

    print = excerpts.quote(source, quoted, syllable.span.end)
    quoted = syllable.span.end
    starts_mark = syllable.starts_word and is_closing(source[syllable.span.start].value)
    pieces.push(Piece { syllable, starts_mark, manuscript_line, print, findings })
  }

  proof faults_reach_findings(house, source, all, pieces)
  pieces
}

// A word that begins with one of these is a closing mark.
fn is_closing(char: Char) -> Bool { char is '।' | '॥' | '?' | '!' | ',' | ';' | ':' }

fn fitted_syllables(house: HouseTable, source: [Character], width: Width) -> List<Syllable> {
  claim holds_line(house, source, width, result)
  claim every syllable in result { syllable.cells.size <= width }
  claim every at in 0..source.size {
    source[at].kind is :space
      or any syllable in result { transcription.accounts_for(house, source, at, syllable) }
  }

  transcription.transcribe(house, source)
    .map(syllable => layout.fitted(syllable, width, house.fault_mark))
}

pub fn row_of(line: Line, manuscript_line: Int, indent: Size = 0) -> Row {
  claim result.manuscript_line == manuscript_line
  claim result.pieces == line.pieces and shows_its_pieces(result, indent)

  var print = ""
  for at, piece in line.pieces {
    if at > 0 and piece.manuscript_line != line.pieces[at - 1].manuscript_line { print.push(' ') }
    print.add(if at == 0 { piece.print.trim_start() } else { piece.print })
  }

  findings = line.pieces.flat_map(piece => piece.findings)
  cells = braille.indented(line.cells, indent)
  Row { manuscript_line, cells, print, findings, pieces: proof_only(line.pieces) }
}
