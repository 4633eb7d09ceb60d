// Sets a manuscript without --book, where each of its lines starts a row and nothing is added.
part proofs/plain

import ./braille { Width }
import ./characters { Character }
import ./house_table { HouseTable }
import ./layout
import ./pieces { are_pieces_of, lists_every_fault, pieces_of }
import ./reading { lines_read }
import ./rows {
  Row, breaks_well, findings_on, pieces_in, row_of, rows_keep_findings, rows_keep_pieces,
  shows_its_pieces,
}

// The rows of each of these lines in turn, numbered from 1.
spec fn rows_of_lines(house: HouseTable, lines: [List<Character>], width: Width) -> [Row] {
  last = lines.last() else return []
  line_number = Int.of(lines.size) else 0
  rows_of_lines(house, lines[..lines.size - 1], width) + rows_of(house, last, line_number, width)
}

// These rows hold the whole of one manuscript line, and nothing else.
spec fn is_set(
  house: HouseTable,
  line: [Character],
  line_number: Int,
  width: Width,
  rows: [Row],
) -> Bool {
  opaque
  rows.size > 0
    and are_pieces_of(house, line, line_number, width, pieces_in(rows))
    and pieces_in(rows) == pieces_of(house, line, line_number, width)
    and every row in rows { shows_its_pieces(row, 0) }
    and breaks_well(rows, width)
}

spec fn line_number_of(row: Row) -> Int { row.line_number else 0 }

spec fn rows_under(rows: [Row], line_number: Int) -> [Row] {
  rows.filter(row => row.line_number == line_number)
}

pub fn typeset(house: HouseTable, manuscript: Str, width: Width) -> List<Row> {
  claim every row in result { row.cells.size <= width }
  claim reading.was_read_in_full(manuscript)

  // The rows depend on nothing else in the manuscript, so equivalent ones give the same rows.
  claim result == rows_of_lines(house, lines_read(), width)

  // Every line is set in full, in order and under its own number.
  claim every row in result { 1 <= line_number_of(row) <= lines_read().size }
  claim every at in 1..result.size { line_number_of(result[at - 1]) <= line_number_of(result[at]) }
  claim every index, line in lines_read() {
    is_set(house, line, index + 1, width, rows_under(result, index + 1))
  }

  // Nothing is silently dropped, and each fault is listed under the line that it's on.
  claim every index, line in lines_read() {
    lists_every_fault(house, line, findings_on(rows_under(result, index + 1)))
  }

  // Taking the lines frees each one once it's set, so a long manuscript isn't held twice.
  var lines = reading.read_lines(manuscript), rows = List<Row>()
  spec all = lines
  for index, line in take lines {
    invariant rows == rows_of_lines(house, all[..index], width)
    invariant every row in rows { 1 <= line_number_of(row) <= index }
    invariant every earlier, done in all[..index] {
      is_set(house, done, earlier + 1, width, rows_under(rows, earlier + 1))
        and lists_every_fault(house, done, findings_on(rows_under(rows, earlier + 1)))
    }

    added = rows_of(house, line, index + 1, width)
    proof numbers_stay_apart(rows, added, index + 1)
    rows.append(added)
  }

  rows
}

fn rows_of(house: HouseTable, line: [Character], line_number: Int, width: Width) -> List<Row> {
  claim every row in result { row.cells.size <= width and row.line_number == line_number }

  claim is_set(house, line, line_number, width, result)
  claim lists_every_fault(house, line, findings_on(result))

  pieces = pieces_of(house, line, line_number, width)
  wrapped = layout.wrap(pieces, width)
  rows = wrapped.map(each => row_of(each, line_number))
  proof rows_keep_pieces(wrapped, rows)
  proof rows_keep_findings(rows)
  rows
}
