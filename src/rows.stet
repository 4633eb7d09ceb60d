// The finished rows of braille that pages are made of, with or without --book.
part proofs/rows

import ./braille { Cell, Width }
import ./faults { Finding }
import ./layout { Line }
import ./pieces { Piece, findings_in }

// One braille line. `print` is the part of the manuscript that it holds.
pub data Row {
  manuscript_line: Int?,  // the one that it begins on, if it's from the manuscript
  cells: List<Cell>,
  print: Text,
  findings: List<Finding>,
  pieces: ProofOnly<List<Piece>>,  // what the cells and the findings were made from
}

// A row that isn't from the manuscript, such as a page number's.
pub fn added_row(take cells: List<Cell>) -> Row {
  Row { manuscript_line: none, cells, print: "", findings: [], pieces: proof_only([]) }
}

pub spec fn pieces_in(rows: [Row]) -> [Piece] { rows.flat_map(row => row.pieces) }

pub spec fn breaks_well(rows: [Row], width: Width) -> Bool {
  layout.breaks_well(rows.map(row => row.pieces), [], width)
}

// The row has its pieces' cells and findings, and nothing else but its indent.
pub spec fn shows_its_pieces(row: Row, indent: Int) -> Bool {
  braille.is_indented(row.cells, layout.joined(row.pieces), indent)
    and row.findings == findings_in(row.pieces)
}

pub spec fn findings_on(rows: [Row]) -> [Finding] { rows.flat_map(row => row.findings) }

pub fn row_of(line: Line, manuscript_line: Int, indent: Size = 0) -> Row {
  claim result.manuscript_line == manuscript_line
  claim result.pieces == line.pieces and shows_its_pieces(result, indent)

  var print = ""
  for at, piece in line.pieces {
    if at > 0 and piece.manuscript_line != line.pieces[at - 1].manuscript_line { print.push(' ') }
    print.add(if at == 0 { piece.print.trim_start() } else { piece.print })
  }

  findings = line.pieces.flat_map(piece => piece.findings)
  cells = braille.indented(line.cells, indent)
  Row { manuscript_line, cells, print, findings, pieces: proof_only(line.pieces) }
}
