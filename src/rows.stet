// The finished rows of braille that pages are made of, with or without --book.
part proofs/rows

import ./braille { Cell, Width }
import ./faults { Finding }
import ./layout { WrappedRow }
import ./pieces { Piece, findings_in }

// One row of braille. `print` is the part of the manuscript that it holds.
pub data Row {
  line_number: Int?,  // the line that it begins on, if it's from the manuscript
  cells: List<Cell>,
  print: Text,
  findings: List<Finding>,
  pieces: ProofOnly<List<Piece>>,  // what the cells and the findings were made from
}

// A row that isn't from the manuscript, such as a page number's.
pub fn added_row(take cells: List<Cell>) -> Row {
  Row { line_number: none, cells, print: "", findings: [], pieces: proof_only([]) }
}

pub spec fn pieces_in(rows: [Row]) -> [Piece] { rows.flat_map(row => row.pieces) }

pub spec fn breaks_well(rows: [Row], width: Width) -> Bool {
  layout.breaks_well(rows.map(row => row.pieces), [], width)
}

// The row has its pieces' cells and findings, and nothing else but its indent.
pub spec fn shows_its_pieces(row: Row, indent: Int) -> Bool {
  braille.is_indented(row.cells, layout.joined(row.pieces), indent)
    and row.findings == findings_in(row.pieces)
}

pub spec fn findings_on(rows: [Row]) -> [Finding] { rows.flat_map(row => row.findings) }

pub fn row_of(wrapped: WrappedRow, line_number: Int, indent: Size = 0) -> Row {
  claim result.line_number == line_number
  claim result.pieces == wrapped.pieces and shows_its_pieces(result, indent)

  var print = ""
  for at, piece in wrapped.pieces {
    if at > 0 and piece.line_number != wrapped.pieces[at - 1].line_number { print.push(' ') }
    print.add(if at == 0 { piece.print.trim_start() } else { piece.print })
  }

  findings = wrapped.pieces.flat_map(piece => piece.findings)
  cells = braille.indented(wrapped.cells, indent)
  Row { line_number, cells, print, findings, pieces: proof_only(wrapped.pieces) }
}
