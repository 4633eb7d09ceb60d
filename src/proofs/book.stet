part of book

// Adding the rows of one more manuscript line leaves the earlier lines' rows as they were.
proof fn numbers_stay_apart(rows: [Row], added: [Row], number: Int) {
  require every row in rows { line_of(row) < number }
  require every row in added { row.manuscript_line == number }
  claim numbered(rows + added, number) == added
  claim every earlier in 1..number { numbered(rows + added, earlier) == numbered(rows, earlier) }
}

pub proof fn rows_keep_pieces(lines: [Line], rows: [Row]) {
  require rows.size == lines.size
  require every at in 0..rows.size { rows[at].pieces == lines[at].pieces }
  claim pieces_in(rows) == lines.flat_map(line => line.pieces)

  if rows.size > 0 {
    rows_keep_pieces(lines[..lines.size - 1], rows[..rows.size - 1])
  }
}

proof fn rows_keep_findings(rows: [Row]) {
  require every row in rows { row.findings == findings_in(row.pieces) }
  claim findings_on(rows) == findings_in(pieces_in(rows))

  if rows.size > 0 { rows_keep_findings(rows[..rows.size - 1]) }
}

proof fn faults_reach_findings(
  house: HouseTable,
  source: [Character],
  all: [Syllable],
  pieces: [Piece],
) {
  require pieces.map(piece => piece.syllable) == all
  require every piece in pieces { reports_its_faults(piece, source) }
  require every at in 0..source.size {
    source[at].kind is :space
      or any syllable in all { transcription.accounts_for(house, source, at, syllable) }
  }

  claim lists_every_fault(house, source, findings_in(pieces))

  prove every at in 0..all.size { are_listed(source, all[at].faults, findings_in(pieces)) }
}

spec fn are_listed(source: [Character], faults: [Fault], findings: [Finding]) -> Bool {
  every fault in faults {
    fault.at < source.size and is_listed(findings, fault.problem, source[fault.at].value)
  }
}
