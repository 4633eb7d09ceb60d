part of rows

pub proof fn rows_keep_pieces(lines: [Line], rows: [Row]) {
  require rows.size == lines.size
  require every at in 0..rows.size { rows[at].pieces == lines[at].pieces }
  claim pieces_in(rows) == lines.flat_map(line => line.pieces)

  if rows.size > 0 {
    rows_keep_pieces(lines[..lines.size - 1], rows[..rows.size - 1])
  }
}

pub proof fn rows_keep_findings(rows: [Row]) {
  require every row in rows { row.findings == findings_in(row.pieces) }
  claim findings_on(rows) == findings_in(pieces_in(rows))

  if rows.size > 0 { rows_keep_findings(rows[..rows.size - 1]) }
}
