part of rows

pub proof fn rows_keep_pieces(wrapped: [WrappedRow], rows: [Row]) {
  require rows.size == wrapped.size
  require every at in 0..rows.size { rows[at].pieces == wrapped[at].pieces }
  claim pieces_in(rows) == wrapped.flat_map(each => each.pieces)

  if rows.size > 0 {
    rows_keep_pieces(wrapped[..wrapped.size - 1], rows[..rows.size - 1])
  }
}

pub proof fn rows_keep_findings(rows: [Row]) {
  require every row in rows { row.findings == findings_in(row.pieces) }
  claim findings_on(rows) == findings_in(pieces_in(rows))

  if rows.size > 0 { rows_keep_findings(rows[..rows.size - 1]) }
}
