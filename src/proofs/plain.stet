part of plain

// Adding the rows of one more manuscript line leaves the earlier lines' rows as they were.
proof fn numbers_stay_apart(rows: [Row], added: [Row], line_number: Int) {
  require every row in rows { line_number_of(row) < line_number }
  require every row in added { row.line_number == line_number }
  claim rows_under(rows + added, line_number) == added
  claim every earlier in 1..line_number {
    rows_under(rows + added, earlier) == rows_under(rows, earlier)
  }
}
