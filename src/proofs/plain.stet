part of plain

// Adding the rows of one more manuscript line leaves the earlier lines' rows as they were.
proof fn numbers_stay_apart(rows: [Row], added: [Row], number: Int) {
  require every row in rows { line_of(row) < number }
  require every row in added { row.manuscript_line == number }
  claim numbered(rows + added, number) == added
  claim every earlier in 1..number { numbered(rows + added, earlier) == numbered(rows, earlier) }
}
