part of book

// Adding the rows of one more manuscript line leaves the earlier lines' rows as they were.
proof fn numbers_stay_apart(rows: [Row], added: [Row], number: Int) {
  require every row in rows { row.manuscript_line < number }
  require every row in added { row.manuscript_line == number }
  claim numbered(rows + added, number) == added
  claim every earlier in 1..number { numbered(rows + added, earlier) == numbered(rows, earlier) }
}

proof fn faults_reach_findings(
  house: HouseTable,
  source: [Character],
  all: [Syllable],
  rows: [Row],
) {
  require rows.flat_map(row => row.syllables) == all
  require every row in rows { shows_its_syllables(row, source) }
  require every at in 0..source.size {
    source[at].kind is :space
      or any syllable in all { transcription.accounts_for(house, source, at, syllable) }
  }

  claim lists_every_fault(house, source, rows)

  prove every syllable in all { are_listed(source, syllable.faults, rows) } by {
    if rows.first_where(row => row.syllables.has(syllable)) is some(row) {
      row_lists_faults(source, row, syllable)
    }
  }
}

spec fn are_listed(source: [Character], faults: [Fault], rows: [Row]) -> Bool {
  every fault in faults {
    fault.at < source.size and is_listed(rows, fault.problem, source[fault.at].value)
  }
}

proof fn row_lists_faults(source: [Character], row: Row, syllable: Syllable) {
  require shows_its_syllables(row, source) and row.syllables.has(syllable)
  claim every fault in syllable.faults {
    fault.at < source.size and any finding in row.findings {
      finding.problem == fault.problem and finding.character == source[fault.at].value
    }
  }
}
