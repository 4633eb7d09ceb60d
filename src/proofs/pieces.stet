part of pieces

proof fn faults_reach_findings(
  house: HouseTable,
  line: [Character],
  all: [Syllable],
  pieces: [Piece],
) {
  require pieces.map(piece => piece.syllable) == all
  require every piece in pieces { reports_its_faults(piece, line) }
  require every at in 0..line.size {
    line[at].kind is :space
      or any syllable in all { transcription.accounts_for(house, line, at, syllable) }
  }

  claim lists_every_fault(house, line, findings_in(pieces))

  prove every at in 0..all.size { are_listed(line, all[at].faults, findings_in(pieces)) }
}

spec fn are_listed(line: [Character], faults: [Fault], findings: [Finding]) -> Bool {
  every fault in faults {
    fault.at < line.size and is_listed(findings, fault.problem, line[fault.at].value)
  }
}
