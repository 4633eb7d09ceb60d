part of pieces

proof fn faults_reach_findings(
  house: HouseTable,
  source: [Character],
  all: [Syllable],
  pieces: [Piece],
) {
  require pieces.map(piece => piece.syllable) == all
  require every piece in pieces { reports_its_faults(piece, source) }
  require every at in 0..source.size {
    source[at].kind is :space
      or any syllable in all { transcription.accounts_for(house, source, at, syllable) }
  }

  claim lists_every_fault(house, source, findings_in(pieces))

  prove every at in 0..all.size { are_listed(source, all[at].faults, findings_in(pieces)) }
}

spec fn are_listed(source: [Character], faults: [Fault], findings: [Finding]) -> Bool {
  every fault in faults {
    fault.at < source.size and is_listed(findings, fault.problem, source[fault.at].value)
  }
}
