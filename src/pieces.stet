// Turns one manuscript line into the pieces that layout puts on rows, with or without --book.
part proofs/pieces

import ./braille { Cell, Width }
import ./characters { Character }
import ./excerpts
import ./faults { Fault, Finding, Problem }
import ./house_table { HouseTable }
import ./spelling
import ./syllables
import ./transcription { Syllable }

// A syllable, with all that the proof says about it, so that layout can't change any of that.
pub data Piece {
  syllable: Syllable,
  starts_mark: Bool,  // it begins a closing mark, which is a word such as a danda
  manuscript_line: Int,
  print: Text,  // with the spaces before it
  findings: List<Finding>,
}

pub spec fn are_pieces_of(
  house: HouseTable,
  source: [Character],
  number: Int,
  width: Width,
  pieces: [Piece],
) -> Bool {
  holds_line(house, source, width, pieces.map(piece => piece.syllable)) and every piece in pieces {
    piece.manuscript_line == number
      and reports_its_faults(piece, source)
      and piece.starts_mark == begins_mark(piece.syllable, source)
  }
}

spec fn begins_mark(syllable: Syllable, source: [Character]) -> Bool {
  syllable.starts_word
    and source.get(syllable.span.start)?.value is some(first)
    and ['।', '॥', '?', '!', ',', ';', ':'].has(first)
}

// Every character but a space is there once and in order, in whole syllables with the right cells.
spec fn holds_line(house: HouseTable, source: [Character], width: Width, all: [Syllable]) -> Bool {
  syllables.places_in(all.map(syllable => syllable.span)) == syllables.places_to_set(source)
    and every syllable in all {
      syllables.is_syllable(source, syllable.span) and is_fitted(house, source, width, syllable)
    }
}

// The syllable is as the table has it, or else it's too wide, and is marked and reported.
spec fn is_fitted(
  house: HouseTable,
  source: [Character],
  width: Width,
  syllable: Syllable,
) -> Bool {
  span = syllable.span
  span.end <= source.size
    and if transcription.cells_for(house, source, span).size <= width {
      transcription.is_transcribed(house, source, syllable)
    } else {
      syllable.starts_word == transcription.starts_word(source, span)
        and syllable.cells == [house.fault_mark]
        and syllable.faults
          == transcription.faults_for(house, source, span)
            + [Fault { at: span.start, problem: :too_wide }]
    }
}

// The piece has one finding for each of its syllable's faults, under its own line.
spec fn reports_its_faults(piece: Piece, source: [Character]) -> Bool {
  piece.findings.map(finding => (finding.problem, some(finding.character)))
      == piece.syllable.faults.map(fault => (fault.problem, source.get(fault.at)?.value))
    and every finding in piece.findings { finding.manuscript_line == piece.manuscript_line }
}

pub spec fn findings_in(pieces: [Piece]) -> [Finding] { pieces.flat_map(piece => piece.findings) }

// No character without a rule, and no misspelled one, is missing from these findings.
pub spec fn lists_every_fault(house: HouseTable, source: [Character], findings: [Finding]) -> Bool {
  opaque
  every at, character in source {
    character.kind is :space
      or ((transcription.has_rule(house, source, at)
          or is_listed(findings, :no_rule, character.value))
        and if spelling.problem_at(source, at) is some(problem) {
          is_listed(findings, problem, character.value)
        })
  }
}

spec fn is_listed(findings: [Finding], problem: Problem, character: Char) -> Bool {
  any finding in findings {
    finding.problem == problem and finding.character == character
  }
}

// The syllables of one manuscript line, each with its print and its findings.
pub fn pieces_of(
  house: HouseTable,
  source: [Character],
  manuscript_line: Int,
  width: Width,
) -> List<Piece> {
  claim are_pieces_of(house, source, manuscript_line, width, result)
  claim every piece in result { piece.syllable.cells.size <= width }
  claim lists_every_fault(house, source, findings_in(result))

  var to_set = fitted_syllables(house, source, width)
  spec all = to_set
  var pieces = List<Piece>(), word_number = 0, quoted = 0
  for syllable in take to_set {
    if syllable.starts_word { word_number += 1 }
    findings = syllable.faults.map(fault => Finding {
      problem: fault.problem,
      manuscript_line,
      word_number,
      character: source[fault.at].value,
      excerpt: excerpts.point_at(source, fault.at),
    })

    print = excerpts.quote(source, quoted, syllable.span.end)
    quoted = syllable.span.end
    starts_mark = syllable.starts_word and is_closing(source[syllable.span.start].value)
    pieces.push(Piece { syllable, starts_mark, manuscript_line, print, findings })
  }

  proof faults_reach_findings(house, source, all, pieces)
  pieces
}

// A word that begins with one of these is a closing mark.
fn is_closing(char: Char) -> Bool { char is '।' | '॥' | '?' | '!' | ',' | ';' | ':' }

fn fitted_syllables(house: HouseTable, source: [Character], width: Width) -> List<Syllable> {
  claim holds_line(house, source, width, result)
  claim every syllable in result { syllable.cells.size <= width }
  claim every at in 0..source.size {
    source[at].kind is :space
      or any syllable in result { transcription.accounts_for(house, source, at, syllable) }
  }

  transcription.transcribe(house, source).map(syllable => fitted(syllable, width, house.fault_mark))
}

// A syllable that's wider than a line can be neither broken nor set, so it becomes a fault.
fn fitted(take syllable: Syllable, width: Width, fault_mark: Cell) -> Syllable {
  claim result.cells.size <= width and result.span == old syllable.span
  claim result.starts_word == old syllable.starts_word
  claim if old syllable.cells.size <= width {
    result == old syllable
  } else {
    result.cells == [fault_mark]
      and result.faults
        == old syllable.faults + [Fault { at: result.span.start, problem: :too_wide }]
  }

  if syllable.cells.size > width {
    syllable.cells = [fault_mark]
    syllable.faults.push(Fault { at: syllable.span.start, problem: :too_wide })
  }

  syllable
}
