// Groups a line's characters into written syllables, such as स्त्री or काँ. The digits of a number
// are one syllable too, since they would read as letters on a row without their number sign.
//
// Grouping accepts anything: a misplaced sign stays with the syllable that it was typed in.
// Each space is in a span by itself.
part proofs/syllables

import ./characters { Character, visible_kind_before }

// The characters of a line from `start` up to `end`.
pub data Span { start: Size, end: Size } where start < end

pub fn starts_syllable(line: [Character], at: Int) -> Bool {
  require 0 <= at < line.size

  // A sign is never parted from what it's written on, nor a conjunct or a number cut in two.
  claim if result and at > 0 and line[at - 1].kind is not :space {
    line[at].kind is :consonant | :vowel | :digit | :space | :other
      and not (line[at - 1].kind is :virama and line[at].kind is :consonant)
      and not (line[at - 1].kind is :digit and line[at].kind is :digit)
  }

  // A consonant begins a syllable just if no virama joins it on, however far back that is.
  claim if line[at].kind is :consonant { result == not characters.has_open_virama(line, at) }

  // A digit does just if it begins a number, which nothing invisible can cut in two.
  claim if line[at].kind is :digit {
    result == not any digit in 0..at {
      line[digit].kind is :digit
        and every between in digit + 1..at { line[between].kind is :joiner | :invisible }
    }
  }

  claim if line[at].kind is :space or (at > 0 and line[at - 1].kind is :space) { result }

  // Any other letter or punctuation begins a syllable, so a row can be broken there.
  claim if at == 0 or line[at].kind is :vowel | :other { result }

  if at == 0 or line[at - 1].kind is :space { return true }
  match line[at].kind {
    :vowel_sign | :nukta | :virama | :modifier | :accent | :joiner | :invisible => false
    :consonant => not characters.follows_virama(line, at)
    :digit => visible_kind_before(line, at) != :digit
    :vowel | :space | :other => true
  }
}

// What a joiner or an accent can carry on from: a conjunct's virama, or a number's digit.
const openers: [Character; 2] = [
  Character { value: '\u{94d}', kind: :virama },
  Character { value: '१', kind: :digit },
]

// Whether these characters can be within one syllable, which they needn't begin.
pub fn can_share_one(run: [Character]) -> Bool {
  openers.any(opener => {
    line: List<Character> = [opener] + run
    every at in 2..line.size { not starts_syllable(line, at) }
  })
}

// The span runs from the start of one syllable to the start of the next, or to the line's end.
pub spec fn is_syllable(line: [Character], span: Span) -> Bool {
  is_in_one_syllable(line, span) and (span.end == line.size or starts_syllable(line, span.end))
}

spec fn is_in_one_syllable(line: [Character], span: Span) -> Bool {
  span.end <= line.size
    and starts_syllable(line, span.start)
    and every at in span.start + 1..span.end { not starts_syllable(line, at) }
}

pub spec fn places_in(spans: [Span]) -> [Int] {
  spans.flat_map(span => range_list(span.start, span.end))
}

// The places of all the line's characters but its spaces.
pub spec fn places_to_set(line: [Character]) -> [Int] {
  range_list(0, line.size).filter(at => not is_space_at(line, at))
}

spec fn is_space_at(line: [Character], at: Int) -> Bool { line.get(at)?.kind == :space }

// The line's syllables, without the spaces between its words.
pub fn in_words(line: [Character]) -> List<Span> {
  claim every span in result { is_syllable(line, span) }

  // Only spaces are left out, and nothing is repeated or moved.
  claim places_in(result) == places_to_set(line)
  claim every at in 0..line.size {
    line[at].kind is :space or any span in result { span.start <= at < span.end }
  }

  spans = split(line)
  proof spaces_stand_alone(line, spans)
  spans.filter(span => line[span.start].kind is not :space)
}

pub fn split(line: [Character]) -> List<Span> {
  // Every character is in exactly one syllable, in order.
  claim result.flat_map(span => range_list(span.start, span.end)) == range_list(0, line.size)
  claim every at in 0..line.size {
    any span in result { span.start <= at < span.end }
  }

  // The line is cut just where a syllable starts.
  claim every span in result { is_syllable(line, span) }

  var spans = List<Span>(), start = 0
  for end in 1..line.size + 1 {
    invariant spans.flat_map(span => range_list(span.start, span.end)) == range_list(0, start)
    invariant start == line.size or is_in_one_syllable(line, Span { start, end })

    if end == line.size or starts_syllable(line, end) {
      spans.push(Span { start, end })
      start = end
    }
  }

  spans
}
