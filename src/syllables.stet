// Groups a line's characters into written syllables, such as स्त्री or काँ. The digits of a number
// are one syllable too, since they would read as letters on a line without their number sign.
//
// Grouping accepts anything: a misplaced sign stays with the syllable that it was typed in.
// Each space is in a span by itself.
import ./characters { Character, visible_kind_before }

// The characters of a line from `start` up to `end`.
pub data Span { start: Size, end: Size } where start < end

pub fn starts_syllable(line: [Character], at: Int) -> Bool {
  require 0 <= at < line.size

  // A sign is never parted from what it's written on, nor a conjunct or a number cut in two.
  claim if result and at > 0 and line[at - 1].kind is not :space {
    line[at].kind is :consonant | :vowel | :digit | :space | :other
      and not (line[at - 1].kind is :virama and line[at].kind is :consonant)
      and not (line[at - 1].kind is :digit and line[at].kind is :digit)
  }

  claim if at > 1 and line[at - 2].kind is :virama and line[at - 1].kind is :joiner {
    not (result and line[at].kind is :consonant)
  }

  claim if line[at].kind is :space or (at > 0 and line[at - 1].kind is :space) { result }

  if at == 0 or line[at - 1].kind is :space { return true }
  match line[at].kind {
    :vowel_sign | :nukta | :virama | :modifier | :accent | :joiner | :invisible => false
    :consonant => visible_kind_before(line, at) != :virama
    :digit => visible_kind_before(line, at) != :digit
    :vowel | :space | :other => true
  }
}

pub spec fn is_syllable(line: [Character], span: Span) -> Bool {
  span.end <= line.size
    and starts_syllable(line, span.start)
    and every at in span.start + 1..span.end { not starts_syllable(line, at) }
}

pub fn split(line: [Character]) -> List<Span> {
  // Every character is in exactly one syllable, in order.
  claim result.flat_map(span => range_list(span.start, span.end)) == range_list(0, line.size)
  claim every at in 0..line.size {
    any span in result { span.start <= at < span.end }
  }

  // The line is cut just where a syllable starts.
  claim every span in result { is_syllable(line, span) }

  var spans = List<Span>(), start = 0
  for end in 1..line.size + 1 {
    invariant spans.flat_map(span => range_list(span.start, span.end)) == range_list(0, start)
    invariant start == line.size or is_syllable(line, Span { start, end })

    if end == line.size or starts_syllable(line, end) {
      spans.push(Span { start, end })
      start = end
    }
  }

  spans
}
