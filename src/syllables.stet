// Groups a word's characters into written syllables, such as स्त्री or काँ. The digits of a number
// are one syllable too, since they would read as letters on a line without their number sign.
//
// Grouping accepts anything: a misplaced sign stays with the syllable that it was typed in.
import ./characters { Character, visible_kind_before }

// The characters of a word from `start` up to `end`.
pub data Span { start: Size, end: Size } where start < end

pub fn starts_syllable(word: [Character], at: Int) -> Bool {
  require 0 <= at < word.size

  // A sign is never parted from what it's written on, nor a conjunct or a number cut in two.
  claim if result and at > 0 {
    word[at].kind is :consonant | :vowel | :digit | :space | :other
      and not (word[at - 1].kind is :virama and word[at].kind is :consonant)
      and not (word[at - 1].kind is :digit and word[at].kind is :digit)
  }

  if at == 0 { return true }
  match word[at].kind {
    :vowel_sign | :nukta | :virama | :modifier | :accent | :joiner | :invisible => false
    :consonant => visible_kind_before(word, at) != :virama
    :digit => visible_kind_before(word, at) != :digit
    :vowel | :space | :other => true
  }
}

pub spec fn is_syllable(word: [Character], span: Span) -> Bool {
  span.end <= word.size
    and starts_syllable(word, span.start)
    and every at in span.start + 1..span.end { not starts_syllable(word, at) }
}

pub fn split(word: [Character]) -> List<Span> {
  // Every character is in exactly one syllable, in order.
  claim result.flat_map(span => range_list(span.start, span.end)) == range_list(0, word.size)

  // The word is cut just where a syllable starts.
  claim every span in result { is_syllable(word, span) }

  var spans = List<Span>(), start = 0
  for end in 1..word.size + 1 {
    invariant 0 <= start < end and (start < word.size or start == end - 1)
    invariant end <= word.size or start == word.size
    invariant spans.flat_map(span => range_list(span.start, span.end)) == range_list(0, start)
    invariant every span in spans { is_syllable(word, span) }
    invariant start == word.size or is_syllable(word, Span { start, end })

    if end == word.size or starts_syllable(word, end) {
      spans.push(Span { start, end })
      start = end
    }
  }

  spans
}
