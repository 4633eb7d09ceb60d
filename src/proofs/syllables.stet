part of syllables

// Leaving out the syllables that begin with a space leaves out just the spaces.
proof fn spaces_stand_alone(line: [Character], spans: [Span]) {
  require every span in spans { is_syllable(line, span) }
  claim places_in(spans.filter(span => not is_space_at(line, span.start)))
    == places_in(spans).filter(at => not is_space_at(line, at))

  if spans.last() is some(last) {
    before = spans[..spans.size - 1]
    spaces_stand_alone(line, before)
    all_spaces_or_none(line, last)
  }
}

proof fn all_spaces_or_none(line: [Character], span: Span) {
  require is_syllable(line, span)

  spec places = range_list(span.start, span.end)
  claim places.filter(at => not is_space_at(line, at))
    == if is_space_at(line, span.start) { [] } else { places }

  prove every at in span.start + 1..span.end { not is_space_at(line, at) }
  prove if span.start + 1 < span.end { not starts_syllable(line, span.start + 1) }
}
