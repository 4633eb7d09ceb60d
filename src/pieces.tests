import ./helpers { syllable_of }

test "a syllable that's wider than a row is marked and reported" {
  expect fitted(syllable_of(4, true), 4, 20) == syllable_of(4, true)
  too_wide = fitted(syllable_of(5, true), 4, 20)
  expect too_wide.cells == [20] and too_wide.faults == [Fault { at: 0, problem: :too_wide }]
}
