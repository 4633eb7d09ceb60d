import ./helpers { characters_of, sample_house }

test "the digits are just as Python would read them" {
  expect in_devanagari(9876543210) == characters_of("९८७६५४३२१०")
}

test "a number is set against the right margin" {
  expect braille.patterns(row_cells(sample_house(), 120, 6)) == "\u{2800}\u{2800}⠼⠁⠃⠚"
  expect braille.patterns(row_cells(sample_house(), 120, 4)) == "⠼⠁⠃⠚"
  expect row_cells(sample_house(), 120, 3) fails :too_wide(120)
}

test "a number follows every kind of rule, as a word would" {
  house = house_table.parse("""
    fault-mark 12456
    cell १ 1
    cell २ 12
    cell १० 2
    reorder १ २ -> 2 1
    insert 6 between space digit
    insert 3456 before digit
    """)
  expect braille.patterns(row_cells(house, 1210, 4)) == "⠠⠃⠁⠂"
  expect row_cells(house, 20, 4) fails :no_rule(20, '०')
}
