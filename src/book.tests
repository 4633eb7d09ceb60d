import ./braille
import ./helpers { sample_house }

fn rows_for(manuscript: Str, width: Width) -> List<Row> {
  typeset(sample_house(), manuscript, width).flat_map(block => block.rows)
}

// The rows' braille, with _ for a blank cell.
fn braille_for(manuscript: Str, width: Width = 40) -> List<Text> {
  rows_for(manuscript, width).map(row => braille.patterns(row.cells).replace("\u{2800}", "_"))
}

test "lines run together, and a line end is one space" {
  manuscript = each("क\nम", "क \t\nम\n", "क\r\nम  \r\n")
  expect braille_for(manuscript) == ["__⠅_⠍"]
  expect rows_for(manuscript, 40).map(row => row.print) == ["क म"]
}

test "a blank line or an indent starts a paragraph, and gives no row" {
  manuscript = each("क\n\nम", "\n\nक\n \t\n\nम\n\n", "क\n म", "  क\n\tम")
  expect braille_for(manuscript) == ["__⠅", "__⠍"]
  expect rows_for(manuscript, 40).map(row => row.print) == ["क", "म"]
  expect braille_for(each("", "\n", " \t\n\n")) == []
}

test "the indent takes room from the first row alone" {
  expect braille_for("क म क म क", 5) == ["__⠅_⠍", "⠅_⠍_⠅"]
  expect braille_for("क म क म क", 4) == ["__⠅", "⠍_⠅", "⠍_⠅"]
}

test "there's no indent if the first word wouldn't fit whole after it" {
  expect braille_for("कलम", 5) == ["__⠅⠇⠍"]
  expect braille_for("कलम", 4) == ["⠅⠇⠍"]
  expect braille_for("कलम", 2) == ["⠅⠇", "⠍"]
  expect braille_for("क", each(1, 2)) == ["⠅"]

  // This syllable is too wide, and its fault mark does fit.
  expect braille_for("स्त्री", 3) == ["__⠻"]
}

test "nor if its marks wouldn't" {
  expect braille_for(each("घर । ?", "घर\n।\n?"), 8) == ["__⠣⠗_⠲_⠦"]
  expect braille_for(each("घर । ?", "घर\n।\n?"), each(6, 7)) == ["⠣⠗_⠲_⠦"]
  expect braille_for("क । ॥॥", 5) == ["⠅_⠲", "⠲⠲⠲⠲"]
  expect braille_for("। ?", 4) == ["⠲_⠦"]
}

test "a mark doesn't reach back past the start of its paragraph or heading" {
  expect braille_for(each("क म\n\n।", "क म\n ।"), 5) == ["__⠅_⠍", "__⠲"]
  expect braille_for("क म\n{each("#", "##")} ।\n?", 5) == ["__⠅_⠍", "__⠲", "__⠦"]
}

test "a row has the line that it begins on, and a fault keeps its own" {
  rows = rows_for("क  म\nx क कलमकलमकलमx\nम", 9)
  expect rows.map(row => (row.line_number, row.print[..]))
    == [(1, "क  म x क"), (2, "कलमकलमकलम"), (2, "x म")]
  expect rows.map(row => row.findings.map(each => (each.line_number, each.word_number)))
    == [[(2, 1)], [], [(2, 3)]]
}

test "a syllable never runs on across a line end" {
  expect braille_for("१\n२ क्\nष") == ["__⠼⠁_⠼⠃_⠈⠅_⠯"]
}

fn styles_for(manuscript: Str) -> List<Style> {
  typeset(sample_house(), manuscript, 40).map(block => block.style)
}

test "a heading is a line by itself" {
  expect styles_for("क\n# म\nर\nल\n## म\n \t#\tम \nर")
    == [:paragraph, :chapter, :paragraph, :section, :chapter, :paragraph]
  expect styles_for("\u{feff}## म\r\n") == [:section]
}

test "any other # is ordinary text" {
  line = each("#", "## \t", "#म", "#म र", "### म", "म # र", "#\u{200d} म", "#\u{951} म", "#\u{a0}म")
  expect styles_for("क\n{line}\nर") == [:paragraph]
  findings = rows_for(line, 40).flat_map(row => row.findings)
  expect findings.count(finding => finding.character == '#') == line.count("#")
}

test "each row of a heading is centered" {
  expect braille_for("# कलम", 8) == ["__⠅⠇⠍"]
  expect braille_for("## कलम र घर", 5) == ["⠅⠇⠍_⠗", "_⠣⠗"]
  expect braille_for("# कलमकलम", 5) == ["⠅⠇⠍⠅⠇", "__⠍"]
}

test "a marker isn't set, even if it has a rule, but counts as a word" {
  rule = each("", "cell U+0023 1", "cell U+0023 1-1-1-1-1-1")
  house = house_table.parse("{helpers.sample_table.utf8_lossy()}{rule}")
  [row] = typeset(house, " {each("#", "##")}  x  म ", 5)[0].rows else panic("it's one row")
  expect braille.patterns(row.cells) == "\u{2800}⠻\u{2800}⠍" and row.print == "x  म"
  expect row.findings.map(finding => (finding.word_number, finding.character)) == [(2, 'x')]
}

test "only the first word is a marker" { expect braille_for("# ## #", 4) == ["⠻⠻_⠻"] }
