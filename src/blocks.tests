import ./braille
import ./helpers { sample_house }

fn rows_for(manuscript: Str, width: Width) -> List<Row> {
  typeset(sample_house(), manuscript, width)
}

// The rows' braille, with _ for a blank cell.
fn braille_for(manuscript: Str, width: Width = 40) -> List<Text> {
  rows_for(manuscript, width).map(row => braille.patterns(row.cells).replace("\u{2800}", "_"))
}

test "lines run together, and a line end is one space" {
  manuscript = each("क\nम", "क \t\nम\n", "क\r\nम  \r\n")
  expect braille_for(manuscript) == ["__⠅_⠍"]
  expect rows_for(manuscript, 40).map(row => row.print) == ["क म"]
}

test "a blank line or an indent starts a paragraph, and gives no row" {
  manuscript = each("क\n\nम", "\n\nक\n \t\n\nम\n\n", "क\n म", "  क\n\tम")
  expect braille_for(manuscript) == ["__⠅", "__⠍"]
  expect rows_for(manuscript, 40).map(row => row.print) == ["क", "म"]
  expect braille_for(each("", "\n", " \t\n\n")) == []
}

test "the indent takes room from the first row alone" {
  expect braille_for("क म क म क", 5) == ["__⠅_⠍", "⠅_⠍_⠅"]
  expect braille_for("क म क म क", 4) == ["__⠅", "⠍_⠅", "⠍_⠅"]
}

test "there's no indent if the first word wouldn't fit whole after it" {
  expect braille_for("कलम", 5) == ["__⠅⠇⠍"]
  expect braille_for("कलम", 4) == ["⠅⠇⠍"]
  expect braille_for("कलम", 2) == ["⠅⠇", "⠍"]
  expect braille_for("क", each(1, 2)) == ["⠅"]

  // This syllable is too wide, and its fault mark does fit.
  expect braille_for("स्त्री", 3) == ["__⠻"]
}

test "a row has the line that it begins on, and a fault keeps its own" {
  rows = rows_for("क  म\nx क कलमकलमकलमx\nम", 9)
  expect rows.map(row => (row.manuscript_line, row.print[..]))
    == [(1, "क  म x क"), (2, "कलमकलमकलम"), (2, "x म")]
  expect rows.map(row => row.findings.map(each => (each.manuscript_line, each.word_number)))
    == [[(2, 1)], [], [(2, 3)]]
}

test "a syllable never runs on across a line end" {
  expect braille_for("१\n२ क्\nष") == ["__⠼⠁_⠼⠃_⠈⠅_⠯"]
}
