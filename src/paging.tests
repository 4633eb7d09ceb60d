import ./book
import ./braille
import ./helpers { sample_house }

// Each page as its rows in Braille ASCII, with | between them.
fn pages_for(
  manuscript: Str,
  height: Height,
  first: FirstPage = 1,
  width: Width = 5,
) -> List<Text> {
  house = sample_house()
  numbered(house, book.typeset(house, manuscript, width), width, height, first)
    .map(page => page.rows.map(row => braille.ascii(row.cells)).join("|"))
}

test "the number's row counts toward the height, and a short page isn't padded" {
  expect pages_for("क\n म\n र", 3) == ["   #A|  K|  M", "   #B|  R"]
  expect pages_for("क\n म", 2) == ["   #A|  K", "   #B|  M"]
}

test "no page holds only its number" {
  expect pages_for("क\n म\n\n", 3) == ["   #A|  K|  M"]
  expect pages_for(each("", "\n \t\n"), 3, 9999, 1) == []
}

test "the numbers run on from the first page's, for as long as they fit" {
  expect pages_for("क\n म", 2, 9999, 6) == [" #IIII|  K", "#AJJJJ|  M"]
  expect pages_for("क", 2, 9999) == ["#IIII|  K"]
  expect pages_for("क\n म", 2, 9999) fails :too_wide(10000)
}

test "a chapter starts a page, and leaves none empty" {
  expect pages_for("# क\n# म\nर\n# ल", each(3, 9)) == ["   #A|  K", "   #B|  M|  R", "   #C|  L"]
}

test "a section follows an empty row just if one more row would fit after it" {
  expect pages_for("क\n## म", 5) == ["   #A|  K||  M"]
  expect pages_for("क\n## म", each(2, 3, 4)) == ["   #A|  K", "   #B|  M"]
  expect pages_for("क\n## कलम घर", 6) == ["   #A|  K|| KLM| <R"]
  expect pages_for("क\n## कलम घर", 5) == ["   #A|  K", "   #B| KLM| <R"]
}

test "a section that another follows doesn't end a page" {
  expect pages_for("{"क\n\n".repeat(21)}## एक\n## दुई\nर", 25)
    == ["   #A{"|  K".repeat(21)}", "   #B| EK|| DU9|  R"]
}

test "a section that opens the book has no empty row" {
  expect pages_for("\n## म\nक", 9) == ["   #A|  M|  K"]
}

test "a heading that's longer than a page runs on" {
  expect pages_for("क\n{each("#", "##")} कलम कलम कलम\nर", 3)
    == ["   #A|  K", "   #B| KLM| KLM", "   #C| KLM|  R"]
}

type RowCount = Int where 1 <= it <= 3
type SmallHeight = Int where 2 <= it <= 12

// Each passage is a run of headings and then a paragraph, all given by their numbers of rows.
test "headings that a page could hold with their text are never parted from it" (
  passages: List<(List<RowCount>, RowCount)>,
  height: SmallHeight,
) {
  var manuscript = "", runs = List<(Int, Int)>(), line = 1
  for (headings, paragraph) in passages {
    for rows in headings { manuscript.add("##{" कलम".repeat(rows)}\n") }
    manuscript.add("{" कलम".repeat(paragraph)}\n")

    // The headings, an empty row between each two, the page's number and one row of text.
    if headings.sum() + headings.size - 1 + 2 <= height { runs.push((line, line + headings.size)) }
    line += headings.size + 1
  }

  house = sample_house()
  pages = numbered(house, book.typeset(house, manuscript, 5), 5, height, 1)
  for (heading, text) in runs {
    expect pages.find_where(page => page.rows.any(row => row.line_number == heading))
      == pages.find_where(page => page.rows.any(row => row.line_number == text))
  }
}
