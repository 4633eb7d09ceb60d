import ./helpers { sample_house }
import ./plain

test "a row of any length has every fault listed" {
  rows = plain.typeset(sample_house(), "x ".repeat(1000), 2000)
  entries = List.filled_by(1000, at => {
    "line 1, word {at + 1} (page 1, row 1): no rule in the table: U+0078 LATIN SMALL LETTER X in [x]\n"
  })

  expect fault_list(paging.plain(rows, 25)) == "1,000 faults:\n{entries.join("")}"
}

test "a row whose characters print no cells is still flagged" {
  expect proof_pages(paging.plain(plain.typeset(sample_house(), "\u{200d}", 40), 25))
    == "Page 1 of 1\nrow   line\n  1      1 !\n             <U+200D>\n\n"
}
