import ./helpers { characters_of }

test "invisible characters are spelled out, unless they belong there" {
  line = characters_of("क\u{200d}\t\x1b[2J\u{202e} र्\u{200d}य")
  expect quote(line, 0, line.size) == "क<U+200D> <U+001B>[2J<U+202E> र्\u{200d}य"
}

test "a fault is pointed out in its word" {
  expect point_at(characters_of("यो कििताब हो"), 5) == "कि[◌\u{93f}]ताब"
  expect point_at(characters_of("क\u{200d}लम"), 1) == "क[U+200D]लम"
  expect point_at(characters_of("x"), 0) == "[x]"
}

test "only the nearest part of a long word is quoted" {
  side = "क".repeat(20)
  expect point_at(characters_of("{side}x{side}"), 20) == "{side}[x]{side}"
  expect point_at(characters_of("क{side}x{side}क"), 21) == "…{side}[x]{side}…"
}
