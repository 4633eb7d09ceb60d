const readme: [u8] = embed "../README.md"

test "README.md says what each fault's message means" {
  expect readme.contains("\n| {each(Problem.all).message} | ")
}
