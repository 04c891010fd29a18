fn page_with(reports: Size) -> Text {
  told = Commentary {
    names: ["Ana", "Ben"],
    lines: List.filled(reports, "Ana sped up."),
    timing: :every_10,
  }

  page("Title", "Puzzle 1", "", told)
}

test "a long commentary shrinks the page's drawing, and isn't cut off" {
  expect page_with(14).contains("viewBox='0 0 794 1123'")

  long = page_with(20)
  expect long.contains("height='297mm' viewBox='0 0 794 1239'")
  expect long.contains("y='1202'>Ana sped up.")
}
