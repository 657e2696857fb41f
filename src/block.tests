test "comments, blank lines and Windows line endings are skipped" {
  expect read("\u{feff}# Four patch\r\n\r\n  AB\r\n  BA\r\n").drawing.patches.size == 4
}

test "a mistake gives its line in the file" {
  expect read("# Ragged\n\nAB\nC") fails Mistake { line: 4, .. }
  expect read("# Empty") fails Mistake { line: 1, message: "there's no grid of letters" }
}
