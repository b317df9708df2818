fn sheet_of(book: Str) -> Text {
  var index = Index.new()
  _ = index.scan(book)
  cue_sheet(index, book)
}

expect sheet_of("") == ""
expect sheet_of("*LX 1") == "    1  LX 1\n"

test "a cue follows the last words of its own scene" {
  book = "# One\n@A \"1 2 3 4 *5*\n6\" *SQ 1\n# Two\n*LX 2\n*LX 3\n"
  expect sheet_of(book).lines() == [
    "One",
    "    3  SQ 1",
    `         after "... 2 3 4 *5* 6"`,
    "Two",
    "    5  LX 2",
    "    6  LX 3",
  ]
}
