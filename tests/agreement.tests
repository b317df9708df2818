test "one index agrees with the plain reader on a long book, and then on a short one" {
  var index = Index.new()
  expect scans_as_plain_reader(edit index, "#a\n@b \"*c\\\"\n\" *d\n".repeat(500))
  expect scans_as_plain_reader(edit index, `*a "b`)
}

test "the lines of any bytes join up into those bytes" (book: List<u8>) {
  var index = Index.new()
  _ = index.scan(book)
  expect joined_lines(index, book) == book
}
