import promptbook { Marker, Position, Span }
import ./books { Piece, book_of, index_of }

test "the cursor steps from cue to cue, over dialogue" {
  index = index_of(`*a "*b" *c`)
  expect index.next(:cue, from: 0) == 0
  expect index.next(:cue, from: 1) == 8
  expect index.next(:cue, from: 9) is none
  expect index.previous(:cue, before: Int.max_value()) == 8
  expect index.previous(:cue, before: 8) == 0
  expect index.previous(:cue, before: 0) is none
}

test "a span includes its start and not its end" {
  index = index_of("*****")
  expect index.within(:cue, Span { start: 1, end: 3 }) == [1, 2]
  expect index.within(:cue, Span { start: 3, end: 1 }).is_empty()
}

test "searches agree with looking at every offset" (
  pieces: List<Piece>,
  marker: Marker,
  span: Span,
) {
  index = index_of(book_of(pieces))
  all = index.offsets(marker)
  expect index.next(marker, span.start) == all.filter(at => at >= span.start).min()
  expect index.previous(marker, span.end) == all.filter(at => at < span.end).max()
  expect index.within(marker, span) == all.filter(at => span.start <= at < span.end)
}

test "every offset has the position that counting would give" (pieces: List<Piece>) {
  book = book_of(pieces)
  index = index_of(book)
  var line = 1, column = 1
  for at, byte in book.bytes {
    expect index.position(at) == Position { line, column }
    (line, column) = if byte == '\n' { (line + 1, 1) } else { (line, column + 1) }
  }

  expect index.position(book.size) == Position { line, column }
}
