import promptbook { Index }
import ./books { Piece, Symbol, book_of, checked_scan, index_of }
import ./plain { Reading }

// Returns what a new index finds, having compared it with the plain reader.
fn checked_reading(book: [u8]) -> Reading {
  var index = Index.new()
  checked_scan(edit index, book).found
}

expect checked_reading("") == Reading {}

expect checked_reading("#A\n@B \"*c\" *D \\*")
  == Reading { scenes: [0], line_breaks: [2], speakers: [3], quotes: [6, 9], cues: [11] }

test "an unfinished quotation is reported where it opened, and hides the rest" {
  expect checked_reading(`"a" * "b \" *`) == Reading { quotes: [0, 2, 6], cues: [4], opened_at: 6 }
  expect checked_reading(`"` + "*".repeat(300)) == Reading { quotes: [0], opened_at: 0 }
}

test "any bytes are indexed as the plain reader does" (book: List<u8>) { _ = checked_reading(book) }

test "every byte value is indexed as the plain reader does" {
  book = List.filled(65, u8(each(0..256)))
  _ = checked_reading(book)
}

test "one index serves book after book" (books: List<List<Piece>>) {
  var index = Index.new()
  for pieces in books { _ = checked_scan(edit index, book_of(pieces)) }
}

test "a copy of an index keeps its book when the original moves on" {
  book = "*LX 1\n*LX 2"
  var index = index_of(book)
  earlier = copy index
  _ = index.scan(`@A "Go`)
  expect index.offsets(:cue).is_empty()
  expect earlier.offsets(:cue) == [0, 6]
  expect earlier.find_cue(book, "LX 2") == 6
}

test "any four symbols may meet at a block's edge" {
  symbols = [`\`, `"`, "*", "a"]
  middle = each(symbols) + each(symbols) + each(symbols) + each(symbols)
  for before in 60..=64 {
    book = " ".repeat(before) + middle + `*"*`
    _ = checked_reading(book)
  }
}

test "only an odd run of backslashes escapes a quote mark, however many blocks it crosses" {
  before = each(0, 1, 62, 63, 64)
  for run in 0..200 {
    at = before + run
    found = checked_reading(" ".repeat(before) + `\`.repeat(run) + `"*`)
    if run % 2 == 1 {
      expect found == Reading { cues: [at + 1] }
    } else {
      expect found == Reading { quotes: [at], opened_at: at }
    }
  }
}

test "the last block may have any length" {
  symbol = each(Symbol.all)
  whole = symbol.text.repeat(130)
  for size in 0..=130 { _ = checked_reading(whole.bytes[..size]) }
}

// What this expects doesn't come from the plain reader, so it would catch a mistake that the two
// share.
test "whatever is said, it's never taken for a cue" (said: List<Piece>, indent: u8) {
  words = book_of(said).replace(`\`, `\\`).replace(`"`, `\"`)
  book = " ".repeat(indent) + "*\"{words}\"*"
  found = checked_reading(book)
  expect found.cues == [Int(indent), book.size - 1]
  expect found.speakers.is_empty() and found.scenes.is_empty() and found.opened_at is none
}
