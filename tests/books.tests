// The books that tests share, and the two ways to scan one.

import promptbook { Ending, Index }
import sim
import ./plain { Reading }

pub const lighthouse: [u8] = embed "../demo/lighthouse.book"

// Three departments, with a cue that has no number and one that's hidden in dialogue.
pub const mixed = "*LX 1\n*SQ 1\n@A \"*LX 2\" *lx dim\n*LXQ 2\n*LX 2.5\n"

// Generated books are made of these, and are much richer in markers and long runs than random
// bytes.
pub table Symbol | text: Str {
  scene          | "#"
  speaker        | "@"
  cue            | "*"
  quote          | "\""
  line_break     | "\n"
  backslash      | "\\"
  letter         | "a"
  accent         | "ª"  // Its second byte is a * with the top bit set.
}

pub type RunLength = Int where 0 <= it <= 140
pub type Piece = one(Symbol) | escaped(Symbol) | run(Symbol, RunLength)

pub fn book_of(pieces: [Piece]) -> Text {
  var book = ""
  for piece in pieces {
    match piece {
      :one(symbol) => book.add(symbol.text)
      :escaped(symbol) => book.add("\\{symbol.text}")
      :run(symbol, length) => book.add(symbol.text.repeat(length))
    }
  }

  book
}

pub fn index_of(book: [u8]) -> Index {
  var index = Index.new()
  _ = index.scan(book)
  index
}

// What a scan found, and how many bytes it asked the heap for.
pub data Scan { found: Reading, allocated: Int }

// Scans a book, and expects the index to be what the plain reader finds.
pub fn checked_scan(edit index: Index, book: [u8]) -> Scan {
  var ending = Ending.complete
  allocated = sim.bytes_allocated(() => { ending = index.scan(book) })
  found = plain.as_reading(index, ending)
  expect found == plain.read_book(book)
  expect index.book_size == book.size
  Scan { found, allocated }
}
