// Generated books, which are much richer in markers and long runs than random bytes are.

import promptbook { Index }

pub table Symbol | text: Str {
  scene          | "#"
  speaker        | "@"
  cue            | "*"
  quote          | "\""
  line_break     | "\n"
  backslash      | "\\"
  letter         | "a"
  accent         | "ª"  // Its second byte is a * with the top bit set.
}

pub type RunLength = Int where 0 <= it <= 140
pub type Piece = one(Symbol) | escaped(Symbol) | run(Symbol, RunLength)

pub fn book_of(pieces: [Piece]) -> Text {
  var book = ""
  for piece in pieces {
    match piece {
      :one(symbol) => book.add(symbol.text)
      :escaped(symbol) => book.add("\\{symbol.text}")
      :run(symbol, length) => book.add(symbol.text.repeat(length))
    }
  }

  book
}

pub fn index_of(book: [u8]) -> Index {
  var index = Index.new()
  _ = index.scan(book)
  index
}
