// Ties the index to the plain reader and to the book itself, so that nobody has to take markup.stet
// on trust.

import promptbook { Index }
import ./plain

// Whatever an index held before, scanning leaves in it just what the plain reader finds, and
// reports the same unfinished quotation.
pub fn scans_as_plain_reader(edit index: Index, book: [u8]) -> Bool {
  claim result

  ending = index.scan(book)
  plain.as_reading(index, ending) == plain.read_book(book)
}

// Asks for each line until there's none, and joins them with line feeds. That's the whole book.
pub fn joined_lines(index: Index, book: [u8]) -> List<u8> {
  proved require book == index.book
  claim result == book

  var joined = List<u8>(), number = 1
  while index.line(book, number) is some(line) {
    invariant if number == 1 {
      joined.is_empty()
    } else {
      number > 1 and index.line(book, number - 1) is some(last) and joined == book[..last.span.end]
    }

    if number > 1 { joined.push('\n') }
    joined.extend(book[line.span.start..line.span.end])
    number += 1
  }

  joined
}
