// Ties the scanner to the plain reader itself, so that nobody has to take markup.stet on trust.

import promptbook { Index }
import ./plain

// Whatever an index held before, scanning leaves in it just what the plain reader finds, and
// reports the same unfinished quotation.
pub fn scans_as_plain_reader(edit index: Index, book: [u8]) -> Bool {
  claim result

  ending = index.scan(book)
  plain.as_reading(index, ending) == plain.read_book(book)
}
