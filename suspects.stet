// Looks in a quotation for a line that was probably meant as a scene, a speaker or a cue.

const markers = ascii_set("#@*")
const blanks = ascii_set(" \t")

// Returns the first marker from `start` to `end` that has only blanks between it and a line feed.
pub inline fn first_hidden_marker(book: [u8], start: Int, end: Int) -> Int? {
  require 0 <= start <= end <= book.size

  // This uses & and |, and not `and` and `or`, so that it only branches when it has found one.
  var is_indent = false
  for at in start..end {
    if is_indent & markers.has(book[at]) { return at }
    is_indent = (book[at] == '\n') | (is_indent & blanks.has(book[at]))
  }

  none
}
