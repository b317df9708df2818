// Undoes the escapes in a stretch of a book, so that it can be shown.

import ./markup { is_escaped, shown_bytes }

// Returns the bytes from `start` to `end`, without the backslashes that escape a special one.
pub fn undone(book: [u8], start: Int, end: Int) -> List<u8> {
  require 0 <= start <= end <= book.size
  claim result == shown_bytes(book, start, end)

  var shown = List<u8>(), is_escaping = follows_escape(book, start)
  for at in start..end {
    invariant is_escaping == is_escaped(book, at)
    invariant shown + shown_bytes(book, at, end) == shown_bytes(book, start, end)

    is_escaping = book[at] == '\\' and not is_escaping
    is_dropped = is_escaping and at + 1 < end and book[at + 1] is '#' | '@' | '*' | '"' | '\\'
    if not is_dropped { shown.push(book[at]) }
  }

  shown
}

// A book may be all backslashes, so a run is measured this many at a time.
const long_run = [u8('\\'); 64]

// True if an odd run of backslashes ends just before `at`.
fn follows_escape(book: [u8], at: Int) -> Bool {
  require 0 <= at <= book.size
  claim result == is_escaped(book, at)

  var first = at
  while first > 0 and book[first - 1] == '\\' {
    invariant 0 <= first <= at, every k in first..at { book[k] == '\\' }

    first -= if book[..first].ends_with(long_run) { long_run.size } else { 1 }
  }

  prove every k in first..at + 1 { is_escaped(book, k) == ((k - first) % 2 == 1) }
  (at - first) % 2 == 1
}
