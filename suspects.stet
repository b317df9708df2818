// The workings of `Index.next_suspect`: which quotation to start at, and how to look in one for a
// line that was probably meant as a scene, a speaker or a cue.

part of promptbook

// Returns the number of the first quotation that opens at or after `from`. Half a megabyte can hold
// 131,072 suspects, and a binary search for each would take 9 ms, so this first tries the quotation
// after the last suspect.
inline fn Index.first_speech_from(self, from: Int) -> Size {
  claim result == (count_before(@offsets(:quote), from) + 1) / 2

  quotes = @offsets(:quote)
  last = 2 * @last_suspect
  if last + 2 < quotes.size and quotes[last] < from <= quotes[last + 2] { return @last_suspect + 1 }
  count_before(quotes, from).ceil_div(2)
}

// These are tables because a set's `has` branches on whether the byte is ASCII.
const is_marker_symbol: List<Bool> = List.filled_by(256, byte => marker_symbols.has(u8(byte)))
const is_indent_byte: List<Bool> = List.filled_by(256, byte => indent.has(u8(byte)))

// Below this size, a vector search of a speech takes longer than it saves.
const shortest_searched = 16

// Returns the first marker from `start` to `end` that has only an indent between it and a line
// feed.
inline fn first_hidden_marker(book: [u8], start: Int, end: Int) -> Int? {
  require 0 <= start <= end <= book.size
  claim if result is some(found) { start <= found < end and leads_line(book, found) }
  claim if not follows_indent(book, start) {
    every at in start..(result else end) { not leads_line(book, at) }
  }

  // Most speeches have no marker at all.
  if end - start >= shortest_searched and book[start..end].find_in(marker_symbols) is none {
    return none
  }

  // This uses & and |, and not `and` and `or`, so that it only branches when it has found one.
  var is_indent = false
  for at in start..end {
    invariant if is_indent { follows_indent(book, at) }
    invariant if not follows_indent(book, start) {
      is_indent == follows_indent(book, at)
        and every passed in start..at { not leads_line(book, passed) }
    }

    if is_indent & is_marker_symbol[book[at]] { return at }
    is_indent = (book[at] == '\n') | (is_indent & is_indent_byte[book[at]])
  }

  none
}
