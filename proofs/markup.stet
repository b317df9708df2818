// Lemmas about the markup's rules alone.

part of markup

pub proof fn nothing_past_the_end(book: [u8], end: Int, marker: Marker) {
  require end >= book.size
  claim offsets_before(book, end, marker) == offsets_before(book, book.size, marker)
}

pub proof fn offsets_are_markers(book: [u8], end: Int, marker: Marker) {
  spec all = offsets_before(book, end, marker)

  claim every at in all { 0 <= at < end and is_marker(book, at, marker) }
  claim every at in 0..end {
    if is_marker(book, at, marker) { all.has(at) }
  }

  claim is_rising(all)

  if end > 0 { offsets_are_markers(book, end - 1, marker) }
}

// Reading further only adds offsets, all of them later.
pub proof fn offsets_split(book: [u8], at: Int, end: Int, marker: Marker) {
  spec earlier = offsets_before(book, at, marker)
  spec all = offsets_before(book, end, marker)

  require 0 <= at <= end

  claim earlier.size <= all.size and all[..earlier.size] == earlier
  claim every n in 0..all.size { (all[n] < at) == (n < earlier.size) }

  if end > at { offsets_split(book, at, end - 1, marker) }
}

// A quotation is open after an odd number of quote marks, and the last of them opened it.
pub proof fn quotes_pair_up(book: [u8], end: Int) {
  spec quotes = offsets_before(book, end, :quote)

  claim is_open(book, end) == (quotes.size % 2 == 1)
  claim if is_open(book, end) { is_open_since(book, end, quotes[quotes.size - 1]) }
  claim speeches_before(book, end) == (quotes.size + 1) / 2

  if end > 0 { quotes_pair_up(book, end - 1) }
}

pub proof fn line_breaks_end_lines(book: [u8], end: Int) {
  spec breaks = offsets_before(book, end, :line_break)
  spec line_start = if breaks.is_empty() { 0 } else { breaks[breaks.size - 1] + 1 }

  require 0 <= end <= book.size

  claim breaks.size == book[..end].count(byte => byte == '\n')
  claim is_line_start(book, line_start, of: end)

  if end > 0 { line_breaks_end_lines(book, end - 1) }
}

// The words from an even-numbered quote mark to the next one are a speech.
pub proof fn speech_after(book: [u8], number: Int) {
  spec quotes = offsets_before(book, book.size, :quote)

  require 0 <= 2 * number < quotes.size

  spec opening = quotes[2 * number]
  spec end = quotes.get(2 * number + 1) else book.size
  claim is_speech(book, opening + 1, end), speeches_before(book, opening) == number
  claim every at in opening + 1..=end { is_open(book, at) }

  offsets_are_markers(book, book.size, :quote)
  prove offsets_before(book, opening, :quote).size == 2 * number
  quotes_pair_up(book, opening)
}

// The bytes between one line break and the next are a line.
pub proof fn line_between_breaks(book: [u8], number: Int) {
  spec breaks = offsets_before(book, book.size, :line_break)

  require 1 <= number <= breaks.size + 1

  spec start = if number == 1 { 0 } else { breaks[number - 2] + 1 }
  claim is_line(book, start, breaks.get(number - 1) else book.size, number)

  offsets_are_markers(book, book.size, :line_break)
  offsets_split(book, start, book.size, :line_break)
  line_breaks_end_lines(book, start)
}

// An indent doesn't change a line's tag, or open or close a quotation.
pub proof fn indent_is_ignored(book: [u8], start: Int, first: Int, end: Int) {
  require 0 <= start <= first <= end <= book.size
  require every at in start..first { book[at] is ' ' | '\t' }
  decreases first - start
  claim tag_of(book, start, end) == tag_of(book, first, end)
  claim is_open(book, start) == is_open(book, first)

  if start < first { indent_is_ignored(book, start + 1, first, end) }
}
