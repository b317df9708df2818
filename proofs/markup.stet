// Lemmas about the markup's rules alone.

part of markup

pub proof fn nothing_past_the_end(book: [u8], end: Int, marker: Marker) {
  require end >= book.size
  claim offsets_before(book, end, marker) == offsets_before(book, book.size, marker)
}

pub proof fn offsets_are_markers(book: [u8], end: Int, marker: Marker) {
  spec all = offsets_before(book, end, marker)

  claim every at in all { 0 <= at < end and is_marker(book, at, marker) }
  claim every at in 0..end {
    if is_marker(book, at, marker) { all.has(at) }
  }

  claim is_rising(all)

  if end > 0 { offsets_are_markers(book, end - 1, marker) }
}

// Reading further only adds offsets, all of them later.
pub proof fn offsets_split(book: [u8], at: Int, end: Int, marker: Marker) {
  spec earlier = offsets_before(book, at, marker)
  spec all = offsets_before(book, end, marker)

  require 0 <= at <= end

  claim earlier.size <= all.size and all[..earlier.size] == earlier
  claim every n in 0..all.size { (all[n] < at) == (n < earlier.size) }

  if end > at {
    offsets_split(book, at, end - 1, marker)
  } else {
    offsets_are_markers(book, at, marker)
  }
}

// A quotation is open after an odd number of quote marks, and the last of them opened it.
pub proof fn quotes_pair_up(book: [u8], end: Int) {
  spec quotes = offsets_before(book, end, :quote)

  claim is_open(book, end) == (quotes.size % 2 == 1)
  claim if is_open(book, end) { is_open_since(book, end, quotes[quotes.size - 1]) }

  if end > 0 { quotes_pair_up(book, end - 1) }
}
