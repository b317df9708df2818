// Lemmas that lead from searching the index to the markup's rules.

part of promptbook

// A search passes over just the markers that a reader would have met by then.
proof fn Index.counts_markers(self, at: Int, marker: Marker) {
  spec earlier = offsets_before(@book, at, marker)

  require 0 <= at <= @book_size

  claim count_before(@offsets(marker), at) == earlier.size
  claim @offsets(marker)[..earlier.size] == earlier

  // The markers before `at` come first in the index, and so are those that a search passes.
  markup.offsets_split(@book, at, @book_size, marker)
}

spec fn quotes_of(book: [u8]) -> [Int] { offsets_before(book, book.size, :quote) }

// Returns the offset of a quote mark, or the book's end if there aren't that many.
spec fn nth_quote(book: [u8], n: Int) -> Int { quotes_of(book).get(n) else book.size }

// True if no line begins with a marker in the speeches that have these numbers.
spec fn are_clear(book: [u8], first: Int, end: Int) -> Bool {
  every number in first..end {
    every at in nth_quote(book, 2 * number) + 1..nth_quote(book, 2 * number + 1) {
      not leads_line(book, at)
    }
  }
}

// A quotation that's open is one of the numbered speeches.
proof fn is_numbered(book: [u8], opening: Int, at: Int) {
  spec number = speeches_before(book, opening)

  require is_open_since(book, at, opening), at < book.size, book[at] != '"'

  claim 0 <= 2 * number < quotes_of(book).size
  claim nth_quote(book, 2 * number) == opening, at < nth_quote(book, 2 * number + 1)

  markup.quotes_pair_up(book, opening)
  markup.offsets_split(book, opening + 1, book.size, :quote)
}

proof fn first_is_found(book: [u8], from: Int, first: Int, number: Int, found: Int) {
  require 0 <= first <= number, 2 * number < quotes_of(book).size
  require every n in 0..first { nth_quote(book, 2 * n) < from }
  require are_clear(book, first, number)
  require every at in nth_quote(book, 2 * number) + 1..found { not leads_line(book, at) }
  claim every opening in from..book.size {
    every at in opening..book.size {
      if hides_marker(book, opening, at) { (nth_quote(book, 2 * number), found) <= (opening, at) }
    }
  } by {
    markup.offsets_are_markers(book, book.size, :quote)
    if hides_marker(book, opening, at) { is_numbered(book, opening, at) }
  }
}

proof fn none_is_left(book: [u8], from: Int, first: Int) {
  require 0 <= first, every n in 0..first { nth_quote(book, 2 * n) < from }
  require are_clear(book, first, (quotes_of(book).size + 1) / 2)
  claim every opening in from..book.size {
    every at in opening..book.size { not hides_marker(book, opening, at) }
  } by {
    if hides_marker(book, opening, at) { is_numbered(book, opening, at) }
  }

  claim every at in 0..book.size {
    if from <= 0 and leads_line(book, at) {
      not is_open(book, at) and not markup.is_escaped(book, at)
    }
  } by {
    markup.quotes_pair_up(book, at)
  }
}

proof fn none_means_rising(book: [u8]) {
  require numbering.are_problems_before(book, [], book.size)
  claim every later in 0..book.size {
    every earlier in 0..later {
      name = label_of(book, later)
      if is_numbered_in(book, earlier, name.department) and is_marker(book, later, :cue) {
        name.number.size > 0 and label_of(book, earlier).value().is_below(name.value())
      }
    }
  } by {
    prove every cue in 0..book.size {
      every fault: Fault { not has_fault(book, cue, fault) }
    } by {
      no_fault(book, cue, fault)
    }

    no_fault(book, later, :unnumbered)
    if is_numbered_in(book, earlier, label_of(book, later).department)
        and is_marker(book, later, :cue) {
      naming.numbers_rise(book, earlier, later)
    }
  }
}

proof fn no_fault(book: [u8], cue: Int, fault: Fault) {
  require numbering.are_problems_before(book, [], book.size)
  claim not has_fault(book, cue, fault)
}
