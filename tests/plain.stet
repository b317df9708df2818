// The byte-at-a-time reader that the scanner has to agree with. It's written from the markup's
// rules, and has to stay apart from the scanner, so that one slip can't change both.

import promptbook { Ending, Index, Line, Span, Suspect, Tag }
import ../markup { is_open, is_open_since, offsets_before }

pub data Reading {
  scenes: List<Int> = [],
  speakers: List<Int> = [],
  cues: List<Int> = [],
  quotes: List<Int> = [],
  line_breaks: List<Int> = [],
  opened_at: Int? = none,
}

// True if this is what markup.stet's rules give for the bytes before `end`.
spec fn Reading.is_of(self, book: [u8], end: Int) -> Bool {
  @scenes == offsets_before(book, end, :scene)
    and @speakers == offsets_before(book, end, :speaker)
    and @cues == offsets_before(book, end, :cue)
    and @quotes == offsets_before(book, end, :quote)
    and @line_breaks == offsets_before(book, end, :line_break)
    and (@opened_at is not none) == is_open(book, end)
    and if @opened_at is some(opening) { is_open_since(book, end, opening) }
}

pub fn read_book(book: [u8]) -> Reading {
  claim result.is_of(book, book.size)

  var reading = Reading {}, is_escaped = false
  for at, byte in book {
    invariant reading.is_of(book, at) and is_escaped == markup.is_escaped(book, at)

    if byte == '\n' { reading.line_breaks.push(at) }
    if is_escaped {
      is_escaped = false
    } else if byte == '\\' {
      is_escaped = true
    } else if byte == '"' {
      reading.quotes.push(at)
      reading.opened_at = if reading.opened_at is none { at } else { none }
    } else if reading.opened_at is none {
      if byte == '#' { reading.scenes.push(at) }
      if byte == '@' { reading.speakers.push(at) }
      if byte == '*' { reading.cues.push(at) }
    }
  }

  reading
}

// Puts what a scan found in the same form, to compare the two.
pub fn as_reading(index: Index, ending: Ending) -> Reading {
  Reading {
    scenes: copy index.offsets(:scene),
    speakers: copy index.offsets(:speaker),
    cues: copy index.offsets(:cue),
    quotes: copy index.offsets(:quote),
    line_breaks: copy index.offsets(:line_break),
    opened_at: if ending is :unfinished_quotation(at) { at } else { none },
  }
}

// Looks ahead from each line feed in dialogue, where the package carries a flag through a speech.
pub fn suspects(book: [u8]) -> List<Suspect> {
  var found = List<Suspect>()
  for quotes in read_book(book).quotes.chunks(2) {
    for at in quotes[0]..(quotes.get(1) else book.size) {
      if book[at] != '\n' { continue }
      indent = book[at + 1..].find_where(byte => byte != ' ' and byte != '\t') else break
      if book[at + 1 + indent] is '#' | '@' | '*' {
        found.push(Suspect { opened_at: quotes[0], marker_at: at + 1 + indent })
        break
      }
    }
  }

  found
}

// Splits the book at its line feeds, and tags each line by the markers that `read_book` finds.
pub fn lines(book: [u8]) -> List<Line> {
  reading = read_book(book)
  var found = List<Line>(), start = 0
  for text in book.split('\n') {
    var tag: Tag = if text.all(byte => byte is ' ' | '\t' | '\r') { :blank } else { :plain }
    if text.find_where(byte => byte != ' ' and byte != '\t') is some(indent) {
      if reading.scenes.has(start + indent) { tag = :scene }
      if reading.speakers.has(start + indent) { tag = :speaker }
      if reading.cues.has(start + indent) { tag = :cue }
    }

    found.push(Line { span: Span { start, end: start + text.size }, tag })
    start += text.size + 1
  }

  found
}
