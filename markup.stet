// The markup's rules, one byte at a time. The scanner's claims are stated in these words, and none
// of the scanner's code may use them, so that one slip can't change both.

pub module

part proofs/markup

// The bytes that the index records. A backslash makes the byte after it ordinary, unless that's a
// line break, which always counts so that line numbers agree with the editor's.
pub type Marker =
  | scene       // a # outside dialogue
  | speaker     // an @ outside dialogue
  | cue         // a * outside dialogue
  | quote       // a " that opens or closes dialogue
  | line_break  // a line feed, anywhere

// What the margin shows beside a line. Its indent is the spaces and tabs that it begins with.
pub type Tag =
  | scene    // a scene's marker follows the indent
  | speaker  // a speaker's does
  | cue      // a cue's does
  | blank    // it has nothing but spaces, tabs and carriage returns
  | plain    // any other line

pub spec fn is_byte(book: [u8], at: Int, byte: u8) -> Bool {
  0 <= at < book.size and book[at] == byte
}

// A byte is escaped if the one before it is a backslash that isn't.
pub spec fn is_escaped(book: [u8], at: Int) -> Bool {
  at > 0 and is_byte(book, at - 1, '\\') and not is_escaped(book, at - 1)
}

pub spec fn is_unescaped(book: [u8], at: Int, byte: u8) -> Bool {
  is_byte(book, at, byte) and not is_escaped(book, at)
}

// True if a quotation is open just before the byte at `at`. Each quote mark opens or closes one.
pub spec fn is_open(book: [u8], at: Int) -> Bool {
  at > 0 and is_open(book, at - 1) != is_unescaped(book, at - 1, '"')
}

// True if the quotation that's open just before `at` was opened by the mark at `opening`.
pub spec fn is_open_since(book: [u8], at: Int, opening: Int) -> Bool {
  opening < at
    and is_unescaped(book, opening, '"')
    and not is_open(book, opening)
    and every between in opening + 1..at { not is_unescaped(book, between, '"') }
}

// Counts the quotations that open before `end`.
pub spec fn speeches_before(book: [u8], end: Int) -> Int {
  if end <= 0 { return 0 }
  speeches_before(book, end - 1) + Int(is_open(book, end) and not is_open(book, end - 1))
}

// True if these bytes are all the words of one quotation, up to its closing mark or the book's end.
pub spec fn is_speech(book: [u8], start: Int, end: Int) -> Bool {
  is_open_since(book, end, start - 1) and (end == book.size or is_unescaped(book, end, '"'))
}

pub spec fn is_marker(book: [u8], at: Int, marker: Marker) -> Bool {
  match marker {
    :scene => is_unescaped(book, at, '#') and not is_open(book, at)
    :speaker => is_unescaped(book, at, '@') and not is_open(book, at)
    :cue => is_unescaped(book, at, '*') and not is_open(book, at)
    :quote => is_unescaped(book, at, '"')
    :line_break => is_byte(book, at, '\n')
  }
}

// Returns the offsets of one kind of marker, for a reader who has got as far as `end`.
pub spec fn offsets_before(book: [u8], end: Int, marker: Marker) -> [Int] {
  if end <= 0 { return [] }
  earlier = offsets_before(book, end - 1, marker)
  if is_marker(book, end - 1, marker) { earlier + [end - 1] } else { earlier }
}

// True if the line that has the offset `of` begins at `start`.
pub spec fn is_line_start(book: [u8], start: Int, of: Int) -> Bool {
  0 <= start <= of
    and (start == 0 or is_byte(book, start - 1, '\n'))
    and every at in start..of { not is_byte(book, at, '\n') }
}

// True if these bytes are all of the line that has this number, apart from its line feed.
pub spec fn is_line(book: [u8], start: Int, end: Int, number: Int) -> Bool {
  is_line_start(book, start, of: end)
    and (end == book.size or is_byte(book, end, '\n'))
    and number == 1 + book[..start].count(byte => byte == '\n')
}

// Returns the tag of the line from `start` to `end`.
pub spec fn tag_of(book: [u8], start: Int, end: Int) -> Tag {
  require 0 <= start, end <= book.size
  decreases end - start

  if start >= end { return :blank }
  if book[start] is ' ' | '\t' { return tag_of(book, start + 1, end) }
  if is_marker(book, start, :scene) { return :scene }
  if is_marker(book, start, :speaker) { return :speaker }
  if is_marker(book, start, :cue) { return :cue }
  is_blank = every at in start..end { book[at] is ' ' | '\t' | '\r' }
  if is_blank { :blank } else { :plain }
}

// True if there's a line feed before `at`, with nothing but spaces and tabs between.
pub spec fn follows_indent(book: [u8], at: Int) -> Bool {
  if at <= 0 or at > book.size { return false }
  book[at - 1] == '\n' or (book[at - 1] is ' ' | '\t' and follows_indent(book, at - 1))
}

// True if a line other than the first begins with the #, @ or * at `at`, in dialogue or not.
pub spec fn leads_line(book: [u8], at: Int) -> Bool {
  0 <= at < book.size and book[at] is '#' | '@' | '*' and follows_indent(book, at)
}

// True if the marker at `at` makes a suspect of the quotation that opens at `opening`.
pub spec fn hides_marker(book: [u8], opening: Int, at: Int) -> Bool {
  is_open_since(book, at, opening) and leads_line(book, at)
}

// Returns the bytes of a span that are shown. That's all of them, apart from each backslash that
// escapes a marker, a quote mark or a backslash in the span.
pub spec fn shown_bytes(book: [u8], start: Int, end: Int) -> [u8] {
  require 0 <= start, end <= book.size
  decreases end - start

  if start >= end { return [] }
  rest = shown_bytes(book, start + 1, end)
  is_dropped = start + 1 < end
    and is_escaped(book, start + 1)
    and book[start + 1] is '#' | '@' | '*' | '"' | '\\'
  if is_dropped { rest } else { [book[start]] + rest }
}

// True if each offset is later than all those before it.
pub spec fn is_rising(offsets: [Int]) -> Bool {
  every later in 0..offsets.size {
    every n in 0..later { offsets[n] < offsets[later] }
  }
}

// The rules above could themselves be wrong, so this says what has to come of them, in plain bytes.
// Where no quote mark has a backslash before it, a marker is never indexed after an odd number of
// them, and always is after an even number, unless it has a backslash before it.
pub proof fn only_dialogue_is_hidden(book: [u8], at: Int) {
  require 0 <= at < book.size
  require every k in 1..at { book[k] != '"' or book[k - 1] != '\\' }
  claim if book[..at].count(byte => byte == '"') % 2 == 1 {
    every marker in [Marker.scene, :speaker, :cue] { not is_marker(book, at, marker) }
  } else if at == 0 or book[at - 1] != '\\' {
    is_marker(book, at, :scene) == (book[at] == '#')
      and is_marker(book, at, :speaker) == (book[at] == '@')
      and is_marker(book, at, :cue) == (book[at] == '*')
  }

  prove every k in 0..at + 1 {
    is_open(book, k) == (book[..k].count(byte => byte == '"') % 2 == 1)
  }
}

// What has to come of the rule for showing text: with no marker, quote mark or doubled backslash in
// it, as in a file's path, a span is shown just as it was typed.
pub proof fn paths_are_shown_whole(book: [u8], start: Int, end: Int) {
  require 0 <= start <= end <= book.size
  require every at in start..end { book[at] is not '#' | '@' | '*' | '"' }
  require every at in start + 1..end { book[at - 1] != '\\' or book[at] != '\\' }
  decreases end - start
  claim shown_bytes(book, start, end) == book[start..end]

  if start < end { paths_are_shown_whole(book, start + 1, end) }
}
