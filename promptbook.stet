// Indexes the cues and dialogue of a prompt book, fast enough to rescan on every keystroke.
//
//     # The battlements
//     *LX 1 moonlight
//     @WATCH "Who goes there?" *SQ 1 bell
//
// Every offset counts bytes from the start of the book that was last scanned.

pub module

// A panic would cost the editor whatever has been typed since it last saved.
must not panic

// This file is the list of calls. Their workings are in these parts, and in the modules below.
part suspects, tags, proofs/promptbook

import ./byte_sets { blank_line, indent, marker_symbols }
import ./escapes
import ./markup {
  follows_indent, hides_marker, leads_line, is_marker, is_open, is_open_since, is_rising, is_speech,
  offsets_before, speeches_before,
}
import ./names { read_name }
import ./naming {
  departments_of, has_fault, is_cue_of, is_just_a_name, is_named, is_numbered_in, label_of, reading,
}
import ./numbering
import ./scanner { Scanner }

pub type Marker = markup.Marker
pub type Tag = markup.Tag
pub type Problem = numbering.Problem
pub type Fault = naming.Fault

// An unfinished quotation isn't a failure, since a book has one whenever a line is being typed. The
// index is complete either way, and has the rest of the book as dialogue.
pub type Ending = complete | unfinished_quotation(opened_at: Int)

// The bytes from `start` up to, but not including, `end`.
pub data Span { start: Int, end: Int }

// Both count from 1, and a column counts bytes.
pub data Position { line: Int, column: Int }

// A line's span keeps any indent and any carriage return, and leaves out its line feed.
pub data Line { span: Span, tag: Tag }

// A quotation in which a line begins with a marker, as happens when a quote mark is stray or
// missing. These are the offsets of its opening mark and of its first such marker.
pub data Suspect { opened_at: Int, marker_at: Int }

// The parts of a cue's label. Its department is in capitals, and its number is as it was typed.
pub data Cue { department: Text?, number: Text?, description: Span }

// Where each marker of a book is. Keep one for as long as the book is open, so that its buffers are
// reused.
pub type Index {
  scanner: Scanner,
  last_suspect: Size = 0,  // The number of its speech. This only affects speed, so it may be stale.
  pub readonly book_size: Size,
  // The book that was last scanned. It isn't stored, and only claims can read it.
  pub readonly book: ProofOnly<List<u8>>,
}
  claim @book_size == @book.size
  claim every marker: Marker {
    @scanner.offsets(marker) == offsets_before(@book, @book.size, marker)
  }

// Returns the index of an empty book.
pub fn Index.new() -> Index {
  claim result.book.is_empty()

  Index { scanner: Scanner.new(), book_size: 0, book: proof_only([]) }
}

// Replaces the index with that of `book`, which may be text or any other bytes.
pub fn Index.scan(edit self, book: [u8]) -> Ending {
  claim terminates

  // The size looks spare, since Index's own claim implies it. But an importer's release needs it
  // here, to meet each query's `require`. Only slow/release.sh notices if it's gone.
  claim @book == book, @book_size == book.size

  // The index is the one that reading a byte at a time gives, whatever it held before.
  claim every marker: Marker { @offsets(marker) == offsets_before(book, book.size, marker) }

  // No scene, speaker or cue comes between an opening quote mark and its closing one.
  claim every marker in [Marker.scene, :speaker, :cue] {
    every at in @offsets(marker) { count_before(@offsets(:quote), at) % 2 == 0 }
  }

  // A quotation is reported just when it's unfinished, and with the mark that opened it.
  claim (result is :complete) == not is_open(book, book.size)
  claim if result is :unfinished_quotation(opened_at) { is_open_since(book, book.size, opened_at) }

  @scanner.scan(book)
  (@book_size, @book) = (book.size, proof_only(book))

  proof markup.quotes_pair_up(book, book.size)
  prove every at in 0..book.size {
    (count_before(@offsets(:quote), at) % 2 == 1) == is_open(book, at)
  } by {
    @counts_markers(at, :quote)
    markup.quotes_pair_up(book, at)
  }

  quotes = @offsets(:quote)
  if quotes.size % 2 == 0 { :complete } else { :unfinished_quotation(quotes[quotes.size - 1]) }
}

// Returns the offset of every marker of one kind, in order.
pub fn Index.offsets(self, marker: Marker) -> [Int] {
  claim result == offsets_before(@book, @book_size, marker), is_rising(result)
  claim every at in result { 0 <= at < @book_size and is_marker(@book, at, marker) }
  claim every at in 0..@book_size {
    if is_marker(@book, at, marker) { result.has(at) }
  }

  proof markup.offsets_are_markers(@book, @book_size, marker)
  @scanner.offsets(marker)
}

// Returns the first marker of a kind that's at or after `from`.
pub fn Index.next(self, marker: Marker, from: Int) -> Int? {
  spec all = @offsets(marker)

  claim if result is some(found) { found >= from and all.has(found) }
  claim every at in all {
    if at >= from { result is some(found) and found <= at }
  }

  try @offsets(marker).get(count_before(@offsets(marker), from))
}

// Returns the last marker of a kind that's before `before`.
pub fn Index.previous(self, marker: Marker, before: Int) -> Int? {
  spec all = @offsets(marker)

  claim if result is some(found) { found < before and all.has(found) }
  claim every at in all {
    if at < before { result is some(found) and found >= at }
  }

  try @offsets(marker).get(count_before(@offsets(marker), before) - 1)
}

// Returns the markers of a kind that are in a span, such as the part of the book that's on screen.
pub fn Index.within(self, marker: Marker, span: Span) -> [Int] {
  spec all = @offsets(marker)

  claim is_rising(result)
  claim every at: Int {
    result.has(at) == (all.has(at) and span.start <= at < span.end)
  }

  rest = @offsets(marker)[count_before(@offsets(marker), span.start)..]
  rest[..count_before(rest, span.end)]
}

// Returns the line and column of an offset, which may be the book's end.
pub fn Index.position(self, offset: Int) -> Position {
  require 0 <= offset <= @book_size
  claim result.line == 1 + @book[..offset].count(byte => byte == '\n')
  claim markup.is_line_start(@book, offset - (result.column - 1), of: offset)

  proof @counts_markers(offset, :line_break)
  proof markup.line_breaks_end_lines(@book, offset)
  breaks = @offsets(:line_break)
  passed = count_before(breaks, offset)
  line_start = if passed == 0 { 0 } else { breaks[passed - 1] + 1 }
  Position { line: passed + 1, column: offset - line_start + 1 }
}

// Returns the line that has this number, counting from 1, or none if no line has. `book` should be
// what was scanned.
pub fn Index.line(self, book: [u8], number: Int) -> Line? {
  require book.size == @book_size
  claim (result is not none) == (1 <= number <= 1 + @book.count(byte => byte == '\n'))
  claim if result is some(line) {
    markup.is_line(@book, line.span.start, line.span.end, number)
  }

  claim if result is some(line) {
    @position(line.span.start) == Position { line: number, column: 1 }
  }

  claim if book == @book and result is some(line) {
    line.tag == markup.tag_of(book, line.span.start, line.span.end)
  }

  // A line that begins in dialogue is never taken for a scene, a speaker or a cue.
  claim if book == @book and result is some(line) and is_open(book, line.span.start) {
    line.tag is :plain | :blank
  }

  proof markup.line_breaks_end_lines(@book, @book_size)
  breaks = @offsets(:line_break)
  if number < 1 or number > breaks.size + 1 { return none }
  span = Span {
    start: if number == 1 { 0 } else { breaks[number - 2] + 1 },
    end: breaks.get(number - 1) else @book_size,
  }

  proof markup.line_between_breaks(@book, number)
  Line { span, tag: @tag(book, span) }
}

// Counts the quotations, including one that's unfinished.
pub fn Index.speech_count(self) -> Size {
  claim result == speeches_before(@book, @book_size)
  claim result == (@offsets(:quote).size + 1) / 2  // This one removes guards from its callers.

  proof markup.quotes_pair_up(@book, @book_size)
  @offsets(:quote).size.ceil_div(2)
}

// Returns the words of a quotation, without its quote marks. The first is number 0, and one that's
// unfinished runs to the end of the book.
pub fn Index.speech(self, number: Int) -> Span {
  require 0 <= number < @speech_count()
  claim is_speech(@book, result.start, result.end),
    speeches_before(@book, result.start - 1) == number

  // Nothing that's said is a scene, a speaker or a cue.
  claim every marker in [Marker.scene, :speaker, :cue] {
    every at in @offsets(marker) { at < result.start or at >= result.end }
  }

  proof markup.speech_after(@book, number)
  quotes = @offsets(:quote)
  Span { start: quotes[2 * number] + 1, end: quotes.get(2 * number + 1) else @book_size }
}

// Returns the words of the quotation that the cursor is in. The cursor sits just before the byte at
// its offset, so it's inside from just after the opening mark to just before the closing one.
pub fn Index.speech_at(self, cursor: Int) -> Span? {
  require 0 <= cursor <= @book_size
  claim (result is not none) == is_open(@book, cursor)
  claim if result is some(words) {
    is_speech(@book, words.start, words.end) and words.start <= cursor <= words.end
  }

  proof @counts_markers(cursor, :quote)
  proof markup.quotes_pair_up(@book, cursor)
  passed = count_before(@offsets(:quote), cursor)
  if passed % 2 == 1 { @speech(passed / 2) } else { none }
}

// Returns the first suspect quotation that opens at or after `from`. `book` should be what was
// scanned. It only edits the index to keep its place, which changes no answer.
pub fn Index.next_suspect(edit self, book: [u8], from: Int) -> Suspect? {
  require book.size == @book_size
  claim terminates
  claim @book == old @book, @book_size == old @book_size
  claim every marker: Marker { @offsets(marker) == (old self).offsets(marker) }

  // What's found is a suspect, and no earlier one is skipped, nor an earlier marker in this one.
  claim if book == @book and result is some(found) {
    found.opened_at >= from and hides_marker(book, found.opened_at, found.marker_at)
  }

  claim every opening in from..book.size {
    every at in opening..book.size {
      if book == @book and hides_marker(book, opening, at) {
        result is some(found) and (found.opened_at, found.marker_at) <= (opening, at)
      }
    }
  }

  // If a book has no suspect, every line that begins with a marker is in the index.
  claim if book == @book and from <= 0 and result is none {
    every at in 0..book.size {
      if leads_line(book, at) {
        is_marker(book, at, :scene) or is_marker(book, at, :speaker) or is_marker(book, at, :cue)
      }
    }
  }

  first = @first_speech_from(from)
  for number in first..@speech_count() {
    invariant if book == @book { are_clear(book, first, number) }

    words = @speech(number)
    if first_hidden_marker(book, words.start, words.end) is some(marker_at) {
      proof if book == @book { first_is_found(book, from, first, number, marker_at) }
      @last_suspect = number
      return Suspect { opened_at: words.start - 1, marker_at }
    }
  }

  proof if book == @book { none_is_left(book, from, first) }
  none
}

// Returns what's written after the byte at `offset`, up to the next marker of any kind or the end
// of the book. After a scene's, a speaker's or a cue's marker, that's its label. After a closing
// quote mark or a line break outside dialogue, it's a stage direction, which may be empty.
pub fn Index.label(self, offset: Int) -> Span {
  require 0 <= offset < @book_size
  claim result.start == offset + 1, result.start <= result.end <= @book_size
  claim result.end == @book_size
    or any marker in Marker.all { is_marker(@book, result.end, marker) }
  claim every marker in Marker.all {
    every at in result.start..result.end { not is_marker(@book, at, marker) }
  }

  // A label never crosses a line break, or the edge of a speech.
  claim every at in result.start..result.end {
    @book[at] != '\n' and is_open(@book, at + 1) == is_open(@book, result.start)
  }

  var end: Int = @book_size
  for marker in Marker.all {
    if @next(marker, from: offset + 1) is some(at) { end = min(end, at) }
  }

  Span { start: offset + 1, end }
}

// Returns a label or a speech as it should be shown, with its ends trimmed. A backslash is dropped
// only where it escapes a marker, a quote mark or a backslash in the span.
// `book` should be what was scanned. Bytes that aren't UTF-8 are shown as U+FFFD.
pub fn Span.text_in(self, book: [u8]) -> Text {
  require 0 <= @start <= @end <= book.size
  claim result == markup.shown_bytes(book, @start, @end).utf8_lossy().trim()

  escapes.undone(book, @start, @end).utf8_lossy().trim()
}

// Returns the parts of the cue whose marker is at `offset`, or none if no cue's is. Here and in the
// other calls about cues, `book` should be what was scanned.
pub fn Index.cue_at(self, book: [u8], offset: Int) -> Cue? {
  require book.size == @book_size
  claim (result is not none) == is_marker(@book, offset, :cue)
  claim if book == @book and result is some(cue) {
    said = label_of(book, offset)
    holds(cue.department, said.department)
      and holds(cue.number, said.number)
      and cue.description.start == said.description_at
      and offset < cue.description.start <= cue.description.end
      and cue.description.end == @label(offset).end
  }

  if @next(:cue, from: offset) != offset { return none }
  name = read_name(book, offset + 1)
  Cue {
    department: name.department_text(),
    number: name.number_text(),
    description: Span { start: name.end, end: @label(offset).end },
  }
}

// Returns each department once, in capitals, in the order of their first cues.
pub fn Index.departments(self, book: [u8]) -> List<Text> {
  require book.size == @book_size
  claim result.map(text => text.bytes) == departments_of(book, @offsets(:cue))

  var seen = Set<Text>()
  for n, cue in @offsets(:cue) {
    invariant seen.keys().map(text => text.bytes) == departments_of(book, @offsets(:cue)[..n])

    if read_name(book, cue + 1).department_text() is some(department) { seen.add(department) }
  }

  seen.keys()
}

// Returns a department's first cue that's at or after `from`, whether it has a number or not.
pub fn Index.next_cue(self, book: [u8], department: [u8], from: Int) -> Int? {
  require book.size == @book_size
  claim if book == @book and result is some(found) {
    found >= from and is_cue_of(book, found, department)
  }

  claim every at in from..book.size {
    if book == @book and is_cue_of(book, at, department) { result is some(found) and found <= at }
  }

  cues = @offsets(:cue)
  first = count_before(cues, from)
  for n in first..cues.size {
    invariant every passed in first..n { not is_cue_of(book, cues[passed], department) }

    if read_name(book, cues[n] + 1).is_in(department) { return cues[n] }
  }

  none
}

// Returns a department's last cue that's before `before`, whether it has a number or not.
pub fn Index.previous_cue(self, book: [u8], department: [u8], before: Int) -> Int? {
  require book.size == @book_size
  claim if book == @book and result is some(found) {
    found < before and is_cue_of(book, found, department)
  }

  claim every at in 0..before {
    if book == @book and is_cue_of(book, at, department) { result is some(found) and found >= at }
  }

  cues = @offsets(:cue)
  end = count_before(cues, before)
  for n in reverse 0..end {
    invariant every passed in n..end { not is_cue_of(book, cues[passed], department) }

    if read_name(book, cues[n] + 1).is_in(department) { return cues[n] }
  }

  none
}

// Returns the first cue that has the department and the number of `name`, such as "lx 2.5". That's
// read as a label is. It finds none if it has no number, or if its number is followed by anything
// but spaces, tabs, no-break spaces, carriage returns and line feeds.
pub fn Index.find_cue(self, book: [u8], name: [u8]) -> Int? {
  require book.size == @book_size
  claim if book == @book and result is some(found) { is_named(book, found, reading(name, 0)) }
  claim if result is not none { is_just_a_name(name) }
  claim every at in 0..book.size {
    if book == @book and is_just_a_name(name) and is_named(book, at, reading(name, 0)) {
      result is some(found) and found <= at
    }
  }

  typed = read_name(name, 0)
  if not names.has_only_gaps_and_line_endings(name, start: typed.end) { return none }
  wanted = try typed.key()
  for n, cue in @offsets(:cue) {
    invariant every passed in 0..n { not is_named(book, @offsets(:cue)[passed], reading(name, 0)) }

    if read_name(book, cue + 1).key() == wanted { return cue }
  }

  none
}

// Returns every cue that's unnumbered in a numbered department, or is repeated, or is out of order.
pub fn Index.numbering_problems(self, book: [u8]) -> List<Problem> {
  require book.size == @book_size

  // Every problem is listed, in book order and one to a cue, and nothing else is.
  claim every problem in result {
    book != @book or has_fault(book, problem.cue_at, problem.fault)
  }

  claim every problem: Problem {
    if book == @book and has_fault(book, problem.cue_at, problem.fault) { result.has(problem) }
  }

  claim every n in 1..result.size { result[n - 1].cue_at < result[n].cue_at }

  // If there's none, each department's numbers rise through the book.
  claim every later in 0..book.size {
    every earlier in 0..later {
      name = label_of(book, later)
      if book == @book
          and result.is_empty()
          and is_numbered_in(book, earlier, name.department)
          and is_marker(book, later, :cue) {
        name.number.size > 0 and label_of(book, earlier).value().is_below(name.value())
      }
    }
  }

  found = numbering.problems(book, @offsets(:cue))
  proof if book == @book and found.is_empty() { none_means_rising(book) }
  found
}

// Counts the offsets that are less than `offset`.
fn count_before(sorted: [Int], offset: Int) -> Size {
  proved require is_rising(sorted)
  claim result <= sorted.size
  claim every n in 0..sorted.size { (sorted[n] < offset) == (n < result) }

  sorted.partition_point(at => at < offset)
}

// True if this is none for a part that's missing, and otherwise has the part's bytes.
spec fn holds(text: Text?, part: [u8]) -> Bool {
  if text is some(given) { part.size > 0 and given.bytes == part } else { part.size == 0 }
}
