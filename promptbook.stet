// Indexes the cues and dialogue of a prompt book, fast enough to rescan on every keystroke.
//
//     # The battlements
//     *LX 1 moonlight
//     @WATCH "Who goes there?" *SQ 1 bell
//
// Every offset counts bytes from the start of the book that was last scanned.

pub module

import ./blocks { Carry, block_size }
import ./chunks { Chunk, lead }
import ./columns { chunk_groups }
import ./groups { group_size }
import ./markup { offsets_before }
import ./masking
import ./offsets { Offsets }

pub type Marker = markup.Marker

// An unfinished quotation isn't a failure, since a book has one whenever a line is being typed. The
// index is complete either way, and has the rest of the book as dialogue.
pub type Ending = complete | unfinished_quotation(opened_at: Int)

// The bytes from `start` up to, but not including, `end`.
pub data Span { start: Int, end: Int }

// Both count from 1, and a column counts bytes.
pub data Position { line: Int, column: Int }

// Where each marker of a book is. Keep one for as long as the book is open, so that its buffers are
// reused.
pub type Index {
  scenes: Offsets,
  speakers: Offsets,
  cues: Offsets,
  quotes: Offsets,
  line_breaks: Offsets,
  pub readonly book_size: Size,
}

// Returns the index of an empty book.
pub fn Index.new() -> Index {
  Index {
    scenes: Offsets.new(),
    speakers: Offsets.new(),
    cues: Offsets.new(),
    quotes: Offsets.new(),
    line_breaks: Offsets.new(),
    book_size: 0,
  }
}

// Replaces the index with that of `book`, which may be text or any other bytes.
pub fn Index.scan(edit self, book: [u8]) -> Ending {
  // The queries rely on this.
  tested claim every marker in Marker.all { @offsets(marker).is_sorted() }

  // No cue comes between an opening quote mark and its closing one.
  tested claim every cue in @offsets(:cue) { count_before(@offsets(:quote), cue) % 2 == 0 }

  @scenes.clear()
  @speakers.clear()
  @cues.clear()
  @quotes.clear()
  @line_breaks.clear()

  var carry = Carry.new()
  done = if book.size < shortest_chunked { 0 } else { @add_chunks(edit carry, book) }
  @add_blocks(edit carry, book, from: done)
  @book_size = book.size

  quotes = @quotes.all()
  if quotes.size % 2 == 0 { :complete } else { :unfinished_quotation(quotes[quotes.size - 1]) }
}

// True if the index holds just the markers that come before `end`.
spec fn Index.has_read(self, book: [u8], end: Int) -> Bool {
  @scenes.all() == offsets_before(book, end, :scene)
    and @speakers.all() == offsets_before(book, end, :speaker)
    and @cues.all() == offsets_before(book, end, :cue)
    and @quotes.all() == offsets_before(book, end, :quote)
    and @line_breaks.all() == offsets_before(book, end, :line_break)
}

// Below this size, setting up a Chunk takes longer than it saves.
const shortest_chunked = 4096

// Indexes all but the last few blocks of the book, and returns where it stopped.
simd fn Index.add_chunks(edit self, edit carry: Carry, book: [u8]) -> Size {
  var chunk = Chunk.new(), start: Size = 0
  chunk.begin(book)
  while start + (1 + lead) * group_size <= book.size {
    count = min((book.size - start) / group_size - lead, chunk_groups)
    chunk.mark(edit carry, book, start, count)
    chunk.scenes.flush(edit @scenes, start, usual: 1)
    chunk.speakers.flush(edit @speakers, start, count)
    chunk.cues.flush(edit @cues, start, usual: 2)
    chunk.quotes.flush(edit @quotes, start, count)
    chunk.line_breaks.flush(edit @line_breaks, start, count)
    if start == 0 and book.size > 2 * @book_size { @plan_for(book.size, count * group_size) }
    start += count * group_size
  }

  start
}

// Sizes the buffers for a book that's much longer than the last one.
fn Index.plan_for(edit self, book_size: Size, scanned: Size) {
  require scanned > 0

  @speakers.plan_for(book_size, scanned)
  @cues.plan_for(book_size, scanned)
  @quotes.plan_for(book_size, scanned)
  @line_breaks.plan_for(book_size, scanned)
}

// Indexes the rest of the book, a block at a time.
simd fn Index.add_blocks(edit self, edit carry: Carry, book: [u8], from: Size) {
  require from <= book.size
  proved require carry.is_at(book, from), @has_read(book, from)
  claim @has_read(book, book.size)

  var start = from
  while start + block_size <= book.size {
    invariant carry.is_at(book, start), @has_read(book, start)

    @add_block(edit carry, book[start..start + block_size], proof_only(book), start)
    start += block_size
  }

  // The last block is padded with spaces, which mark nothing.
  var last = [u8(' '); block_size]
  last[..book.size - start].copy_from(book[start..])
  @add_block(edit carry, last, proof_only(book), start)
  prove every marker: Marker {
    offsets_before(book, start + block_size, marker) == offsets_before(book, book.size, marker)
  } by {
    markup.nothing_past_the_end(book, start + block_size, marker)
  }
}

// The numbers are how many of each marker a block of a play usually has at most. They only affect
// speed.
inline fn Index.add_block(
  edit self,
  edit carry: Carry,
  block: [u8],
  book: ProofOnly<List<u8>>,
  start: Size,
) {
  require block.size == block_size
  proved require blocks.is_block_at(block, book, start)
  proved require carry.is_at(book, start), @has_read(book, start)
  claim carry.is_at(book, start + block_size), @has_read(book, start + block_size)

  marks = carry.mark(block, book, proof_only(start))
  proof {
    masking.offsets_follow(book, start, marks.scenes, :scene)
    masking.offsets_follow(book, start, marks.speakers, :speaker)
    masking.offsets_follow(book, start, marks.cues, :cue)
    masking.offsets_follow(book, start, marks.quotes, :quote)
    masking.offsets_follow(book, start, marks.line_breaks, :line_break)
  }

  @scenes.add(start, marks.scenes, usual: 0)
  @speakers.add(start, marks.speakers, usual: 2)
  @cues.add(start, marks.cues, usual: 2)
  @quotes.add(start, marks.quotes, usual: 4)
  @line_breaks.add(start, marks.line_breaks, usual: 4)
}

// Returns the offset of every marker of one kind, in order.
pub fn Index.offsets(self, marker: Marker) -> [Int] {
  match marker {
    :scene => @scenes.all()
    :speaker => @speakers.all()
    :cue => @cues.all()
    :quote => @quotes.all()
    :line_break => @line_breaks.all()
  }
}

// Returns the first marker of a kind that's at or after `from`.
pub fn Index.next(self, marker: Marker, from: Int) -> Int? {
  spec all = @offsets(marker)

  claim if result is some(found) { found >= from and all.has(found) }
  claim if all.is_sorted() {
    every at in all {
      if at >= from { result is some(found) and found <= at }
    }
  }

  try @offsets(marker).get(count_before(@offsets(marker), from))
}

// Returns the last marker of a kind that's before `before`.
pub fn Index.previous(self, marker: Marker, before: Int) -> Int? {
  spec all = @offsets(marker)

  claim if result is some(found) { found < before and all.has(found) }
  claim if all.is_sorted() {
    every at in all {
      if at < before { result is some(found) and found >= at }
    }
  }

  try @offsets(marker).get(count_before(@offsets(marker), before) - 1)
}

// Returns the markers of a kind that are in a span, such as the part of the book that's on screen.
pub fn Index.within(self, marker: Marker, span: Span) -> [Int] {
  spec all = @offsets(marker)

  claim if all.is_sorted() {
    every at: Int {
      result.has(at) == (all.has(at) and span.start <= at < span.end)
    }
  }

  rest = @offsets(marker)[count_before(@offsets(marker), span.start)..]
  rest[..count_before(rest, span.end)]
}

// Returns the line and column of an offset, which may be the book's end.
pub fn Index.position(self, offset: Int) -> Position {
  require 0 <= offset <= @book_size

  breaks = @line_breaks.all()
  passed = count_before(breaks, offset)
  line_start = if passed == 0 { 0 } else { breaks[passed - 1] + 1 }
  Position { line: passed + 1, column: offset - line_start + 1 }
}

// Counts the quotations, including one that's unfinished.
pub fn Index.speech_count(self) -> Size { @quotes.all().size.ceil_div(2) }

// Returns the words of a quotation, without its quote marks. The first is number 0, and one that's
// unfinished runs to the end of the book.
pub fn Index.speech(self, number: Int) -> Span {
  require 0 <= number < @speech_count()

  quotes = @quotes.all()
  Span { start: quotes[2 * number] + 1, end: quotes.get(2 * number + 1) else @book_size }
}

// Returns the words of the quotation that the cursor is in. The cursor sits just before the byte at
// its offset, so it's inside from just after the opening mark to just before the closing one.
pub fn Index.speech_at(self, cursor: Int) -> Span? {
  require 0 <= cursor <= @book_size

  passed = count_before(@quotes.all(), cursor)
  if passed % 2 == 1 { @speech(passed / 2) } else { none }
}

// Returns what's written after the scene, speaker or cue marker at `offset`, up to the next marker
// of any kind or the end of the line.
pub fn Index.label(self, offset: Int) -> Span {
  require 0 <= offset < @book_size

  var end: Int = @book_size
  for marker in Marker.all {
    if @next(marker, from: offset + 1) is some(at) { end = min(end, at) }
  }

  Span { start: offset + 1, end }
}

// Returns a label or a speech as it should be shown, with its escapes undone and its ends trimmed.
// `book` should be what was scanned. Bytes that aren't UTF-8 are shown as U+FFFD.
pub fn Span.text_in(self, book: [u8]) -> Text {
  require 0 <= @start <= @end <= book.size

  var text = "", is_escaped = false
  for char in book[@start..@end].utf8_lossy().chars {
    is_escaped = char == '\\' and not is_escaped
    if not is_escaped { text.push_char(char) }
  }

  text.trim()
}

fn count_before(sorted: [Int], offset: Int) -> Size {
  claim result <= sorted.size

  sorted.partition_point(at => at < offset)
}
