// Reads a whole book into a buffer of offsets for each marker: most of a long book in chunks, and
// the rest a block at a time.

import ./blocks { Carry, block_size }
import ./chunks { Chunk, lead }
import ./columns { chunk_groups }
import ./groups { group_size, lanes }
import ./markup { Marker, offsets_before }
import ./masking
import ./offsets { Offsets }

pub type Scanner {
  scenes: Offsets = Offsets.new(),
  speakers: Offsets = Offsets.new(),
  cues: Offsets = Offsets.new(),
  quotes: Offsets = Offsets.new(),
  line_breaks: Offsets = Offsets.new(),
  longest_scanned: Size = 0,  // This only affects how the buffers are sized.
}

pub fn Scanner.new() -> Scanner { Scanner {} }

pub inline fn Scanner.offsets(self, marker: Marker) -> [Int] {
  match marker {
    :scene => @scenes.all()
    :speaker => @speakers.all()
    :cue => @cues.all()
    :quote => @quotes.all()
    :line_break => @line_breaks.all()
  }
}

// Replaces the offsets with those of `book`.
pub fn Scanner.scan(edit self, book: [u8]) {
  claim every marker: Marker { @offsets(marker) == offsets_before(book, book.size, marker) }

  @scenes.clear()
  @speakers.clear()
  @cues.clear()
  @quotes.clear()
  @line_breaks.clear()

  var carry = Carry.new()
  done = if book.size < shortest_chunked { 0 } else { @add_chunks(edit carry, book) }
  @add_blocks(edit carry, book, from: done)
  @longest_scanned = max(@longest_scanned, book.size)
}

// True if the buffers hold just the markers that come before `end`.
spec fn Scanner.has_read(self, book: [u8], end: Int) -> Bool {
  @scenes.are(offsets_before(book, end, :scene))
    and @speakers.are(offsets_before(book, end, :speaker))
    and @cues.are(offsets_before(book, end, :cue))
    and @quotes.are(offsets_before(book, end, :quote))
    and @line_breaks.are(offsets_before(book, end, :line_break))
}

// Below this size, setting up a Chunk takes longer than it saves.
const shortest_chunked = 4096

// Indexes all but the last few blocks of the book, and returns where it stopped.
simd fn Scanner.add_chunks(edit self, edit carry: Carry, book: [u8]) -> Size {
  require book.size >= shortest_chunked
  proved require carry.is_at(book, 0), @has_read(book, 0)
  claim result <= book.size
  claim carry.is_at(book, result), @has_read(book, result)

  var chunk = Chunk.new(), start: Size = 0
  chunk.begin(book)
  while start + (1 + lead) * group_size <= book.size {
    invariant start <= book.size, carry.is_at(book, start), @has_read(book, start)
    invariant chunk.holds(0, gathered: 0)
    invariant chunk.can_start_at(book, start) or start + (1 + lead) * group_size > book.size

    count = min((book.size - start) / group_size - lead, chunk_groups)
    chunk.mark(edit carry, book, start, count)
    proof {
      masking.all_offsets_follow(book, start, chunk.scenes.held, count * lanes, :scene)
      masking.all_offsets_follow(book, start, chunk.speakers.held, count * lanes, :speaker)
      masking.all_offsets_follow(book, start, chunk.cues.held, count * lanes, :cue)
      masking.all_offsets_follow(book, start, chunk.quotes.held, count * lanes, :quote)
      masking.all_offsets_follow(book, start, chunk.line_breaks.held, count * lanes, :line_break)
    }

    // Scenes and cues are only written for the blocks that have any. In a play, such a block has
    // just one scene, and hardly ever more than two cues. `usual` only affects speed.
    chunk.scenes.flush(edit @scenes, start, usual: 1)
    chunk.speakers.flush(edit @speakers, start, count)
    chunk.cues.flush(edit @cues, start, usual: 2)
    chunk.quotes.flush(edit @quotes, start, count)
    chunk.line_breaks.flush(edit @line_breaks, start, count)
    if start == 0 and book.size > 2 * @longest_scanned { @plan_for(book.size, count * group_size) }
    start += count * group_size
  }

  start
}

// Sizes the buffers for a book that's much longer than any that they've held.
//
// Scenes are left out. Half a megabyte has about 60, so their buffer has next to no doubling to
// save, and the one or two in the first chunk say little about how many will follow.
fn Scanner.plan_for(edit self, book_size: Size, scanned: Size) {
  require scanned > 0

  @speakers.plan_for(book_size, scanned)
  @cues.plan_for(book_size, scanned)
  @quotes.plan_for(book_size, scanned)
  @line_breaks.plan_for(book_size, scanned)
}

// Indexes the rest of the book, a block at a time.
simd fn Scanner.add_blocks(edit self, edit carry: Carry, book: [u8], from: Size) {
  require from <= book.size
  proved require carry.is_at(book, from), @has_read(book, from)
  claim @has_read(book, book.size)

  var start = from
  while start + block_size <= book.size {
    // Between blocks, the scanner knows just what a reader would.
    invariant carry.is_at(book, start), @has_read(book, start)

    @add_block(edit carry, book[start..start + block_size], proof_only(book), start)
    start += block_size
  }

  // The last block is padded with spaces, which mark nothing.
  var last = [u8(' '); block_size]
  last[..book.size - start].copy_from(book[start..])
  @add_block(edit carry, last, proof_only(book), start)
  prove every marker: Marker {
    offsets_before(book, start + block_size, marker) == offsets_before(book, book.size, marker)
  } by {
    markup.nothing_past_the_end(book, start + block_size, marker)
  }
}

// The numbers are how many of each marker a block of a play usually has at most. They only affect
// speed.
inline fn Scanner.add_block(
  edit self,
  edit carry: Carry,
  block: [u8],
  book: ProofOnly<List<u8>>,
  start: Size,
) {
  require block.size == block_size
  proved require blocks.is_block_at(block, book, start)
  proved require carry.is_at(book, start), @has_read(book, start)
  claim carry.is_at(book, start + block_size), @has_read(book, start + block_size)

  marks = carry.mark(block, book, proof_only(start))
  proof {
    masking.offsets_follow(book, start, marks.scenes, :scene)
    masking.offsets_follow(book, start, marks.speakers, :speaker)
    masking.offsets_follow(book, start, marks.cues, :cue)
    masking.offsets_follow(book, start, marks.quotes, :quote)
    masking.offsets_follow(book, start, marks.line_breaks, :line_break)
  }

  @scenes.add(start, marks.scenes, usual: 0)
  @speakers.add(start, marks.speakers, usual: 2)
  @cues.add(start, marks.cues, usual: 2)
  @quotes.add(start, marks.quotes, usual: 4)
  @line_breaks.add(start, marks.line_breaks, usual: 4)
}
