// Finds the markers in a long stretch of a book, a chunk of 4 KiB at a time.

import masks
import ./blocks { Carry, block_size }
import ./columns { Dense, GroupCount, Sparse }
import ./groups { Row, group_size, lanes, row_of }

// The blocks of one group, which stay in registers while they're compared.
type Blocks = [[u8; block_size]; lanes]

inline fn blocks_of(text: [u8], group: Int) -> Blocks {
  require 0 <= group < text.size / group_size

  var loaded = [[u8(0); block_size]; lanes]
  for lane in 0..lanes {
    for k in 0..block_size {
      loaded[lane][k] = text[group * group_size + lane * block_size + k]
    }
  }

  loaded
}

// A group is compared this many groups before it's marked. Its masks are stored one at a time and
// loaded as a vector, which would stall if the stores were recent.
pub const lead = 2

// Where one special byte is in the last few groups that were compared.
const ring_groups = 4  // more than `lead`, and a factor of chunk_groups
type Matches { masks: [u64; ring_groups * lanes] = [0; ring_groups * lanes] }

inline fn Matches.find(edit self, group: Size, loaded: Blocks, byte: u8) {
  for lane in 0..lanes {
    @masks[group % ring_groups * lanes + lane] = masks.bitmask_x64(k => loaded[lane][k] == byte)
  }
}

inline fn Matches.row(self, group: Size) -> Row {
  row_of(k => @masks[group % ring_groups * lanes + k])
}

// The scratch space for a scan.
pub type Chunk {
  backslashes: Matches = Matches {},
  quote_marks: Matches = Matches {},
  hashes: Matches = Matches {},
  at_signs: Matches = Matches {},
  asterisks: Matches = Matches {},
  line_feeds: Matches = Matches {},
  pub scenes: Sparse = Sparse.new(),
  pub speakers: Dense = Dense.new(),
  pub cues: Sparse = Sparse.new(),
  pub quotes: Dense = Dense.new(),
  pub line_breaks: Dense = Dense.new(),
}

pub inline fn Chunk.new() -> Chunk { Chunk {} }

// Compares the book's first groups, which no call of `mark` looks ahead to.
pub simd fn Chunk.begin(edit self, book: [u8]) {
  require book.size >= lead * group_size

  for group in 0..lead {
    loaded = blocks_of(book, group)
    @backslashes.find(group, loaded, '\\')
    @quote_marks.find(group, loaded, '"')
    @hashes.find(group, loaded, '#')
    @at_signs.find(group, loaded, '@')
    @asterisks.find(group, loaded, '*')
    @line_feeds.find(group, loaded, '\n')
  }
}

// Finds the markers in the first `count` groups of `text`, and compares the `lead` after them. The
// caller then flushes each column. Only a book's last chunk may be short.
pub simd fn Chunk.mark(edit self, edit carry: Carry, text: [u8], count: GroupCount) {
  require text.size == (count + lead) * group_size

  // Each pass works on three groups: it compares one ahead, marks this one, and gathers the last.
  // The steps are shuffled together on purpose. Comparing keeps just one of the processor's vector
  // units busy, and marking is a long chain of steps, so each fills the other's gaps.
  for group in 0..count {
    ahead = group + lead
    loaded = blocks_of(text, ahead)
    escaped = groups.escaped(edit carry, @backslashes.row(group))

    @backslashes.find(ahead, loaded, '\\')
    @line_breaks.put(group, @line_feeds.row(group), width: 4)
    @quote_marks.find(ahead, loaded, '"')
    if group > 0 { @line_breaks.gather(group - 1) }

    @hashes.find(ahead, loaded, '#')
    quotes = without(@quote_marks.row(group), escaped)
    dialogue = groups.dialogue(edit carry, quotes)

    @at_signs.find(ahead, loaded, '@')
    if group > 0 { @quotes.gather(group - 1) }
    @quotes.put(group, quotes, width: 4)
    @asterisks.find(ahead, loaded, '*')
    if group > 0 { @speakers.gather(group - 1) }

    @line_feeds.find(ahead, loaded, '\n')
    hidden = row_of(k => dialogue[k] | escaped[k])
    @scenes.put(group, without(@hashes.row(group), hidden))
    @cues.put(group, without(@asterisks.row(group), hidden))
    @speakers.put(group, without(@at_signs.row(group), hidden), width: 2)
  }

  @line_breaks.gather(count - 1)
  @quotes.gather(count - 1)
  @speakers.gather(count - 1)
}

inline fn without(row: Row, hidden: Row) -> Row { row_of(k => row[k] & ~hidden[k]) }
