// Finds the markers in a long stretch of a book, a chunk of 8 KiB at a time.

import masks
import ./blocks { Carry, block_size }
import ./columns { Dense, GroupCount, Sparse }
import ./groups { Row, group_size, lanes, row_of }

// The blocks of one group, which stay in registers while they're compared.
type Blocks = [[u8; block_size]; lanes]

inline fn blocks_of(text: [u8], group: Int) -> Blocks {
  require 0 <= group < text.size / group_size

  var loaded = [[u8(0); block_size]; lanes]
  for lane in 0..lanes {
    for k in 0..block_size {
      loaded[lane][k] = text[group * group_size + lane * block_size + k]
    }
  }

  loaded
}

// Where one special byte is in each block of a chunk.
type Matches { masks: [u64; columns.chunk_groups * lanes] = [0; columns.chunk_groups * lanes] }

inline fn Matches.find(edit self, group: columns.Group, loaded: Blocks, byte: u8) {
  for lane in 0..lanes {
    @masks[group * lanes + lane] = masks.bitmask_x64(k => loaded[lane][k] == byte)
  }
}

inline fn Matches.row(self, group: columns.Group) -> Row { row_of(k => @masks[group * lanes + k]) }

// The scratch space for a scan.
pub type Chunk {
  backslashes: Matches = Matches {},
  quote_marks: Matches = Matches {},
  hashes: Matches = Matches {},
  at_signs: Matches = Matches {},
  asterisks: Matches = Matches {},
  line_feeds: Matches = Matches {},
  pub scenes: Sparse = Sparse.new(),
  pub speakers: Dense = Dense.new(),
  pub cues: Sparse = Sparse.new(),
  pub quotes: Dense = Dense.new(),
  pub line_breaks: Dense = Dense.new(),
}

pub inline fn Chunk.new() -> Chunk { Chunk {} }

// Finds the markers in the book's next `count` groups. The caller then flushes each column.
pub simd fn Chunk.mark(edit self, edit carry: Carry, text: [u8], count: GroupCount) {
  require text.size == count * group_size

  for group in 0..count {
    loaded = blocks_of(text, group)
    @backslashes.find(group, loaded, '\\')
    @quote_marks.find(group, loaded, '"')
    @hashes.find(group, loaded, '#')
    @at_signs.find(group, loaded, '@')
    @asterisks.find(group, loaded, '*')
    @line_feeds.find(group, loaded, '\n')
  }

  for group in 0..count {
    escaped = groups.escaped(edit carry, @backslashes.row(group))
    quotes = without(@quote_marks.row(group), escaped)
    dialogue = groups.dialogue(edit carry, quotes)
    hidden = row_of(k => dialogue[k] | escaped[k])
    @scenes.put(group, without(@hashes.row(group), hidden))
    @speakers.put(group, without(@at_signs.row(group), hidden), width: 2)
    @cues.put(group, without(@asterisks.row(group), hidden))
    @quotes.put(group, quotes, width: 4)
    @line_breaks.put(group, @line_feeds.row(group), width: 4)
  }

  for group in 0..count {
    @speakers.gather(group)
    @quotes.gather(group)
    @line_breaks.gather(group)
  }
}

inline fn without(row: Row, hidden: Row) -> Row { row_of(k => row[k] & ~hidden[k]) }
