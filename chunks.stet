// Finds the markers in a long stretch of a book, a chunk of 4 KiB at a time.

part proofs/chunks

import masks
import ./blocks { Carry, block_size }
import ./columns { Dense, GroupCount, Sparse, Width, chunk_groups }
import ./groups { Row, group_size, lanes, row_of }
import ./markup
import ./masking { all_have_bytes, all_have_markers }

// The blocks of one group, which stay in registers while they're compared. Proofs also need to know
// where they came from.
type Blocks {
  bytes: [[u8; block_size]; lanes],
  book: ProofOnly<List<u8>>,
  chunk_start: ProofOnly<Int>,
}

spec fn Blocks.are_group(self, group: Int) -> Bool {
  every lane in 0..lanes {
    every k in 0..block_size {
      @book.get(@chunk_start + group * group_size + lane * block_size + k) == @bytes[lane][k]
    }
  }
}

inline fn blocks_of(book: [u8], start: Size, group: Size) -> Blocks {
  require start + (group + 1) * group_size <= book.size
  claim result.book == book, result.chunk_start == start, result.are_group(group)

  var bytes = [[u8(0); block_size]; lanes]
  for lane in 0..lanes {
    for k in 0..block_size {
      bytes[lane][k] = book[start + group * group_size + lane * block_size + k]
    }
  }

  Blocks { bytes, book: proof_only(book), chunk_start: proof_only(start) }
}

// A group is compared this many groups before it's marked. Its masks are stored one at a time and
// loaded as a vector, which would stall if the stores were recent.
pub const lead = 2

// Where one special byte is in the last few groups that were compared.
const ring_groups = 4  // more than `lead`, and a factor of chunk_groups
type Matches { masks: [u64; ring_groups * lanes] = [0; ring_groups * lanes] }

// True if the ring has a group of the chunk that begins at `start`.
spec fn Matches.has(self, book: [u8], start: Int, group: Int, byte: u8) -> Bool {
  opaque
  group >= 0 and every lane in 0..lanes {
    masking.has_bytes(
      @masks[group % ring_groups * lanes + lane],
      book,
      start + group * group_size + lane * block_size,
      byte,
    )
  }
}

// Adding a group never overwrites the `lead` before it, which have yet to be marked.
inline fn Matches.find(edit self, group: Size, loaded: Blocks, byte: u8) {
  proved require loaded.are_group(group)
  claim @has(loaded.book, loaded.chunk_start, group, byte)
  claim every earlier in group - lead..group {
    if (old self).has(loaded.book, loaded.chunk_start, earlier, byte) {
      @has(loaded.book, loaded.chunk_start, earlier, byte)
    }
  }

  for lane in 0..lanes {
    @masks[group % ring_groups * lanes + lane] =
      masks.bitmask_x64(k => loaded.bytes[lane][k] == byte)
  }
}

inline fn Matches.row(self, group: Size) -> Row {
  claim every k in 0..lanes { result[k] == @masks[group % ring_groups * lanes + k] }

  row_of(k => @masks[group % ring_groups * lanes + k])
}

// The scratch space for a scan.
pub type Chunk {
  backslashes: Matches = Matches {},
  quote_marks: Matches = Matches {},
  hashes: Matches = Matches {},
  at_signs: Matches = Matches {},
  asterisks: Matches = Matches {},
  line_feeds: Matches = Matches {},
  pub scenes: Sparse = Sparse.new(),
  pub speakers: Dense = Dense.new(),
  pub cues: Sparse = Sparse.new(),
  pub quotes: Dense = Dense.new(),
  pub line_breaks: Dense = Dense.new(),
}

spec fn Chunk.has_compared(self, book: [u8], start: Int, group: Int) -> Bool {
  @backslashes.has(book, start, group, '\\')
    and @quote_marks.has(book, start, group, '"')
    and @hashes.has(book, start, group, '#')
    and @at_signs.has(book, start, group, '@')
    and @asterisks.has(book, start, group, '*')
    and @line_feeds.has(book, start, group, '\n')
}

// True if the ring has the first groups of the chunk that begins at `start`.
pub spec fn Chunk.can_start_at(self, book: [u8], start: Int) -> Bool {
  every group in 0..lead { @has_compared(book, start, group) }
}

// True if each column holds this many groups' masks, and has gathered this many of them.
pub spec fn Chunk.holds(self, count: Int, gathered: Int) -> Bool {
  @scenes.held.size == count * lanes
    and @speakers.held.size == count * lanes
    and @cues.held.size == count * lanes
    and @quotes.held.size == count * lanes
    and @line_breaks.held.size == count * lanes
    and @speakers.blocks_gathered() == gathered * lanes
    and @quotes.blocks_gathered() == gathered * lanes
    and @line_breaks.blocks_gathered() == gathered * lanes
}

// True if the masks in each column are the book's, from `start` on.
pub spec fn Chunk.has_marked(self, book: [u8], start: Int) -> Bool {
  all_have_markers(@scenes.held, book, start, :scene)
    and all_have_markers(@speakers.held, book, start, :speaker)
    and all_have_markers(@cues.held, book, start, :cue)
    and all_have_markers(@quotes.held, book, start, :quote)
    and all_have_markers(@line_breaks.held, book, start, :line_break)
}

pub inline fn Chunk.new() -> Chunk {
  claim result.holds(0, gathered: 0)

  Chunk {}
}

// Compares the book's first groups, which no call of `mark` looks ahead to.
pub simd fn Chunk.begin(edit self, book: [u8]) {
  require book.size >= lead * group_size
  claim @can_start_at(book, 0)

  for group in 0..lead {
    invariant every done in 0..group { @has_compared(book, 0, done) }

    loaded = blocks_of(book, 0, group)
    @backslashes.find(group, loaded, '\\')
    @quote_marks.find(group, loaded, '"')
    @hashes.find(group, loaded, '#')
    @at_signs.find(group, loaded, '@')
    @asterisks.find(group, loaded, '*')
    @line_feeds.find(group, loaded, '\n')
  }
}

// How many of a block's offsets are packed in vectors. Each costs instructions in every block, but
// a block that has more has to be mended afterwards. In a play, under 1% of blocks have more than
// these. They only affect speed.
const speakers_packed: Width = 2
const quotes_packed: Width = 4
const line_breaks_packed: Width = 4

// Finds the markers in the `count` groups from `start`, and compares the `lead` after them. The
// caller then flushes each column. Another chunk can only follow a whole one.
pub simd fn Chunk.mark(edit self, edit carry: Carry, book: [u8], start: Size, count: GroupCount) {
  require start + (count + lead) * group_size <= book.size
  proved require carry.is_at(book, start), @can_start_at(book, start), @holds(0, gathered: 0)
  claim carry.is_at(book, start + count * group_size)
  claim @holds(count, gathered: count), @has_marked(book, start)
  claim if count == chunk_groups { @can_start_at(book, start + count * group_size) }

  // Each pass works on three groups: it compares one ahead, marks this one, and gathers the last.
  // The steps are shuffled together on purpose. Comparing keeps just one of the processor's vector
  // units busy, and marking is a long chain of steps, so each fills the other's gaps.
  for group in 0..count {
    invariant carry.is_at(book, start + group * group_size)
    invariant every next in group..group + lead { @has_compared(book, start, next) }
    invariant @holds(group, gathered: max(group - 1, 0)), @has_marked(book, start)

    spec before = self
    spec carried = carry
    ahead = group + lead
    loaded = blocks_of(book, start, ahead)
    escaped = groups.escaped(edit carry, @backslashes.row(group))

    @backslashes.find(ahead, loaded, '\\')
    @line_breaks.put(group, @line_feeds.row(group), width: line_breaks_packed)
    @quote_marks.find(ahead, loaded, '"')
    if group > 0 { @line_breaks.gather(group - 1) }

    @hashes.find(ahead, loaded, '#')
    quotes = without(@quote_marks.row(group), escaped)
    dialogue = groups.dialogue(edit carry, quotes)

    @at_signs.find(ahead, loaded, '@')
    if group > 0 { @quotes.gather(group - 1) }
    @quotes.put(group, quotes, width: quotes_packed)
    @asterisks.find(ahead, loaded, '*')
    if group > 0 { @speakers.gather(group - 1) }

    @line_feeds.find(ahead, loaded, '\n')
    hidden = row_of(k => dialogue[k] | escaped[k])
    @scenes.put(group, without(@hashes.row(group), hidden))
    @cues.put(group, without(@asterisks.row(group), hidden))
    @speakers.put(group, without(@at_signs.row(group), hidden), width: speakers_packed)

    // Each row that was put is the book's. Two rings were read before this pass added to them.
    spec at = start + group * group_size
    proof {
      row_has_bytes(before.backslashes, book, start, group, '\\')
      row_has_bytes(before.line_feeds, book, start, group, '\n')
      row_has_bytes(@quote_marks, book, start, group, '"')
      row_has_bytes(@hashes, book, start, group, '#')
      row_has_bytes(@at_signs, book, start, group, '@')
      row_has_bytes(@asterisks, book, start, group, '*')
      escapes_follow(book, at, before.backslashes.row(group), escaped, carried.escaped)
      quotes_follow(book, at, @quote_marks.row(group), escaped)
      dialogue_follows(book, at, quotes, dialogue, carried.dialogue)
      markers_follow(book, at, @hashes.row(group), escaped, dialogue, hidden)
      markers_follow(book, at, @at_signs.row(group), escaped, dialogue, hidden)
      markers_follow(book, at, @asterisks.row(group), escaped, dialogue, hidden)
      line_breaks_follow(book, at, before.line_feeds.row(group))
    }
  }

  @line_breaks.gather(count - 1)
  @quotes.gather(count - 1)
  @speakers.gather(count - 1)
  proof if count == chunk_groups { next_chunk(self, book, start) }
}

inline fn without(row: Row, hidden: Row) -> Row {
  claim every k in 0..lanes { result[k] == row[k] & ~hidden[k] }

  row_of(k => row[k] & ~hidden[k])
}
