// Turns each 64 bytes of a book into one mask for each marker, with no branching on the text.

import masks
import ./bits
import ./markup { is_escaped, is_open }
import ./masking { has_markers }

pub const block_size = 64

pub data Marks { scenes: u64, speakers: u64, cues: u64, quotes: u64, line_breaks: u64 }

pub spec fn Marks.are_at(self, book: [u8], start: Int) -> Bool {
  has_markers(@scenes, book, start, :scene)
    and has_markers(@speakers, book, start, :speaker)
    and has_markers(@cues, book, start, :cue)
    and has_markers(@quotes, book, start, :quote)
    and has_markers(@line_breaks, book, start, :line_break)
}

// True if a block has the book's bytes from `start` on, and spaces past the book's end.
pub spec fn is_block_at(block: [u8], book: [u8], start: Int) -> Bool {
  start >= 0
    and block.size == block_size
    and every k in 0..block_size { block[k] == (book.get(start + k) else ' ') }
}

// All that one block has to tell the next.
pub data Carry {
  escaped: OneOrNone = 0,   // whether the next block's first byte is escaped
  dialogue: AllOrNone = 0,  // whether the next block starts inside dialogue
}

pub type OneOrNone = u64 where it <= 1
pub type AllOrNone = u64 where it == 0 or it == u64.max_value()

pub inline fn spread(bit: OneOrNone) -> AllOrNone { bit * u64.max_value() }

// True if this is what a reader would know on reaching `start`.
pub spec fn Carry.is_at(self, book: [u8], start: Int) -> Bool {
  @escaped == u64(is_escaped(book, start)) and (@dialogue != 0) == is_open(book, start)
}

pub inline fn Carry.new() -> Carry { Carry {} }

// Finds the markers in the book's next block, which is the one at `start`.
pub inline fn Carry.mark(
  edit self,
  block: [u8],
  book: ProofOnly<List<u8>>,
  start: ProofOnly<Int>,
) -> Marks {
  require block.size == block_size
  proved require is_block_at(block, book, start), @is_at(book, start)
  claim result.are_at(book, start), @is_at(book, start + block_size)

  // A backslash that the last block escaped doesn't start a run.
  escapes = bits.escaping(mask_of(block, '\\') & ~@escaped)
  escaped = (escapes <<% 1) | @escaped
  quotes = mask_of(block, '"') & ~escaped
  dialogue = bits.prefix_xor(quotes) ^ @dialogue
  live = ~(dialogue | escaped)

  prove dialogue ^ quotes == (dialogue <<% 1) | (@dialogue >> 63) by bits
  proof {
    masking.escapes_follow(book, start, mask_of(block, '\\'), escaped)
    masking.quotes_follow(book, start, mask_of(block, '"'), escaped)
    masking.dialogue_follows(book, start, quotes, dialogue)
    masking.markers_follow(book, start, mask_of(block, '#'), escaped, dialogue)
    masking.markers_follow(book, start, mask_of(block, '@'), escaped, dialogue)
    masking.markers_follow(book, start, mask_of(block, '*'), escaped, dialogue)
    masking.line_breaks_follow(book, start, mask_of(block, '\n'))
  }

  @escaped = escapes >> 63
  @dialogue = spread(dialogue >> 63)

  Marks {
    scenes: mask_of(block, '#') & live,
    speakers: mask_of(block, '@') & live,
    cues: mask_of(block, '*') & live,
    quotes,
    line_breaks: mask_of(block, '\n'),
  }
}

inline fn mask_of(block: [u8], byte: u8) -> u64 {
  require block.size == block_size
  claim every k in 0..block_size { has_bit(result, k) == (block[k] == byte) }

  masks.bitmask_x64(k => block[k] == byte)
}
