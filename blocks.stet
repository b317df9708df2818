// Turns each 64 bytes of a book into one mask for each marker, with no branching on the text.

import masks
import ./bits

pub const block_size = 64

pub data Marks { scenes: u64, speakers: u64, cues: u64, quotes: u64, line_breaks: u64 }

// All that one block has to tell the next.
pub data Carry {
  escaped: u64 = 0,   // 1 if the next block's first byte is escaped, and otherwise 0
  dialogue: u64 = 0,  // all ones if the next block starts inside dialogue, and otherwise 0
}

pub inline fn Carry.new() -> Carry { Carry {} }

// Finds the markers in the book's next block.
pub inline fn Carry.mark(edit self, block: [u8]) -> Marks {
  require block.size == block_size

  // A backslash that the last block escaped doesn't start a run.
  escapes = bits.escaping(mask_of(block, '\\') & ~@escaped)
  escaped = (escapes <<% 1) | @escaped
  quotes = mask_of(block, '"') & ~escaped
  dialogue = bits.prefix_xor(quotes) ^ @dialogue
  live = ~(dialogue | escaped)

  @escaped = escapes >> 63
  @dialogue = 0 -% (dialogue >> 63)

  Marks {
    scenes: mask_of(block, '#') & live,
    speakers: mask_of(block, '@') & live,
    cues: mask_of(block, '*') & live,
    quotes,
    line_breaks: mask_of(block, '\n'),
  }
}

inline fn mask_of(block: [u8], byte: u8) -> u64 {
  require block.size == block_size

  masks.bitmask_x64(k => block[k] == byte)
}
