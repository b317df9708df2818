// Holds one marker's masks for a chunk of the book, and turns them into offsets.

import masks
import ./blocks { block_size }
import ./groups { Row, lanes }
import ./offsets { Offsets }

// A chunk's text, masks and offsets should all fit in the first-level cache.
pub const chunk_groups = 16
const chunk_blocks = chunk_groups * lanes

pub type Group = Int where 0 <= it < chunk_groups
pub type GroupCount = Int where 1 <= it <= chunk_groups
type Block = Int where 0 <= it < chunk_blocks

// A bit for each block of a chunk, in a byte for each group.
type Flags = [u8; chunk_groups]

// Visits the flagged blocks in order, and clears the flags for the next chunk.
inline fn drain(edit flags: Flags, visit: fn(Block)) {
  for word in 0..chunk_blocks / 64 {
    var rest = flags.load_le64(8 * word)
    flags.store_le64(8 * word, 0)
    while rest != 0 {
      visit(64 * word + masks.first_set_bit(rest))
      rest = masks.clear_first_set_bit(rest)
    }
  }
}

// For a marker that most blocks don't have. Only the blocks that do are visited.
pub type Sparse { masks: [u64; chunk_blocks] = [0; chunk_blocks], busy: Flags = [0; chunk_groups] }

pub inline fn Sparse.new() -> Sparse { Sparse {} }

pub inline fn Sparse.put(edit self, group: Group, row: Row) {
  for k in 0..lanes { @masks[group * lanes + k] = row[k] }
  @busy[group] = groups.lanes_where(k => row[k] != 0)
}

// Adds the offsets of the chunk that begins at `start`.
pub inline fn Sparse.flush(edit self, edit offsets: Offsets, start: Size, usual: Int) {
  require 0 <= usual <= block_size

  drain(edit @busy, block => offsets.add(start + block * block_size, @masks[block], usual))
}
