// Holds one marker's masks for a chunk of the book, and turns them into offsets.

part proofs/columns

import masks
import ./blocks { block_size }
import ./groups { Row, lanes }
import ./offsets { Offsets, nth_bit }

// A chunk's text, masks and offsets should all fit in the first-level cache. Twice this is no
// faster, and four times is a quarter slower.
pub const chunk_groups = 8
const chunk_blocks = chunk_groups * lanes

pub type Group = Int where 0 <= it < chunk_groups
pub type GroupCount = Int where 1 <= it <= chunk_groups

// The masks that have been put since the last flush.
type Held = ProofOnly<List<u64>>

// A bit for each block of a chunk, in a byte for each group. They're read as one word.
type Flags = [u8; 8]

spec fn is_flagged(flags: Flags, block: Int) -> Bool {
  0 <= block < chunk_blocks and has_bit(flags[block / lanes], block % lanes)
}

// Returns the flagged blocks as a mask, and clears the flags for the next chunk.
inline fn drain(edit flags: Flags) -> u64 {
  claim every block in 0..chunk_blocks { has_bit(result, block) == is_flagged(old flags, block) }
  claim every block in 0..chunk_blocks { not is_flagged(flags, block) }

  flagged = flags.load_le64(0)
  flags = [0; chunk_groups]
  flagged
}

// For a marker that most blocks don't have. Only the blocks that do are visited.
pub type Sparse {
  masks: [u64; chunk_blocks] = [0; chunk_blocks],
  busy: Flags = [0; chunk_groups],
  pub readonly held: Held = proof_only([]),
}
  claim @held.size <= chunk_blocks
  claim every block in 0..@held.size { @masks[block] == @held[block] }
  claim every block in 0..chunk_blocks {
    is_flagged(@busy, block) == (block < @held.size and @held[block] != 0)
  }

pub inline fn Sparse.new() -> Sparse {
  claim result.held.is_empty()

  Sparse {}
}

pub inline fn Sparse.put(edit self, group: Group, row: Row) {
  proved require @held.size == group * lanes
  claim @held == old @held + row

  for k in 0..lanes { @masks[group * lanes + k] = row[k] }
  @busy[group] = groups.lanes_where(k => row[k] != 0)
  @held = proof_only(@held + row)
}

// Adds the offsets of the chunk that begins at `start`.
pub inline fn Sparse.flush(edit self, edit into: Offsets, start: Size, usual: Int) {
  require 0 <= usual <= block_size
  claim into.all() == (old into).all() + offsets.of_masks(old @held, (old @held).size, start)
  claim @held.is_empty()

  spec var done = 0
  var rest = drain(edit @busy)
  while rest != 0 {
    invariant 0 <= done <= @held.size
    invariant into.all() == (old into).all() + offsets.of_masks(@held, done, start)
    invariant every block in 0..chunk_blocks {
      has_bit(rest, block) == (done <= block < @held.size and @held[block] != 0)
    }

    block = masks.first_set_bit(rest)
    proof offsets.empty_masks_add_nothing(@held, done, block, start)
    into.add(start + block * block_size, @masks[block], usual)
    rest = masks.clear_first_set_bit(rest)
    spec done = block + 1
  }

  prove every block in done..@held.size { not has_bit(rest, block) and @held[block] == 0 }
  proof offsets.empty_masks_add_nothing(@held, done, @held.size, start)
  @held = proof_only([])
}

// For a marker that most blocks have a few of. Its offsets are worked out in vectors, in three
// steps that don't branch:
// 1. `put` packs each block's first `width` offsets into a word, as 16-bit distances from the
//    chunk's start.
// 2. `gather` stores each word just after the last one's real offsets, over its unused ones.
// 3. `flush` widens them all. It then mends the few blocks that had more than `width`.
pub type Dense {
  masks: [u64; chunk_blocks] = [0; chunk_blocks],
  words: [u64; chunk_blocks] = [0; chunk_blocks],
  counts: [Count; chunk_blocks] = [0; chunk_blocks],
  crowded: Flags = [0; chunk_groups],
  gathered: [u8; gathered_size] = [0; gathered_size],
  gathered_before: [Gathered; chunk_groups + 1] = [0; chunk_groups + 1],
  pub readonly held: Held = proof_only([]),
}
  claim @held.size <= chunk_blocks
  claim every block in 0..@held.size {
    @masks[block] == @held[block] and @counts[block] == @held[block].count_ones()
  }
  claim every block in 0..@held.size {
    is_flagged(@crowded, block) or is_packed(@words[block], @held[block], block * block_size)
  }
  claim every block in @held.size..chunk_blocks { not is_flagged(@crowded, block) }

pub type Width = Int where it == 2 or it == 4
type Count = Int where 0 <= it <= block_size

// A chunk with this many of one marker has too many crowded blocks to be worth mending, and is
// written a block at a time. So `gather` stops advancing there, and needs room for one more group.
const too_many = 4 * chunk_blocks
const gathered_size = 2 * (too_many + groups.group_size)
type Gathered = Int where 0 <= it <= too_many + groups.group_size

// Each block's distance from the chunk's start, in all four parts of a word.
const block_starts: List<u64> =
  List.filled_by(chunk_blocks, block => u64(block * block_size) * 0x0001_0001_0001_0001)

spec fn part_of(word: u64, n: Int) -> u16 { u16.wrap(word >> (16 * n.clamp(0, 3))) }

// True if a word has the offset of each bit of a mask, for the block that begins at `start`.
spec fn is_packed(word: u64, mask: u64, start: Int) -> Bool {
  opaque
  mask.count_ones() <= 4
    and every n in 0..mask.count_ones() { part_of(word, n) == start + nth_bit(mask, n) }
}

// Returns the positions of a mask's bits, 16 bits apart, if it has no more than `width`.
inline fn pack(mask: u64, width: Width) -> u64 {
  claim if mask.count_ones() <= width { is_packed(result, mask, 0) }

  // Counting the bits below the lowest shares a subtraction with clearing it.
  var word: u64 = 0, rest = mask
  for k in 0..width - 2 {
    invariant rest == offsets.cleared(mask, k)
    invariant every n in 0..4 {
      part_of(word, n) == if n < k { nth_bit(mask, n) } else { 0 }
    }

    prove ((rest -% 1) & ~rest).count_ones() == masks.first_set_bit(rest)
    prove rest & (rest -% 1) == masks.clear_first_set_bit(rest)
    proof xor_part(word, k, u64(masks.first_set_bit(rest)))
    word ^= u64(((rest -% 1) & ~rest).count_ones()) << (16 * k)
    rest &= rest -% 1
  }

  proof xor_part(word, width - 2, u64(masks.first_set_bit(rest)))
  word ^= u64(masks.first_set_bit(rest)) << (16 * (width - 2))
  prove every n in 0..4 {
    part_of(word, n) == if n < width - 1 { nth_bit(mask, n) } else { 0 }
  }

  // The last is found from the top, which takes a quarter of the instructions.
  proof last_part(word, mask, width)
  word ^ (u64(mask.leading_zeros()) << (16 * (width - 1))) ^ (u64(63) << (16 * (width - 1)))
}

pub inline fn Dense.new() -> Dense {
  claim result.held.is_empty()

  Dense {}
}

pub inline fn Dense.put(edit self, group: Group, row: Row, width: Width) {
  proved require @held.size == group * lanes
  claim @held == old @held + row

  first = group * lanes
  for k in 0..lanes { @masks[first + k] = row[k] }
  for k in 0..lanes {
    @words[first + k] = pack(row[k], width) ^ block_starts[first + k]
  }

  var counts: [Count; lanes] = [0; lanes]
  for k in 0..lanes { counts[k] = row[k].count_ones() }
  for k in 0..lanes { @counts[first + k] = counts[k] }
  @crowded[group] = groups.lanes_where(k => counts[k] > width)
  @held = proof_only(@held + row)
  prove every block in first..first + lanes {
    @counts[block] > width or is_packed(@words[block], @held[block], block * block_size)
  } by {
    packed_in_block(pack(row[block - first], width), row[block - first], block)
  }
}

// Call this for each group in order, some time after its `put`.
pub inline fn Dense.gather(edit self, group: Group) {
  var at = min(@gathered_before[group], too_many)
  for k in 0..lanes {
    @gathered.store_le64(2 * at, @words[group * lanes + k])
    at += @counts[group * lanes + k]
  }

  @gathered_before[group + 1] = at
}

// Adds the offsets of the chunk that begins at `start`, and has `count` groups.
pub simd fn Dense.flush(edit self, edit into: Offsets, start: Size, count: GroupCount) {
  total = @gathered_before[count]
  if total >= too_many {
    @crowded = [0; chunk_groups]
    for block in 0..count * lanes {
      into.add(start + block * block_size, @masks[block], usual: 8)
    }

    return
  }

  edit room = into.room(total + lanes)
  for at in 0..total by lanes {
    var row = [0; lanes]
    for k in 0..lanes { row[k] = start + @gathered.load_le16(2 * (at + k)) }
    for k in 0..lanes { room[at + k] = row[k] }
  }

  var rest = drain(edit @crowded)
  while rest != 0 {
    block = masks.first_set_bit(rest)
    var at: Int = @gathered_before[block / lanes]
    for k in 0..lanes {
      at += if k < block % lanes { @counts[block / lanes * lanes + k] } else { 0 }
    }

    offsets.write(edit room[at..], start + block * block_size, @masks[block], usual: 0)
    rest = masks.clear_first_set_bit(rest)
  }

  into.keep(total)
}
