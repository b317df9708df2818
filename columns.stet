// Holds one marker's masks for a chunk of the book, and turns them into offsets.

part proofs/columns

import masks
import ./blocks { block_size }
import ./groups { Row, lanes }
import ./offsets { Offsets, nth_bit }

// A chunk's text, masks and offsets should all fit in the first-level cache. Twice this is no
// faster, and four times is a quarter slower.
pub const chunk_groups = 8
const chunk_blocks = chunk_groups * lanes

pub type Group = Int where 0 <= it < chunk_groups
pub type GroupCount = Int where 1 <= it <= chunk_groups
type Block = Int where 0 <= it < chunk_blocks

// Where a chunk begins. No list of bytes can be longer than this, so adding to it can't overflow.
type Start = Int where 0 <= it <= 1 << 48

// The masks that have been put since the last flush.
type Held = ProofOnly<List<u64>>

// A bit for each block of a chunk, in a byte for each group. They're read as one word.
type Flags = [u8; 8]

spec fn is_flagged(flags: Flags, block: Int) -> Bool {
  0 <= block < chunk_blocks and has_bit(flags[block / lanes], block % lanes)
}

inline fn flagged(flags: Flags) -> u64 {
  claim every block in 0..chunk_blocks { has_bit(result, block) == is_flagged(flags, block) }

  flags.load_le64(0)
}

// For a marker that most blocks don't have. Only the blocks that do are visited.
pub type Sparse {
  masks: [u64; chunk_blocks] = [0; chunk_blocks],
  busy: Flags = [0; chunk_groups],
  pub readonly held: Held = proof_only([]),
}
  claim @held.size <= chunk_blocks
  claim every block in 0..@held.size { @masks[block] == @held[block] }
  claim every block in 0..chunk_blocks {
    is_flagged(@busy, block) == (block < @held.size and @held[block] != 0)
  }

pub inline fn Sparse.new() -> Sparse {
  claim result.held.is_empty()

  Sparse {}
}

pub inline fn Sparse.put(edit self, group: Group, row: Row) {
  proved require @held.size == group * lanes
  claim @held == old @held + row

  for k in 0..lanes { @masks[group * lanes + k] = row[k] }
  @busy[group] = groups.lanes_where(k => row[k] != 0)
  @held = proof_only(@held + row)
}

// Adds the offsets of the chunk that begins at `start`.
pub inline fn Sparse.flush(edit self, edit into: Offsets, start: Start, usual: Int) {
  require 0 <= usual <= block_size
  claim into.all() == (old into).all() + offsets.of_masks(old @held, (old @held).size, start)
  claim @held.is_empty()

  spec var done = 0
  var rest = flagged(@busy)
  @busy = [0; chunk_groups]
  while rest != 0 {
    invariant into.all() == (old into).all() + offsets.of_masks(@held, done, start)
    invariant every block in 0..chunk_blocks {
      has_bit(rest, block) == (done <= block < @held.size and @held[block] != 0)
    }

    block = masks.first_set_bit(rest)
    proof offsets.empty_masks_add_nothing(@held, done, block, start)
    into.add(start + block * block_size, @masks[block], usual)
    rest = masks.clear_first_set_bit(rest)
    spec done = block + 1
  }

  proof offsets.empty_masks_add_nothing(@held, done, @held.size, start)
  @held = proof_only([])
}

// For a marker that most blocks have a few of. Its offsets are worked out in vectors, in three
// steps that don't branch:
// 1. `put` packs each block's first `width` offsets into a word, as 16-bit distances from the
//    chunk's start.
// 2. `gather` stores each word just after the last one's real offsets, over its unused ones.
// 3. `flush` widens them all. It then mends the few blocks that had more than `width`.
pub type Dense {
  masks: [u64; chunk_blocks] = [0; chunk_blocks],
  words: [u64; chunk_blocks] = [0; chunk_blocks],
  counts: [Count; chunk_blocks] = [0; chunk_blocks],
  crowded: Flags = [0; chunk_groups],
  gathered: [u8; gathered_size] = [0; gathered_size],
  gathered_before: [Gathered; chunk_groups + 1] = [0; chunk_groups + 1],
  pub readonly held: Held = proof_only([]),
  places: ProofOnly<List<Int>> = proof_only([0]),
}
  // What `put` has done.
  claim @held.size <= chunk_blocks
  claim every block in 0..@held.size {
    @masks[block] == @held[block] and @counts[block] == @held[block].count_ones()
  }
  claim every block in 0..@held.size {
    is_flagged(@crowded, block) or is_packed(@words[block], @held[block], block * block_size)
  }
  claim every block in @held.size..chunk_blocks { not is_flagged(@crowded, block) }
  // What `gather` has done. `places` has the number of offsets before each block that it has
  // reached, and then their total.
  claim are_places(@places, @held)
  claim every group in 0..=(@places.size - 1) / lanes {
    min(@gathered_before[group], too_many) == min(@places[group * lanes], too_many)
  }
  claim @places[@places.size - 1] >= too_many or is_gathered(@gathered, @words, @places)

pub spec fn Dense.blocks_gathered(self) -> Int { @places.size - 1 }

spec fn are_places(places: [Int], held: [u64]) -> Bool {
  1 <= places.size <= held.size + 1
    and places[0] == 0
    and (every block in 0..places.size - 1 {
      places[block + 1] == places[block] + held[block].count_ones()
    })
    and (every later in 0..places.size {
      0 <= places[later] <= later * block_size
        and every block in 0..later { places[block] <= places[later] }
    })
}

// True if each block's places have the parts of its word. A crowded one has more places than that.
spec fn is_gathered(gathered: [u8], words: [u64], places: [Int]) -> Bool {
  places.size <= words.size + 1 and every block in 0..places.size - 1 {
    every at in places[block]..min(places[block + 1], places[block] + 4) {
      distance_at(gathered, at) == part_of(words[block], at - places[block])
    }
  }
}

// Returns the 16-bit number in one place.
spec fn distance_at(gathered: [u8], at: Int) -> u16 {
  if 0 <= 2 * at <= gathered.size - 2 { gathered.load_le16(2 * at) } else { 0 }
}

pub type Width = Int where it == 2 or it == 4
type Count = Int where 0 <= it <= block_size

// A chunk with this many of one marker has too many crowded blocks to be worth mending, and is
// written a block at a time. So `gather` stops advancing there, and needs room for one more group.
const too_many = 4 * chunk_blocks
const gathered_size = 2 * (too_many + groups.group_size)
type Gathered = Int where 0 <= it <= too_many + groups.group_size

// A chunk with `too_many` has at least four to a block on average. Writing twice that without a
// branch covers most of its blocks, unless it's far more crowded still. This only affects speed.
const usual_when_too_many = 2 * too_many / chunk_blocks

// Each block's distance from the chunk's start, in all four parts of a word.
const block_starts: List<u64> =
  List.filled_by(chunk_blocks, block => u64(block * block_size) * 0x0001_0001_0001_0001)

// Returns one of a word's four 16-bit parts, counting from the lowest.
spec fn part_of(word: u64, n: Int) -> u16 { u16.wrap(word >> (16 * n.clamp(0, 3))) }

// True if a word has the offset of each bit of a mask, for the block that begins at `start`.
spec fn is_packed(word: u64, mask: u64, start: Int) -> Bool {
  opaque
  mask.count_ones() <= 4
    and every n in 0..mask.count_ones() { part_of(word, n) == start + nth_bit(mask, n) }
}

// Returns the positions of a mask's bits, 16 bits apart, if it has no more than `width`.
inline fn pack(mask: u64, width: Width) -> u64 {
  claim if mask.count_ones() <= width { is_packed(result, mask, 0) }

  // Counting the bits below the lowest shares a subtraction with clearing it.
  var word: u64 = 0, rest = mask
  for k in 0..width - 2 {
    invariant rest == offsets.cleared(mask, k)
    invariant every n in 0..4 {
      part_of(word, n) == if n < k { nth_bit(mask, n) } else { 0 }
    }

    prove ((rest -% 1) & ~rest).count_ones() == masks.first_set_bit(rest)
    prove rest & (rest -% 1) == masks.clear_first_set_bit(rest)
    proof xor_part(word, k, u64(masks.first_set_bit(rest)))
    word ^= u64(((rest -% 1) & ~rest).count_ones()) << (16 * k)
    rest &= rest -% 1
  }

  proof xor_part(word, width - 2, u64(masks.first_set_bit(rest)))
  word ^= u64(masks.first_set_bit(rest)) << (16 * (width - 2))
  prove every n in 0..4 {
    part_of(word, n) == if n < width - 1 { nth_bit(mask, n) } else { 0 }
  }

  // The last is found from the top, which takes a quarter of the instructions.
  proof last_part(word, mask, width)
  word ^ (u64(mask.leading_zeros()) << (16 * (width - 1))) ^ (u64(63) << (16 * (width - 1)))
}

pub inline fn Dense.new() -> Dense {
  claim result.held.is_empty(), result.blocks_gathered() == 0

  Dense {}
}

pub inline fn Dense.put(edit self, group: Group, row: Row, width: Width) {
  proved require @held.size == group * lanes
  claim @held == old @held + row, @blocks_gathered() == (old self).blocks_gathered()

  first = group * lanes
  for k in 0..lanes { @masks[first + k] = row[k] }
  for k in 0..lanes {
    @words[first + k] = pack(row[k], width) ^ block_starts[first + k]
  }

  var counts: [Count; lanes] = [0; lanes]
  for k in 0..lanes { counts[k] = row[k].count_ones() }
  for k in 0..lanes { @counts[first + k] = counts[k] }
  @crowded[group] = groups.lanes_where(k => counts[k] > width)
  @held = proof_only(@held + row)
  prove every block in first..first + lanes {
    @counts[block] > width or is_packed(@words[block], @held[block], block * block_size)
  } by {
    packed_in_block(pack(row[block - first], width), row[block - first], block)
  }
}

// Groups are gathered in order, each some time after its `put`.
pub inline fn Dense.gather(edit self, group: Group) {
  proved require @blocks_gathered() == group * lanes, @held.size >= (group + 1) * lanes
  claim @blocks_gathered() == (group + 1) * lanes, @held == old @held

  var at = min(@gathered_before[group], too_many)
  for k in 0..lanes {
    invariant @places.size == group * lanes + k + 1, are_places(@places, @held)
    invariant min(at, too_many) == min(@places[group * lanes + k], too_many)

    // A word is stored after all the earlier blocks' places, so it only overwrites unused parts.
    invariant at >= too_many or is_gathered(@gathered, @words, @places)

    store_word(edit @gathered, at, @words[group * lanes + k])
    at += @counts[group * lanes + k]
    @places = proof_only(@places + [@places[group * lanes + k] + @counts[group * lanes + k]])
  }

  @gathered_before[group + 1] = at
}

inline fn store_word(edit gathered: [u8; gathered_size], at: Size, word: u64) {
  require 2 * at + 8 <= gathered_size
  claim every k in 0..at { distance_at(gathered, k) == distance_at(old gathered, k) }
  claim every k in at..at + 4 { distance_at(gathered, k) == part_of(word, k - at) }

  gathered.store_le64(2 * at, word)
}

// Adds the offsets of the chunk that begins at `start`, and has `count` groups.
pub simd fn Dense.flush(edit self, edit into: Offsets, start: Start, count: GroupCount) {
  proved require @held.size == count * lanes, @blocks_gathered() == count * lanes
  claim into.all() == (old into).all() + offsets.of_masks(old @held, count * lanes, start)
  claim @held.is_empty(), @blocks_gathered() == 0

  total = @gathered_before[count]
  if total >= too_many {
    for block in 0..count * lanes {
      invariant into.all() == (old into).all() + offsets.of_masks(@held, block, start)

      into.add(start + block * block_size, @masks[block], usual: usual_when_too_many)
    }
  } else {
    edit room = into.room(total + lanes)
    @widen(edit room, start, total)
    @mend(edit room, start)
    proof all_written(room, @held, @places, @held.size, start)
    into.keep(total)
  }

  @crowded = [0; chunk_groups]
  (@held, @places) = (proof_only([]), proof_only([0]))
}

// Writes the gathered offsets, which are right for the blocks that aren't crowded.
inline fn Dense.widen(self, edit room: [Int], start: Start, total: Gathered) {
  require total < too_many, room.size == total + lanes
  claim every at in 0..total { room[at] == start + distance_at(@gathered, at) }

  for at in 0..total by lanes {
    var row = [0; lanes]
    for k in 0..lanes { row[k] = start + @gathered.load_le16(2 * (at + k)) }
    for k in 0..lanes { room[at + k] = row[k] }
  }
}

// Writes the offsets of the crowded blocks, over what `widen` left in their places.
inline fn Dense.mend(self, edit room: [Int], start: Start) {
  spec total = @places[@places.size - 1]

  proved require @blocks_gathered() == @held.size, total < too_many, total <= room.size
  proved require every at in 0..total { room[at] == start + distance_at(@gathered, at) }
  claim every block in 0..@held.size { is_written(room, @held, @places, block, start) }

  var rest = flagged(@crowded)
  while rest != 0 {
    invariant every block in @held.size..chunk_blocks { not has_bit(rest, block) }
    invariant every block in 0..@held.size {
      has_bit(rest, block) or is_written(room, @held, @places, block, start)
    }

    block = masks.first_set_bit(rest)
    at = @place_of(block)
    offsets.write(edit room[at..], start + block * block_size, @masks[block], usual: 0)
    rest = masks.clear_first_set_bit(rest)
  }
}

// Counts the chunk's offsets before a block.
inline fn Dense.place_of(self, block: Block) -> Size {
  proved require block < @blocks_gathered(), @places[block] < too_many
  claim result == @places[block]

  var at: Size = @gathered_before[block / lanes]
  for k in 0..lanes {
    invariant at == @places[block / lanes * lanes + min(k, block % lanes)]

    at += if k < block % lanes { @counts[block / lanes * lanes + k] } else { 0 }
  }

  at
}

// True if a block's offsets are in their places.
spec fn is_written(room: [Int], held: [u64], places: [Int], block: Int, start: Int) -> Bool {
  0 <= block < min(held.size, places.size - 1)
    and 0 <= places[block]
    and places[block + 1] <= room.size
    and every at in places[block]..places[block + 1] {
      room[at] == start + block * block_size + nth_bit(held[block], at - places[block])
    }
}
