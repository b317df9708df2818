// Does for eight blocks at once what blocks.stet does for one, with a block's mask in each lane of
// a vector. None of it branches on the text.

part proofs/groups

import ./bits { odd_bits }
import ./blocks { Carry, block_size }

pub const lanes = 8
pub const group_size = lanes * block_size

pub type Lane = Int where 0 <= it < lanes
pub type Row = [u64; lanes]

pub inline fn row_of(value: fn(Lane) -> u64) -> Row {
  var row = [u64(0); lanes]
  for k in 0..lanes { row[k] = value(k) }
  row
}

// Returns a bit for each lane.
pub inline fn lanes_where(is_set: fn(Lane) -> Bool) -> u8 {
  claim every k in 0..lanes { has_bit(result, k) == is_set(k) }

  var found: u8 = 0
  for k in 0..lanes {
    found |= if is_set(k) { u8(1) << k } else { 0 }
  }

  found
}

inline fn has_lane(found: u8, k: Lane) -> Bool { (found >> k) & 1 != 0 }
inline fn has_last_bit(mask: u64) -> Bool { Int.wrap(mask) < 0 }

// Returns the bytes that are escaped in the book's next group.
pub inline fn escaped(edit carry: Carry, backslashes: Row) -> Row {
  // A byte is escaped just when the one before it is a backslash that isn't.
  claim every k in 0..lanes {
    result[k]
      == ((backslashes[k] & ~result[k]) <<% 1)
        | (if k == 0 { old carry.escaped } else { (backslashes[k - 1] & ~result[k - 1]) >> 63 })
  }

  claim carry.escaped == (backslashes[lanes - 1] & ~result[lanes - 1]) >> 63

  // This is the subtraction that bits.escaping does, as if no block's first byte were escaped.
  runs = row_of(k => ((backslashes[k] +% backslashes[k]) | odd_bits) -% backslashes[k])

  // A block that ends in an odd run escapes the next one's first byte, and a block of nothing but
  // backslashes passes on what it was given. That's how an addition carries, so one settles all
  // eight.
  odd_endings = u64(lanes_where(k => has_last_bit(backslashes[k] & ~runs[k])))
  full = u64(lanes_where(k => backslashes[k] == u64.max_value()))
  carried = (2 * odd_endings + full + carry.escaped) ^ full
  proof escapes_carry(odd_endings, full, carry.escaped, carried)
  carry.escaped = (carried >> lanes) & 1

  // Adding 1 flips a run at the start of the block and the bit after it, which are just the bytes
  // that an escaped first byte changes.
  starts_escaped = u8.wrap(carried)
  found = row_of(k => {
    flipped = if has_lane(starts_escaped, k) { backslashes[k] +% 1 } else { backslashes[k] }
    runs[k] ^ odd_bits ^ flipped
  })

  prove every k in 0..lanes {
    found[k] == ((backslashes[k] & ~found[k]) <<% 1) | u64(has_bit(carried, k))
      and (backslashes[k] & ~found[k]) >> 63 == u64(has_bit(carried, k + 1))
  } by {
    block_escapes(backslashes[k], runs[k], has_bit(carried, k), found[k])
  }

  found
}

// Returns the bytes that are dialogue in the book's next group, given its unescaped quote marks.
pub inline fn dialogue(edit carry: Carry, quotes: Row) -> Row {
  // A byte differs from the one before it just when it's a quote mark.
  claim every k in 0..lanes {
    result[k] ^ quotes[k]
      == (result[k] <<% 1) | ((if k == 0 { old carry.dialogue } else { result[k - 1] }) >> 63)
  }

  claim carry.dialogue == 0 -% (result[lanes - 1] >> 63)

  sums = row_of(k => bits.prefix_xor(quotes[k]))

  // A second prefix XOR, of a bit from each lane, finds the blocks that start inside dialogue.
  var odd = u64(lanes_where(k => has_last_bit(sums[k])))
  spec flips = odd
  odd ^= odd << 1
  odd ^= odd << 2
  odd ^= odd << 4
  carried = (odd << 1) ^ carry.dialogue
  prove u64(has_bit(carried, 0)) == carry.dialogue >> 63
  prove every k in 0..lanes {
    has_bit(carried, k + 1) == (has_bit(carried, k) != has_bit(flips, k))
  } by bits

  carry.dialogue = blocks.spread((carried >> lanes) & 1)

  starts_inside = u8.wrap(carried)
  found = row_of(k => if has_lane(starts_inside, k) { ~sums[k] } else { sums[k] })

  prove every k in 0..lanes { has_lane(starts_inside, k) == has_bit(carried, k) }
  prove every k in 0..lanes {
    found[k] ^ quotes[k] == (found[k] <<% 1) | u64(has_bit(carried, k))
      and found[k] >> 63 == u64(has_bit(carried, k + 1))
  } by {
    block_dialogue(quotes[k], has_bit(carried, k), found[k])
  }

  found
}
