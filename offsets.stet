// A list of offsets that's filled from masks, and keeps its memory from one scan to the next.

import masks
import ./blocks { block_size }

// Only the first `count` slots are offsets. The rest are scratch space for `add`.
pub type Offsets { slots: List<Int>, count: Size } where count <= slots.size

pub fn Offsets.new() -> Offsets { Offsets { slots: [], count: 0 } }

pub inline fn Offsets.all(self) -> [Int] { @slots[..@count] }

pub inline fn Offsets.clear(edit self) {
  claim @all().is_empty() and @slots == old @slots

  @count = 0
}

// Adds an offset for each bit of a mask, for the block that begins at `start`.
//
// A loop over the bits would be mispredicted in most blocks. So the first `usual` slots are written
// whether or not there are bits for them, and only a block with more than that takes the loop.
pub inline fn Offsets.add(edit self, start: Size, mask: u64, usual: Int) {
  require 0 <= usual <= block_size

  if @count + block_size > @slots.size { @slots.grow_to(2 * @count + block_size, 0) }

  found = mask.count_ones()
  edit room = @slots[@count..@count + block_size]
  var rest = mask
  for k in 0..usual {
    room[k] = start + masks.first_set_bit(rest)
    rest = masks.clear_first_set_bit(rest)
  }

  for k in usual..found {
    room[k] = start + masks.first_set_bit(rest)
    rest = masks.clear_first_set_bit(rest)
  }

  @count += found
}
