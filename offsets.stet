// A list of offsets that's filled from masks, and keeps its memory from one scan to the next.

import masks
import ./blocks { block_size }

// Only the first `count` slots are offsets. The rest are scratch space for `add`.
pub type Offsets { slots: List<Int>, count: Size } where count <= slots.size

pub fn Offsets.new() -> Offsets { Offsets { slots: [], count: 0 } }

pub inline fn Offsets.all(self) -> [Int] { @slots[..@count] }

pub inline fn Offsets.clear(edit self) {
  claim @all().is_empty() and @slots == old @slots

  @count = 0
}

// Reserves what a whole book is likely to need, judging by its first `scanned` bytes. Doubling up
// to that would leave as much again behind in the heap. Slots aren't touched until they're used.
pub fn Offsets.plan_for(edit self, book_size: Size, scanned: Size) {
  require scanned > 0

  // A book may start with a crowd of markers, so assume no more than one in 16 bytes.
  likely = min(@count + @count / 2, scanned / 16) * (book_size / scanned)
  if likely > @slots.size { @slots.reserve_exact(likely - @slots.size) }
}

// Returns the scratch space after the last offset, having made sure that there's `size` of it.
pub inline fn Offsets.room(edit self, size: Size) -> edit [Int] {
  if @count + size > @slots.size { @slots.grow_to(@count + size, 0) }

  @slots[@count..@count + size]
}

// Takes the first `added` slots of the room as offsets.
pub inline fn Offsets.keep(edit self, added: Size) { @count += added }

// Adds an offset for each bit of a mask, for the block that begins at `start`.
pub inline fn Offsets.add(edit self, start: Size, mask: u64, usual: Int) {
  require 0 <= usual <= block_size

  write(edit @room(block_size), start, mask, usual)
  @keep(mask.count_ones())
}

// Writes an offset for each bit of a mask.
//
// A loop over the bits would be mispredicted in most blocks. So the first `usual` slots are written
// whether or not there are bits for them, and only a block with more than that takes the loop.
pub inline fn write(edit room: [Int], start: Size, mask: u64, usual: Int) {
  require 0 <= usual <= room.size, mask.count_ones() <= room.size

  var rest = mask
  for k in 0..usual {
    room[k] = start + masks.first_set_bit(rest)
    rest = masks.clear_first_set_bit(rest)
  }

  for k in usual..mask.count_ones() {
    room[k] = start + masks.first_set_bit(rest)
    rest = masks.clear_first_set_bit(rest)
  }
}
