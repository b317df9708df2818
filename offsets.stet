// A list of offsets that's filled from masks, and keeps its memory from one scan to the next.

part proofs/offsets

import masks
import ./blocks { block_size }

// Returns the offsets that a mask's bits stand for, in the block that begins at `start`.
pub spec fn of_mask(mask: u64, start: Int) -> [Int] {
  decreases mask
  claim result.size == mask.count_ones()

  if mask == 0 { return [] }
  [start + masks.first_set_bit(mask)] + of_mask(masks.clear_first_set_bit(mask), start)
}

// The same for the first `count` of some blocks that follow one another.
pub spec fn of_masks(blocks: [u64], count: Int, start: Int) -> [Int] {
  require count <= blocks.size

  if count <= 0 { return [] }
  of_masks(blocks, count - 1, start) + of_mask(blocks[count - 1], start + (count - 1) * block_size)
}

// Returns a mask without its lowest `count` set bits.
pub spec fn cleared(mask: u64, count: Int) -> u64 {
  if count <= 0 { mask } else { masks.clear_first_set_bit(cleared(mask, count - 1)) }
}

pub spec fn nth_bit(mask: u64, n: Int) -> Int { masks.first_set_bit(cleared(mask, n)) }

// Only the first `count` slots are offsets. The rest are scratch space for `add`.
pub type Offsets { slots: List<Int>, count: Size } where count <= slots.size

pub fn Offsets.new() -> Offsets { Offsets { slots: [], count: 0 } }

pub inline fn Offsets.all(self) -> [Int] { @slots[..@count] }

// Spec functions have to use this in place of `all`. A project that imports this package doesn't
// assume that code which they call returns, so it would refuse every guard that rests on them.
pub spec fn Offsets.are(self, expected: [Int]) -> Bool { @slots[..@count] == expected }

pub inline fn Offsets.clear(edit self) {
  claim @all().is_empty() and @slots == old @slots

  @count = 0
}

// Reserves what a whole book is likely to need, judging by its first `scanned` bytes. Doubling up
// to that would leave as much again behind in the heap. Slots aren't touched until they're used.
pub fn Offsets.plan_for(edit self, book_size: Size, scanned: Size) {
  require scanned > 0
  claim @all() == (old self).all()

  // A book may start with a crowd of markers, so assume no more than one in 16 bytes.
  likely = min(@count + @count / 2, scanned / 16) * (book_size / scanned)
  if likely > @slots.size { @slots.reserve_exact(likely - @slots.size) }
}

// Returns the scratch space after the last offset, having made sure that there's `size` of it.
pub inline fn Offsets.room(edit self, size: Size) -> edit [Int] {
  if @count + size > @slots.size { @slots.grow_to(@count + size, 0) }

  @slots[@count..@count + size]
}

// Takes the first `added` slots of the room as offsets.
pub inline fn Offsets.keep(edit self, added: Size) {
  require @count + added <= @slots.size

  @count += added
}

// Adds an offset for each bit of a mask, for the block that begins at `start`.
pub inline fn Offsets.add(edit self, start: Size, mask: u64, usual: Int) {
  require 0 <= usual <= block_size
  claim @all() == (old self).all() + of_mask(mask, start)

  write(edit @room(block_size), start, mask, usual)
  @keep(mask.count_ones())
}

// Writes an offset for each bit of a mask.
//
// A loop over the bits would be mispredicted in most blocks. So the first `usual` slots are written
// whether or not there are bits for them, and only a block with more than that takes the loop.
pub inline fn write(edit room: [Int], start: Size, mask: u64, usual: Int) {
  require 0 <= usual <= room.size, mask.count_ones() <= room.size
  claim room[..mask.count_ones()] == of_mask(mask, start)
  claim every n in 0..mask.count_ones() { room[n] == start + nth_bit(mask, n) }
  claim every k in max(usual, mask.count_ones())..room.size { room[k] == (old room)[k] }

  var rest = mask
  for k in 0..usual {
    invariant rest == cleared(mask, k)
    invariant every n in 0..k { room[n] == start + nth_bit(mask, n) }

    room[k] = start + masks.first_set_bit(rest)
    rest = masks.clear_first_set_bit(rest)
  }

  for k in usual..mask.count_ones() {
    invariant rest == cleared(mask, k)
    invariant every n in 0..k { room[n] == start + nth_bit(mask, n) }

    room[k] = start + masks.first_set_bit(rest)
    rest = masks.clear_first_set_bit(rest)
  }

  prove every n in 0..mask.count_ones() { room[n] == of_mask(mask, start)[n] } by {
    nth_offset(mask, start, n)
  }
}
