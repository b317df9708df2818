// Lemmas about the words that a dense column packs and gathers.

part of columns

proof fn last_part(word: u64, mask: u64, width: Width) {
  spec whole =
    word ^ (u64(mask.leading_zeros()) <<% (16 * (width - 1))) ^ (u64(63) <<% (16 * (width - 1)))

  require every n in 0..4 {
    part_of(word, n) == if n < width - 1 { nth_bit(mask, n) } else { 0 }
  }

  claim if mask.count_ones() <= width { is_packed(whole, mask, 0) }

  prove every n in 0..width - 1 { part_of(whole, n) == part_of(word, n) }
  prove part_of(whole, width - 1) == u16(mask.leading_zeros()) ^ 63
  if mask.count_ones() == width { offsets.last_bit(mask, width - 1) }
}

proof fn xor_part(word: u64, part: Int, value: u64) {
  require 0 <= part < 4, value <= 64
  claim every n in 0..4 {
    part_of(word ^ (value <<% (16 * part)), n)
      == part_of(word, n) ^ (if n == part { u16(value) } else { 0 })
  }
}

proof fn packed_in_block(word: u64, mask: u64, block: Int) {
  require 0 <= block < chunk_blocks
  claim if is_packed(word, mask, 0) {
    is_packed(word ^ block_starts[block], mask, block * block_size)
  }

  prove block_starts[block] == u64(block * block_size) * 0x0001_0001_0001_0001
  prove every n in 0..4 {
    if part_of(word, n) < 64 {
      part_of(word ^ (u64(block * block_size) * 0x0001_0001_0001_0001), n)
        == block * block_size + part_of(word, n)
    }
  } by bits

  prove every n in 0..mask.count_ones() { nth_bit(mask, n) < 64 } by { offsets.ones_left(mask, n) }
}

proof fn all_written(room: [Int], held: [u64], places: [Int], count: Int, start: Int) {
  require are_places(places, held), 0 <= count < places.size, places[count] <= room.size
  require every block in 0..count { is_written(room, held, places, block, start) }
  claim room[..places[count]] == offsets.of_masks(held, count, start)

  if count > 0 {
    spec last = count - 1
    spec wanted = offsets.of_mask(held[last], start + last * block_size)
    all_written(room, held, places, last, start)
    prove every n in 0..wanted.size { room[places[last] + n] == wanted[n] } by {
      offsets.nth_offset(held[last], start + last * block_size, n)
    }
  }
}
