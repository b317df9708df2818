// Lemmas about the offsets that masks stand for.

part of offsets

pub proof fn empty_masks_add_nothing(blocks: [u64], from: Int, to: Int, start: Int) {
  require 0 <= from <= to <= blocks.size, every block in from..to { blocks[block] == 0 }
  claim of_masks(blocks, to, start) == of_masks(blocks, from, start)
}

pub proof fn ones_left(mask: u64, count: Int) {
  require 0 <= count <= mask.count_ones()
  claim cleared(mask, count).count_ones() == mask.count_ones() - count
  claim count == mask.count_ones() or cleared(mask, count).leading_zeros() == mask.leading_zeros()

  if count > 0 {
    ones_left(mask, count - 1)
    one_fewer(cleared(mask, count - 1))
  }
}

proof fn one_fewer(mask: u64) {
  spec rest = masks.clear_first_set_bit(mask)

  require mask.count_ones() > 0

  claim rest.count_ones() == mask.count_ones() - 1
  claim rest.count_ones() == 0 or rest.leading_zeros() == mask.leading_zeros()
}

// A mask's last bit can be found from the top.
pub proof fn last_bit(mask: u64, n: Int) {
  require 0 <= n, mask.count_ones() == n + 1
  claim u16(mask.leading_zeros()) ^ 63 == nth_bit(mask, n)

  ones_left(mask, n)
}

pub proof fn nth_offset(mask: u64, start: Int, n: Int) {
  require 0 <= n < mask.count_ones()
  claim of_mask(mask, start)[n] == start + nth_bit(mask, n)

  rest_of_mask(mask, start, n)
}

proof fn rest_of_mask(mask: u64, start: Int, n: Int) {
  require 0 <= n <= mask.count_ones()
  claim of_mask(mask, start)[n..] == of_mask(cleared(mask, n), start)

  if n > 0 { rest_of_mask(mask, start, n - 1) }
}
