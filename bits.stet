// The two pieces of word arithmetic that take the place of a reader's state. Bit k of a mask stands
// for byte k of a block. Neither function branches.

pub const odd_bits: u64 = 0xaaaa_aaaa_aaaa_aaaa

// Sets each bit to the XOR of itself and all the bits below it. Given a block's quote marks, that
// sets the bits from each opening mark up to, but not including, its closing mark.
pub inline fn prefix_xor(mask: u64) -> u64 {
  claim every k in 0..64 {
    has_bit(result, k) == (has_bit(mask, k) != has_bit(result, k - 1))
  }

  var sums = mask
  sums ^= sums <<% 1
  sums ^= sums <<% 2
  sums ^= sums <<% 4
  sums ^= sums <<% 8
  sums ^= sums <<% 16
  sums ^ (sums <<% 32)
}

// Returns the backslashes that escape the byte after them, which are the first, third, fifth and so
// on of each run.
pub inline fn escaping(backslashes: u64) -> u64 {
  claim every k in 0..64 {
    has_bit(result, k) == (has_bit(backslashes, k) and not has_bit(result, k - 1))
  }

  // Within a run, subtracting the run from its shifted self leaves the odd bits if it starts on an
  // even bit, and borrows through them if it starts on an odd one. The XOR then turns either
  // pattern into the one that begins where the run does.
  alternating = (((backslashes <<% 1) | odd_bits) -% backslashes) ^ odd_bits
  alternating & backslashes
}
