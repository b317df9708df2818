// Lemmas that take a group's arithmetic a lane at a time, which is far quicker to prove.

part of groups

// Each bit of `carried` says whether a block's first byte is escaped.
proof fn escapes_carry(odd_endings: u64, full: u64, first: u64, carried: u64) {
  require odd_endings < 256, full < 256, first <= 1
  require every k in 0..lanes { not (has_bit(odd_endings, k) and has_bit(full, k)) }
  require carried == (2 * odd_endings + full + first) ^ full
  claim u64(has_bit(carried, 0)) == first
  claim every k in 0..lanes {
    has_bit(carried, k + 1) == (has_bit(odd_endings, k) or has_bit(full, k) and has_bit(carried, k))
  }
}

proof fn block_escapes(backslashes: u64, runs: u64, is_escaped: Bool, found: u64) {
  require runs == ((backslashes +% backslashes) | odd_bits) -% backslashes
  require found == runs ^ odd_bits ^ (if is_escaped { backslashes +% 1 } else { backslashes })
  claim found == ((backslashes & ~found) <<% 1) | u64(is_escaped)
  claim (backslashes & ~found) >> 63
    == u64(has_last_bit(backslashes & ~runs) or backslashes == u64.max_value() and is_escaped)
}

proof fn block_dialogue(quotes: u64, is_inside: Bool, found: u64) {
  spec sums = bits.prefix_xor(quotes)

  require found == if is_inside { ~sums } else { sums }

  claim found ^ quotes == (found <<% 1) | u64(is_inside)
  claim found >> 63 == u64(has_last_bit(sums) != is_inside)
}
