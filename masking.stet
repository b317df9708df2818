// What each mask has to hold, in the words of markup.stet. Bit k of a mask stands for the byte at
// `start + k`. Both ways of scanning are proved by the lemmas here.

import masks
import ./blocks { block_size }
import ./markup { Marker, is_byte, is_escaped, is_marker, is_open, offsets_before }
import ./offsets

pub spec fn has_bytes(mask: u64, book: [u8], start: Int, byte: u8) -> Bool {
  opaque
  every k in 0..block_size { has_bit(mask, k) == is_byte(book, start + k, byte) }
}

pub spec fn has_escaped(mask: u64, book: [u8], start: Int) -> Bool {
  opaque
  every k in 0..block_size { has_bit(mask, k) == is_escaped(book, start + k) }
}

// An opening quote mark counts as dialogue, and a closing one doesn't.
pub spec fn has_dialogue(mask: u64, book: [u8], start: Int) -> Bool {
  opaque
  every k in 0..block_size { has_bit(mask, k) == is_open(book, start + k + 1) }
}

pub spec fn has_markers(mask: u64, book: [u8], start: Int, marker: Marker) -> Bool {
  opaque
  every k in 0..block_size { has_bit(mask, k) == is_marker(book, start + k, marker) }
}

// A mask is the escaped bytes if each of its bits follows a backslash that isn't in it.
pub proof fn escapes_follow(book: [u8], start: Int, backslashes: u64, escaped: u64) {
  require start >= 0, has_bytes(backslashes, book, start, '\\')
  require escaped == ((backslashes & ~escaped) <<% 1) | u64(is_escaped(book, start))
  claim has_escaped(escaped, book, start)
  claim (backslashes & ~escaped) >> 63 == u64(is_escaped(book, start + block_size))
}

pub proof fn quotes_follow(book: [u8], start: Int, quote_marks: u64, escaped: u64) {
  require has_bytes(quote_marks, book, start, '"'), has_escaped(escaped, book, start)
  claim has_markers(quote_marks & ~escaped, book, start, :quote)
}

// A mask is the dialogue if it changes at each quote mark, and nowhere else.
pub proof fn dialogue_follows(book: [u8], start: Int, quotes: u64, dialogue: u64) {
  require start >= 0, has_markers(quotes, book, start, :quote)
  require dialogue ^ quotes == (dialogue <<% 1) | u64(is_open(book, start))
  claim has_dialogue(dialogue, book, start)
  claim dialogue >> 63 == u64(is_open(book, start + block_size))
}

pub proof fn markers_follow(book: [u8], start: Int, matches: u64, escaped: u64, dialogue: u64) {
  spec live = matches & ~(dialogue | escaped)

  require has_escaped(escaped, book, start), has_dialogue(dialogue, book, start)

  claim if has_bytes(matches, book, start, '#') { has_markers(live, book, start, :scene) }
  claim if has_bytes(matches, book, start, '@') { has_markers(live, book, start, :speaker) }
  claim if has_bytes(matches, book, start, '*') { has_markers(live, book, start, :cue) }
}

pub proof fn line_breaks_follow(book: [u8], start: Int, line_feeds: u64) {
  require has_bytes(line_feeds, book, start, '\n')
  claim has_markers(line_feeds, book, start, :line_break)
}

// Writing out a block's mask takes the index as far as reading its bytes would.
pub proof fn offsets_follow(book: [u8], start: Int, mask: u64, marker: Marker) {
  require start >= 0, has_markers(mask, book, start, marker)
  claim offsets_before(book, start + block_size, marker)
    == offsets_before(book, start, marker) + offsets.of_mask(mask, start)

  offsets_follow_from(book, start, 0, mask, marker)
}

proof fn offsets_follow_from(book: [u8], start: Int, from: Int, rest: u64, marker: Marker) {
  require start >= 0, 0 <= from <= block_size
  require every k in 0..block_size {
    has_bit(rest, k) == (k >= from and is_marker(book, start + k, marker))
  }

  decreases block_size - from
  claim offsets_before(book, start + block_size, marker)
    == offsets_before(book, start + from, marker) + offsets.of_mask(rest, start)

  if from == block_size {
    prove masks.first_set_bit(rest) == block_size
  } else if has_bit(rest, from) {
    prove masks.first_set_bit(rest) == from
    offsets_follow_from(book, start, from + 1, masks.clear_first_set_bit(rest), marker)
  } else {
    offsets_follow_from(book, start, from + 1, rest, marker)
  }
}

// These say the same of the masks of several blocks in a row.
pub spec fn all_have_bytes(blocks: [u64], book: [u8], start: Int, byte: u8) -> Bool {
  every k in 0..blocks.size { has_bytes(blocks[k], book, start + block_size * k, byte) }
}

pub spec fn all_have_escaped(blocks: [u64], book: [u8], start: Int) -> Bool {
  every k in 0..blocks.size { has_escaped(blocks[k], book, start + block_size * k) }
}

pub spec fn all_have_dialogue(blocks: [u64], book: [u8], start: Int) -> Bool {
  every k in 0..blocks.size { has_dialogue(blocks[k], book, start + block_size * k) }
}

pub spec fn all_have_markers(blocks: [u64], book: [u8], start: Int, marker: Marker) -> Bool {
  every k in 0..blocks.size { has_markers(blocks[k], book, start + block_size * k, marker) }
}

pub proof fn all_offsets_follow(book: [u8], start: Int, blocks: [u64], count: Int, marker: Marker) {
  require start >= 0, 0 <= count <= blocks.size, all_have_markers(blocks, book, start, marker)
  claim offsets_before(book, start + block_size * count, marker)
    == offsets_before(book, start, marker) + offsets.of_masks(blocks, count, start)

  if count > 0 {
    all_offsets_follow(book, start, blocks, count - 1, marker)
    offsets_follow(book, start + block_size * (count - 1), blocks[count - 1], marker)
  }
}
