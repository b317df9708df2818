// Lemmas that lead from a group's arithmetic to the markup's rules.

part of chunks

proof fn row_has_bytes(ring: Matches, book: [u8], start: Int, group: Size, byte: u8) {
  require ring.has(book, start, group, byte)
  claim all_have_bytes(ring.row(group), book, start + group * group_size, byte)
}

// The ring's size is a factor of a chunk's, so the groups after a chunk are in the slots where the
// next chunk looks for its first.
proof fn next_chunk(chunk: Chunk, book: [u8], start: Int) {
  require every group in chunk_groups..chunk_groups + lead {
    chunk.has_compared(book, start, group)
  }

  claim chunk.can_start_at(book, start + chunk_groups * group_size)

  prove every group in 0..lead {
    chunk.has_compared(book, start + chunk_groups * group_size, group)
  } by {
    prove chunk.has_compared(book, start, chunk_groups + group)
  }
}

proof fn escapes_follow(book: [u8], start: Int, backslashes: Row, escaped: Row, carried: u64) {
  require start >= 0, all_have_bytes(backslashes, book, start, '\\')
  require carried == u64(markup.is_escaped(book, start))
  require every k in 0..lanes {
    escaped[k]
      == ((backslashes[k] & ~escaped[k]) <<% 1)
        | (if k == 0 { carried } else { (backslashes[k - 1] & ~escaped[k - 1]) >> 63 })
  }

  claim masking.all_have_escaped(escaped, book, start)
  claim (backslashes[lanes - 1] & ~escaped[lanes - 1]) >> 63
    == u64(markup.is_escaped(book, start + group_size))

  prove every k in 0..lanes {
    masking.has_escaped(escaped[k], book, start + block_size * k)
      and (backslashes[k] & ~escaped[k]) >> 63
        == u64(markup.is_escaped(book, start + block_size * (k + 1)))
  } by {
    masking.escapes_follow(book, start + block_size * k, backslashes[k], escaped[k])
  }
}

proof fn dialogue_follows(book: [u8], start: Int, quotes: Row, dialogue: Row, carried: u64) {
  require start >= 0, all_have_markers(quotes, book, start, :quote)
  require carried >> 63 == u64(markup.is_open(book, start))
  require every k in 0..lanes {
    dialogue[k] ^ quotes[k]
      == (dialogue[k] <<% 1) | ((if k == 0 { carried } else { dialogue[k - 1] }) >> 63)
  }

  claim masking.all_have_dialogue(dialogue, book, start)
  claim dialogue[lanes - 1] >> 63 == u64(markup.is_open(book, start + group_size))

  prove every k in 0..lanes {
    masking.has_dialogue(dialogue[k], book, start + block_size * k)
      and dialogue[k] >> 63 == u64(markup.is_open(book, start + block_size * (k + 1)))
  } by {
    masking.dialogue_follows(book, start + block_size * k, quotes[k], dialogue[k])
  }
}

proof fn quotes_follow(book: [u8], start: Int, quote_marks: Row, escaped: Row) {
  require all_have_bytes(quote_marks, book, start, '"')
  require masking.all_have_escaped(escaped, book, start)
  claim all_have_markers(without(quote_marks, escaped), book, start, :quote)

  prove every k in 0..lanes {
    masking.has_markers(quote_marks[k] & ~escaped[k], book, start + block_size * k, :quote)
  } by {
    masking.quotes_follow(book, start + block_size * k, quote_marks[k], escaped[k])
  }
}

proof fn markers_follow(
  book: [u8],
  start: Int,
  matches: Row,
  escaped: Row,
  dialogue: Row,
  hidden: Row,
) {
  spec live = without(matches, hidden)

  require masking.all_have_escaped(escaped, book, start)
  require masking.all_have_dialogue(dialogue, book, start)
  require every k in 0..lanes { hidden[k] == dialogue[k] | escaped[k] }

  claim if all_have_bytes(matches, book, start, '#') { all_have_markers(live, book, start, :scene) }
  claim if all_have_bytes(matches, book, start, '@') {
    all_have_markers(live, book, start, :speaker)
  }

  claim if all_have_bytes(matches, book, start, '*') { all_have_markers(live, book, start, :cue) }

  prove every k in 0..lanes {
    spec at = start + block_size * k
    (if masking.has_bytes(matches[k], book, at, '#') {
      masking.has_markers(live[k], book, at, :scene)
    })
      and (if masking.has_bytes(matches[k], book, at, '@') {
        masking.has_markers(live[k], book, at, :speaker)
      })
      and (if masking.has_bytes(matches[k], book, at, '*') {
        masking.has_markers(live[k], book, at, :cue)
      })
  } by {
    masking.markers_follow(book, start + block_size * k, matches[k], escaped[k], dialogue[k])
  }
}

proof fn line_breaks_follow(book: [u8], start: Int, line_feeds: Row) {
  require all_have_bytes(line_feeds, book, start, '\n')
  claim all_have_markers(line_feeds, book, start, :line_break)

  prove every k in 0..lanes {
    masking.has_markers(line_feeds[k], book, start + block_size * k, :line_break)
  } by {
    masking.line_breaks_follow(book, start + block_size * k, line_feeds[k])
  }
}
