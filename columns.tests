import random

// Returns masks with up to `most` bits each.
fn random_masks(edit rng: random.Rng, count: GroupCount, most: Int) -> List<u64> {
  List.filled_by(count * lanes, _ => {
    var mask: u64 = 0
    for _ in 0..rng.below(most + 1) { mask |= u64(1) << rng.below(64) }
    mask
  })
}

fn plain_offsets(words: [u64], start: Size) -> List<Int> {
  var found = List<Int>()
  for at in 0..words.size * 64 {
    if (words[at / 64] >> (at % 64)) & 1 == 1 { found.push(start + at) }
  }

  found
}

fn Dense.offsets_of(edit self, words: [u64], start: Size, width: Width) -> List<Int> {
  var found = Offsets.new()
  for group in 0..words.size / lanes {
    @put(group, groups.row_of(k => words[group * lanes + k]), width)
    @gather(group)
  }

  @flush(edit found, start, words.size / lanes)
  copy found.all()
}

fn Sparse.offsets_of(edit self, words: [u64], start: Size) -> List<Int> {
  var found = Offsets.new()
  for group in 0..words.size / lanes { @put(group, groups.row_of(k => words[group * lanes + k])) }
  @flush(edit found, start, usual: 2)
  copy found.all()
}

test "each bit becomes an offset, chunk after chunk" (counts: [GroupCount; 3], seed: u32) {
  var rng = random.new(seed), sparse = Sparse.new(), dense = Dense.new()
  for count in counts {
    words = random_masks(edit rng, count, most: 1 + rng.below(12))
    start = rng.below(1 << 40) * block_size
    expected = plain_offsets(words, start)
    expect sparse.offsets_of(words, start) == expected
    expect dense.offsets_of(words, start, width: 2) == expected
    expect dense.offsets_of(words, start, width: 4) == expected
  }
}

test "a chunk may have just too many to gather, wherever they are" {
  total = too_many + each(-1, 0, 1)
  var words = List.filled(chunk_blocks, u64(0)), dense = Dense.new()
  for at in 0..total { words[at / 64] |= u64(1) << (at % 64) }
  if each(false, true) { words.reverse() }
  expect dense.offsets_of(words, 0, width: 4) == plain_offsets(words, 0)
}

test "a chunk of full masks fits" {
  var dense = Dense.new()
  words = List.filled(chunk_blocks, u64.max_value())
  expect dense.offsets_of(words, 0, width: 2) == List.filled_by(chunk_blocks * 64, at => at)
}
