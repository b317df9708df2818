import sim

type Usual = Int where 0 <= it <= block_size

test "each set bit becomes an offset, however many were expected" (words: List<u64>, usual: Usual) {
  var offsets = Offsets.new(), expected = List<Int>()
  for block, word in words {
    offsets.add(block * 64, word, usual)
    for k in 0..64 {
      if (word >> k) & 1 == 1 { expected.push(block * 64 + k) }
    }
  }

  expect offsets.all() == expected
}

test "full masks fit, and fit again without growing" {
  var offsets = Offsets.new()
  for block in 0..9 { offsets.add(block * 64, u64.max_value(), 4) }
  room = offsets.slots.size

  offsets.clear()
  expect offsets.all().is_empty()
  for block in 0..9 { offsets.add(block * 64, u64.max_value(), 4) }
  expect offsets.all() == List.filled_by(9 * 64, at => at)
  expect offsets.slots.size == room
}

test "a book that goes on as it began fits in what was planned" {
  var offsets = Offsets.new()
  offsets.add(0, 0b101, 4)
  offsets.plan_for(1000 * block_size, scanned: block_size)
  expect offsets.all() == [0, 2]

  allocated = sim.bytes_allocated(() => {
    for block in 1..1000 { offsets.add(block * block_size, 0b101, 4) }
  })

  expect allocated == 0
}

test "a crowded start doesn't reserve more than the book's own size" {
  var offsets = Offsets.new()
  offsets.add(0, u64.max_value(), 4)
  expect sim.bytes_allocated(() => offsets.plan_for(1 << 20, scanned: block_size)) < 1 << 20
}
