// A book that's being typed into is scanned into the same buffers, again and again.

import promptbook { Index }
import random
import ../bench/plays { Typist }
import ./books { checked_scan }

// Opens a play of about `size` bytes, and returns how many of 400 keystrokes then allocate.
fn allocating_keystrokes(edit index: Index, size: Int) -> Int {
  var rng = random.new(size), typist = Typist.new(), count = 0
  var book = plays.made_up_book(edit rng, size)
  _ = index.scan(book)
  for _ in 0..400 {
    typist.press_key(edit rng, edit book, index)
    if checked_scan(edit index, book).allocated > 0 { count += 1 }
  }

  count
}

// The second play grows past 4 KiB, and so changes from blocks to chunks.
test "typing a few speeches grows each of the five buffers once at most, and retyping them never" {
  size = each(0, 3800, 10_000)
  var index = Index.new()
  expect allocating_keystrokes(edit index, size) <= 5
  expect allocating_keystrokes(edit index, size) == 0
}

// Each buffer starts with room for 64, so 300 more take three doublings.
test "holding a marker's key down doubles its buffer, and deleting them all allocates nothing" {
  key = each("#@*\"\n".bytes)
  var index = Index.new(), book = List.filled(each(0, 5000), u8(' ')), count = 0
  _ = index.scan(book)
  for _ in 0..300 {
    book.insert(0, key)
    if checked_scan(edit index, book).allocated > 0 { count += 1 }
  }

  expect count <= 3
  for _ in 0..300 {
    _ = book.remove(0)
    expect checked_scan(edit index, book).allocated == 0
  }
}

test "cutting the whole book and pasting it back allocates nothing" {
  var rng = random.new(1), index = Index.new()
  book = plays.made_up_book(edit rng, each(3000, 50_000))
  _ = index.scan(book)
  expect checked_scan(edit index, "").allocated == 0
  expect checked_scan(edit index, book).allocated == 0
}

test "cutting a book that was written here and pasting it back allocates nothing" {
  var rng = random.new(1), index = Index.new()
  book = plays.made_up_book(edit rng, 13_000)
  for size in 1000..=13_000 by 1000 { _ = index.scan(book[..size]) }
  expect checked_scan(edit index, "").allocated == 0
  expect checked_scan(edit index, book[..13_000]).allocated == 0
}
