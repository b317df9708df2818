// A book of 4 KiB or more is scanned in chunks, by other code than a short one is.

import promptbook { Index }
import random
import sim
import ./books { Symbol, checked_scan }

const group = 512
const chunk = 8 * group
const long = 2 * chunk + 3 * group

// A stretch of random symbols, in which each has its own weight. Most bytes of a book are letters,
// so theirs may be far larger.
data Stretch { size: u16, weights: [u8; 8], letters: u8 }

fn long_book(stretches: [Stretch], seed: u32) -> List<u8> {
  var rng = random.new(seed), book = List<u8>()
  for stretch in stretches {
    var choices = List.filled(1 + Int(stretch.letters), Symbol.letter)
    for k, symbol in Symbol.all { choices.grow_by(stretch.weights[k] % 8, symbol) }
    for _ in 0..stretch.size % 6000 { book.extend(choices[rng.below(choices.size)].text) }
  }

  book
}

test "long books are indexed as the plain reader does" (stretches: [Stretch; 4], seed: u32) {
  var index = Index.new()
  book = concat([" ".repeat(chunk), long_book(stretches, seed)])
  _ = checked_scan(edit index, book)
  _ = checked_scan(edit index, book.reversed())
}

test "a long book may end anywhere in a chunk" {
  var index = Index.new()
  whole = "#a\n@b \"*c\\\"\n\" *d \\* and so on, for a while\n".repeat(500)
  groups = each(8, 9, 10, 11, 15, 16, 17, 18, 19, 33, 34)
  for extra in [1, 0, -1] {
    _ = checked_scan(edit index, whole.bytes[..groups * group + extra])
  }
}

test "a long book may be all one symbol" {
  var index = Index.new()
  _ = checked_scan(edit index, each(Symbol.all).text.repeat(long) + `"*`)
}

test "every byte value is indexed in a long book as the plain reader does" {
  var index = Index.new()
  _ = checked_scan(edit index, List.filled_by(long, at => u8(at % 257 % 256)))
}

test "a run of backslashes may cross a group, a chunk, or the end of the last chunk" {
  var index = Index.new()
  edge = each(group, chunk, 2 * chunk, long - 2 * group, long - group, long)
  for run in [1, 2, 65, 66, 600, 601] {
    before = " ".repeat(max(edge - run, 0)) + `\`.repeat(run)
    _ = checked_scan(edit index, (before + `"*"*`).pad_end(long + 9, '*'))
  }
}

test "scanning a long book again allocates nothing" {
  var index = Index.new()
  book = "#a\n@b \"*c\\\"\n\" *d \\* and so on, for a while\n".repeat(500)
  _ = index.scan(book)
  expect sim.bytes_allocated(() => { _ = index.scan(book) }) == 0
}

type Growth = Int where 0 <= it <= 2 * chunk

// Whatever an editor's undo or paste brings back, the buffers have held it before.
test "going back to any earlier draft allocates nothing" (
  stretches: [Stretch; 4],
  seed: u32,
  growths: [Growth; 5],
) {
  var book = long_book(stretches, seed), sizes: List<Int> = [0], index = Index.new()
  _ = index.scan("")
  for growth in growths {
    size = sizes[sizes.size - 1] + growth
    book.grow_to(size, ' ')
    _ = index.scan(book[..size])
    sizes.push(size)
  }

  for last in sizes {
    for size in sizes {
      _ = index.scan(book[..last])
      expect sim.bytes_allocated(() => { _ = index.scan(book[..size]) }) == 0
    }
  }
}
