// Times asking for every line of half a megabyte, for a play and for the books that should be
// hardest. Exits with 1 if that's too slow, or if the lines don't add up to the book.

import io
import promptbook { Index, Tag }
import random
import ./plays
import ./timing { book_size, fastest_of }

const play_time_allowed = 3ms
const time_allowed = 50ms
const runs = 50

data Trial { name: Text, book: List<u8>, allowed: Duration = time_allowed }

fn filled_with(text: Str) -> List<u8> { text.repeat(book_size / text.size).into_bytes() }

fn trials() -> List<Trial> {
  var rng = random.new(1)
  keys = "#@*\" \n\n\n"
  [
    Trial {
      name: "a play",
      book: plays.made_up_book(edit rng, book_size),
      allowed: play_time_allowed,
    },
    Trial { name: "cues", book: filled_with("*A1\n") },
    Trial { name: "empty lines", book: filled_with("\n") },
    Trial { name: "one indent", book: filled_with(" \t") },
    Trial { name: "cues and quote marks", book: filled_with("*\"\n") },
    Trial { name: "random keys", book: List.filled_by(book_size, _ => keys[rng.below(keys.size)]) },
  ]
}

// Asks for every line. Returns their size when they're joined, and how many have each tag.
fn ask(index: Index, book: [u8]) -> (Int, List<Int>) {
  var count = 0, size = 0, tags = List.filled(Tag.all.size, 0)
  while index.line(book, count + 1) is some(line) {
    count += 1
    size += line.span.end - line.span.start
    tags[Int(line.tag)] += 1
  }

  (size + count - 1, tags)
}

fn main() -> u8 {
  var index = Index.new()
  for trial in trials() {
    _ = index.scan(trial.book)

    var size = 0, tags = List<Int>()
    fastest = fastest_of(runs, () => { (size, tags) = ask(index, trial.book) })

    counts = Tag.all.map(tag => "{tag.name} {tags[Int(tag)]}").join(", ")
    Console.print("{trial.name}: {fastest.micros()} us for {tags.sum()} lines ({counts})")
    if size != trial.book.size {
      return io.report(1, "{trial.name}: the lines have {size} bytes")
    }

    if fastest > trial.allowed {
      return io.report(1, "{trial.name}: that's over {trial.allowed}")
    }
  }

  0
}
