// An editor that mustn't panic, and only counts a book's cues. release.sh releases it.

must not panic

import promptbook { Index }

fn main() {
  book = "*LX 1"
  var index = Index.new()
  _ = index.scan(book)
  Console.print("{index.offsets(:cue).size} cue")
}
