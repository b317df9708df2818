// An editor that checks the numbering straight after a scan. release.sh releases it.

must only panic explicitly

import promptbook { Index }

fn main() {
  book = "*LX 1"
  var index = Index.new()
  _ = index.scan(book)
  Console.print("{index.numbering_problems(book).size} problems")
}
