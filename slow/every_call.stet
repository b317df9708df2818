// An editor that mustn't panic, and makes every call that the package offers, on any book and with
// no test of its size. release.sh releases it. A new call belongs here too.

must not panic

import promptbook { Index, Span }

// Returns how many of the calls found something.
fn ask_everything(edit index: Index, book: [u8]) -> Int {
  ending = index.scan(book)
  all = Span { start: 0, end: book.size }
  found = [
    ending is :unfinished_quotation(_),
    index.offsets(:cue).any(cue => not index.label(cue).text_in(book).is_empty()),
    index.next(:cue, from: 0) is not none,
    index.previous(:cue, before: book.size) is not none,
    not index.within(:cue, all).is_empty(),
    index.position(book.size).line > 1,
    index.line(book, 1) is not none,
    index.speech_count() > 0 and not index.speech(0).text_in(book).is_empty(),
    index.speech_at(book.size) is not none,
    index.cue_at(book, 0) is not none,
    not index.departments(book).is_empty(),
    index.next_cue(book, "LX", from: 0) is not none,
    index.previous_cue(book, "LX", before: book.size) is not none,
    index.find_cue(book, "LX 1") is not none,
    index.next_suspect(book, from: 0) is not none,
    not index.numbering_problems(book).is_empty(),
  ]

  found.count(is_found => is_found)
}

fn main() {
  var index = Index.new()
  Console.print("{ask_everything(edit index, "*LX 1 *LX 1 \"Go\n*LX 2")} answers")
}
