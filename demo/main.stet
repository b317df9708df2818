// Prints the cue sheet of a prompt book: each cue, under its scene, with the words that it follows.

import io
import promptbook { Index, Span }

fn cue_sheet(index: Index, book: Str) -> Text {
  require index.book_size == book.size

  // Any number of cues may follow one speech, so each speech is read just once.
  endings = List.filled_by(index.speech_count(), n => last_words(index.speech(n).text_in(book)))

  var sheet = "", scene: Int? = none
  for cue in index.offsets(:cue) {
    if index.previous(:scene, before: cue) is some(heading) and scene != heading {
      scene = heading
      sheet.add("{index.label(heading).text_in(book)}\n")
    }

    line = "{index.position(cue).line}".pad_start(5)
    sheet.add("{line}  {index.label(cue).text_in(book)}\n")

    // A cue is never in dialogue, so the quote marks before it are in pairs.
    quotes = index.within(:quote, Span { start: 0, end: cue })
    if quotes.last() is some(closing) and closing >= (scene else 0) {
      sheet.add("         after \"{endings[quotes.size / 2 - 1]}\"\n")
    }
  }

  sheet
}

fn last_words(speech: Str) -> Text {
  words = speech.words().list()
  ending = words.last_items(5).join(" ")
  if words.size > 5 { "... {ending}" } else { ending }
}

fn main() -> u8 {
  [path] = Env.args() else return io.report(2, "usage: cue_sheet BOOK")
  book = io.read_text("{path}")

  var index = Index.new()
  ending = index.scan(book)
  io.write_stdout(cue_sheet(index, book))

  // Those after the first usually come from the same slip.
  suspect = index.next_suspect(book, from: 0)
  if suspect is some(first) {
    at = index.position(first.opened_at)
    hidden = index.position(first.marker_at)
    Log.line(
      "the quotation at line {at.line}, column {at.column} hides a marker on line {hidden.line}"
    )
  }

  match ending {
    :complete => if suspect is none { 0 } else { 1 }
    :unfinished_quotation(opened_at) => {
      at = index.position(opened_at)
      io.report(1, "the quotation at line {at.line}, column {at.column} is never closed")
    }
  }
}
