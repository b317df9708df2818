// Prints the cue sheet of a prompt book: each cue, under its scene, with the words that it follows.

import io
import promptbook { Index }

fn cue_sheet(index: Index, book: Str) -> Text {
  require index.book_size == book.size

  var sheet = "", scene: Int? = none
  for cue in index.offsets(:cue) {
    if index.previous(:scene, before: cue) is some(heading) and scene != heading {
      scene = heading
      sheet.add("{index.label(heading).text_in(book)}\n")
    }

    line = "{index.position(cue).line}".pad_start(5)
    sheet.add("{line}  {index.label(cue).text_in(book)}\n")

    // A cue is never in dialogue, so the quote mark before it closes a speech.
    if index.previous(:quote, before: cue) is some(closing) and closing >= (scene else 0) {
      speech = index.speech_at(closing) else panic("a closing mark ends a speech")
      sheet.add("         after \"{last_words(speech.text_in(book))}\"\n")
    }
  }

  sheet
}

fn last_words(speech: Str) -> Text {
  words = speech.words().list()
  ending = words.last_items(5).join(" ")
  if words.size > 5 { "... {ending}" } else { ending }
}

fn main() -> u8 {
  [path] = Env.args() else return io.report(2, "usage: cue_sheet BOOK")
  book = io.read_text("{path}")

  var index = Index.new()
  ending = index.scan(book)
  io.write_stdout(cue_sheet(index, book))

  match ending {
    :complete => 0
    :unfinished_quotation(opened_at) => {
      at = index.position(opened_at)
      io.report(1, "the quotation at line {at.line}, column {at.column} is never closed")
    }
  }
}
