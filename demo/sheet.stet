// Lays out a cue sheet: each cue, under its scene, with what it follows.

import promptbook { Index, Marker, Span }
import ./departments { is_wanted }
import ./terminal { add_line, is_safe_to_print }

pub fn cue_sheet(index: Index, book: Str, department: Str? = none) -> Text {
  require index.book_size == book.size
  claim is_safe_to_print(result)

  // Any number of cues may follow one speech, so each speech is read just once.
  endings = List.filled_by(index.speech_count(), n => last_words(index.speech(n).text_in(book)))

  var sheet = "", scene: Int? = none, direction = LastDirection {}
  for cue in index.offsets(:cue) {
    if not is_wanted(index, book, cue, department) { continue }
    if index.previous(:scene, before: cue) is some(heading) and scene != heading {
      scene = heading
      add_line(edit sheet, index.label(heading).text_in(book))
    }

    line = "{index.position(cue).line}".pad_start(5)
    add_line(edit sheet, "{line}  {index.label(cue).text_in(book)}")

    // A cue is never in dialogue, so the quote marks before it are in pairs.
    quotes = index.within(:quote, Span { start: 0, end: cue })
    if quotes.last() is some(closing) and closing >= (scene else 0) {
      add_line(edit sheet, "         after \"{endings[quotes.size / 2 - 1]}\"")
      direction.advance(index, book, closing, cue)
      if direction.ending is some(words) { add_line(edit sheet, "         then {words}") }
    }
  }

  sheet
}

// The last words of the last direction since a speech. Any number of cues may follow one, so this
// keeps its place, and reads each stretch of the book just once.
type LastDirection { ending: Text? = none, read_to: Int = 0 }

// Moves on to the next cue, whose speech has its closing quote mark at `closing`.
fn LastDirection.advance(edit self, index: Index, book: Str, closing: Int, cue: Int) {
  if closing > @read_to { (@ending, @read_to) = (none, closing) }
  unread = Span { start: @read_to, end: cue }
  @read_to = cue

  // A direction begins after a line break or the closing mark, and runs as far as a label would.
  for marker in [Marker.line_break, :quote] {
    if index.within(marker, unread).last_where(at => has_words(book, index.label(at))) is some(at) {
      @ending = last_words(index.label(at).text_in(book))
      return
    }
  }
}

// True if a span has more than ASCII white space and ASCII punctuation.
fn has_words(book: [u8], span: Span) -> Bool {
  book[span.start..span.end].any(
    byte => not (byte.is_space() or byte is '!'..='/' | ':'..='@' | '['..='`' | '{'..='~')
  )
}

fn last_words(text: Str) -> Text {
  words = text.words().list()
  ending = words.last_items(5).join(" ")
  if words.size > 5 { "... {ending}" } else { ending }
}
