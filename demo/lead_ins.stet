// Finds what leads in to each cue of a scene, so that an operator knows when to go.

import promptbook { Index, Span }

const words_shown = 5

// The last words of the speech before a cue, and of the last stage direction between the two.
pub data LeadIn { speech: Text, direction: Text? = none }

// Any number of cues may follow one speech or direction, so this keeps its place in the scene, and
// reads each stretch of it just once.
pub type LeadInReader {
  pub readonly scene: Int?,  // its marker's offset, or none for what comes before the first scene
  read_to: Int,
  pub readonly lead_in: LeadIn? = none,  // This is none until the scene has had a speech.
}

pub fn LeadInReader.new(scene: Int?) -> LeadInReader {
  LeadInReader { scene, read_to: scene else 0 }
}

// Moves on to a later cue of the scene.
pub fn LeadInReader.advance(edit self, index: Index, book: Str, cue: Int) {
  // A cue is never in dialogue, so the quote mark before it closes a speech.
  if index.previous(:quote, before: cue) is some(closing) and closing >= @read_to {
    speech = index.speech_at(closing) else panic("a speech runs up to its closing mark")
    @lead_in = LeadIn { speech: last_words(book, speech) }
    @read_to = closing
  }

  edit lead_in = @lead_in else return
  if last_direction(index, book, Span { start: @read_to, end: cue }) is some(direction) {
    lead_in.direction = last_words(book, direction)
  }

  @read_to = cue
}

// Returns the last direction in a stretch that has no dialogue, though it may start at a closing
// quote mark. A direction is the label of that mark or of a line break, if it has any words.
fn last_direction(index: Index, book: Str, stretch: Span) -> Span? {
  // Every line break comes after the closing mark, so that's only tried if none of them will do.
  marker_at = last_with_words(index, book, index.within(:line_break, stretch))
    else last_with_words(index, book, index.within(:quote, stretch))
  index.label(try marker_at)
}

fn last_with_words(index: Index, book: Str, markers: [Int]) -> Int? {
  try markers.last_where(at => has_words(book, index.label(at)))
}

// True if a span has more than ASCII white space and ASCII punctuation.
fn has_words(book: [u8], span: Span) -> Bool {
  book[span.start..span.end].any(
    byte => not (byte.is_space() or byte is '!'..='/' | ':'..='@' | '['..='`' | '{'..='~')
  )
}

fn last_words(book: Str, span: Span) -> Text {
  text = span.text_in(book)
  words = text.words().list()
  shown = words.last_items(words_shown).join(" ")
  if words.size > words_shown { "... {shown}" } else { shown }
}
