// Made-up prompt books, and a stage manager who types in them.

import promptbook { Index }
import random { Rng }

const names: List<Text> = ["MAUD", "TOBIAS", "THE HARBOURMASTER", "GULL", "ZOË"]
const departments: List<Text> = ["LX", "SQ", "FLY"]
const words = "the lamp is out tonight, a ship on bar and I never saw harbour light before morning"
const odd_words: List<Text> = ["café", "naïve", "*never*", `\"ahoy\"`, `\\`, "#1"]

fn pick(edit rng: Rng, choices: [Text]) -> Text { choices[rng.below(choices.size)] }

fn phrase(edit rng: Rng, length: Int) -> Text {
  choices = words.words().list()
  List.filled_by(length, _ => choices[rng.below(choices.size)]).join(" ")
}

fn spoken_line(edit rng: Rng) -> Text {
  line = phrase(edit rng, 2 + rng.below(10))
  if rng.chance(0.06) { "{line} {pick(edit rng, odd_words)}" } else { line }
}

fn speech(edit rng: Rng) -> Text {
  length = if rng.chance(0.04) { 12 } else { 1 + rng.below(3) }
  lines = List.filled_by(length, _ => spoken_line(edit rng)).join("\n  ")
  "@{pick(edit rng, names)} \"{lines}\"\n"
}

fn cue(edit rng: Rng) -> Text {
  level = if rng.chance(0.1) { ` \@ 50%` } else { "" }
  "*{pick(edit rng, departments)} {rng.below(999)} {phrase(edit rng, 2)}{level}\n"
}

// Half a megabyte has about 16,000 lines, 60 scenes, 1,000 cues and 4,500 speeches.
pub fn made_up_book(edit rng: Rng, size: Int) -> List<u8> {
  var book = List<u8>(), speeches = 0
  while book.size < size {
    if speeches % 75 == 0 {
      book.extend("# Scene {speeches / 75 + 1}: {phrase(edit rng, 3)}\n")
    }

    if rng.chance(0.22) { book.extend(cue(edit rng)) }
    if rng.chance(0.45) { book.extend("{phrase(edit rng, 3 + rng.below(8))}.\n") }
    book.extend(speech(edit rng))
    if rng.chance(0.45) { book.push('\n') }
    speeches += 1
  }

  book
}

pub type Typist { pub readonly cursor: Int = 0, to_type: List<u8> = [] }

pub fn Typist.new() -> Typist { Typist {} }

// Types the next byte of a new speech or cue, or now and then a backspace. Each new one goes just
// before a speaker, at a random place. `index` is that of the book before the keystroke.
pub fn Typist.press_key(edit self, edit rng: Rng, edit book: List<u8>, index: Index) {
  if @to_type.is_empty() {
    @cursor = index.next(:speaker, from: rng.below(book.size + 1)) else book.size
    passage = if rng.chance(0.25) { cue(edit rng) } else { speech(edit rng) }
    @to_type = passage.bytes.reversed()
  }

  if @cursor > 0 and rng.chance(0.05) {
    @cursor -= 1
    @to_type.push(book.remove(@cursor))
  } else if @to_type.pop() is some(key) {
    book.insert(@cursor, key)
    @cursor += 1
  }
}
