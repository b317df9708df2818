// Made-up prompt books, and a stage manager who types in them.
//
// test/session.sh has a checksum that depends on every number that the ordinary style draws, and on
// their order.

import promptbook { Index }
import random { Rng }

// An ordinary play is like a real one, and is only added to between speeches. An awkward one is
// thick with escapes and suspect quotations, and is typed into anywhere, even inside an escape.
pub table Style | backspace_chance: F64 {
  ordinary      | 0.05
  awkward       | 0.1
}

const main_cast: List<Text> = ["MAUD", "TOBIAS", "THE HARBOURMASTER", "GULL"]
const full_cast: List<Text> = main_cast + ["ZOË"]
const departments: List<Text> = ["LX", "SQ", "FLY"]
const words = "the lamp is out tonight, a ship on bar and I never saw harbour light before morning"
const odd_words: List<Text> = ["café", "naïve", "*never*", `\"ahoy\"`, `\\`, "#1"]

const awkward_words: List<Text> = [
  "the",
  "lamp",
  "is",
  "out",
  "tonight,",
  "ship",
  "café",
  "*never*",
  `\"ahoy\"`,
  "no.\n ",
  `\\`,
]

fn pick(edit rng: Rng, choices: [Text]) -> Text { choices[rng.below(choices.size)] }

fn phrase(edit rng: Rng, length: Int) -> Text {
  choices = words.words().list()
  List.filled_by(length, _ => choices[rng.below(choices.size)]).join(" ")
}

fn spoken_line(edit rng: Rng) -> Text {
  line = phrase(edit rng, 2 + rng.below(10))
  if rng.chance(0.06) { "{line} {pick(edit rng, odd_words)}" } else { line }
}

fn speech(edit rng: Rng) -> Text {
  length = if rng.chance(0.04) { 12 } else { 1 + rng.below(3) }
  lines = List.filled_by(length, _ => spoken_line(edit rng)).join("\n  ")
  "@{pick(edit rng, full_cast)} \"{lines}\"\n"
}

fn cue(edit rng: Rng) -> Text {
  level = if rng.chance(0.1) { ` \@ 50%` } else { "" }
  "*{pick(edit rng, departments)} {rng.below(999)} {phrase(edit rng, 2)}{level}\n"
}

// Returns the speech that has this number, and whatever comes before it.
fn ordinary_passage(edit rng: Rng, number: Int) -> Text {
  var text = ""
  if number % 75 == 0 {
    text.add("# Scene {number / 75 + 1}: {phrase(edit rng, 3)}\n")
  }

  if rng.chance(0.22) { text.add(cue(edit rng)) }
  if rng.chance(0.45) { text.add("{phrase(edit rng, 3 + rng.below(8))}.\n") }
  text.add(speech(edit rng))
  if rng.chance(0.45) { text.push('\n') }
  text
}

fn awkward_passage(edit rng: Rng) -> Text {
  var text = ""
  if rng.chance(0.01) { text.add("# Scene {rng.below(100)}\n") }
  if rng.chance(0.25) {
    text.add("*{pick(edit rng, departments)} {rng.below(999)} \\@ 50%\n")
  }

  said = List.filled_by(1 + rng.below(25), _ => pick(edit rng, awkward_words)).join(" ")
  text + "@{pick(edit rng, main_cast)} \"{said}\"\n"
}

// An ordinary half megabyte has about 16,000 lines, 60 scenes, 1,000 cues and 4,500 speeches.
pub fn made_up_book(edit rng: Rng, size: Int, style: Style = :ordinary) -> List<u8> {
  var book = List<u8>(), passages = 0
  while book.size < size {
    book.extend(match style {
      :ordinary => ordinary_passage(edit rng, passages)
      :awkward => awkward_passage(edit rng)
    })

    passages += 1
  }

  book
}

pub type Typist { style: Style, pub readonly cursor: Int = 0, to_type: List<u8> = [] }

pub fn Typist.new(style: Style = :ordinary) -> Typist { Typist { style } }

// Types the next byte of a new passage, or now and then a backspace. `index` is that of the book
// before the keystroke, and only the ordinary style looks at it.
pub fn Typist.press_key(edit self, edit rng: Rng, edit book: List<u8>, index: Index) {
  if @to_type.is_empty() { @begin_passage(edit rng, book, index) }

  if @cursor > 0 and rng.chance(@style.backspace_chance) {
    @cursor -= 1
    @to_type.push(book.remove(@cursor))
  } else if @to_type.pop() is some(key) {
    book.insert(@cursor, key)
    @cursor += 1
  }
}

// Moves to a random place, and chooses what to type there.
fn Typist.begin_passage(edit self, edit rng: Rng, book: [u8], index: Index) {
  @cursor = rng.below(book.size + 1)
  passage = match @style {
    :ordinary => {
      @cursor = index.next(:speaker, from: @cursor) else book.size
      if rng.chance(0.25) { cue(edit rng) } else { speech(edit rng) }
    }
    :awkward => awkward_passage(edit rng)
  }

  @to_type = passage.bytes.reversed()
}
