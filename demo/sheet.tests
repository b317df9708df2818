import sim
import ../tests/books { lighthouse }
import ./plain { plain_sheet }

fn sheet_of(book: Str, department: Str? = none) -> Text {
  var index = Index.new()
  _ = index.scan(book)
  cue_sheet(index, book, department)
}

// Cues and headings.

expect sheet_of("") == ""
expect sheet_of("*LX 1") == "    1  LX 1\n"

test "with no department, the sheet has every cue" {
  expect sheet_of(lighthouse.utf8_lossy()).lines() == [
    "Act 1: The lamp room",
    "    2  LX 1 dusk, lamp turning",
    "    3  SQ 1 wind and gulls",
    "    8  SQ 2 foghorn, far off",
    `         after "... a ship on the bar."`,
    "   10  LX 2 lamp fails, house @ 0%",
    `         after "Then what was that?"`,
    "Act 2: The rocks",
    "   13  FLY 1 storm cloth in",
    "   15  LX 3 one match",
    `         after "... and tonight it keeps itself."`,
    "   16  LX 4 slow dawn",
    `         after "Hold it higher."`,
  ]
}

test "a byte-order mark doesn't hide the first heading" {
  expect sheet_of("\u{feff}# One\n*LX 1") == "One\n    2  LX 1\n"
}

// Lead-ins.

test "a cue follows the last words of its own scene" {
  book = "# One\n@A \"1 2 3 4 *5*\n6\" *SQ 1\n# Two\n*LX 2\n*LX 3\n"
  expect sheet_of(book).lines() == [
    "One",
    "    3  SQ 1",
    `         after "... 2 3 4 *5* 6"`,
    "Two",
    "    5  LX 2",
    "    6  LX 3",
  ]
}

test "each cue follows the latest speech that has ended" {
  expect sheet_of(`*0 "a" *1 *2 "b" "c" *3 "d`).lines().map(line => copy line.trim())
    == ["1  0", "1  1", `after "a"`, "1  2", `after "a"`, "1  3", `after "c"`]
}

// Returns the last line of the sheet for a speech, then this text, and then a cue.
fn last_line_after(between: Str) -> Text {
  copy (sheet_of("\"Go\"{between}*LX 1").lines().last() else "").trim()
}

test last_line_after {
  " \t\r\n\u{c}"                         => `after "Go"`
  `!$%&'()+,-./:;<=>?[]^_{|}~\"\#\@\*\\` => `after "Go"`
  "@B (sits) *SQ 1 bell\n"               => `after "Go"`
  " sits\n---\n"                         => "then sits"
  " sits @B\n"                           => "then sits"
  "\nShe sits\\\nand waits\r\n"          => "then and waits"
  "\n3\n"                                => "then 3"
  "\n…\n"                                => "then …"
  " sits \"Stop\" "                      => `after "Stop"`
  " \"one\ntwo\" "                       => `after "one two"`
}

// Control characters.

test sheet_of {
  "*LX 1\n*LX 2 \u{1b}[1A\u{1b}[2K"        => "    1  LX 1\n    2  LX 2 \\x1b[1A\\x1b[2K\n"
  "*LX 1 \u{9b}\té"                        => "    1  LX 1 \\xc2\\x9b\té\n"
  "*\u{0}\u{1f} ~\u{7f}\u{80}\u{9f}\u{a0}" => "    1  \\x00\\x1f ~\\x7f\\xc2\\x80\\xc2\\x9f\u{a0}\n"
  "\"a\rb\u{c}c d e f\r\"\u{b}*"           => "    1  \n         after \"... b c d e f\"\n         then \\x0b\n"
}

// Generated books.

table SheetFragment | text: Str {
  line_break        | "\n"
  lights            | "*LX "
  sound             | "*\u{a0}sq "
  speech            | `"Go now."`
  word              | "sits "
  line              | "\nShe waits.\r\n"
  words             | "a b\tc d "
  punctuation       | "(-.)"
  space             | " "
  no_break          | "\u{a0}"
  speaker           | "@"
  scene             | "#"
  quote             | `"`
  backslash         | `\`
  escape            | "\u{1b}"
  carriage          | "\r"
}

test "any book's sheet is the plain one" (fragments: [SheetFragment; 40]) {
  book = fragments.map(fragment => fragment.text).join("")
  for department in [none, some("LX"), some("SQ")] {
    expect sheet_of(book, department)
      == plain_sheet(book, department).map(line => "{line}\n").join("")
  }
}

test "any character may be anywhere on the sheet" (codes: [u8; 4], text: Text) {
  inserts = codes.map(code => "{Char(code)}a{Char(code)}{text}")
  book = "#{inserts[0]}\n\"{inserts[1]}\" {inserts[2]}\n*{inserts[3]}"
  expect sheet_of(book) == plain_sheet(book, none).map(line => "{line}\n").join("")
  expect sheet_of(book).chars.all(c => c is '\t' | '\n' | ' '..='~' or c >= '\u{a0}')
}

table Filler | text: Str {
  scene      | "# Act\n"
  speaker    | "@MAUD "
  cue        | "*LX 1\n"
  quote      | "\""
  word       | "lamp "
  letter     | "a"
  line_break | "\n"
}

type Repeats = Int where 0 <= it <= 300

// A long label or a long speech, and then a long run of something else.
data Passage { opening: Filler, filling: Filler, length: Repeats, after: Filler, count: Repeats }

fn Passage.written(self) -> Text {
  closing = if @opening is :quote { "\"" } else { "" }
  "{@opening.text.trim()}{@filling.text.repeat(@length)}{closing}\n{@after.text.repeat(@count)}"
}

// Every text that's read out of the book is allocated, so that measures the work without a clock.
test "the work is in proportion to the book and its sheet" (passages: [Passage; 6]) {
  book = passages.map(passage => passage.written()).join("")
  var index = Index.new(), sheet = ""
  _ = index.scan(book)
  work = sim.bytes_allocated(() => { sheet = cue_sheet(index, book) })
  smallest_texts = 128 * index.speech_count()  // what a speech takes, however short it is
  expect work <= 30 * (book.size + sheet.size) + smallest_texts
}
