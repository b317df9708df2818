// Times an editor's session. After each keystroke it rescans the book, and asks for all that it
// would show. It prints a checksum of the answers, so that two builds can be compared.

import io
import promptbook { Ending, Index, Marker, Span }
import random
import ./plays { Typist }
import ./timing { book_size }

const screen_lines = 60

type Checksum { value: u64 = 0 }

fn Checksum.add(edit self, answer: Int) { @value = (@value *% 31) +% u64.wrap(answer) }

// Returns the lines that are on screen when the given one is in the middle.
fn screen_around(index: Index, line: Int) -> Span {
  breaks = index.offsets(:line_break)
  lines_above = max(line - screen_lines / 2, 0)
  Span {
    start: if lines_above == 0 { 0 } else { breaks[lines_above - 1] + 1 },
    end: breaks.get(lines_above + screen_lines - 1) else index.book_size,
  }
}

fn redraw(edit shown: Checksum, index: Index, ending: Ending, book: [u8], cursor: Int) {
  position = index.position(cursor)
  shown.add(position.line)
  shown.add(position.column)
  if index.speech_at(cursor) is some(speech) { shown.add(speech.start + speech.end) }
  shown.add(index.previous(:scene, before: cursor) else -1)
  shown.add(index.previous(:speaker, before: cursor) else -1)
  if index.next(:cue, from: cursor) is some(cue) {
    shown.add(cue)
    for byte in index.label(cue).text_in(book).bytes { shown.add(byte) }
  }

  screen = screen_around(index, position.line)
  for marker in Marker.all {
    for at in index.within(marker, screen) { shown.add(at) }
  }

  if ending is :unfinished_quotation(opened_at) { shown.add(index.position(opened_at).line) }
}

fn keystrokes_asked() -> Int? {
  match Env.args() {
    [] => 50_000
    [count] => count.to_int()
    else => none
  }
}

fn main() -> u8 {
  keystrokes = keystrokes_asked() else return io.report(2, "usage: session [KEYSTROKES]")

  var rng = random.new(1), typist = Typist.new(), shown = Checksum {}, index = Index.new()
  var book = plays.made_up_book(edit rng, book_size)
  _ = index.scan(book)
  counts = Marker.all.map(marker => "{marker.name} {index.offsets(marker).size}")
  Console.print("{book.size} bytes: {counts.join(", ")}")

  start = Clock.monotonic()
  var unfinished = 0
  for _ in 0..keystrokes {
    typist.press_key(edit rng, edit book, index)
    ending = index.scan(book)
    redraw(edit shown, index, ending, book, typist.cursor)
    if ending is not :complete { unfinished += 1 }
  }

  Log.line("the session took {(Clock.monotonic() - start).ms()} ms")
  Console.print("{unfinished} keystrokes left a quotation open; checksum {shown.value.hex(16)}")
  0
}
