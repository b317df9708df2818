import promptbook { Marker, Span }
import ./books { Piece, Symbol, book_of, index_of }
import ./plain

fn speeches(book: Str) -> List<Text> {
  index = index_of(book)
  List.filled_by(index.speech_count(), number => index.speech(number).text_in(book))
}

fn cue_labels(book: Str) -> List<Text> {
  index = index_of(book)
  index.offsets(:cue).map(at => index.label(at).text_in(book))
}

expect speeches("no words").is_empty()
expect speeches(`@A "Go," *LX 1 "" "and *now*."`) == ["Go,", "", "and *now*."]
expect speeches(`"He said \"café\" \\"`) == [`He said "café" \`]
expect speeches("\"Two\nlines\" \"and unfini") == ["Two\nlines", "and unfini"]
expect speeches(`"`) == [""]

expect cue_labels("*LX 1 dawn\nThey enter.") == ["LX 1 dawn"]
expect cue_labels("*LX 1\r\n*LX 2\\\n*") == ["LX 1", `LX 2\`, ""]
expect cue_labels(`*a *b @A *c "d" *e #S`) == ["a", "b", "c", "e"]
expect cue_labels(`*LX 5 \@ 50%, 6\" spot`) == [`LX 5 @ 50%, 6" spot`]

test "a path is shown as it was typed" {
  expect cue_labels(`*SQ 4 C:\sounds\bell.wav`) == [`SQ 4 C:\sounds\bell.wav`]
  expect cue_labels(`*SQ 5 D:\fx\` + each("\n", "\r\n", "")) == [`SQ 5 D:\fx\`]
}

test "a backslash is dropped only before a marker, a quote mark or a backslash" {
  expect cue_labels(`*SQ 6 F\# \@ 6\" \* a\\b\\\c`) == [`SQ 6 F# @ 6" * a\b\\c`]
  expect speeches(`"yes\no, caf\é"`) == [`yes\no, caf\é`]
  expect speeches("\"Go\\\non\"") == ["Go\\\non"]
}

test "bytes that aren't a whole character are shown, and don't panic" {
  expect Span { start: 1, end: 3 }.text_in("éa") == "\u{fffd}a"
  latin1 = concat(["*caf", [u8(0xe9)]])
  expect index_of(latin1).label(0).text_in(latin1) == "caf\u{fffd}"
}

test "the cursor is in a speech only between its quote marks" {
  index = index_of(`a"b" "c`)
  closed = Span { start: 2, end: 3 }
  open = Span { start: 6, end: 7 }
  expect List.filled_by(8, cursor => index.speech_at(cursor))
    == [none, none, closed, closed, none, none, open, open]
}

test "the cursor is in the speech that the plain reader has open" (pieces: List<Piece>, seed: u16) {
  book = book_of(pieces).into_bytes()
  cursor = Int(seed) % (book.size + 1)
  speech = index_of(book).speech_at(cursor)
  expect speech.map(words => words.start - 1) == plain.read_book(book[..cursor]).opened_at
}

test "a label runs up to the next marker, and no further" (pieces: List<Piece>) {
  book = book_of(pieces)
  index = index_of(book)
  stops = Marker.all.flat_map(marker => copy index.offsets(marker)).sorted() + [book.size]
  for i in 0..stops.size - 1 {
    expect index.label(stops[i]) == Span { start: stops[i] + 1, end: stops[i + 1] }
  }
}

test "any words can be written as a speech and read back" (words: Text) {
  escaped = words.replace(`\`, `\\`).replace(`"`, `\"`)
  expect speeches("\"{escaped}\"") == [words.trim()]
}

// Cuts the book into pieces from its very start, so it doesn't have to look back from the span.
fn plainly_shown(book: [u8], span: Span) -> Text {
  var shown = List<u8>(), at = 0
  while at < span.end {
    size = if [`\#`, `\@`, `\*`, `\"`, `\\`].any(pair => book[at..].starts_with(pair)) {
      2
    } else {
      1
    }

    last = min(at + size, span.end) - 1
    if last >= span.start { shown.push(book[last]) }
    at += size
  }

  shown.utf8_lossy().trim()
}

test "any span loses just the backslashes of its own escapes" (symbols: [Symbol; 12], run: u8) {
  book = concat([`\`.repeat(run), symbols.map(symbol => symbol.text).join("")])
  for start in Int(run)..=book.size {
    for end in start..=book.size {
      span = Span { start, end }
      expect span.text_in(book) == plainly_shown(book, span)
    }
  }
}

test "a span may cut an escape in two" {
  expect Span { start: 1, end: 3 }.text_in(`\\*`) == `\*`
  expect Span { start: 2, end: 4 }.text_in(`\\\*`) == "*"
  expect Span { start: 0, end: 2 }.text_in(`F\#`) == `F\`
}

test "an editor is given control characters as they are" {
  book = "*LX 1 a\rb\u{1b}[2K\u{9b}"
  expect index_of(book).label(0).text_in(book) == book[1..]
}
