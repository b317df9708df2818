// Books that a writer could mean one way, and the markup reads in another. These are the limits
// that README.md warns of.

import promptbook { Line, Position, Span }
import ./books { index_of }

test "lines that end in a bare carriage return are all one line" {
  book = "# One\r*LX 1 dusk\rShe waits.\r*LX 2"
  index = index_of(book)
  expect index.line(book, 1) == Line { span: Span { start: 0, end: 33 }, tag: :scene }
  expect index.line(book, 2) is none
  expect index.offsets(:cue) == [6, 28]
  expect index.offsets(:cue).all(cue => index.position(cue).line == 1)
  expect index.label(6).text_in(book) == "LX 1 dusk\rShe waits."
}

test "a byte-order mark leaves the first line's marker in the index, but not in its tag" {
  book = "\u{feff}# One\n*LX 1"
  index = index_of(book)
  expect index.offsets(:scene) == [3]
  expect index.position(3) == Position { line: 1, column: 4 }
  expect [1, 2].map(number => index.line(book, number)?.tag) == [:plain, :cue]
}

test "a path loses one of two backslashes, and one before a marker, unless they're doubled" {
  typed = `*SQ 1 \\server\fx\#1.wav`
  expect index_of(typed).label(0).text_in(typed) == `SQ 1 \server\fx#1.wav`

  doubled = `*SQ 1 \\\\server\fx\\\#1.wav`
  expect index_of(doubled).label(0).text_in(doubled) == `SQ 1 \\server\fx\#1.wav`
}

test "a path's last backslash hides the cue that follows it, unless it's doubled" {
  typed = "*SQ 1 D:\\fx\\*LX 1\n*LX 2"
  expect index_of(typed).offsets(:cue) == [0, 18]
  expect index_of(typed).find_cue(typed, "LX 1") is none

  doubled = "*SQ 1 D:\\fx\\\\*LX 1\n*LX 2"
  index = index_of(doubled)
  expect index.offsets(:cue) == [0, 13, 19]
  expect index.label(0).text_in(doubled) == `SQ 1 D:\fx\`
  expect index.find_cue(doubled, "LX 1") == 13
}

test "a quotation splits the speech that it's in, unless its marks are escaped" {
  expect index_of(`@A "They call her "Patience" now." *LX 1`).speech_count() == 2
  expect index_of(`@A "They call her \"Patience\" now." *LX 1`).speech_count() == 1
}

test "a second cue under one marker is only a description" {
  book = "*SQ 1\n*LX 2 + SQ 2\n*SQ 3"
  index = index_of(book)
  expect index.offsets(:cue) == [0, 6, 19]
  expect index.cue_at(book, 6).map(cue => cue.description.text_in(book)) == "+ SQ 2"
  expect index.find_cue(book, "SQ 2") is none
  expect index.numbering_problems(book).is_empty()
}

test "a no-break space isn't an indent, for a tag or for a suspect" {
  book = "*LX 1\n\u{a0}*LX 2\n@A \"Go\n\u{a0}*LX 3\""
  var index = index_of(book)
  expect index.offsets(:cue) == [0, 8]
  expect [1, 2, 3, 4].map(number => index.line(book, number)?.tag)
    == [:cue, :plain, :speaker, :plain]
  expect index.next_suspect(book, from: 0) is none
}
