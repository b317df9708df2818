import promptbook { Index, Position, Tag }
import ./books { index_of }
import ./plain

fn line_of(index: Index, book: [u8], number: Int) -> (Int, Int, Tag)? {
  line = try index.line(book, number)
  (line.span.start, line.span.end, line.tag)
}

// Asks for each line from the first, until there's none.
fn lines_of(book: [u8]) -> List<(Int, Int, Tag)> {
  index = index_of(book)
  var lines = List<(Int, Int, Tag)>()
  while line_of(index, book, lines.size + 1) is some(line) { lines.push(line) }
  lines
}

fn tags_of(book: [u8]) -> List<Tag> { lines_of(book).map(line => line.2) }

const opening = "# One\n*LX 1 dusk\nMaud enters.\n\n@MAUD \"Late.\" *SQ 1\n"

test "each line has its span and its tag" {
  expect lines_of(opening) == [
    (0, 5, :scene),
    (6, 16, :cue),
    (17, 29, :plain),
    (30, 30, :blank),
    (31, 50, :speaker),
    (51, 51, :blank),
  ]
}

test "a number that isn't a line's gives none" {
  number = each(-1, 0, 7, Int.min_value(), Int.max_value())
  expect index_of(opening).line(opening, number) is none
}

test "a book has one more line than it has line feeds" {
  expect lines_of("") == [(0, 0, :blank)]
  expect lines_of("*") == [(0, 1, :cue)]
  expect lines_of("\n") == [(0, 0, :blank), (1, 1, :blank)]
}

test "a line keeps its indent and its carriage return, which is blank but isn't an indent" {
  expect lines_of("\t *LX 1\r\n \t\r\n\t@A\r\n\r*SQ 1")
    == [(0, 8, :cue), (9, 12, :blank), (13, 17, :speaker), (18, 24, :plain)]
  expect tags_of("\r \r\t\n \r x") == [:blank, :plain]
}

test "a marker later in a line doesn't tag it, and a backslash doesn't join two lines" {
  expect lines_of("She exits *LX 2\n\"Go.\" *LX 3\nwait\\\n*LX 4")
    == [(0, 15, :plain), (16, 27, :plain), (28, 33, :plain), (34, 39, :cue)]
}

test "an escaped marker doesn't tag its line" {
  expect tags_of("\\*LX 1\n \\#\n\\ @A") == [:plain, :plain, :plain]
}

test "lines count bytes of any kind, and are those of the last scan" {
  book = concat(["café\n", [255], "\n#"])
  expect lines_of(book) == [(0, 5, :plain), (6, 7, :plain), (8, 9, :scene)]

  var index = index_of(book)
  _ = index.scan("@MAUD")
  expect line_of(index, "@MAUD", 1) == (0, 5, :speaker)
  expect line_of(index, "@MAUD", 2) is none
}

test "the lines at the far end of half a megabyte" {
  book = "*A1\n".repeat(131_072)
  index = index_of(book)
  expect line_of(index, book, 100_000) == (399_996, 399_999, :cue)
  expect line_of(index, book, 131_073) == (524_288, 524_288, :blank)
  expect line_of(index, book, 131_074) is none
}

test "a line of dialogue, finished or not, is never a scene, a speaker or a cue" {
  expect tags_of("@A \"I\n*never*\n\n #1\n@ 50\" *LX 1\n*LX 2")
    == [:speaker, :plain, :blank, :plain, :plain, :cue]
  expect tags_of("*LX 1 6\" spot\n*LX 2\n") == [:cue, :plain, :blank]
  expect tags_of("*LX 1 6\\\" spot\n*LX 2\n") == [:cue, :cue, :blank]
}

fn check_lines(edit index: Index, book: [u8]) {
  _ = index.scan(book)
  expected = plain.lines(book)
  var texts = List<List<u8>>()
  for number in 1..=expected.size {
    line = index.line(book, number) else panic("line {number} is missing")
    expect line == expected[number - 1]
    expect index.position(line.span.start) == Position { line: number, column: 1 }
    texts.push(book[line.span.start..line.span.end])
  }

  expect index.line(book, expected.size + 1) is none
  expect texts.join("\n") == book
}

const keys = "#@*\"\\\n \t\ra"

test "every book of four keys has the plain reader's lines" {
  var index = Index.new()
  for n in 0..keys.size.pow(4) {
    check_lines(edit index, List.filled_by(4, at => keys[n / keys.size.pow(at) % keys.size]))
  }
}

type KeyNumber = Int where 0 <= it < keys.size
type Stroke = key(KeyNumber) | held(KeyNumber, books.RunLength) | new_line(KeyNumber)

test "each draft has the plain reader's lines" (strokes: List<Stroke>) {
  var index = Index.new(), book = List<u8>()
  for stroke in strokes {
    match stroke {
      :key(key) => book.push(keys[key])
      :held(key, length) => book.grow_by(length, keys[key])
      :new_line(key) => book.extend(['\n', keys[key]])
    }
  }

  check_lines(edit index, book)
  check_lines(edit index, book[book.size / 2..])
}

test "only spaces and tabs indent, however many, and a carriage return is the only other blank" {
  var index = Index.new()
  indent = " \t".repeat(each(0, 8, 40))
  for byte in 0..256 {
    check_lines(edit index, concat([indent, [u8(byte)], indent, "\n", indent, [u8(byte)], "*"]))
  }
}
