import promptbook { Index, Suspect }
import ./books { index_of, lighthouse }
import ./plain

fn step_through(edit index: Index, book: [u8]) -> List<Suspect> {
  var found = List<Suspect>(), from = 0
  while index.next_suspect(book, from) is some(suspect) {
    found.push(suspect)
    from = suspect.opened_at + 1
  }

  found
}

fn suspects_of(book: [u8]) -> List<(Int, Int)> {
  var index = index_of(book)
  step_through(edit index, book).map(suspect => (suspect.opened_at, suspect.marker_at))
}

test suspects_of {
  "@MAUD \"I was\r\n \t*never* late.\""   => [(6, 16)]
  "@MAUD \"I was\r\n \t\\*never* late.\"" => []
  "\"Go\n# Two"                           => [(0, 4)]
  "\"Go\\\n*LX 1\""                       => [(0, 5)]
  "\"\n\\*a\n@b\n#c\""                    => [(0, 6)]
  "\"Go\n\" *LX 1"                        => []
  "\"Go\n\" \"*LX 1\""                    => []
  "\"Go\r*a\n\r*b\n\\ *c\n "              => []
  `*LX 1 6" spot *LX 2 8" spot`           => []
  ""                                      => []
  lighthouse                              => []
}

test "two inch marks cancel out, and the first is suspect" {
  book = "*LX 1 6\" spot\n*SQ 2 bell\n*LX 3 8\" spot\n"
  var index = Index.new()
  expect index.scan(book) == :complete
  expect index.offsets(:cue) == [0]
  for from in [Int.min_value(), -5, 0, 7] {
    expect index.next_suspect(book, from) == Suspect { opened_at: 7, marker_at: 14 }
  }

  for from in [8, 1000, Int.max_value()] { expect index.next_suspect(book, from) is none }
}

test "the first suspect is the quotation that wasn't closed" {
  book = "@MAUD \"Late again.\n*LX 1 dusk\n@TOBIAS \"Yes.\"\n@MAUD \"Go.\"\n"
  var index = Index.new()
  expect index.scan(book) == :unfinished_quotation(55)
  expect suspects_of(book) == [(6, 19), (43, 45)]
}

test "a suspect quotation is still dialogue" {
  var index = index_of("@MAUD \"I was\r\n \t" + each("", `\`) + "*never* late.\"")
  expect index.offsets(:cue).is_empty()
  expect index.scan("\"Go\n# Two") == :unfinished_quotation(0)
}

test "an indent may be any length, and its suspect goes with its book" {
  book = "\"\n" + " ".repeat(500_000) + "@\""
  var index = index_of(book)
  expect step_through(edit index, book) == [Suspect { opened_at: 0, marker_at: 500_002 }]
  _ = index.scan("*LX 1")
  expect step_through(edit index, "*LX 1").is_empty()
}

table QuotationFragment | text: Str {
  quote                 | "\""
  reopening             | "\" \""
  line_break            | "\n"
  windows               | "\r\n"
  space                 | " "
  tab                   | "\t"
  cue                   | "*"
  scene                 | "\n#"
  speaker               | "\n @"
  backslash             | "\\"
  letter                | "ª"
  words                 | "the lamp is out tonight"
}

// The larger margins put the fragments across the edge of a block, or of a chunk.
test "one index finds the plain reader's suspects from any offset, in book after book" (
  drafts: [[QuotationFragment; 30]; 2],
) {
  margin = " ".repeat(each(0, 50, 4080))
  var index = Index.new()
  for fragments in drafts {
    book = margin + fragments.map(fragment => fragment.text).join("") + margin
    _ = index.scan(book)
    all = plain.suspects(book)
    offsets = List.filled_by(book.size - 2 * margin.size + 3, k => margin.size - 1 + k)
    for from in offsets.reversed() + offsets {
      expect index.next_suspect(book, from) == all.first_where(next => next.opened_at >= from)
    }

    expect step_through(edit index, book) == all
  }
}

// This doesn't depend on the rule, only on what the rule is for.
test "wherever a quote mark is lost, the first suspect is on its line" (lines: u8, choice: u16) {
  var book = "@MAUD \"Go *now*.\"\n  *LX 1\n".repeat(Int(lines) + 1).into_bytes()
  var index = index_of(book)
  expect index.next_suspect(book, from: 0) is none
  lost = index.offsets(:quote)[Int(choice) % index.offsets(:quote).size]
  line = index.position(lost).line

  _ = book.remove(lost)
  _ = index.scan(book)
  first = index.next_suspect(book, from: 0)
  expect first.map(suspect => index.position(suspect.opened_at).line) == line
}
