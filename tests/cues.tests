// Tries the calls about cues on generated books, mostly against the slow reader in
// plain_cues.tests.

import promptbook { Index, Problem }
import ./books { index_of }
import ./plain_cues { plain_cues, plain_fault, plain_find, plain_name }

fn expect_plain_answers(edit index: Index, book: [u8], typed: [u8]) {
  _ = index.scan(book)
  cues = plain_cues(index, book)
  expect index.numbering_problems(book)
    == cues.filter_map(cue => plain_fault(cues, cue)
      .map(fault => Problem { cue_at: cue.at, fault }))

  var departments = List<Text>()
  for cue in cues {
    parts = index.cue_at(book, cue.at) else panic("every cue has parts")
    expect (parts.department else "", parts.number else "")
      == (cue.name.department, cue.name.number)
    expect book[parts.description.start..parts.description.end] == cue.name.rest
    if cue.name.department != "" { departments.push_unique(cue.name.department) }
  }

  expect index.departments(book) == departments
  expect index.find_cue(book, typed) == plain_find(cues, typed)
  for cue in cues {
    label = book[cue.at + 1..index.label(cue.at).end]
    bare = label[..label.size - cue.name.rest.size]
    for name in [copy bare, concat([bare, typed]), copy label, copy book[cue.at + 1..]] {
      expect index.find_cue(book, name) == plain_find(cues, name)
    }
  }

  for department in departments.map(name => name.lower_ascii()) + [typed.utf8_lossy()] {
    own = cues.filter(cue => department != "" and cue.name.department == department.upper_ascii())
    for at in [-1, book.size] + cues.flat_map(cue => [cue.at, cue.at + 1]) {
      expect index.next_cue(book, department, at) == own.first_where(cue => cue.at >= at)?.at
      expect index.previous_cue(book, department, at) == own.last_where(cue => cue.at < at)?.at
    }
  }
}

table LabelFragment | text: Str {
  cue               | "*"
  lights            | "*LX"
  small_lights      | "\n* lx "
  numbered          | "*LX 1"
  sound             | "*S\t"
  zero              | "0"
  one               | "1"
  nine              | "9"
  point             | "."
  tenth             | ".1"
  small_a           | "a"
  capital_a         | "A"
  capital_b         | "B"
  space             | " "
  no_break          | "\u{a0}"
  pasted            | "*\u{a0}LX\u{a0}"
  windows           | "\r\n"
  scene             | "#"
  dialogue          | "\"*LX 1\""
  backslash         | `\`
  accent            | "È"
  pound             | "£"  // This has the first byte of a no-break space,
  grave             | "à"  // and this has its second.
}

fn written(fragments: [LabelFragment]) -> Text { fragments.map(fragment => fragment.text).join("") }

test "one index gives the plain answers, in book after book" (
  drafts: [[LabelFragment; 40]; 2],
  typed: List<LabelFragment>,
) {
  var index = Index.new()
  for fragments in drafts {
    expect_plain_answers(edit index, written(fragments), written(typed))
  }
}

test "any bytes may be a label or a name" (label: List<u8>, typed: List<u8>) {
  var index = Index.new()
  expect_plain_answers(edit index, concat(["*", label, "*A", typed]), typed)
}

// Returns the cues' names, the lines that have problems, and the line that a typed name finds.
fn answers(book: Str, typed: Str) -> (List<(Text?, Text?)>, List<Int>, Int?) {
  index = index_of(book)
  (
    index.offsets(:cue)
      .filter_map(at => index.cue_at(book, at))
      .map(cue => (cue.department, cue.number)),
    index.numbering_problems(book).map(problem => index.position(problem.cue_at).line),
    index.find_cue(book, typed).map(at => index.position(at).line),
  )
}

test "pasting no-break spaces for spaces changes no name" (fragments: [LabelFragment; 40]) {
  book = written(fragments)
  typed = " lx 1 "
  expect answers(book.replace(" ", "\u{a0}"), typed) == answers(book, typed)
  expect answers(book, typed.replace(" ", "\u{a0}")) == answers(book, typed)
}

// Returns every way of following each text with up to `length` of these characters.
fn spellings(texts: [Text], characters: Str, length: Int) -> List<Text> {
  if length == 0 { return copy texts }
  longer = texts.flat_map(text => characters.char_list().map(next => "{text}{next}"))
  copy texts + spellings(longer, characters, length - 1)
}

test "every two short numbers compare as they do when they're padded" {
  numbers =
    spellings(["0", "1", "9"], "01.aB", 3).filter(text => plain_name("A{text}").rest.is_empty())
  var index = Index.new()
  for first in numbers {
    for second in numbers {
      book = "*A{first}*A{second}"
      _ = index.scan(book)
      cues = plain_cues(index, book)
      expect index.numbering_problems(book).first()?.fault == plain_fault(cues, cues[1])
    }
  }
}
