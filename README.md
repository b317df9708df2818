# promptbook
A Stet package that indexes the cues and dialogue of a theatre prompt book, fast enough to rescan
on every keystroke. DESIGN.md says how it works.

## The markup
    # Act 1: The lamp room
    *LX 1 dusk, house \@ 50%
    Maud is polishing the lens.
    @MAUD "There is *never* a ship on the bar." *SQ 2 foghorn

| Byte | Means |
|-|-|
| `"` | Opens or closes dialogue, which may run over several lines. Inside it, `#`, `@` and `*` are ordinary. |
| `#` `@` `*` | A scene, a speaker or a cue. Its label runs to the next marker, quote mark or line break. |
| `\` | Makes the next byte ordinary, in or out of dialogue. A line break still counts as one. |

Anything else is a stage direction, and isn't indexed.

A stray or missing quote mark swaps dialogue and directions from there on. After one slip, it's the
book's last quote mark that's unfinished. Two cancel out, and hide the cues between them. To find
such a slip, look at the first **suspect** quotation. That's one, finished or not, that holds a line
feed followed by any spaces and tabs, or none, and then by `#`, `@` or `*`. If a spoken line really
does begin that way, put a backslash before the marker.

The limits:
- Slips that hide only markers in the middle of a line aren't noticed, as in
  `*LX 1 6" spot *LX 2 8" spot`. Write an inch mark as `6\"`.
- Tags and suspects go by spaces and tabs alone. A line with a no-break space before its marker is
  tagged plain, and a quotation that hides it isn't suspect.
- Only the straight `"` makes dialogue, so pasted curly quotes have to be replaced.
- A marker counts anywhere outside dialogue, so write `F\# minor` and `\@ 50%`.
- The index keeps no copy of the book, so scan after each edit, before any call that takes the book.
  Otherwise the answer may be wrong, or the call may panic.

## Cues' names and numbering
A cue's label is read as it was typed, skipping spaces, tabs and no-break spaces (U+00A0) before
each of its first two parts:

| Part | Is | In `*lx 2.5a slow` |
|-|-|-|
| Department | ASCII letters. With none, the cue has no number either. | `LX` |
| Number | Digits, then a point and more digits if they're there, then any ASCII letters | `2.5a` |
| Description | The rest | `slow` |

Case never matters. Numbers compare exactly, however long, by decimal value and then by their
letters. So 02.50 is 2.5, and 2 < 2A < 2AA < 2B < 2.10 < 2.5 < 10.

A name that's typed for `find_cue` is read in the same way, but can't have a description. It finds
none if its number is followed by anything but spaces, tabs, no-break spaces, carriage returns and
line feeds. So `LX 5` finds `*LX 5 dusk`, while `LX 5 dusk`, `LX 5 A` and `LX 2,5` find nothing.

Each department is numbered by itself, across scenes, and gaps are fine. A cue has at most one
problem, the first of these that fits:

| Fault | The cue |
|-|-|
| `:unnumbered` | Has no number, though some cue of its department has. So a plain `*Blackout` is fine. |
| `:repeated(first_at)` | Has the department and number of an earlier one. The first of those is given. |
| `:out_of_order(previous_at)` | Has a lower number than the nearest earlier numbered cue of its department, which is given, even if that has a problem too. |

The limits:
- `*12`, `*LX Q5` and `*LUMIÈRE 3` have no number. The first has no department, the second has a
  letter where its number would start, and the third's department is `LUMI`. Such a cue can't be
  found by name, and is only reported if its department has a numbered cue.
- A department has no digit or space. `*SPOT1 10` and `*SPOT1 11` are both SPOT 1, and
  `*Follow spot 1` is a FOLLOW cue with no number.
- A number has no comma, slash or second point. `*LX 2,5` and `*LX 2/5` are LX 2, and `*LX 2.5.1` is
  LX 2.5. The rest is their description.
- Letters straight after the digits are part of the number, so write `*LX 4 dusk`, not `*LX 4dusk`.

## Lines and their tags
`index.line(book, number)` gives a line's `span`, to go to it, and its `tag`, for the margin. Lines
count from 1, as positions do. A book has one more line than it has line feeds, so a final line feed
is followed by an empty line. The span keeps any indent and any carriage return, and leaves out the
line feed.

| Tag | The line |
|-|-|
| `:scene` `:speaker` `:cue` | Begins with `#`, `@` or `*` outside dialogue, after any spaces and tabs |
| `:blank` | Is empty, or has only spaces, tabs and carriage returns |
| `:plain` | Is anything else, even if a marker comes later in it |

Nothing in dialogue is taken for a cue, so a spoken line that begins with `*never*` is plain. So is
a cue that a stray quote mark hides, which `next_suspect` will lead you to.

## Using it
Add the package with `stet add PATH_TO_THIS_FOLDER theatre/promptbook`. That proves on your machine
that it can't panic, which takes about half a minute the first time. Your own program can say
`must not panic` too, as slow/every_call.stet does.

```stet
import theatre/promptbook { Index }

fn main() {
  book = "*LX 1 dusk\n@MAUD \"A *ship*?\" *SQ 2 foghorn\n"
    + "@TOBIAS \"Where?\n*LX 3 lamp\n@MAUD \"There.\""

  // Keep one index, and scan again after each keystroke. That reuses its buffers.
  var index = Index.new()
  ending = index.scan(book)

  var from = 0
  while index.next_suspect(book, from) is some(suspect) {
    opened = index.position(suspect.opened_at)
    hidden = index.position(suspect.marker_at)
    Console.print("the quotation on line {opened.line} hides a marker on line {hidden.line}")
    from = suspect.opened_at + 1
  }

  if ending is :unfinished_quotation(opened_at) {
    Console.print("unfinished quotation on line {index.position(opened_at).line}")
  }

  for cue in index.offsets(:cue) { Console.print(index.label(cue).text_in(book)) }
}
```
```text
the quotation on line 3 hides a marker on line 4
unfinished quotation on line 5
LX 1 dusk
SQ 2 foghorn
```

To go to a cue, print one department's cues and check the numbering:

```stet
import theatre/promptbook { Index }

fn main() {
  book = "*LX 10 dusk\n*SQ 12 bell\n*lx 6 lamp\n*SQ 12.0 gulls\n*LX out\n"
  var index = Index.new()
  _ = index.scan(book)

  if index.find_cue(book, "sq12") is some(at) {
    Console.print("SQ 12 is on line {index.position(at).line}")
  }

  var from = 0
  while index.next_cue(book, "LX", from) is some(at) and index.cue_at(book, at) is some(cue) {
    Console.print("stand by LX {cue.number else "?"}: {cue.description.text_in(book)}")
    from = at + 1
  }

  for problem in index.numbering_problems(book) {
    fault = match problem.fault {
      :unnumbered => "has no number"
      :repeated(first) => "repeats line {index.position(first).line}"
      :out_of_order(previous) => "is lower than line {index.position(previous).line}"
    }

    Console.print("line {index.position(problem.cue_at).line} {fault}")
  }
}
```
```text
SQ 12 is on line 2
stand by LX 10: dusk
stand by LX 6: lamp
stand by LX ?: out
line 3 is lower than line 1
line 4 repeats line 2
line 5 has no number
```

Offsets count bytes. A marker is `:scene`, `:speaker`, `:cue`, `:quote` or `:line_break`.

| Call on an Index | Returns |
|-|-|
| `scan(book)` | `:complete` or `:unfinished_quotation(opened_at)`. The index is usable either way. |
| `offsets(marker)` | Every offset of that marker, in order |
| `next(marker, from)` | The first one at or after `from`, or none |
| `previous(marker, before)` | The last one before `before`, or none. With `:speaker`, that's who was last named. |
| `within(marker, span)` | Those in a span, such as what's on screen |
| `next_suspect(book, from)` | The first suspect quotation that opens at or after `from`, or none. It has `opened_at`, and `marker_at` for the first marker that begins a line in it. |
| `speech_count()`, `speech(number)` | How many quotations there are, and the span of one's words |
| `speech_at(cursor)` | The span of the words that the cursor is in, or none |
| `label(offset)` | The span of the label after a marker |
| `position(offset)` | The line and the column in bytes, both from 1 |
| `line(book, number)` | That line's `span` and `tag`, or none if the number isn't a line's |
| `cue_at(book, offset)` | A cue's `department` in capitals, its `number` as typed and the span of its `description`, or none if the offset isn't a cue's. The first two are optional. |
| `departments(book)` | Each department once, in capitals, in order of first appearance |
| `next_cue(book, department, from)` | The department's first cue at or after `from`, numbered or not, or none |
| `previous_cue(book, department, before)` | Its last one before `before`, or none |
| `find_cue(book, name)` | The first cue with that name, or none. A name with no number, or with more after it, finds none. |
| `numbering_problems(book)` | Every problem in book order, each with its `cue_at` and its `fault` |

`next_suspect` reads the dialogue as far as the next suspect. It needs an index that it can edit,
since it keeps its place there to make stepping quick. The calls about cues keep nothing, and read
the name of each cue that they pass. `line` goes straight to its line, and reads as far as the first
byte that isn't blank. Beyond that, a query takes a few binary searches at most.

`speech_at`, `label` and `position` panic on an offset outside the book, as `speech` does on a
number that it doesn't have. Each query that takes the book panics on one of another size than was
scanned.

`span.text_in(book)` gives a span's text, trimmed. It drops a backslash only where that escapes a
`#`, `@`, `*`, `"` or `\` in the span, so `C:\sounds\bell.wav` is shown as it was typed.

The demo prints a book's cue sheet:

    stet build demo/main.stet -o tmp/cue_sheet && tmp/cue_sheet demo/lighthouse.book

A cue that follows a speech in its scene has an `after` line, with that speech's last five words. If
a stage direction comes between them, a `then` line has the last five words of the last one:

        3  LX 1 dawn
             after "Goodnight."
             then Ten minutes pass.

A direction is a stretch of one line that's outside dialogue and labels, and has more than ASCII
white space and ASCII punctuation. So in `@MAUD (sits)`, the `(sits)` is part of a label.

So that a book can't give orders to the terminal, the sheet shows each control character but a tab
(U+0000 to U+001F and U+007F to U+009F) as `\xhh` for each of its bytes. That's done after trimming
and choosing the last words. `text_in` leaves them in, so an editor has to deal with them itself.

On standard error it reports the first suspect quotation, an unfinished one, and then every
numbering problem. It exits with 1 if it reported anything.

    line 5: this LX cue has no number
    line 9: LX 4 repeats line 7
    line 12: LX 6 comes after LX 10 on line 11

Add a department, as in `tmp/cue_sheet demo/lighthouse.book sq`, for only its cues and its numbering
problems. If it has no cue, the last report is `no cue for` and what you typed.

## What's proved, and what's tested
markup.stet states the markup's rules a byte at a time, and naming.stet those for cues' names and
numbering. The claims in promptbook.stet use their words. Both are public modules, so your own
claims can use them too, with `index.book`.

Two limits apply to everything that's proved:
- A call that takes the book has to be given the one that was last scanned. Queries check only its
  size, and `text_in` only that the span fits, so an edit with no scan can give a wrong answer
  without warning.
- The proofs follow the rules above, and can't know what the writer meant. Dialogue is whatever
  follows an unescaped, straight `"`, up to the next one or the book's end. A cue that a stray quote
  mark hides isn't a cue, and `*LX Q5` has no number. So a book with no report may still have a slip.

Proved, for every book of any length, and whatever the index held before:
- `scan` finds every marker, in order, and nothing else. It gives the same index and the same ending
  as a plain byte-at-a-time reader (tests/plain.stet and tests/agreement.stet).
- Nothing in dialogue is taken for a cue, a speaker or a scene.
- A quotation is reported as unfinished just when it is, with the quote mark that opened it.
- `next` and `previous` return the nearest marker and never skip one, and `within` returns those in
  the span, in order, and no others.
- `position` gives the line and column that counting line feeds and bytes would.
- `line` gives the whole of the line with that number, and none just when there's no such line. The
  position of its start is that line, column 1. The lines, in order and joined by line feeds, are
  the whole book (tests/agreement.stet).
- A line's tag is the one in the table of tags. A line that begins in dialogue is only ever plain or
  blank.
- `speech_count` counts the quotations, `speech` gives all the words of the one with that number,
  and `speech_at` gives those of the one that the cursor is in, or none if it's outside dialogue.
- `next_suspect` returns the first suspect that opens at or after the offset, or none if there's
  none. It gives the first marker that begins a line in it, and changes no other call's answer.
- If a book has no suspect, no quotation hides a marker that begins a line. One in the middle of a
  line may still be hidden.
- `label` runs to the next marker or the book's end, and never crosses a line break or the edge of a
  speech.
- `text_in` drops just the backslashes that escape a marker, a quote mark or a backslash in the span.
  It then decodes and trims what's left.
- `cue_at` gives a cue's three parts, all within its label, and none for any other offset.
  `departments` lists each department once, in order of first appearance.
- A label or a typed name has the same department and number if one of its spaces is replaced by a
  no-break space.
- `next_cue` and `previous_cue` return the department's nearest cue, and `find_cue` the first with
  that name, or none if there's none. They never skip one, and only ever land on a cue.
- `find_cue` ignores nothing but blanks. If it finds a cue, all the rest of what was typed is that
  cue's department and number, in some spelling.
- `numbering_problems` lists every problem, in book order and one to a cue, and nothing else. If it
  lists none, then each cue that follows a numbered one of its department has a higher number.
- Cues' numbers, however long, compare by their exact decimal value, and then by their letters.
- The demo's sheet has no control character but tabs and line feeds.
- A scan always ends, and so does `next_suspect`. No call panics unless it's given an offset, a
  speech's number or a span that's out of range, or a book of the wrong size. Running out of memory
  isn't covered.

The proofs stop at these, which are only tested:
- How `text_in` decodes UTF-8 and trims white space, which it leaves to the standard library.
- Memory. A scan allocates when a buffer is outgrown, or to size the buffers for a much longer book.
  tests/typing.tests checks that this is rare while typing, and tests/long.tests that going back to
  an earlier draft allocates nothing.
- Speed. test/replay.sh fails if the median scan of half a megabyte takes over 3 ms, or if the
  fastest takes over 5 ms along with stepping through its suspects, for any of nine kinds of book.
  test/cues.sh fails if the fastest scan, along with listing the problems or stepping through a
  department, takes over 5 ms for a play with 5,000 cues, or over 100 ms for any of eight hard
  books. None of those is made to collide in std's hash tables. test/lines.sh fails if the fastest
  pass over every line takes over 3 ms for a play, or over 50 ms for any of five hard books.
- That the rules in naming.stet are those under "Cues' names and numbering". tests/plain_cues.tests
  compares the calls about cues with a slow reader that has its own code for names and numbers.
- The machine code, since the proofs are about the source. test/replay.sh compares the index and its
  suspects with the plain reader's after each of a thousand keystrokes, and test/session.sh checks a
  checksum of all the answers in the editor's session. Both run with and without AVX-512.
- That a project which adds the package can be released under `must not panic` or
  `must only panic explicitly`. slow/release.sh releases three, of which one makes every call.
  `stet test --scripts` doesn't run it, so run it by hand after changing a claim or a spec function.
- The rest of the demo. demo/main.tests checks its reports and exit codes, and compares its sheet,
  `then` lines included, with a slow reader's. test/cue_sheet.sh checks its sheet and its time on
  half a megabyte.
