# promptbook
This Stet package finds the cues, scenes, speakers and dialogue in a prompt book, which is a play's
script with the stage manager's cues written in. It's for editors that have to know where those are
while the book is being typed. It scans half a megabyte in about a millisecond or less, so you can
scan the whole book again after every keystroke.

## Scan a book and list its cues
Add the package to your project. That proves on your machine that it can't panic, which takes about
half a minute the first time.

    stet add PATH_TO_THIS_FOLDER theatre/promptbook

A cue begins with `*`. Scan the book into an `Index`, and ask that for the cues' offsets. This
program goes in src/main.stet, and `stet run src/main.stet` runs it.

```stet
import theatre/promptbook { Index }

fn main() {
  book = """
    # The lamp room
    *LX 1 dusk
    @MAUD "There is *never* a ship on the bar." *SQ 2 foghorn
    """

  // Keep one index, and scan again after each edit. That reuses its buffers.
  var index = Index.new()
  if index.scan(book) is :unfinished_quotation(opened_at) {
    Console.print("the quotation on line {index.position(opened_at).line} is never closed")
  }

  for cue in index.offsets(:cue) {
    Console.print("line {index.position(cue).line}: {index.label(cue).text_in(book)}")
  }
}
```
```text
line 2: LX 1 dusk
line 3: SQ 2 foghorn
```

The word `*never*` isn't a cue, because it's spoken.

The demo prints a book's cue sheet. Run it from this folder:

    stet build demo/main.stet -o tmp/cue_sheet && tmp/cue_sheet demo/lighthouse.book

```text
Act 1: The lamp room
    2  LX 1 dusk, lamp turning
    3  SQ 1 wind and gulls
    8  SQ 2 foghorn, far off
         after "... a ship on the bar."
   10  LX 2 lamp fails, house @ 0%
         after "Then what was that?"
Act 2: The rocks
   13  FLY 1 storm cloth in
   15  LX 3 one match
         after "... and tonight it keeps itself."
   16  LX 4 slow dawn
         after "Hold it higher."
```

## The rules
### The markup
| Byte | Means |
|-|-|
| `"` | Opens or closes dialogue, which may run over several lines. Inside it, `#`, `@` and `*` are ordinary. |
| `#` `@` `*` | A scene, a speaker or a cue. Its label runs to the next marker, quote mark or line break. |
| `\` | Makes the next byte ordinary, in or out of dialogue. A line break still counts as one. |

Anything else is a stage direction, and isn't indexed.

A stray or missing quote mark swaps dialogue and directions from there on. After one slip, it's the
book's last quote mark that's unfinished. Two cancel out, and hide the cues between them. To find
such a slip, look at the first **suspect** quotation. That's one, finished or not, that holds a line
feed followed by any spaces and tabs, or none, and then by `#`, `@` or `*`. If a spoken line really
does begin that way, put a backslash before the marker.

### Cues' names and numbering
A cue's label is read as it was typed, skipping spaces, tabs and no-break spaces (U+00A0) before
each of its first two parts:

| Part | Is | In `*lx 2.5a slow` |
|-|-|-|
| Department | ASCII letters. With none, the cue has no number either. | `LX` |
| Number | Digits, then a point and more digits if they're there, then any ASCII letters | `2.5a` |
| Description | The rest | `slow` |

Case never matters. Numbers compare exactly, however long, by decimal value and then by their
letters. So 02.50 is 2.5, and 2 < 2A < 2AA < 2B < 2.10 < 2.5 < 10.

A name that's typed for `find_cue` is read in the same way. It finds none if it has no number, or if
that's followed by anything but spaces, tabs, no-break spaces, carriage returns and line feeds. So
`LX 5` finds `*LX 5 dusk`, while `LX 5 dusk`, `LX 5 A` and `LX 2,5` find nothing.

Each department is numbered by itself, across scenes, and gaps are fine. A cue has at most one
problem, the first of these that fits:

| Fault | The cue |
|-|-|
| `:unnumbered` | Has no number, though some cue of its department has. So a plain `*Blackout` is fine. |
| `:repeated(first_at)` | Has the department and number of an earlier one. The first of those is given. |
| `:out_of_order(previous_at)` | Has a lower number than the nearest earlier numbered cue of its department, which is given, even if that has a problem too. |

### Lines and their tags
Lines count from 1, and a book has one more than it has line feeds. A line's span keeps any indent
and any carriage return, and leaves out the line feed. Its tag is for an editor's margin:

| Tag | The line |
|-|-|
| `:scene` `:speaker` `:cue` | Begins with `#`, `@` or `*` outside dialogue, after any spaces and tabs |
| `:blank` | Is empty, or has only spaces, tabs and carriage returns |
| `:plain` | Is anything else, even if a marker comes later in it |

### The demo's cue sheet
A cue that follows a speech in its scene has an `after` line, with that speech's last five words. If
a stage direction comes between them, a `then` line has the last five words of the last one. A
direction is a stretch of one line that's outside dialogue and labels, and has more than ASCII white
space and ASCII punctuation. So in `@MAUD (sits)`, the `(sits)` is part of a label.

So that a book can't give orders to the terminal, the sheet shows each control character but a tab
(U+0000 to U+001F and U+007F to U+009F) as `\xhh` for each of its bytes. That's done after trimming
and choosing the last words.

On standard error the demo reports the first suspect quotation, an unfinished one, and then every
numbering problem, as in `line 9: LX 4 repeats line 7`. It exits with 1 if it reported anything. It
prints no sheet, and exits with 1, for a file that it can't read or that isn't UTF-8. With the wrong
arguments, it prints its usage and exits with 2.

Add a department, as in `tmp/cue_sheet demo/lighthouse.book sq`, for only its cues and its numbering
problems. If it has no cue, the last report is `no cue for` and what you typed.

## The calls
Offsets and columns count bytes. A marker is `:scene`, `:speaker`, `:cue`, `:quote` or
`:line_break`. A search gives none if it finds nothing. slow/every_call.stet makes every call, in a
program that says `must not panic`, as yours can.

| Call on an Index | Returns |
|-|-|
| `scan(book)` | `:complete` or `:unfinished_quotation(opened_at)`. The index is usable either way. |
| `offsets(marker)` | Every offset of that marker, in order |
| `next(marker, from)` | The first one at or after `from` |
| `previous(marker, before)` | The last one before `before` |
| `within(marker, span)` | Those in a span, such as what's on screen |
| `position(offset)` | The line and the column, both from 1 |
| `line(book, number)` | That line's `span` and `tag`, or none if there's no such line |
| `speech_count()`, `speech(number)` | How many quotations there are, and the span of one's words |
| `speech_at(cursor)` | The span of the words that the cursor is in |
| `next_suspect(book, from)` | The first suspect that opens at or after `from`. It has `opened_at`, and `marker_at` for the first marker that begins a line in it. |
| `label(offset)` | The span from just after an offset up to the next marker |
| `cue_at(book, offset)` | A cue's `department` in capitals, its `number` as typed and the span of its `description`, or none if the offset isn't a cue's. The first two are optional. |
| `departments(book)` | Each department once, in capitals, in order of first appearance |
| `next_cue(book, department, from)` | The department's first cue at or after `from`, numbered or not |
| `previous_cue(book, department, before)` | Its last one before `before` |
| `find_cue(book, name)` | The first cue with that name |
| `numbering_problems(book)` | Every problem in book order, each with its `cue_at` and its `fault` |

`span.text_in(book)` gives a span's text, trimmed. It drops a backslash only where that escapes a
`#`, `@`, `*`, `"` or `\` in the span, so `C:\sounds\bell.wav` is shown as it was typed.

To step through cues or suspects, ask again from one past the last that you found. `next_suspect`
needs a `var` index, since it keeps its place there to make that quick.

## Limits
The package follows the rules above, and can't know what a writer meant. So a book with no report
may still have one of these slips.

| In a book | What happens | What to write instead |
|-|-|-|
| Lines that end in a bare carriage return | They're all one line. Labels run on into directions, and no quotation is suspect. | End lines with LF or CR LF. |
| A byte-order mark before the first line's marker | The marker is indexed, at column 4, but its line is tagged plain. | Save without the mark, or begin with an empty line. |
| A no-break space before a line's marker | The line is tagged plain, and a quotation that hides it isn't suspect. | Indent with spaces or tabs. |
| Curly quotes | They don't make dialogue. | Use the straight `"`. |
| Inch marks, as in `*LX 1 6" spot *LX 2 8" spot` | They hide what's between them, which is only suspect if a hidden marker begins a line. | `6\"` |
| A quotation inside a speech, as in `"They call her "Patience" now."` | That's two speeches, so the next cue is after `"now."`. | `\"Patience\"` |
| A quotation inside a label, as in `*SQ 1 play "Rule Britannia" loud` | The label ends at `play`. The title is a speech, and `loud` is a direction. | `\"Rule Britannia\"` |
| A marker inside a label, as in `F# minor` or `@ 50%` | It begins a scene, a speaker or a cue. | `F\# minor`, `\@ 50%` |
| A path that begins with two backslashes, as in `\\server\fx` | It's shown as `\server\fx`. | `\\\\server\fx` |
| A path with a backslash just before a marker, as in `fx\#1.wav` or `D:\fx\*LX 1` | The backslash is dropped, and escapes the marker, so LX 1 isn't a cue. | `fx\\\#1.wav`, `D:\fx\\*LX 1` |
| Two cues under one marker, as in `*LX 2 + SQ 2` | SQ 2 is only a description, so it can't be found and isn't on the SQ sheet. | `*LX 2 *SQ 2` |
| `*12`, `*LX Q5` or `*LUMIÈRE 3` | The cue has no number, so it can't be found by name. It's only reported if its department has a numbered cue. | `*LX 12`, `*LX 5`, `*LUMIERE 3` |
| A digit or a space in a department | `*SPOT1 10` is SPOT 1, and `*Follow spot 1` is a FOLLOW cue with no number. | `*SPOTA 10`, `*Followspot 1` |
| A comma, a slash or a second point in a number | The number ends there, so `*LX 2,5` is LX 2, and `*LX 2.5.1` is LX 2.5. | `*LX 2.5`, `*LX 2.5A` |
| A description straight after the digits, as in `*LX 4dusk` | Its letters are part of the number. | `*LX 4 dusk` |

In a program:
- The index keeps no copy of the book, so scan after each edit, before any call that takes the book.
  A query panics on a book of another size than was scanned. Any other edit goes unnoticed, and can
  give a wrong answer, or a span that makes `text_in` panic.
- `speech_at`, `label` and `position` panic on an offset outside the book, as `speech` does on a
  number that it doesn't have, and `text_in` on a span that doesn't fit the book.
- `text_in` leaves control characters in, so an editor has to deal with them itself.

## What's proved
These hold for every book of any length, whatever the index held before, so long as each call is
given the book that was last scanned.

- `scan` finds every marker, in order, and nothing else. It gives the same index and the same ending
  as a plain byte-at-a-time reader (tests/plain.stet).
- Nothing in dialogue is taken for a cue, a speaker or a scene.
- A quotation is reported as unfinished just when it is, with the quote mark that opened it.
- `next`, `previous` and `within` return what the table of calls says, and never skip a marker.
- `position` gives the line and column that counting line feeds and bytes would.
- `line` gives the whole of that line, with the tag that the rules give, and none just when there's
  no such line. Its start is at that line, column 1. The lines, joined by line feeds, are the book.
- `speech_count` counts the quotations. `speech` and `speech_at` give all the words of the right
  one, and `speech_at` gives none just when the cursor is outside dialogue.
- `next_suspect` returns what the table says, never skips a suspect, and changes no other call's
  answer. If a book has no suspect, no quotation hides a marker that begins a line.
- `label` runs to the next marker or the book's end, and never crosses a line break or the edge of a
  speech.
- `text_in` drops just the backslashes that escape a marker, a quote mark or a backslash in the
  span.
- `cue_at` gives a cue's three parts, all within its label, and none for any other offset.
  `departments` lists each department once, in order of first appearance.
- A label or a typed name has the same department and number if one of its spaces is replaced by a
  no-break space.
- `next_cue` and `previous_cue` return the department's nearest cue, and `find_cue` the first with
  that name. They never skip one, and only ever land on a cue.
- If `find_cue` finds a cue, all that was typed is that cue's department and number, in some
  spelling, apart from spaces, tabs, no-break spaces and line endings.
- `numbering_problems` lists every problem, in book order and one to a cue, and nothing else. If it
  lists none, then each cue that follows a numbered one of its department has a higher number.
- Cues' numbers, however long, compare by their exact decimal value, and then by their letters.
- The demo's sheet has no control character but tabs and line feeds.
- A scan always ends, and so does `next_suspect`. No call panics, except as "Limits" says. Running
  out of memory isn't covered.

The claims are in the words of markup.stet and naming.stet, which state the rules. Both are public
modules, so your own claims can use them too, with `index.book`.

## What's only tested
- That naming.stet states the rules under "Cues' names and numbering". tests/cues.tests compares the
  calls about cues with a slow reader that has its own code for names and numbers.
- How `text_in` decodes UTF-8 and trims white space, which it leaves to the standard library.
- Memory. Tests check that a scan rarely allocates while you type, and never for an earlier draft.
- The machine code, since the proofs are about the source. test/replay.sh compares the index and its
  suspects with the plain reader's after each of a thousand keystrokes, and test/session.sh checks a
  checksum of an editor's session. Both run with and without AVX-512.
- That a project which adds the package can be released under `must not panic` or
  `must only panic explicitly`. slow/release.sh releases three, and has to be run by hand.
- The rest of the demo: its reports, its exit codes and its sheet, which is compared with a slow
  reader's.
- Speed. The scripts in test/ fail if half a megabyte takes longer than this. None of their hard
  books is made to collide in the standard library's hash tables.

| Work | A play | A hard book |
|-|-|-|
| A scan (the median run) | 3 ms | 3 ms |
| A scan, and stepping through the suspects (the fastest run, as below) | 5 ms | 5 ms |
| A scan, and listing the numbering problems or stepping through a department | 5 ms, with 5,000 cues | 100 ms |
| Asking for every line | 3 ms | 50 ms |

DESIGN.md has the measured times, and says how the package works.
