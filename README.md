# promptbook
A Stet package that indexes the cues and dialogue of a theatre prompt book, fast enough to rescan
on every keystroke.

## The markup
    # Act 1: The lamp room
    *LX 1 dusk, house \@ 50%
    Maud is polishing the lens.
    @MAUD "There is *never* a ship on the bar." *SQ 2 foghorn

| Byte | Means |
|-|-|
| `"` | Opens or closes dialogue, which may run over several lines. Inside it, `#`, `@` and `*` are ordinary. |
| `#` `@` `*` | A scene, a speaker or a cue. Its label runs to the next marker, quote mark or line break. |
| `\` | Makes the next byte ordinary, in or out of dialogue. A line break still counts as one. |

Anything else is a stage direction, and isn't indexed.

## Using it
Add the package with `stet add PATH_TO_THIS_FOLDER theatre/promptbook`. That proves on your machine
that it can't panic, which takes about half a minute the first time.

```stet
import theatre/promptbook { Index }

fn main() {
  book = "*LX 1 dusk\n@MAUD \"A *ship*?\" *SQ 2 foghorn\n@TOBIAS \"Where"

  // Keep one index, and scan again after each keystroke. That reuses its buffers.
  var index = Index.new()
  if index.scan(book) is :unfinished_quotation(opened_at) {
    Console.print("unfinished quotation on line {index.position(opened_at).line}")
  }

  for cue in index.offsets(:cue) { Console.print(index.label(cue).text_in(book)) }
}
```
```text
unfinished quotation on line 3
LX 1 dusk
SQ 2 foghorn
```

Offsets count bytes. A marker is `:scene`, `:speaker`, `:cue`, `:quote` or `:line_break`.

| Call on an Index | Returns |
|-|-|
| `scan(book)` | `:complete` or `:unfinished_quotation(opened_at)`. The index is usable either way. |
| `offsets(marker)` | Every offset of that marker, in order |
| `next(marker, from)` | The first one at or after `from`, or none |
| `previous(marker, before)` | The last one before `before`, or none. With `:speaker`, that's who was last named. |
| `within(marker, span)` | Those in a span, such as what's on screen |
| `speech_count()`, `speech(number)` | How many quotations there are, and the span of one's words |
| `speech_at(cursor)` | The span of the words that the cursor is in, or none |
| `label(offset)` | The span of the label after a marker |
| `position(offset)` | The line and the column in bytes, both from 1 |

Each query takes a few binary searches at most. The last three calls panic on an offset outside the
book, as `speech` does on a number that it doesn't have.

`span.text_in(book)` gives a span's text, trimmed. It drops a backslash only where that escapes a
`#`, `@`, `*`, `"` or `\` in the span, so `C:\sounds\bell.wav` is shown as it was typed.

The demo prints a book's cue sheet:

    stet build demo/main.stet -o tmp/cue_sheet && tmp/cue_sheet demo/lighthouse.book

## How it works
blocks.stet compares each 64 bytes with the six special ones, to get six masks. One subtraction
finds which backslashes escape, and a prefix XOR of the unescaped quote marks gives the dialogue
(bits.stet). Two bits of state pass to the next block, and none of this branches on the text.
offsets.stet then writes out the markers that are left. It branches only on how many there are.

A book of 4 KiB or more takes the same steps eight blocks at a time, with a block's mask in each
lane of a vector (groups.stet). chunks.stet runs them over 4 KiB of the book, and columns.stet turns
that chunk's masks into offsets. Only the last 1.5 KiB or less goes a block at a time. scanner.stet
joins the two. Every scan reads the whole book, on one core.

To time an editor's session of 50,000 keystrokes, and then some harder books:

    stet build bench/session.stet -o tmp/session && tmp/session
    stet build bench/main.stet -o tmp/replay && tmp/replay

These are for 512 KiB, on a 2.6 GHz Intel Xeon:

| | With AVX-512 | With only AVX2 |
|-|-|-|
| A keystroke in the session: the edit, the scan and a screenful of queries | 0.047 ms | 0.11 ms |
| Scanning a book of nothing but random markers | 0.63 ms | 0.63 ms |

Reading a play of that size a byte at a time takes 1.1 ms. Each marker costs 8 bytes, so the
session's index is about 270 KB, and a scan uses 11 KB of stack. The buffers reserve up to about
twice what's needed, or half the book's size each if it starts with a crowd of markers. They only
touch what they use, and they never shrink.

## What's proved, and what's tested
markup.stet states the markup's rules a byte at a time, and the claims in promptbook.stet use its
words. It's a public module, so your own claims can use them too, with `index.book`.

Proved, for every book of any length, and whatever the index held before:
- `scan` leaves just the offsets that the rules give, in order. That covers short books and long
  ones, from comparing the bytes to writing the offsets. A plain byte-at-a-time reader
  (tests/plain.stet) is proved to give the same index and the same ending (tests/agreement.stet).
- Nothing in dialogue is taken for a cue, a speaker or a scene.
- A quotation is reported as unfinished just when it is, with the quote mark that opened it.
- `next` and `previous` return the nearest marker and never skip one, and `within` returns those in
  the span, in order, and no others.
- `position` gives the line and column that counting line feeds would.
- `speech_count` counts the quotations, `speech` gives all the words of the one with that number,
  and `speech_at` gives those of the one that the cursor is in, or none if it's in none.
- `label` runs to the next marker or the book's end, and never crosses a line break or the edge of a
  speech.
- `text_in` gives all of a span's bytes but the backslashes that escape a marker, a quote mark or a
  backslash in it, as std's `utf8_lossy` decodes them and its `trim` trims them.
- A scan always ends, and no call panics unless it's given an offset, a number or a span that's out
  of range. Running out of memory isn't covered.

In all of that, dialogue is whatever lies between one unescaped, straight `"` and the next. The
proofs can't know what the writer meant. One stray or missing quote mark swaps dialogue and
directions from there on, and it's the book's last quote mark that's reported. Two cancel out, so
the cues between them are lost and nothing is reported. Write an inch mark as `6\"`.

The proofs stop at these, which are only tested:
- What that decoding and trimming do to a span's text.
- Memory. A scan allocates when a buffer is outgrown, or to size the buffers for a much longer book.
  tests/typing.tests checks that this is rare while typing, and tests/long.tests that going back to
  an earlier draft allocates nothing.
- Speed. test/replay.sh fails if the median scan of half a megabyte takes over 3 ms.
- The machine code, since the proofs are about the source. test/replay.sh compares the built scanner
  with the plain reader after each of a thousand keystrokes, and test/session.sh checks a checksum
  of all the answers in the editor's session. Both run with and without AVX-512.
- The demo. test/cue_sheet.sh checks its sheet and its time on half a megabyte.

To follow the proof of `scan`, start at scanner.stet. masking.stet says what each mask has to hold,
and proofs/ has the other lemmas.
