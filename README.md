# promptbook
A Stet package that indexes the cues and dialogue of a theatre prompt book, fast enough to rescan
on every keystroke.

## The markup
    # Act 1: The lamp room
    *LX 1 dusk, house \@ 50%
    Maud is polishing the lens.
    @MAUD "There is *never* a ship on the bar." *SQ 2 foghorn

| Byte | Means |
|-|-|
| `"` | Opens or closes dialogue, which may run over several lines. Inside it, `#`, `@` and `*` are ordinary. |
| `#` `@` `*` | A scene, a speaker or a cue. Its label runs to the next marker, quote mark or line break. |
| `\` | Makes the next byte ordinary, in or out of dialogue. A line break still counts as one. |

Anything else is a stage direction, and isn't indexed.

## Using it
Add the package with `stet add PATH_TO_THIS_FOLDER theatre/promptbook`.

```stet
import theatre/promptbook { Index }

fn main() {
  book = "*LX 1 dusk\n@MAUD \"A *ship*?\" *SQ 2 foghorn\n@TOBIAS \"Where"

  // Keep one index, and scan again after each keystroke. That reuses its buffers.
  var index = Index.new()
  if index.scan(book) is :unfinished_quotation(opened_at) {
    Console.print("unfinished quotation on line {index.position(opened_at).line}")
  }

  for cue in index.offsets(:cue) { Console.print(index.label(cue).text_in(book)) }
}
```
```text
unfinished quotation on line 3
LX 1 dusk
SQ 2 foghorn
```

Offsets count bytes. A marker is `:scene`, `:speaker`, `:cue`, `:quote` or `:line_break`.

| Call on an Index | Returns |
|-|-|
| `scan(book)` | `:complete` or `:unfinished_quotation(opened_at)`. The index is usable either way. |
| `offsets(marker)` | Every offset of that marker, in order |
| `next(marker, from)` | The first one at or after `from`, or none |
| `previous(marker, before)` | The last one before `before`, or none. With `:speaker`, that's who was last named. |
| `within(marker, span)` | Those in a span, such as what's on screen |
| `speech_count()`, `speech(number)` | How many quotations there are, and the span of one's words |
| `speech_at(cursor)` | The span of the words that the cursor is in, or none |
| `label(offset)` | The span of the label after a marker |
| `position(offset)` | The line and the column in bytes, both from 1 |

Each query takes a few binary searches at most. `span.text_in(book)` gives a span's text with its
escapes undone. The last three calls panic on an offset outside the book, as `speech` does on a
number that it doesn't have.

The demo prints a book's cue sheet:

    stet build demo/main.stet -o tmp/cue_sheet && tmp/cue_sheet demo/lighthouse.book

## How it works
blocks.stet compares each 64 bytes with the six special ones, to get six masks. One subtraction
finds which backslashes escape, and a prefix XOR of the unescaped quote marks gives the dialogue
(bits.stet). Two bits of state pass to the next block, and none of this branches on the text.
offsets.stet then writes out the markers that are left. It branches only on how many there are.

A book of 4 KiB or more takes the same steps eight blocks at a time, with a block's mask in each
lane of a vector (groups.stet). chunks.stet runs them over 4 KiB of the book, and columns.stet turns
that chunk's masks into offsets. Only the last 1.5 KiB or less goes a block at a time. Every scan
reads the whole book, on one core.

To time an editor's session of 50,000 keystrokes, and then some harder books:

    stet build bench/session.stet -o tmp/session && tmp/session
    stet build bench/main.stet -o tmp/replay && tmp/replay

These are for 512 KiB, on a 2.6 GHz Intel Xeon:

| | With AVX-512 | With only AVX2 |
|-|-|-|
| A keystroke in the session: the edit, the scan and a screenful of queries | 0.047 ms | 0.11 ms |
| Scanning a book of nothing but random markers | 0.63 ms | 0.63 ms |

Reading a play of that size a byte at a time takes 1.1 ms. Each marker costs 8 bytes, so the
session's index is about 270 KB, and a scan uses 11 KB of stack. The buffers reserve up to about
twice what's needed, or half the book's size each if it starts with a crowd of markers. They only
touch what they use, and they never shrink.

## What's proved, and what's tested
Proved:
- For every 64-bit mask, the prefix XOR and the escape arithmetic give what going a bit at a time
  would. So do the versions for eight blocks at once, including what each block passes to the next.
- If the index's offsets are in order, `next` and `previous` return the nearest one and never skip
  any, and `within` returns those in the span and no others. That they're in order is only tested.

Only tested:
- The index is the one that a byte-at-a-time reader (tests/plain.stet) produces, nothing in dialogue
  is taken for a cue, and an unfinished quotation is reported where it opened. The tests use
  generated books both short and long, runs of escapes across blocks and chunks, and every length of
  last block. Comparing the bytes, joining up the chunks and writing the offsets have no proof.
- test/replay.sh repeats that comparison in the built program, after each of a thousand keystrokes
  on half a megabyte. It also fails if the median scan takes over 3 ms. test/session.sh checks a
  checksum of all the answers in the editor's session. Both run with and without AVX-512.
- A scan leaves nothing of the last one behind, and a buffer that's refilled doesn't grow.
- Speeches, labels and positions.
