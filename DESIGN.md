# How it works
This is for the package's programmers. README.md says what it does, and what's proved.

## The scan
blocks.stet compares each 64 bytes with the six special ones, to get six masks. One subtraction
finds which backslashes escape, and a prefix XOR of the unescaped quote marks gives the dialogue
(bits.stet). Two bits of state pass to the next block, and none of this branches on the text.
offsets.stet then writes out the markers that are left. It branches only on how many there are.

A book of 4 KiB or more takes the same steps eight blocks at a time, with a block's mask in each
lane of a vector (groups.stet). chunks.stet runs them over 4 KiB of the book, and columns.stet turns
that chunk's masks into offsets. Only the last 1.5 KiB or less goes a block at a time. scanner.stet
joins the two. Every scan reads the whole book, on one core.

## The queries
promptbook.stet lists the calls, and tags.stet and suspects.stet are parts of it.
A scan doesn't read cues' names. names.stet does that when it's
asked, and numbering.stet checks them with hash tables. escapes.stet undoes escapes for `text_in`.
byte_sets.stet has the sets of bytes that the queries look for.

`next_suspect` reads the dialogue as far as the next suspect. The calls about cues keep nothing, and
read the name of each cue that they pass. `line` goes straight to its line, and reads as far as the
first byte that isn't a space, a tab or a carriage return. Beyond that, a query takes a few binary
searches at most.

## The proofs
To follow the proof of `scan`, start at scanner.stet. masking.stet says what each mask has to hold,
and proofs/ has the other lemmas.

## Time and memory
To time an editor's session of 50,000 keystrokes, and then some harder books:

    stet build bench/session.stet -o tmp/session && tmp/session
    stet build bench/replay.stet -o tmp/replay && tmp/replay

These are for 512 KiB, on a 2.6 GHz Intel Xeon:

| | With AVX-512 | With only AVX2 |
|-|-|-|
| A keystroke in the session: the edit, the scan and a screenful of queries | 0.047 ms | 0.11 ms |
| Scanning a book of nothing but random markers | 0.63 ms | 0.63 ms |

Stepping through all the suspects adds 0.1 to 0.4 ms for a play, and about 2 ms for the slowest book
that's been tried, which has over 100,000 of them.

Scanning and then listing the numbering problems takes about 2 ms for a play with 5,000 cues, and
35 ms for the slowest book that's been tried, which has 91,000 departments. Scanning and stepping
through a department takes 0.4 ms for that play, and at most 22 ms. bench/cues.stet times those.

Asking for all 16,650 lines of a play takes 0.4 ms. It takes 7 ms for the slowest book that's been
tried, whose 175,000 lines each have a marker and a quote mark. bench/lines.stet times those.

Reading a play of 512 KiB a byte at a time takes 1.1 ms. Each marker costs 8 bytes, so the
session's index is about 270 KB, and a scan uses 11 KB of stack. The buffers reserve up to about
twice what's needed, or half the book's size each if it starts with a crowd of markers. They only
touch what they use, and they never shrink.
