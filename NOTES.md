# Notes

## What must always hold
1. The index is the one that I'd get by reading the book a byte at a time, wherever the blocks
   happen to begin and end.
2. Nothing inside dialogue is ever taken for a cue, a speaker or a scene.
3. If I leave a quotation unfinished, I'm told so, and where it opened.
4. The index is of the book as it is now. Nothing is left over from an earlier keystroke.
5. Asking for the next cue, going to a cue by its name or stepping through a department never skips
   one, and never lands in dialogue or on an earlier draft's cue.
6. Typing never waits: scanning half a megabyte, in buffers that are reused, and then stepping
   through all of its suspect quotations takes a few milliseconds at most, whatever the book holds.
   Scanning it and then listing its numbering problems, or stepping through one department, takes a
   few milliseconds for a play with 5,000 cues, and under 100 ms whatever the book holds.
7. No book, and nothing that I type as a name, can crash my editor, whatever bytes are in it.
8. I'm told of every suspect quotation, once and in order, and of no other, wherever in the book it
   falls. A quotation, finished or not, is suspect if it holds a line feed that's followed by any
   spaces and tabs, or none, and then by `#`, `@` or `*`.
9. The text that I'm shown loses no backslash but those that escape a marker, a quote mark or a
   backslash in the same span.
10. I'm told of every numbering problem, once and in book order, and of no other. If there's none,
    each department's numbers rise through the book. Numbers compare exactly, however long.
11. The lines, in order and joined by line feeds, are the whole book. They count from 1, there's one
    more than there are line feeds, and any other number gives none.
12. The position of a line's start is that line, column 1.
13. A line is tagged scene, speaker or cue just when its first byte that isn't a space or a tab is a
    `#`, `@` or `*` outside dialogue. It's blank if it has only spaces, tabs and carriage returns, or
    nothing. Any other line is plain.
14. A line near the end comes as quickly as one near the start, and asking for every line of a
    half-megabyte play takes a few milliseconds.
15. A no-break space in a cue's name counts just as a space would.
16. Going to a name never ignores part of what I typed.
17. If a direction comes between a cue and the speech that it's after, the sheet says so.

## Other rules
- Only a line feed ends a line. The carriage return of a CR LF is trimmed from a label's text.
- A backslash at the very end of the book escapes nothing, and isn't an error.
- What's escaped depends on the whole book, and not on where a span starts. So in the book `\\*`,
  the span of the last two bytes is shown as `\*`, since its backslash escapes nothing.
- A keystroke allocates only if it outgrows a buffer, which then doubles, or if the book becomes
  over twice as long as it has ever been. Going back to an earlier draft never allocates.
- A book needn't be valid UTF-8. `text_in` shows bytes that aren't as U+FFFD. The demo refuses
  such a file.
- Shown text is trimmed only of ASCII white space, so it keeps a no-break space at either end.
- A name is read before any escape is undone, so a backslash ends it: `*LX \5` has no number.
- A department that I type has to be just its letters, so ` LX` has no cue.
- In `no cue for FOG`, the demo escapes any character that a terminal would act on.
- The sheet doesn't escape a backslash, so the four characters `\x1b` look just as an ESC does.
- The demo splits a speech or a direction into words at ASCII white space. So one with none, as in
  Japanese, is shown whole under each of its cues.
- ASCII white space is a space, tab, line feed, form feed or carriage return. So a line with only a
  no-break space or a vertical tab is a direction.
