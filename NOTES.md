# Notes

## What must always hold
1. The index is the one that I'd get by reading the book as it is now, a byte at a time, wherever
   the blocks happen to begin and end. Nothing is left over from an earlier keystroke.
2. Nothing inside dialogue is ever taken for a cue, a speaker or a scene.
3. If I leave a quotation unfinished, I'm told so, and where it opened.
4. I'm told of every suspect quotation, once and in order, and of no other, wherever in the book it
   falls. A quotation, finished or not, is suspect if it holds a line feed that's followed by any
   spaces and tabs, or none, and then by `#`, `@` or `*`.
5. Asking for the next cue, going to a cue by its name or stepping through a department never skips
   one, and only ever lands on a cue. Going to a name never ignores part of what I typed.
6. A no-break space in a cue's name counts just as a space would.
7. I'm told of every numbering problem, once and in book order, and of no other. If there's none,
   each department's numbers rise through the book. Numbers compare exactly, however long.
8. The lines, in order and joined by line feeds, are the whole book. They count from 1, there's one
   more than there are line feeds, and any other number gives none. The position of a line's start
   is that line, column 1.
9. A line is tagged scene, speaker or cue just when its first byte that isn't a space or a tab is a
   `#`, `@` or `*` outside dialogue. It's blank if it has only spaces, tabs and carriage returns, or
   nothing. Any other line is plain.
10. The text that I'm shown loses no backslash but those that escape a marker, a quote mark or a
    backslash in the same span.
11. If a direction comes between a cue and the speech that it's after, the sheet says so.
12. No book, and nothing that I type as a name, can crash my editor, whatever bytes are in it.
13. Typing never waits. For half a megabyte, in buffers that are reused:
    - Scanning and then stepping through all the suspect quotations takes a few milliseconds at
      most, whatever the book holds.
    - Scanning and then listing the numbering problems, or stepping through one department, takes a
      few milliseconds for a play with 5,000 cues, and under 100 ms whatever the book holds.
    - Asking for every line of a play takes a few milliseconds, and a line near the end comes as
      quickly as one near the start.

## Other rules
- ASCII white space is a space, tab, line feed, form feed or carriage return, and so not a no-break
  space or a vertical tab. It's all that's trimmed from shown text, and all that splits the sheet's
  words. So a label loses the CR of a CR LF, a line with only a no-break space is a direction, and a
  speech with no spaces, as in Japanese, is shown whole under each of its cues.
- A backslash at the very end of the book escapes nothing, and isn't an error.
- What's escaped depends on the whole book, and not on where a span starts. So in the book `\\*`,
  the span of the last two bytes is shown as `\*`, since its backslash escapes nothing.
- A name is read before any escape is undone, so a backslash ends it: `*LX \5` has no number.
- A department that I type has to be just its letters, so ` LX` has no cue.
- A keystroke allocates only if it outgrows a buffer, which then doubles, or if the book becomes
  over twice as long as it has ever been. Going back to an earlier draft never allocates.
- A book needn't be valid UTF-8. `text_in` shows bytes that aren't as U+FFFD.
- In `no cue for FOG`, the demo keeps any line feed, tab or color code that I typed, and escapes any
  other character that a terminal would act on.
- The sheet doesn't escape a backslash, so the four characters `\x1b` look just as an ESC does.
