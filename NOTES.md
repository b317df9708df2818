# Notes

## Open questions
- **May a quotation run over several lines?** SPEC.md doesn't say. Here it may, since verse does. The
  cost is that one missing quote mark swaps dialogue and directions from there on, and the
  quotation that's reported as unfinished is then the book's last, and not the one with the slip.

## What must always hold
1. The index is the one that I'd get by reading the book a byte at a time, wherever the blocks
   happen to begin and end.
2. Nothing inside dialogue is ever taken for a cue, a speaker or a scene.
3. If I leave a quotation unfinished, I'm told so, and where it opened.
4. The index is of the book as it is now. Nothing is left over from an earlier keystroke.
5. Asking for the next cue never skips one.
6. Typing never waits for the scanner: half a megabyte takes a few milliseconds at most, in
   buffers that are reused.
7. No book can crash my editor, whatever bytes are in it.

## Other rules
- Only the straight `"` is a quote mark. Curly ones are ordinary text.
- A marker counts anywhere outside dialogue, even in the middle of a word.
- Only a line feed ends a line. The carriage return of a CR LF is trimmed from a label's text.
- A backslash at the very end of the book escapes nothing, and isn't an error.
- A keystroke allocates only if it outgrows a buffer, which then doubles, or if the book becomes
  over twice as long as it has ever been. Going back to an earlier draft never allocates.
- A book needn't be valid UTF-8. `text_in` shows bytes that aren't as U+FFFD.
