# Notes

## Open questions
- **May a quotation run over several lines?** SPEC.md doesn't say. Here it may, since verse does. The
  cost is that one missing quote mark swaps dialogue and directions from there on, and the
  quotation that's reported as unfinished is then the book's last, and not the one with the slip.
  Two slips cancel out, and nothing is reported. After `*LX 1 6" spot`, every cue is lost as far as
  `*LX 3 8" spot`, and the scan is `:complete`. Ending a quotation at its line would report both,
  but each line of verse would need its own quote marks.
- **Should curly quotes make dialogue?** Here only the straight `"` does. So in a script pasted from
  a word processor, `“There is *never* a ship”` has two cues, and nothing is reported.
- **Should a marker count in the middle of a word or a label?** Here it does, anywhere outside
  dialogue. So `*SQ 2 drone in F# minor` starts a scene called "minor", and `*LX 5 @ 50%` loses its
  level, unless they're escaped. A marker could count only at the start of a word, which would mend
  the first.
- **Should a backslash before an ordinary byte be shown?** Here `text_in` drops it, so
  `C:\sounds\bell.wav` is shown as `C:soundsbell.wav`. It could drop only those before a
  marker, a quote mark or a backslash.
- **Should `text_in` notice a book that has changed since the scan?** Here it can't, since the index
  keeps no copy. It shows the wrong text, or panics if the span is past the new end. Keeping a copy
  would rule that out, at the cost of copying the book on each keystroke.

## What must always hold
1. The index is the one that I'd get by reading the book a byte at a time, wherever the blocks
   happen to begin and end.
2. Nothing inside dialogue is ever taken for a cue, a speaker or a scene.
3. If I leave a quotation unfinished, I'm told so, and where it opened.
4. The index is of the book as it is now. Nothing is left over from an earlier keystroke.
5. Asking for the next cue never skips one.
6. Typing never waits for the scanner: half a megabyte takes a few milliseconds at most, in
   buffers that are reused.
7. No book can crash my editor, whatever bytes are in it.

## Other rules
- Only a line feed ends a line. The carriage return of a CR LF is trimmed from a label's text.
- A backslash at the very end of the book escapes nothing, and isn't an error.
- A keystroke allocates only if it outgrows a buffer, which then doubles, or if the book becomes
  over twice as long as it has ever been. Going back to an earlier draft never allocates.
- A book needn't be valid UTF-8. `text_in` shows bytes that aren't as U+FFFD. The demo refuses
  such a file.
- The demo shows a speech's last five words, which it splits at ASCII white space. So a speech with
  none, as in Japanese, is shown whole under each of its cues.
