# Reviews

## 2027-01-06, at 402d071
No bug found.

### What I tried
- Added the package to a new project, as README.md says. Both of its examples print what it shows.
- Compared every query with a reader of my own, on 3,000 random books of up to 2 MiB, in one reused
  index, built with and without AVX-512. The books had runs of backslashes, crowds of markers, tied
  numbers, CR LF and bytes that aren't UTF-8, and many ended at the edge of a block or a chunk. The
  offsets and line numbers included the smallest and the largest integer. Nothing differed.
- Went back to unrelated earlier drafts, which allocated nothing. Ran the five scripts in test/.
- Gave the demo an empty book, the same cues twice, a number of 100,000 digits, 16 MiB of
  backslashes, a book of 48 MB (1.8 s), odd departments and file names, a link, a pipe, a folder,
  a missing file and a full disk.

### For the owner to decide
These all follow the rules in README.md and NOTES.md, but could hurt a user. I ran each one. The
worst come first. `<LF>`, `<CR>` and `<NBSP>` are a line feed, a carriage return and a no-break space.

1. **A stray quote mark can hide a cue in the middle of a line, with no report.** The sheet for
   `*LX 1 6" spot *LX 2 8" spot` has only `LX 1 6`, and the demo exits with 0. The same goes for a
   hidden cue whose indent is a no-break space.
2. **A pasted no-break space takes a cue off its department's sheet.** The LX sheet for
   `*LX 1<LF>*<NBSP>LX 2<LF>*LX 3` has only LX 1 and LX 3, and nothing is reported.
3. **Some ways of numbering are never checked.** A book that has `*LX Q5`, `*12`, `*LUMIÈRE 3` or
   `*LX<NBSP>4` twice gets no report, unless that department also has a cue with a readable number.
4. **A quoted title or a marker cuts a label short.** `*SQ 1 play "Rule Britannia" loud` is shown as
   `SQ 1 play`, and the next cue is said to come after the words "Rule Britannia". `*LX 5 @ 50%`
   loses its level, and `*SQ 1 drone in F# minor` starts a scene called `minor`. None is reported.
5. **Curly quotes don't make dialogue.** `@A “It is *never* so”` has two cues, `never` and `so”`.
6. **An edit that keeps the book's size isn't noticed until the next scan.** After scanning
   `x*LX 1x`, `find_cue` finds LX 1 inside the dialogue of `"*LX 1"`. `text_in` doesn't notice a
   longer book either, and shows the wrong text.
7. **A book whose lines end in a bare `<CR>` is one line.** Every cue is on line 1, a label takes in
   the directions after it, and no quotation is ever suspect, so two slips hide cues unreported.
8. **A line that begins with a marker can be tagged plain.** That's so for line 2 of
   `@A "Go<LF>*LX 1`, where the ticket's words give cue (the open question in NOTES.md). It's also
   so for `# One` after a byte-order mark, though that scene is in the index.
9. **Some sound numbering is reported.** `*LX 1.2.4` is said to repeat `*LX 1.2.3`, as `*SQ 1/6`
   does `*SQ 1/5`, and `*AV 2,7` does `*AV 2,5`. `*LX 2.10` after `*LX 2.9` is out of order.
10. **Some paths lose a backslash.** `\\server\fx\#1.wav` is shown as `\server\fx#1.wav`.
11. **The demo's sheet passes on what's in the book.** A terminal's escape codes are printed as they
    are. A speech with no spaces is shown whole under each cue, so 2,000 Japanese characters and
    5,000 cues made a sheet of 30 MB.
