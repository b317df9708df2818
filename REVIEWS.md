# Reviews

## 2027-01-06, at 402d071
No bug found.

### What I tried
- Added the package to a new project, as README.md says. Both of its examples print what it shows.
- Compared every query with a reader of my own, on 3,000 random books of up to 2 MiB, in one reused
  index, built with and without AVX-512. The books had runs of backslashes, crowds of markers, tied
  numbers, CR LF and bytes that aren't UTF-8, and many ended at the edge of a block or a chunk. The
  offsets and line numbers included the smallest and the largest integer. Nothing differed.
- Went back to unrelated earlier drafts, which allocated nothing. Ran the five scripts in test/.
- Gave the demo an empty book, the same cues twice, a number of 100,000 digits, 16 MiB of
  backslashes, a book of 48 MB (1.8 s), odd departments and file names, a link, a pipe, a folder,
  a missing file and a full disk.

### For the owner to decide
These all follow the rules in README.md and NOTES.md, but could hurt a user. I ran each one. The
worst come first. `<LF>`, `<CR>` and `<NBSP>` are a line feed, a carriage return and a no-break space.

1. **A stray quote mark can hide a cue in the middle of a line, with no report.** The sheet for
   `*LX 1 6" spot *LX 2 8" spot` has only `LX 1 6`, and the demo exits with 0. The same goes for a
   hidden cue whose indent is a no-break space.
2. **A pasted no-break space takes a cue off its department's sheet.** The LX sheet for
   `*LX 1<LF>*<NBSP>LX 2<LF>*LX 3` has only LX 1 and LX 3, and nothing is reported.
3. **Some ways of numbering are never checked.** A book that has `*LX Q5`, `*12`, `*LUMIÈRE 3` or
   `*LX<NBSP>4` twice gets no report, unless that department also has a cue with a readable number.
4. **A quoted title or a marker cuts a label short.** `*SQ 1 play "Rule Britannia" loud` is shown as
   `SQ 1 play`, and the next cue is said to come after the words "Rule Britannia". `*LX 5 @ 50%`
   loses its level, and `*SQ 1 drone in F# minor` starts a scene called `minor`. None is reported.
5. **Curly quotes don't make dialogue.** `@A “It is *never* so”` has two cues, `never` and `so”`.
6. **An edit that keeps the book's size isn't noticed until the next scan.** After scanning
   `x*LX 1x`, `find_cue` finds LX 1 inside the dialogue of `"*LX 1"`. `text_in` doesn't notice a
   longer book either, and shows the wrong text.
7. **A book whose lines end in a bare `<CR>` is one line.** Every cue is on line 1, a label takes in
   the directions after it, and no quotation is ever suspect, so two slips hide cues unreported.
8. **A line that begins with a marker can be tagged plain.** That's so for line 2 of
   `@A "Go<LF>*LX 1`, where the ticket's words give cue (the open question in NOTES.md). It's also
   so for `# One` after a byte-order mark, though that scene is in the index.
9. **Some sound numbering is reported.** `*LX 1.2.4` is said to repeat `*LX 1.2.3`, as `*SQ 1/6`
   does `*SQ 1/5`, and `*AV 2,7` does `*AV 2,5`. `*LX 2.10` after `*LX 2.9` is out of order.
10. **Some paths lose a backslash.** `\\server\fx\#1.wav` is shown as `\server\fx#1.wav`.
11. **The demo's sheet passes on what's in the book.** A terminal's escape codes are printed as they
    are. A speech with no spaces is shown whole under each cue, so 2,000 Japanese characters and
    5,000 cues made a sheet of 30 MB.

## 2027-01-06, at 451512e
No bug found. This review looked where the one above didn't.

### What I tried
- Compared the demo's sheet, reports and exit code with a model of my own, on 10,000 random books,
  with and without a department. They had odd white space, NULs, and one play inside another, both
  quoted and escaped. I also cut demo/lighthouse.book short at every byte. Nothing differed.
- On 300 books, compared a fresh index with one that was copied for undo, one copied into a task,
  and one of a slice of a larger buffer, at every alignment. All agreed, and gave the same answers
  with and without AVX-512, in a development build and in JavaScript. Valgrind reported nothing.
  I couldn't build for ARM, macOS or Windows here.
- Timed 26 hard books of half a megabyte, including their first runs, and typed names of 500,000
  bytes. With a scan, the slowest took 2.5 ms for the suspects, 34 ms for the problems, 19 ms for a
  department and 11 ms for every line. Anagrams, and names that differ only in the middle, didn't
  slow the hash tables. I didn't work out true collisions.
- Typed a book of 12,000 bytes, and deleted it again. Five keystrokes allocated, and no deletion.
- Released both of README.md's examples from a new project, and proved a caller's own claim in the
  words of markup.stet and naming.stet.

### For the owner to decide
None of these breaks a written rule, but each could hurt a user. I ran each one. The worst come
first, and the numbers go on from the list above.

12. **Going to a name can land on the wrong cue, with no warning.** Whatever follows the number is
    ignored. In `*LX 5<LF>*LX 5A`, `find_cue` takes `LX 5 A` to LX 5, and in `*LX 2<LF>*LX 2.5` it
    takes `LX 2,5` to LX 2.
13. **A department can't have a digit or a space in it.** In `*SPOT1 10<LF>*SPOT1 11`, both cues are
    SPOT 1. So `SPOT1 11` finds the first, the second is said to repeat it, and the demo has
    `no cue for SPOT1`. `*Follow spot 1` twice gets no report.
14. **A quotation inside a speech spoils the words that a cue follows.** For
    `@A "He said "stop"" *LX 1` the sheet has `after ""`, and for
    `@A "They call her "Patience" now." *LX 1` it has only `after "now."`. The demo exits with 0.
15. **The sheet's `after` ignores stage directions, and stops at a scene.** The cue in
    `@A "Goodnight."<LF>Ten minutes pass.<LF>*LX 1 dawn` comes `after "Goodnight."`, so an operator
    could go early. In `@A "Put out the light."<LF># Two<LF>*LX 1`, it follows no words at all.
16. **Two more ways to lose a cue get no report.** The SQ sheet for `*SQ 1<LF>*LX 2 + SQ 2<LF>*SQ 3`
    has no SQ 2. The LX sheet for `*SQ 1 D:\fx\*LX 1<LF>*LX 2` has no LX 1, since the folder's last
    backslash escapes its marker.
17. **An editor that says `must not panic` can't be released with this package,** though README.md
    says that `stet add` proves it can't panic. For a function that only scans a book and counts its
    cues, `stet release` fails with "`scan` may panic", at columns.stet:316. I saw no such panic,
    and `stet prove deps` passes, so this may be a limit of the toolchain. Under
    `must only panic explicitly`, a release refuses `numbering_problems(book)` straight after
    `scan(book)`, until the caller tests that `book.size == index.book_size`.
18. **An edit with no scan can crash the editor, even if it keeps the size** (see 6). After scanning
    `*LX<LF>12 dusk`, `cue_at("*LX 12 dusk", 0)` gives a description that starts at 6 and ends at 3,
    and its `text_in` panics. README.md's limits warn of this.
