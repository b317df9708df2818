// Prints the cue sheet of a prompt book: each cue, under its scene, with the words that it follows
// and any stage direction since. Then it reports any slips in the book's quote marks and cue
// numbers. Given a department, it leaves out the cues of the others.

import io
import promptbook { Index }
import ./reports { reports_on }
import ./sheet { cue_sheet }

fn main() -> u8 {
  args = Env.args()
  if not 1 <= args.size <= 2 { return io.report(2, "usage: cue_sheet BOOK [DEPARTMENT]") }
  book = io.read_text("{args[0]}")
  department: Text? = args.get(1).map(typed => "{typed}")

  var index = Index.new()
  ending = index.scan(book)
  io.write_stdout(cue_sheet(index, book, department))

  // These don't go through Log, which would quote a name and cut a long one short.
  reports = reports_on(edit index, book, ending, department)
  for report in reports { io.print_error(report) }
  if reports.is_empty() { 0 } else { 1 }
}
