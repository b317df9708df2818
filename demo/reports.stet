// Words the slips in a book's quote marks and cue numbers, a line to each.

import promptbook { Ending, Index, Problem }
import ./departments { is_wanted }

// Returns every report, in the order that they're printed. Those about quotations are for the whole
// book, since a stray quote mark can hide any department's cues.
pub fn reports_on(edit index: Index, book: Str, ending: Ending, department: Str?) -> List<Text> {
  var reports = List<Text>()

  // Suspects after the first usually come from the same slip.
  if index.next_suspect(book, from: 0) is some(first) {
    line = index.position(first.marker_at).line
    reports.push("{quotation_at(index, first.opened_at)} hides a marker on line {line}")
  }

  if ending is :unfinished_quotation(opened_at) {
    reports.push("{quotation_at(index, opened_at)} is never closed")
  }

  for problem in index.numbering_problems(book) {
    if is_wanted(index, book, problem.cue_at, department) {
      reports.push(describe(index, book, problem))
    }
  }

  if department is some(asked) and index.next_cue(book, asked, from: 0) is none {
    reports.push("no cue for {asked}")
  }

  reports
}

fn quotation_at(index: Index, opened_at: Int) -> Text {
  at = index.position(opened_at)
  "the quotation at line {at.line}, column {at.column}"
}

fn describe(index: Index, book: Str, problem: Problem) -> Text {
  name = name_of(index, book, problem.cue_at)
  fault = match problem.fault {
    :unnumbered => "this {name} cue has no number"
    :repeated(first) => "{name} repeats line {index.position(first).line}"
    :out_of_order(previous) =>
      "{name} comes after {name_of(index, book, previous)} on line {index.position(previous).line}"
  }

  "line {index.position(problem.cue_at).line}: {fault}"
}

// Returns a cue's department, and then its number if it has one.
fn name_of(index: Index, book: Str, offset: Int) -> Text {
  cue = index.cue_at(book, offset) else panic("a problem is about cues")
  department = cue.department else panic("a cue with no department has no problem")
  if cue.number is some(number) { "{department} {number}" } else { department }
}
