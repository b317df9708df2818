// Checks that each department's cues are all numbered, or none is, and that their numbers rise.

part proofs/numbering

import ./markup { is_marker, is_rising }
import ./names { Key, read_name }
import ./naming { Fault, has_fault, is_latest, is_numbered_in, label_of }

pub data Problem { cue_at: Int, fault: Fault }

// True if these are the offsets of all of a book's cues, and of nothing else.
pub spec fn are_all_cues(book: [u8], cues: [Int]) -> Bool {
  (every cue in cues { is_marker(book, cue, :cue) }) and every at in 0..book.size {
    if is_marker(book, at, :cue) { cues.has(at) }
  }
}

// Returns the problems of the cues at these offsets, in order.
pub fn problems(book: [u8], cues: [Int]) -> List<Problem> {
  spec is_fresh = are_all_cues(book, cues)

  proved require is_rising(cues), every cue in cues { 0 <= cue < book.size }
  claim if is_fresh { are_problems_before(book, result, book.size) }
  claim every n in 1..result.size { result[n - 1].cue_at < result[n].cue_at }

  var found = List<Problem>(), checker = Checker { numbered: numbered_departments(book, cues) }
  for n, cue in cues {
    invariant checker.is_inside(book)
    invariant if is_fresh { checker.has_read(book, cues.get(n) else book.size) }
    invariant if is_fresh { are_problems_before(book, found, cues.get(n) else book.size) }
    invariant every problem in found { problem.cue_at < (cues.get(n) else book.size) }

    if checker.check(book, cue) is some(fault) { found.push(Problem { cue_at: cue, fault }) }

    // There's nothing to check from here to the next cue.
    spec next = cues.get(n + 1) else book.size
    prove if is_fresh {
      every at in cue + 1..next { not is_marker(book, at, :cue) }
    }
  }

  found
}

pub spec fn are_problems_before(book: [u8], found: [Problem], end: Int) -> Bool {
  (every problem in found { has_fault(book, problem.cue_at, problem.fault) })
    and every problem: Problem {
      if problem.cue_at < end and has_fault(book, problem.cue_at, problem.fault) {
        found.has(problem)
      }
    }
}

type Checker {
  numbered: Set<List<u8>>,             // the departments that have a number anywhere in the book
  firsts: Map<Key, Int> = Map(),       // the first cue of each name so far
  latest: Map<List<u8>, Int> = Map(),  // the last numbered cue of each department so far
}

// Returns the fault of the book's next cue, if it has one.
fn Checker.check(edit self, book: [u8], cue: Int) -> Fault? {
  spec is_next = is_marker(book, cue, :cue) and (old self).has_read(book, cue)

  proved require 0 <= cue < book.size, @is_inside(book)
  claim @is_inside(book)
  claim if is_next { @has_read(book, cue + 1) }
  claim every fault: Fault {
    if is_next { has_fault(book, cue, fault) == (result == fault) }
  }

  name = read_name(book, cue + 1)
  key = name.key()
    else return if @numbered.has(name.department.upper_ascii()) { :unnumbered } else { none }

  previous = @latest.get(key.department)
  @latest[key.department] = cue
  if @firsts.get(key) is some(first) { return :repeated(first) }
  @firsts[key] = cue

  // A cue is only the latest until the next one, so no name is read again more than once.
  at = try previous
  earlier = try read_name(book, at + 1).key()
  if key.is_lower_than(earlier) { :out_of_order(at) } else { none }
}

fn numbered_departments(book: [u8], cues: [Int]) -> Set<List<u8>> {
  proved require every cue in cues { 0 <= cue < book.size }
  claim if are_all_cues(book, cues) { are_numbered(book, result) }

  var numbered = Set<List<u8>>()
  for n, cue in cues {
    invariant if are_all_cues(book, cues) {
      every department: List<u8> {
        numbered.has(department) == any k in 0..n { is_numbered_in(book, cues[k], department) }
      }
    }

    name = read_name(book, cue + 1)
    if not name.number.is_empty() { numbered.add(name.department.upper_ascii()) }
  }

  numbered
}
