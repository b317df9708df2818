// Checks that each department's cues are all numbered, or none is, and that their numbers rise.

import ./names { Key, read_name }

// `repeated` has the first cue of that name, and `out_of_order` the one that this cue follows in
// its department.
pub type Fault = unnumbered | repeated(first_at: Int) | out_of_order(previous_at: Int)

pub data Problem { cue_at: Int, fault: Fault }

// Returns the problems of the cues at these offsets, in order.
pub fn problems(book: [u8], cues: [Int]) -> List<Problem> {
  proved require every cue in cues { 0 <= cue < book.size }

  numbered = numbered_departments(book, cues)
  var found = List<Problem>()
  var firsts = Map<Key, Int>()       // the first cue of each name
  var latest = Map<List<u8>, Int>()  // the last numbered cue of each department, so far
  for cue in cues {
    invariant every _, at in latest { 0 <= at < book.size }

    name = read_name(book, cue + 1)
    key = name.key() else {
      if numbered.has(name.department.upper_ascii()) {
        found.push(Problem { cue_at: cue, fault: :unnumbered })
      }

      continue
    }

    if firsts.get(key) is some(first) {
      found.push(Problem { cue_at: cue, fault: :repeated(first) })
    } else {
      // A cue is only the latest until the next one, so no name is read again more than once.
      if latest.get(key.department) is some(previous)
          and read_name(book, previous + 1).key() is some(earlier)
          and key.is_lower_than(earlier) {
        found.push(Problem { cue_at: cue, fault: :out_of_order(previous) })
      }

      firsts[key] = cue
    }

    latest[key.department] = cue
  }

  found
}

fn numbered_departments(book: [u8], cues: [Int]) -> Set<List<u8>> {
  proved require every cue in cues { 0 <= cue < book.size }

  var numbered = Set<List<u8>>()
  for cue in cues {
    name = read_name(book, cue + 1)
    if not name.number.is_empty() { numbered.add(name.department.upper_ascii()) }
  }

  numbered
}
