// The rules for cues' names and their numbering. The claims about cues are stated in these words,
// and none of the code may use them, so that one slip can't change both.

pub module

import ./markup { is_byte, is_marker }

pub type Class = blank | letter | digit

pub spec fn is_a(text: [u8], at: Int, class: Class) -> Bool {
  if at < 0 or at >= text.size { return false }
  match class {
    :blank => text[at] is ' ' | '\t'
    :letter => text[at] is 'a'..='z' | 'A'..='Z'
    :digit => text[at] is '0'..='9'
  }
}

// Takes as many bytes of a class as possible, and returns where they end.
pub spec fn run_end(text: [u8], at: Int, class: Class) -> Int {
  decreases text.size - at
  claim at <= result <= max(at, text.size), not is_a(text, result, class)
  claim every passed in at..result { is_a(text, passed, class) }

  if is_a(text, at, class) { run_end(text, at + 1, class) } else { at }
}

pub spec fn capitals(text: [u8]) -> [u8] { text.map(byte => byte.upper_ascii()) }

// What a label says. A part that it doesn't have is empty.
pub spec data Reading {
  department: [u8] = [],  // in capitals
  number: [u8] = [],      // as typed
  whole: [u8] = [],       // the number's digits before any point
  fraction: [u8] = [],    // those after it
  suffix: [u8] = [],      // its letters, in capitals
  description_at: Int,
}

// Reads the label, or the typed name, that begins at `start`.
pub spec fn reading(text: [u8], start: Int) -> Reading {
  opaque

  if start < 0 or start > text.size { return Reading { description_at: start } }
  first = run_end(text, start, :blank)
  if not is_a(text, first, :letter) { return Reading { description_at: first } }

  after = run_end(text, first, :letter)
  department = capitals(text[first..after])
  number = run_end(text, after, :blank)
  if not is_a(text, number, :digit) { return Reading { department, description_at: number } }

  point = run_end(text, number, :digit)
  has_point = is_byte(text, point, '.') and is_a(text, point + 1, :digit)
  suffix = if has_point { run_end(text, point + 1, :digit) } else { point }
  end = run_end(text, suffix, :letter)
  Reading {
    department,
    number: text[number..end],
    whole: text[number..point],
    fraction: if has_point { text[point + 1..suffix] } else { [] },
    suffix: capitals(text[suffix..end]),
    description_at: end,
  }
}

pub spec fn label_of(book: [u8], cue: Int) -> Reading { reading(book, cue + 1) }

// True if there's a cue at this offset, and it belongs to a department that may be in any case.
pub spec fn is_cue_of(book: [u8], at: Int, department: [u8]) -> Bool {
  is_marker(book, at, :cue)
    and department.size > 0
    and label_of(book, at).department == capitals(department)
}

// Returns the departments of these cues, once each, in order of first appearance.
pub spec fn departments_of(book: [u8], cues: [Int]) -> [[u8]] {
  last = cues.last() else return []
  earlier = departments_of(book, cues[..cues.size - 1])
  department = label_of(book, last).department
  if department.size == 0 or earlier.has(department) { earlier } else { earlier + [department] }
}
