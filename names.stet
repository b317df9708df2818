// Reads the department and the number that a cue's label begins with.
//
// A name is only ever gaps, letters, digits and a point, and none of those ends a label. So it's
// read straight from the book, with no search for where the label ends.

import ./byte_sets { ascii_gap, line_ending, no_break_space }
import ./naming {
  Reading, Value, capitals, gap_end, is_blank_from, reading, run_end, without_leading_zeros,
  without_trailing_zeros,
}

const letters = ascii_set_where(byte => byte.is_letter())
const digits = ascii_set("0123456789")

// The parts are as they were typed, and one that's missing is empty.
pub data Name {
  department: [u8],
  number: [u8],
  whole: [u8],     // the number's digits before any point
  fraction: [u8],  // those after it
  suffix: [u8],    // its letters
  end: Int,        // where the description starts
}

// True if this has the same parts as the rules give.
pub spec fn Name.agrees_with(self, said: Reading) -> Bool {
  capitals(@department) == said.department
    and @number == said.number
    and @whole == said.whole
    and @fraction == said.fraction
    and capitals(@suffix) == said.suffix
    and @end == said.description_at
}

// Reads the name in the label that begins at `start`.
pub fn read_name(text: [u8], start: Int) -> Name {
  require 0 <= start <= text.size
  claim result.agrees_with(reading(text, start))
  claim result.department.is_ascii(), result.number.is_ascii()

  // A name has no byte that could end a label.
  claim start <= result.end <= text.size
  claim every at in start..result.end { text[at] is not '#' | '@' | '*' | '"' | '\n' }

  department_start = skip_gap(text, start)
  department_end = text.skip(department_start, letters)
  department = text[department_start..department_end]

  number_start = skip_gap(text, department_end)
  whole_end = text.skip(number_start, digits)
  prove department_end == run_end(text, department_start, :letter)
  prove whole_end == run_end(text, number_start, :digit)
  if department.is_empty() or whole_end == number_start {
    return Name { department, number: [], whole: [], fraction: [], suffix: [], end: number_start }
  }

  has_point =
    whole_end + 1 < text.size and text[whole_end] == '.' and text[whole_end + 1].is_digit()
  fraction_start = if has_point { whole_end + 1 } else { whole_end }
  fraction_end = text.skip(fraction_start, digits)
  end = text.skip(fraction_end, letters)
  prove end == run_end(text, fraction_end, :letter)
  Name {
    department,
    number: text[number_start..end],
    whole: text[number_start..whole_end],
    fraction: text[fraction_start..fraction_end],
    suffix: text[fraction_end..end],
    end,
  }
}

// Returns where the spaces, tabs and no-break spaces at `start` end.
inline fn skip_gap(text: [u8], start: Int) -> Int {
  require 0 <= start <= text.size
  claim start <= result <= text.size
  claim result == gap_end(text, start)

  var at = start
  while at < text.size {
    if ascii_gap.has(text[at]) {
      at += 1
    } else if text[at..].starts_with(no_break_space) {
      at += no_break_space.size
    } else {
      break
    }
  }

  at
}

pub fn has_only_gaps_and_line_endings(text: [u8], start: Int) -> Bool {
  require 0 <= start <= text.size
  claim result == is_blank_from(text, start)

  var at = skip_gap(text, start)
  proof naming.gaps_are_blank(text, start)
  while at < text.size and line_ending.has(text[at]) {
    invariant 0 <= at <= text.size, is_blank_from(text, at) == is_blank_from(text, start)
    invariant gap_end(text, at) == at

    at = skip_gap(text, at + 1)
  }

  at == text.size
}

pub fn Name.department_text(self) -> Text? {
  claim (result is none) == @department.is_empty()
  claim if @department.is_ascii() and result is some(text) { text.bytes == capitals(@department) }

  if @department.is_empty() { none } else { @department.upper_ascii().utf8_lossy() }
}

pub fn Name.number_text(self) -> Text? {
  claim (result is none) == @number.is_empty()
  claim if @number.is_ascii() and result is some(text) { text.bytes == @number }

  if @number.is_empty() { none } else { @number.utf8_lossy() }
}

// A cue with no department isn't in the empty one.
pub fn Name.is_in(self, department: [u8]) -> Bool {
  claim result == (department.size > 0 and capitals(@department) == capitals(department))

  not @department.is_empty() and @department.equals_no_case_ascii(department)
}

// A numbered name in one standard spelling, so that two are the same just if their keys are equal.
// Its letters are capitals, and its digits have no zeros that add nothing to their value.
pub data Key { department: List<u8>, whole: List<u8>, fraction: List<u8>, suffix: List<u8> }

pub spec fn Key.value(self) -> Value {
  Value { whole: @whole, fraction: @fraction, suffix: @suffix }
}

// Returns none if the name has no number.
pub fn Name.key(self) -> Key? {
  claim (result is none) == @number.is_empty()
  claim if result is some(key) {
    key.department == capitals(@department)
      and key.whole == without_leading_zeros(@whole)
      and key.fraction == without_trailing_zeros(@fraction)
      and key.suffix == capitals(@suffix)
  }

  if @number.is_empty() { return none }
  Key {
    department: @department.upper_ascii(),
    whole: @whole[@whole.skip(0, "0")..],
    fraction: @fraction[..(@fraction.find_last_where(digit => digit != '0') else -1) + 1],
    suffix: @suffix.upper_ascii(),
  }
}

// Compares the numbers alone. With no leading zeros, a whole part that's shorter is lower.
pub fn Key.is_lower_than(self, other: Key) -> Bool {
  claim result == @value().is_below(other.value())

  if @whole.size != other.whole.size { return @whole.size < other.whole.size }
  if @whole != other.whole { return @whole < other.whole }
  if @fraction != other.fraction { return @fraction < other.fraction }
  @suffix < other.suffix
}
