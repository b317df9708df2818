// The rules for cues' names and their numbering. The claims about cues are stated in these words,
// and none of the code may use them, so that one slip can't change both.

pub module

part proofs/naming

import ./markup { is_byte, is_marker }

// A `blank` here is a byte of a gap: a space or a tab. `is_blank_from` and `without_blanks` are
// about what's typed as a name, and also take in no-break spaces and line endings. None of these
// has to do with markup.stet's blank lines.
pub type Class = blank | letter | digit

pub spec fn is_a(text: [u8], at: Int, class: Class) -> Bool {
  if at < 0 or at >= text.size { return false }
  match class {
    :blank => text[at] is ' ' | '\t'
    :letter => text[at] is 'a'..='z' | 'A'..='Z'
    :digit => text[at] is '0'..='9'
  }
}

// Takes as many bytes of a class as possible, and returns where they end.
pub spec fn run_end(text: [u8], at: Int, class: Class) -> Int {
  decreases text.size - at
  claim at <= result <= max(at, text.size), not is_a(text, result, class)
  claim every passed in at..result { is_a(text, passed, class) }

  if is_a(text, at, class) { run_end(text, at + 1, class) } else { at }
}

// Passes as many spaces, tabs and no-break spaces as possible, and returns where they end.
pub spec fn gap_end(text: [u8], at: Int) -> Int {
  decreases text.size - at
  claim at <= result <= max(at, text.size)
  claim every passed in at..result { is_a(text, passed, :blank) or text[passed] is 0xc2 | 0xa0 }

  if is_a(text, at, :blank) { return gap_end(text, at + 1) }
  if is_byte(text, at, 0xc2) and is_byte(text, at + 1, 0xa0) { gap_end(text, at + 2) } else { at }
}

pub spec fn are_digits(text: [u8]) -> Bool {
  every byte in text { '0' <= byte <= '9' }
}

pub spec fn capitals(text: [u8]) -> [u8] { text.map(byte => byte.upper_ascii()) }

// What a label says. A part that it doesn't have is empty.
pub spec data Reading {
  department: [u8] = [],  // in capitals
  number: [u8] = [],      // as typed
  whole: [u8] = [],       // the number's digits before any point
  fraction: [u8] = [],    // those after it
  suffix: [u8] = [],      // its letters, in capitals
  description_at: Int,
}

// Reads the label, or the typed name, that begins at `start`.
pub spec fn reading(text: [u8], start: Int) -> Reading {
  opaque

  claim are_digits(result.whole), are_digits(result.fraction)

  if start < 0 or start > text.size { return Reading { description_at: start } }
  first = gap_end(text, start)
  if not is_a(text, first, :letter) { return Reading { description_at: first } }

  after = run_end(text, first, :letter)
  department = capitals(text[first..after])
  number = gap_end(text, after)
  if not is_a(text, number, :digit) { return Reading { department, description_at: number } }

  point = run_end(text, number, :digit)
  has_point = is_byte(text, point, '.') and is_a(text, point + 1, :digit)
  suffix = if has_point { run_end(text, point + 1, :digit) } else { point }
  end = run_end(text, suffix, :letter)
  Reading {
    department,
    number: text[number..end],
    whole: text[number..point],
    fraction: if has_point { text[point + 1..suffix] } else { [] },
    suffix: capitals(text[suffix..end]),
    description_at: end,
  }
}

// What has to come of that rule: a label has the same name whether any one of its spaces was typed
// or is a pasted no-break space.
pub proof fn no_break_space_is_a_space(typed: [u8], space: Int, start: Int) {
  spec pasted = typed[..space] + [0xc2, 0xa0] + typed[space + 1..]
  spec name = reading(typed, start)

  require 0 <= start <= space < typed.size, typed[space] == ' '

  claim reading(pasted, start)
    == Reading { ..name, description_at: moved(name.description_at, space) }

  names_move(typed, pasted, space, start)
}

// True if there are only spaces, tabs, no-break spaces, carriage returns and line feeds from `at`
// on.
pub spec fn is_blank_from(text: [u8], at: Int) -> Bool {
  decreases text.size - at

  if at >= text.size { return true }
  if is_byte(text, at, 0xc2) and is_byte(text, at + 1, 0xa0) { return is_blank_from(text, at + 2) }
  at >= 0 and text[at] is ' ' | '\t' | '\r' | '\n' and is_blank_from(text, at + 1)
}

// True if what was typed has no description.
pub spec fn is_just_a_name(typed: [u8]) -> Bool {
  is_blank_from(typed, reading(typed, 0).description_at)
}

// Drops the bytes that a space, a tab, a no-break space or a line's ending is made of.
pub spec fn without_blanks(text: [u8]) -> [u8] {
  text.filter(byte => byte is not ' ' | '\t' | 0xc2 | 0xa0 | '\r' | '\n')
}

// What has to come of the rule for a typed name: all of it is in its department or its number.
pub proof fn nothing_typed_is_ignored(typed: [u8]) {
  spec name = reading(typed, 0)

  require is_just_a_name(typed), name.number.size > 0

  claim capitals(without_blanks(typed)) == name.department + capitals(name.number)

  spec first = gap_end(typed, 0)
  spec after = run_end(typed, first, :letter)
  spec number = gap_end(typed, after)
  spec end = name.description_at
  prove 0 <= first <= after <= number <= end <= typed.size
  prove name.department == capitals(typed[first..after]) and name.number == typed[number..end]
  blank_to_the_end(typed, end)
  prove without_blanks(typed[..first]) == []
  prove without_blanks(typed[first..after]) == typed[first..after]
  prove without_blanks(typed[after..number]) == []
  prove without_blanks(typed[number..end]) == typed[number..end]
  prove without_blanks(typed[end..]) == []
  blanks_split(typed, 0, first)
  blanks_split(typed, first, after)
  blanks_split(typed, after, number)
  blanks_split(typed, number, end)
  prove without_blanks(typed) == typed[first..after] + typed[number..end]
}

pub spec fn label_of(book: [u8], cue: Int) -> Reading { reading(book, cue + 1) }

// True if there's a cue at this offset, and it belongs to a department that may be in any case.
pub spec fn is_cue_of(book: [u8], at: Int, department: [u8]) -> Bool {
  is_marker(book, at, :cue)
    and department.size > 0
    and label_of(book, at).department == capitals(department)
}

// Returns the departments of these cues, once each, in order of first appearance.
pub spec fn departments_of(book: [u8], cues: [Int]) -> [[u8]] {
  last = cues.last() else return []
  earlier = departments_of(book, cues[..cues.size - 1])
  department = label_of(book, last).department
  if department.size == 0 or earlier.has(department) { earlier } else { earlier + [department] }
}

pub spec fn without_leading_zeros(digits: [u8]) -> [u8] {
  if digits.first() == '0' { without_leading_zeros(digits[1..]) } else { digits }
}

pub spec fn without_trailing_zeros(digits: [u8]) -> [u8] {
  if digits.last() == '0' { without_trailing_zeros(digits[..digits.size - 1]) } else { digits }
}

// What matters of a number. `numbers_compare_by_value` shows that this is its decimal value.
pub spec data Value { whole: [u8], fraction: [u8], suffix: [u8] }

pub spec fn Reading.value(self) -> Value {
  Value {
    whole: without_leading_zeros(@whole),
    fraction: without_trailing_zeros(@fraction),
    suffix: @suffix,
  }
}

pub spec fn Value.is_below(self, other: Value) -> Bool {
  opaque

  @whole.size < other.whole.size
    or @whole.size == other.whole.size and @whole < other.whole
    or @whole == other.whole and @fraction < other.fraction
    or @whole == other.whole and @fraction == other.fraction and @suffix < other.suffix
}

// True if there's a cue at this offset that has a number, and this department in capitals.
pub spec fn is_numbered_in(book: [u8], at: Int, department: [u8]) -> Bool {
  is_marker(book, at, :cue)
    and label_of(book, at).number.size > 0
    and label_of(book, at).department == department
}

// True if there's a cue at this offset that has the same department and number as `name`.
pub spec fn is_named(book: [u8], at: Int, name: Reading) -> Bool {
  is_numbered_in(book, at, name.department)
    and name.number.size > 0
    and label_of(book, at).value() == name.value()
}

// `repeated` has the first cue of that name, and `out_of_order` the one that this cue follows in
// its department.
pub type Fault = unnumbered | repeated(first_at: Int) | out_of_order(previous_at: Int)

pub spec fn has_fault(book: [u8], cue: Int, fault: Fault) -> Bool {
  name = label_of(book, cue)
  if not is_marker(book, cue, :cue) { return false }
  match fault {
    :unnumbered => name.number.size == 0
      and any at in 0..book.size { is_numbered_in(book, at, name.department) }
    :repeated(first) => first < cue
      and is_named(book, first, name)
      and every at in 0..first { not is_named(book, at, name) }
    :out_of_order(previous) => name.number.size > 0
      and (every at in 0..cue { not is_named(book, at, name) })
      and is_latest(book, previous, name.department, before: cue)
      and name.value().is_below(label_of(book, previous).value())
  }
}

// True if this is the nearest numbered cue of its department that comes before an offset.
pub spec fn is_latest(book: [u8], cue: Int, department: [u8], before: Int) -> Bool {
  cue < before
    and is_numbered_in(book, cue, department)
    and every at in cue + 1..before { not is_numbered_in(book, at, department) }
}

pub spec fn digit_at(fraction: [u8], place: Int) -> Int { Int(fraction.get(place) else '0') - 48 }

// Returns a number's decimal value times ten to the power of `places`, so 2.5 is 250 at two places.
pub spec fn Reading.scaled(self, places: Int) -> Int {
  if places <= 0 { return value_of_digits(@whole, 10) }
  10 * @scaled(places - 1) + digit_at(@fraction, places - 1)
}

// What has to come of the rule for comparing digits: numbers of any length are ordered by their
// exact decimal values, and then by their letters.
pub proof fn numbers_compare_by_value(a: Reading, b: Reading, places: Int) {
  spec is_tied = a.scaled(places) == b.scaled(places)

  require are_digits(a.whole), are_digits(a.fraction), a.fraction.size <= places
  require are_digits(b.whole), are_digits(b.fraction), b.fraction.size <= places

  claim (a.value() == b.value()) == (is_tied and a.suffix == b.suffix)
  claim a.value().is_below(b.value())
    == if is_tied { a.suffix < b.suffix } else { a.scaled(places) < b.scaled(places) }

  leading_zeros_add_nothing(a.whole)
  leading_zeros_add_nothing(b.whole)
  wholes_compare(a.value().whole, b.value().whole)
  wholes_compare(b.value().whole, a.value().whole)
  places_compare(a, b, places)
  places_compare(b, a, places)
  if is_tied { fractions_tie(a.fraction, b.fraction, places) }
}

// What the rules for faults are for: in a book with none, each cue's number is higher than every
// earlier one in its department.
pub proof fn numbers_rise(book: [u8], earlier: Int, later: Int) {
  spec name = label_of(book, later)

  require every cue in 0..book.size {
    every fault: Fault { not has_fault(book, cue, fault) }
  }

  require earlier < later,
    is_numbered_in(book, earlier, name.department),
    is_numbered_in(book, later, name.department)
  decreases later

  claim label_of(book, earlier).value().is_below(name.value())

  previous = latest_before(book, name.department, later)
  is_new(book, later, later)
  prove not has_fault(book, later, :out_of_order(previous))
  prove not is_named(book, previous, name)  // Otherwise it would be repeated.
  values_are_ordered(
    label_of(book, earlier).value(),
    label_of(book, previous).value(),
    name.value(),
  )
  if earlier < previous { numbers_rise(book, earlier, previous) }
}
