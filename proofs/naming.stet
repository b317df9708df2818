// Lemmas about the blanks in a name, and those that lead from comparing digits to comparing decimal
// values, and from having no faults to having numbers that rise.

part of naming

// True if `pasted` has a no-break space where `typed` has a space, and is otherwise the same.
spec fn is_pasted(typed: [u8], pasted: [u8], space: Int) -> Bool {
  0 <= space < typed.size
    and pasted.size == typed.size + 1
    and typed[space] == ' '
    and pasted[space] == 0xc2
    and pasted[space + 1] == 0xa0
    and (every at in 0..space { pasted[at] == typed[at] })
    and every at in space + 1..typed.size { pasted[at + 1] == typed[at] }
}

spec fn moved(at: Int, space: Int) -> Int {
  if at > space { at + 1 } else { at }
}

proof fn gaps_move(typed: [u8], pasted: [u8], space: Int, at: Int) {
  require is_pasted(typed, pasted, space), at >= 0
  decreases typed.size - at
  claim gap_end(pasted, moved(at, space)) == moved(gap_end(typed, at), space)

  if at < typed.size {
    gaps_move(typed, pasted, space, at + 1)
    gaps_move(typed, pasted, space, at + 2)
  }
}

proof fn runs_move(typed: [u8], pasted: [u8], space: Int, at: Int, class: Class) {
  spec end = run_end(typed, at, class)

  require is_pasted(typed, pasted, space), 0 <= at <= typed.size, class != :blank
  decreases typed.size - at

  claim run_end(pasted, moved(at, space), class) == moved(end, space), (end > space) == (at > space)

  if at < typed.size { runs_move(typed, pasted, space, at + 1, class) }
}

proof fn slices_move(typed: [u8], pasted: [u8], space: Int, start: Int, end: Int) {
  require is_pasted(typed, pasted, space), 0 <= start <= end <= typed.size
  require (end > space) == (start > space)
  claim pasted[moved(start, space)..moved(end, space)] == typed[start..end]
}

proof fn names_move(typed: [u8], pasted: [u8], space: Int, start: Int) {
  spec name = reading(typed, start)

  require is_pasted(typed, pasted, space), 0 <= start <= space

  claim reading(pasted, start)
    == Reading { ..name, description_at: moved(name.description_at, space) }

  spec first = gap_end(typed, start)
  spec after = run_end(typed, first, :letter)
  spec number = gap_end(typed, after)
  spec point = run_end(typed, number, :digit)
  spec has_point = is_byte(typed, point, '.') and is_a(typed, point + 1, :digit)
  spec suffix = if has_point { run_end(typed, point + 1, :digit) } else { point }
  spec end = run_end(typed, suffix, :letter)
  gaps_move(typed, pasted, space, start)
  runs_move(typed, pasted, space, first, :letter)
  gaps_move(typed, pasted, space, after)
  runs_move(typed, pasted, space, number, :digit)
  if has_point {
    runs_move(typed, pasted, space, point + 1, :digit)
    slices_move(typed, pasted, space, point + 1, suffix)
  }

  runs_move(typed, pasted, space, suffix, :letter)
  slices_move(typed, pasted, space, first, after)
  slices_move(typed, pasted, space, number, point)
  slices_move(typed, pasted, space, suffix, end)
  slices_move(typed, pasted, space, number, end)
  prove has_point
    == (is_byte(pasted, moved(point, space), '.') and is_a(pasted, moved(point, space) + 1, :digit))
}

pub proof fn gaps_are_blank(text: [u8], at: Int) {
  spec end = gap_end(text, at)

  require at >= 0
  decreases text.size - at

  claim is_blank_from(text, end) == is_blank_from(text, at), gap_end(text, end) == end

  if at < text.size {
    gaps_are_blank(text, at + 1)
    gaps_are_blank(text, at + 2)
  }
}

proof fn blank_to_the_end(text: [u8], start: Int) {
  require 0 <= start, is_blank_from(text, start)
  decreases text.size - start
  claim every at in start..text.size { text[at] is ' ' | '\t' | 0xc2 | 0xa0 | '\r' | '\n' }

  if start < text.size {
    blank_to_the_end(text, start + if text[start] == 0xc2 { 2 } else { 1 })
  }
}

proof fn blanks_split(text: [u8], start: Int, middle: Int) {
  require 0 <= start <= middle <= text.size
  claim without_blanks(text[start..])
    == without_blanks(text[start..middle]) + without_blanks(text[middle..])
}

proof fn one_zero_adds_nothing(digits: [u8]) {
  require digits.first() == '0'
  claim value_of_digits(digits, 10) == value_of_digits(digits[1..], 10)

  if digits.size > 1 { one_zero_adds_nothing(digits[..digits.size - 1]) }
}

proof fn leading_zeros_add_nothing(digits: [u8]) {
  spec rest = without_leading_zeros(digits)

  require are_digits(digits)

  claim are_digits(rest), rest.first() != '0'
  claim value_of_digits(rest, 10) == value_of_digits(digits, 10)

  if digits.first() == '0' {
    one_zero_adds_nothing(digits)
    leading_zeros_add_nothing(digits[1..])
  }
}

proof fn wholes_compare(a: [u8], b: [u8]) {
  require are_digits(a), are_digits(b), a.first() != '0', b.first() != '0'
  decreases b.size
  claim if a.size < b.size or a.size == b.size and a < b {
    value_of_digits(a, 10) < value_of_digits(b, 10)
  }

  if b.size > 0 {
    wholes_compare(a[..max(a.size - 1, 0)], b[..b.size - 1])
    if a.size == b.size {
      last = a.size - 1
      if a[..last] == b[..last] { less_past(a, b, last) } else { less_before(a, b, last) }
    }
  }
}

// Once two numbers differ, no later place changes their order.
proof fn places_compare(a: Reading, b: Reading, places: Int) {
  require are_digits(a.fraction), are_digits(b.fraction), places >= 0
  decreases places
  claim if value_of_digits(a.whole, 10) < value_of_digits(b.whole, 10) {
    a.scaled(places) < b.scaled(places)
  }

  claim if a.scaled(places) == b.scaled(places) {
    every place in 0..places { digit_at(a.fraction, place) == digit_at(b.fraction, place) }
  }

  claim if value_of_digits(a.whole, 10) == value_of_digits(b.whole, 10)
      and a.scaled(places) < b.scaled(places) {
    without_trailing_zeros(a.fraction) < without_trailing_zeros(b.fraction)
  }

  if places > 0 {
    last = places - 1
    places_compare(a, b, last)
    if a.scaled(last) == b.scaled(last)
        and digit_at(a.fraction, last) < digit_at(b.fraction, last) {
      first_difference_decides(a.fraction, b.fraction, last)
    }
  }
}

proof fn first_difference_decides(a: [u8], b: [u8], at: Int) {
  spec low = without_trailing_zeros(a)
  spec high = without_trailing_zeros(b)

  require are_digits(a), are_digits(b), at >= 0, digit_at(a, at) < digit_at(b, at)
  require every place in 0..at { digit_at(a, place) == digit_at(b, place) }

  claim low < high

  less_past(low, high, min(at, low.size))
}

proof fn fractions_tie(a: [u8], b: [u8], places: Int) {
  spec x = without_trailing_zeros(a)
  spec y = without_trailing_zeros(b)

  require a.size <= places, b.size <= places
  require every place in 0..places { digit_at(a, place) == digit_at(b, place) }

  claim x == y
}

proof fn values_are_ordered(a: Value, b: Value, c: Value) {
  claim b.is_below(c) or b == c or c.is_below(b)
  claim if a.is_below(b) and b.is_below(c) { a.is_below(c) }
}

// Returns a department's last numbered cue before `end`, or -1 if it has none.
spec fn latest_before(book: [u8], department: [u8], end: Int) -> Int {
  claim result == -1 or is_latest(book, result, department, before: end)
  claim every at in result + 1..end { not is_numbered_in(book, at, department) }

  if end <= 0 { return -1 }
  if is_numbered_in(book, end - 1, department) {
    end - 1
  } else {
    latest_before(book, department, end - 1)
  }
}

// A cue that repeats no first cue of its name has no namesake before it at all.
proof fn is_new(book: [u8], cue: Int, end: Int) {
  require 0 <= end <= cue, is_marker(book, cue, :cue)
  require every fault: Fault { not has_fault(book, cue, fault) }
  claim every at in 0..end { not is_named(book, at, label_of(book, cue)) }

  if end > 0 {
    is_new(book, cue, end - 1)
    prove not has_fault(book, cue, :repeated(end - 1))
  }
}
