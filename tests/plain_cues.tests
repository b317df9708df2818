// A slow reader of cues' names and their numbering, for cues.tests to compare the package with.
// It's written from "Cues' names and numbering" in README.md, and has to stay apart from the
// package's code and from naming.stet, so that one slip can't change both.

import promptbook { Fault, Index }

pub data PlainName { department: Text, number: Text, rest: List<u8> }
pub data PlainCue { at: Int, name: PlainName }

// Moves as many bytes as it can off the front of `rest`.
fn take_run(edit rest: List<u8>, fits: fn(u8) -> Bool) -> Text {
  var run = ""
  while rest.size > 0 and fits(rest[0]) { run.push_char(Char(rest.remove(0))) }
  run
}

// Takes any spaces, tabs and no-break spaces off the front of `rest`.
fn take_gap(edit rest: List<u8>) {
  while [" ", "\t", "\u{a0}"].first_where(gap => rest.starts_with(gap)) is some(found) {
    rest.remove_range(0, found.size)
  }
}

pub fn plain_name(label: [u8]) -> PlainName {
  var rest = copy label, number = ""
  take_gap(edit rest)
  department = take_run(edit rest, byte => byte is 'a'..='z' | 'A'..='Z').upper_ascii()
  take_gap(edit rest)
  if department != "" and rest is ['0'..='9', ..] {
    number += take_run(edit rest, byte => byte is '0'..='9')
    if rest is ['.', '0'..='9', ..] {
      _ = rest.remove(0)
      number += "." + take_run(edit rest, byte => byte is '0'..='9')
    }

    number += take_run(edit rest, byte => byte is 'a'..='z' | 'A'..='Z')
  }

  PlainName { department, number, rest }
}

pub fn plain_cues(index: Index, book: [u8]) -> List<PlainCue> {
  index.offsets(:cue)
    .map(at => PlainCue { at, name: plain_name(book[at + 1..index.label(at).end]) })
}

// Pads a number with zeros, where the package strips them, so that it compares as text.
fn PlainName.padded(self, width: Int) -> Text {
  letters = @number.trim_chars(ascii_set("0123456789."))
  (whole, fraction) = @number.trim_suffix(letters).cut('.')
  whole.pad_start(width, '0') + (fraction else "").pad_end(width, '0') + letters.upper_ascii()
}

fn PlainName.is_below(self, other: PlainName) -> Bool {
  width = @number.size + other.number.size
  @padded(width) < other.padded(width)
}

fn PlainName.is_same(self, other: PlainName) -> Bool {
  @number != ""
    and other.number != ""
    and @department == other.department
    and not @is_below(other)
    and not other.is_below(self)
}

pub fn plain_fault(cues: [PlainCue], cue: PlainCue) -> Fault? {
  numbered =
    cues.filter(other => other.name.department == cue.name.department and other.name.number != "")
  if cue.name.number == "" {
    return if numbered.is_empty() { none } else { :unnumbered }
  }

  earlier = numbered.filter(other => other.at < cue.at)
  if earlier.first_where(other => other.name.is_same(cue.name)) is some(first) {
    return :repeated(first.at)
  }

  previous = try earlier.last()
  if cue.name.is_below(previous.name) { :out_of_order(previous.at) } else { none }
}

pub fn plain_find(cues: [PlainCue], typed: [u8]) -> Int? {
  wanted = plain_name(typed)
  if wanted.rest.utf8_lossy().chars.any(c => c is not ' ' | '\t' | '\u{a0}' | '\r' | '\n') {
    return none
  }

  cues.first_where(cue => cue.name.is_same(wanted))?.at
}
