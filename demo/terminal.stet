// Keeps a book from giving orders to the terminal that its sheet is printed on.

// True if the only control characters are tabs and line feeds.
pub spec fn is_safe_to_print(text: Str) -> Bool {
  every c in text.chars { c is '\t' | '\n' | ' '..='~' or c >= '\u{a0}' }
}

// Spells out each control character but a tab, since a terminal would act on it.
pub fn add_line(edit sheet: Text, line: Str) {
  claim if is_safe_to_print(old sheet) { is_safe_to_print(sheet) }

  // Few lines have any, and the others are much quicker to add whole.
  if line.chars.any(is_control) { sheet.add(spelled_out(line)) } else { sheet.add(line) }
  sheet.push('\n')
}

fn spelled_out(line: Str) -> Text {
  claim is_safe_to_print(result)

  var shown = ""
  for c in line.chars {
    if is_control(c) {
      for byte in "{c}".bytes { shown.add("\\x{byte.hex(2)}") }
    } else {
      shown.push_char(c)
    }
  }

  shown
}

fn is_control(c: Char) -> Bool { c != '\t' and c is '\u{0}'..='\u{1f}' | '\u{7f}'..='\u{9f}' }
