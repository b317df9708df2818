// A slow cue sheet, which reads the book a character at a time and has no index. It's written from
// "The demo's cue sheet" in README.md, and has to stay apart from the demo's code, so that one slip
// can't change both.

type Kind = direction | scene | speaker | cue | speech
data Stretch { kind: Kind, line: Int, text: Text = "" }

// Splits the book at its markers, and undoes its escapes.
fn stretches(book: Str) -> List<Stretch> {
  var found = List<Stretch>(), open = Stretch { kind: :direction, line: 1 }
  var line = 1, is_escaped = false
  for c in book.chars {
    if c == '\n' { line += 1 }
    begins: Kind? = match c {
      '"' if not is_escaped => if open.kind is :speech { :direction } else { :speech }
      _ if open.kind is :speech => none
      '\n' => :direction
      '#' if not is_escaped => :scene
      '@' if not is_escaped => :speaker
      '*' if not is_escaped => :cue
      else => none
    }

    if begins is some(kind) {
      found.push(replace(edit open, Stretch { kind, line }))
    } else {
      if is_escaped and c is '#' | '@' | '*' | '"' | '\\' { _ = open.text.pop() }
      open.text.push_char(c)
    }

    is_escaped = c == '\\' and not is_escaped
  }

  found + [open]
}

const spaces_and_punctuation = " \t\n\u{c}\r!\"#$%&'()*+,-./:;<=>?@[\\]^_`\{|}~"

fn ending_of(text: Str) -> Text {
  words = text.words().list()
  if words.size <= 5 { words.join(" ") } else { "... " + words[words.size - 5..].join(" ") }
}

fn department_of(label: Str) -> Text {
  letters = label.replace("\u{a0}", " ").trim_start_chars(ascii_set(" \t")).upper_ascii()
  copy letters[..letters.bytes.find_where(byte => byte is not 'A'..='Z') else letters.size]
}

fn spelled_out(line: Str) -> Text {
  var shown = copy line
  for code in 0..=0x9f {
    if code == 9 or 0x20 <= code < 0x7f { continue }
    lead = if code >= 0x80 { `\xc2` } else { "" }
    shown = shown.replace("{Char(u8(code))}", "{lead}\\x{code.hex(2)}")
  }

  shown
}

// The department has to be in capitals.
pub fn plain_sheet(book: Str, department: Str?) -> List<Text> {
  var lines = List<Text>(), heading: Text? = none, after: Text? = none, then: Text? = none
  for stretch in stretches(book) {
    match stretch.kind {
      :scene => (heading, after) = (stretch.text.trim(), none)
      :speech => (after, then) = (ending_of(stretch.text), none)
      :speaker => {}
      :direction => if stretch.text.bytes.any(byte => not spaces_and_punctuation.bytes.has(byte)) {
        then = ending_of(stretch.text)
      }
      :cue => {
        if department is some(asked) and department_of(stretch.text) != asked { continue }
        if heading.take() is some(title) { lines.push(title) }
        lines.push("{"{stretch.line}".pad_start(5)}  {stretch.text.trim()}")
        words = after else continue
        lines.push("         after \"{words}\"")
        if then is some(direction) { lines.push("         then {direction}") }
      }
    }
  }

  lines.map(text => spelled_out(text))
}
