// Works out the tag that `Index.line` gives.

part of promptbook

fn Index.tag(self, book: [u8], line: Span) -> Tag {
  require book.size == @book_size, 0 <= line.start <= line.end <= book.size
  proved require markup.is_line_start(@book, line.start, of: line.end)
  claim if book == @book { result == markup.tag_of(book, line.start, line.end) }
  claim if book == @book and is_open(book, line.start) { result is :plain | :blank }

  first = book[..line.end].skip(line.start, indent)
  proof markup.indent_is_ignored(book, line.start, first, line.end)
  if book[..line.end].skip(first, blank_line) == line.end { return :blank }

  // A spoken line is never a scene, a speaker or a cue, whatever it begins with.
  match book[first] {
    '#' | '@' | '*' if @speech_at(first) is not none => :plain
    '#' => :scene
    '@' => :speaker
    '*' => :cue
    else => :plain
  }
}
