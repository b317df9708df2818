// Lays out a cue sheet: each cue, under its scene, with what leads in to it.

import promptbook { Index }
import ./departments { is_wanted }
import ./lead_ins { LeadIn, LeadInReader }
import ./terminal { add_line, is_safe_to_print }

// A scene that has none of the wanted cues is left out.
pub fn cue_sheet(index: Index, book: Str, department: Str? = none) -> Text {
  require index.book_size == book.size
  claim is_safe_to_print(result)

  var sheet = "", reader = LeadInReader.new(scene: none)
  for cue in index.offsets(:cue) {
    if not is_wanted(index, book, cue, department) { continue }
    if index.previous(:scene, before: cue) is some(scene) and scene != reader.scene {
      add_line(edit sheet, index.label(scene).text_in(book))
      reader = LeadInReader.new(scene)
    }

    reader.advance(index, book, cue)
    add_cue(edit sheet, index, book, cue, reader.lead_in)
  }

  sheet
}

fn add_cue(edit sheet: Text, index: Index, book: Str, cue: Int, lead_in: LeadIn?) {
  claim if is_safe_to_print(old sheet) { is_safe_to_print(sheet) }

  line = "{index.position(cue).line}".pad_start(5)
  add_line(edit sheet, "{line}  {index.label(cue).text_in(book)}")

  words = lead_in else return
  add_line(edit sheet, "         after \"{words.speech}\"")
  if words.direction is some(direction) { add_line(edit sheet, "         then {direction}") }
}
