// Chooses the cues that the sheet and the reports are about.

import promptbook { Index }

// Every cue is wanted if no department was asked for.
pub fn is_wanted(index: Index, book: Str, offset: Int, department: Str?) -> Bool {
  asked = department else return true
  index.cue_at(book, offset)?.department is some(own) and own.equals_no_case_ascii(asked)
}
