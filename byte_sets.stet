// The sets of bytes that the queries look for. Each has one meaning, so two that happen to have the
// same bytes needn't change together.
//
// markup.stet and naming.stet spell out the same bytes for the claims, and mustn't use these. When
// you change a set, change the spec functions that its comment names.

// What may come before the marker that begins a line. Tags and suspects have to agree on this, or a
// quotation could hide a tagged line without being suspect. See `tag_of` and `follows_indent`.
pub const indent = ascii_set(" \t")

// All that a line that's tagged blank may hold. See `tag_of`.
pub const blank_line = ascii_set(" \t\r")

// The bytes of a scene, a speaker and a cue. One is only a marker if it's outside dialogue and
// isn't escaped, which a set can't tell. See `leads_line`.
pub const marker_symbols = ascii_set("#@*")

// A gap may come before a cue's department or its number. It's any run of these bytes and of
// no-break spaces, which take two bytes each. See `gap_end`.
pub const ascii_gap = ascii_set(" \t")
pub const no_break_space = "\u{a0}"

// What may follow a typed name, besides gaps. See `is_blank_from`.
pub const line_ending = ascii_set("\r\n")
