import ./books { index_of, mixed }

// Returns the department, number and shown description of a book's first cue.
fn parts_of(book: [u8]) -> (Text?, Text?, Text) {
  cue = index_of(book).cue_at(book, 0) else panic("the book should begin with a cue")
  (cue.department, cue.number, cue.description.text_in(book))
}

test parts_of {
  "*LX 12 dusk"           => ("LX", "12", "dusk")
  "* \tlx02.50b slow\r\n" => ("LX", "02.50b", "slow")
  `*SQ 4 C:\fx\bell.wav`  => ("SQ", "4", `C:\fx\bell.wav`)
  "*LX 4. Slow"           => ("LX", "4", ". Slow")
  "*LX Q5"                => ("LX", none, "Q5")
  "*12 out"               => (none, none, "12 out")
  "*LX\n5"                => ("LX", none, "")
  "*"                     => (none, none, "")
  "*LUMIÈRE 3"            => ("LUMI", none, "ÈRE 3")
  "*LX 4."                => ("LX", "4", ".")
  "*LX .5"                => ("LX", none, ".5")
  "*LX 2.5.1"             => ("LX", "2.5", ".1")
  "*LX 4A5"               => ("LX", "4A", "5")
  "*LX\r5"                => ("LX", none, "5")
  `*LX \5`                => ("LX", none, `\5`)
  `*LX 4\*5`              => ("LX", "4", "*5")
  `*LX 6" spot`           => ("LX", "6", "")
  "*LX*5"                 => ("LX", none, "")
}

test "only a cue's own offset has parts" {
  index = index_of(mixed)
  expect range_of(-5, 1001).filter(at => index.cue_at(mixed, at) is not none) == [0, 6, 23, 31, 38]
  expect index.cue_at(mixed, each(Int.min_value(), Int.max_value())) is none
}

fn range_of(start: Int, end: Int) -> List<Int> { List.filled_by(end - start, n => start + n) }

test "each department is listed once, in order of first appearance" {
  expect index_of(mixed).departments(mixed) == ["LX", "SQ", "LXQ"]
  expect index_of("").departments("").is_empty()
  expect index_of("*7 * *sq *Fly *SQ").departments("*7 * *sq *Fly *SQ") == ["SQ", "FLY"]
}

test "stepping through a department passes over dialogue and other departments" {
  index = index_of(mixed)
  expect [Int.min_value(), -5, 1, 24, 38, 39, Int.max_value()].map(
    from => index.next_cue(mixed, "Lx", from)
  ) == [0, 0, 23, 38, 38, none, none]
  expect [Int.max_value(), 39, 38, 23, 0, Int.min_value()].map(
    before => index.previous_cue(mixed, "Lx", before)
  ) == [38, 38, 23, 0, none, none]
}

test "only a department's own letters find its cues" {
  book = mixed + "*\n*12\n"
  department = each("L", "LX 1", "", " LX", "LX ", "12")
  expect index_of(book).next_cue(book, department, from: 0) is none
  expect index_of(book).previous_cue(book, department, before: 1000) is none
}

fn found_in_mixed(name: [u8]) -> Int? { index_of(mixed).find_cue(mixed, name) }

test found_in_mixed {
  "lx2.50"        => 38
  "\t LX 002.5 "  => 38
  "\t LX 002.5 x" => none
  "sq 1.0"        => 6
  "LXQ 2"         => 31
  "LX 2"          => none
  "LX 25"         => none
  "LX 2.05"       => none
  "LX 2.5A"       => none
  "LX 10"         => none
  "LX"            => none
  "LX dim"        => none
  "*LX 1"         => none
  "1"             => none
  ""              => none
}

const near_misses = "*LX 2\n*LX 2.5\n*LX 5 dusk\n*LX 5A\n*SPOT1 10\n*SPOT1 11"

fn found_in_near_misses(name: [u8]) -> Int? { index_of(near_misses).find_cue(near_misses, name) }

test found_in_near_misses {
  "LX 2,5"                => none
  "LX 2."                 => none
  "LX 2.5.1"              => none
  "LX 5 A"                => none
  "LX 5 dusk"             => none
  "SPOT1 11"              => none
  "lx2.50"                => 6
  "LX 5 \t\r\n"           => 14
  "LX 5a"                 => 25
  "LX 5\n\u{a0}\r\u{a0} " => 14
  "LX 5\nA"               => none
  "LX 5\u{c}"             => none
  "\nLX 5"                => none
}

test "half of a no-break space can't follow a typed name" {
  half: u8 = each(0xc2, 0xa0)
  expect found_in_near_misses(concat(["LX 5", [half]])) is none
}

test "a name finds the first cue that has it, however either is spelled" {
  book = "*LX *LX 00.0a *LX 0A *LX 0"
  expect index_of(book).find_cue(book, "lx 0A") == 4
  expect index_of(book).find_cue(book, "lx 000") == 21
}

test "a no-break space doesn't take a cue out of its department" {
  book = "*LX 1\n*\u{a0}LX 2\n*LX 3"
  index = index_of(book)
  expect index.next_cue(book, "LX", from: 1) == 6
  expect index.previous_cue(book, "LX", before: 14) == 6
  expect index.find_cue(book, each("LX 2", "\u{a0}lx\u{a0}2\u{a0}")) == 6
}

test "no-break spaces mix with spaces and tabs, and a description keeps its own" {
  expect parts_of("*LX \u{a0}\t4 dusk") == ("LX", "4", "dusk")
  expect parts_of("*LX\u{a0}4\u{a0}dusk") == ("LX", "4", "\u{a0}dusk")
}

test "half of a no-break space isn't one" {
  half: u8 = each(0xc2, 0xa0)
  expect parts_of(concat(["*", [half], "LX 1"])) == (none, none, "\u{fffd}LX 1")
  expect parts_of(concat(["*LX", [half]])) == ("LX", none, "\u{fffd}")
}
