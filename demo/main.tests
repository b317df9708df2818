// Runs the demo as a command, on a simulated machine. sheet.tests has more on the sheet itself.

import server/scenarios { CommandResult, run_command, write_file }
import ../tests/books { lighthouse }

with scenarios

// The machine has one file, play.book.
fn run_with(arguments: Str, book: [u8] = "") -> CommandResult {
  var outcome: CommandResult? = none
  scenarios.run(main, autostart: false, () => {
    write_file("play.book", book)
    outcome = run_command(arguments)
  })

  outcome else panic("the scene should have run")
}

fn run_on(book: [u8], department: Str = "") -> CommandResult {
  run_with("play.book {department}", book)
}

// Files and arguments.

test "a file that can't be read, or no file at all, gets no sheet" {
  expect run_on(concat(["*LX 1 caf", [u8(0xe9)]]))
    == CommandResult { exit_code: 1, stderr: "error: \"play.book\": it isn't UTF-8 text\n" }
  expect run_with("lost.book")
    == CommandResult { exit_code: 1, stderr: "error: \"lost.book\": no such file or folder\n" }
  expect run_with("")
    == CommandResult { exit_code: 2, stderr: "usage: cue_sheet BOOK [DEPARTMENT]\n" }
}

// What the sheet shows.

test "a direction between a speech and its cue is on the sheet" {
  expect run_on("@A \"Goodnight.\"\nTen minutes pass.\n*LX 1 dawn") == CommandResult {
    exit_code: 0,
    stdout: "    3  LX 1 dawn\n         after \"Goodnight.\"\n         then Ten minutes pass.\n",
  }
}

test "each cue has the last direction since its speech, on any department's sheet" {
  book = [
    `@A "Go". *LX 1 slow`,
    "She waits.",
    "She crosses slowly to the open door. *SQ 1",
    "@B",
    "*SQ 2",
    `@B "No." (sits, \#2 chair) *LX 2`,
    "# Two",
    "Dawn.",
    "*LX 3",
  ].join("\n")
  sheet: List<Str> = [
    "    1  LX 1 slow",
    `         after "Go"`,
    "    3  SQ 1",
    `         after "Go"`,
    "         then ... slowly to the open door.",
    "    5  SQ 2",
    `         after "Go"`,
    "         then ... slowly to the open door.",
    "    6  LX 2",
    `         after "No."`,
    "         then (sits, #2 chair)",
    "Two",
    "    9  LX 3",
  ]

  expect run_on(book).stdout.lines() == sheet
  expect run_on(book, "SQ").stdout.lines() == sheet[2..8]
}

test "a quotation in a speech or a label is a speech of its own, with no report" {
  expect run_on(`@A "They call her "Patience" now." *LX 1`)
    == CommandResult { exit_code: 0, stdout: "    1  LX 1\n         after \"now.\"\n" }
  expect run_on(`@A "They call her \"Patience\" now." *LX 1`) == CommandResult {
    exit_code: 0,
    stdout: "    1  LX 1\n         after \"They call her \"Patience\" now.\"\n",
  }

  expect run_on("*SQ 1 play \"Rule Britannia\" loud\n*LX 1") == CommandResult {
    exit_code: 0,
    stdout: "    1  SQ 1 play\n    2  LX 1\n"
      + "         after \"Rule Britannia\"\n         then loud\n",
  }
}

test "a book's control characters are spelled out on its sheet" {
  book =
    "# One\u{1b}[8m\r\n@A \"go\u{1b}[31m\" sits\u{1b}c\r\n*LX 1 a\rb\r\n*LX 2 \u{1b}[1A\u{1b}[2K"
  sheet = [
    `One\x1b[8m`,
    `    3  LX 1 a\x0db`,
    `         after "go\x1b[31m"`,
    `         then sits\x1bc`,
    `    4  LX 2 \x1b[1A\x1b[2K`,
    `         after "go\x1b[31m"`,
    `         then sits\x1bc`,
  ]

  expect run_on(book) == CommandResult { exit_code: 0, stdout: sheet.join("\n") + "\n" }
}

// Choosing a department.

test "a department's sheet has only its cues, and only their scenes" {
  expect run_on(lighthouse, "sq") == CommandResult {
    exit_code: 0,
    stdout: "Act 1: The lamp room\n    3  SQ 1 wind and gulls\n    8  SQ 2 foghorn, far off\n"
      + "         after \"... a ship on the bar.\"\n",
  }

  expect run_on(lighthouse, "FLY").stdout == "Act 2: The rocks\n   13  FLY 1 storm cloth in\n"
  expect run_on(lighthouse, "LX SQ")
    == CommandResult { exit_code: 2, stderr: "usage: cue_sheet BOOK [DEPARTMENT]\n" }
}

test "a cue with a no-break space is on its department's sheet, and is checked" {
  expect run_on("*LX 1\n*\u{a0}LX 2\n*LX 3", "LX")
    == CommandResult { exit_code: 0, stdout: "    1  LX 1\n    2  \u{a0}LX 2\n    3  LX 3\n" }
  expect run_on("*LX\u{a0}4\n*LX \u{a0}\t4 dusk") == CommandResult {
    exit_code: 1,
    stdout: "    1  LX\u{a0}4\n    2  LX \u{a0}\t4 dusk\n",
    stderr: "line 2: LX 4 repeats line 1\n",
  }
}

test "a second cue under one marker is off its department's sheet, with no report" {
  expect run_on("*SQ 1\n*LX 2 + SQ 2\n*SQ 3", "SQ")
    == CommandResult { exit_code: 0, stdout: "    1  SQ 1\n    3  SQ 3\n" }
}

test "a department with no cue is reported last, as it was typed" {
  expect run_on(lighthouse, "Fog") == CommandResult { exit_code: 1, stderr: "no cue for Fog\n" }
  typed = each("", "LX 1", "lumière")
  expect run_on("*LX 1 *LX 1 *12 *lumière \"", "'{typed}'") == CommandResult {
    exit_code: 1,
    stderr: "the quotation at line 1, column 27 is never closed\nno cue for {typed}\n",
  }
}

// Reports about quotations.

test "a suspect quotation is reported, and the sheet is still printed" {
  expect run_on("*LX 1 6\" spot\n*SQ 2 bell\n*LX 3 8\" spot\n") == CommandResult {
    exit_code: 1,
    stdout: "    1  LX 1 6\n",
    stderr: "the quotation at line 1, column 8 hides a marker on line 2\n",
  }
}

test "only the first suspect is reported, and then an unfinished quotation" {
  expect run_on("@MAUD \"Late again.\n*LX 1 dusk\n@TOBIAS \"Yes.\"\n@MAUD \"Go.\"\n")
    == CommandResult {
      exit_code: 1,
      stderr: "the quotation at line 1, column 7 hides a marker on line 2\n"
        + "the quotation at line 4, column 11 is never closed\n",
    }
}

test "a book with no suspect fails only if a quotation is unfinished" {
  finished = run_on(lighthouse)
  expect finished.exit_code == 0 and finished.stderr == ""
  expect run_on(`"Go`)
    == CommandResult { exit_code: 1, stderr: "the quotation at line 1, column 1 is never closed\n" }
}

// Reports about numbering.

test "every numbering problem is reported, and the sheet is still printed" {
  expect run_on("*LX dusk\n*LX 1\n*LX 30\n# Two\n*LX 4\n*LX 5\n*lx 01.0\n*LX 1\n")
    == CommandResult {
      exit_code: 1,
      stdout: "    1  LX dusk\n    2  LX 1\n    3  LX 30\n"
        + "Two\n    5  LX 4\n    6  LX 5\n    7  lx 01.0\n    8  LX 1\n",
      stderr: "line 1: this LX cue has no number\n"
        + "line 5: LX 4 comes after LX 30 on line 3\n"
        + "line 7: LX 01.0 repeats line 2\n"
        + "line 8: LX 1 repeats line 2\n",
    }
}

test "a long number is reported whole" {
  nines = "9".repeat(5000)
  expect run_on("*a{nines}b\n*a{nines}").stderr
    == "line 2: A {nines} comes after A {nines}b on line 1\n"
}

test "quotations are reported first, and then only the department's problems" {
  expect run_on("*LX 2\n*LX 1\n*SQ 1\n*SQ 1\n@A \"Go\n*SQ 2\n", "SQ") == CommandResult {
    exit_code: 1,
    stdout: "    3  SQ 1\n    4  SQ 1\n",
    stderr: "the quotation at line 5, column 4 hides a marker on line 6\n"
      + "the quotation at line 5, column 4 is never closed\n"
      + "line 4: SQ 1 repeats line 3\n",
  }

  expect run_on("*LX 2\n*LX 1\n*SQ 1\n", "SQ")
    == CommandResult { exit_code: 0, stdout: "    3  SQ 1\n" }
}
