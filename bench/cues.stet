// Times a scan of half a megabyte along with each question about all of its cues, for a play and
// for the books that should be hardest. Exits with 1 if one is too slow, or gives the wrong count.

import io
import promptbook { Index }
import random
import ./timing { book_size, fastest_of }

const play_time_allowed = 5ms
const time_allowed = 100ms

type Question = problems | forwards | backwards | departments | missing_name

// `department` is the one that's stepped through, and has `cues` cues.
data Trial {
  name: Text,
  book: List<u8>,
  department: Text,
  cues: Int,
  problems: Int,
  allowed: Duration = time_allowed,
  runs: Int = 9,
}

// Returns how many things were found.
fn ask(index: Index, trial: Trial, question: Question) -> Int {
  var count = 0
  match question {
    :problems => count = index.numbering_problems(trial.book).size
    :departments => count = index.departments(trial.book).size
    :missing_name => count = Int(index.find_cue(trial.book, "{trial.department} 7.7Z") is not none)
    :forwards => {
      var from = 0
      while index.next_cue(trial.book, trial.department, from) is some(cue) {
        (from, count) = (cue + 1, count + 1)
      }
    }
    :backwards => {
      var before: Int = trial.book.size
      while index.previous_cue(trial.book, trial.department, before) is some(cue) {
        (before, count) = (cue, count + 1)
      }
    }
  }

  count
}

fn Trial.is_right(self, question: Question, count: Int) -> Bool {
  match question {
    :problems => count == @problems
    :forwards | :backwards => count == @cues
    :departments => (count == 0) == (@cues == 0)
    :missing_name => count == 0
  }
}

// A play of 5,000 cues, of which every hundredth repeats the first.
fn play() -> Trial {
  departments = ["LX", "SQ", "FLY", "AV"]
  var book = List<u8>()
  for n in 0..5000 {
    book.extend(
      "*{departments[n % 4]} {if n % 100 == 0 { 1 } else { n }}.5 the lamp turns slowly\n"
    )
    book.extend("@MAUD \"There is *never* a ship on the bar, and I have kept this light.\"\n")
  }

  Trial {
    name: "a play",
    book,
    department: "lx",
    cues: 1250,
    problems: 49,
    allowed: play_time_allowed,
    runs: 200,  // Nine would all fall in one busy moment.
  }
}

// Returns the nth of A, B, ... Z, AA, AB and so on.
fn letters(n: Int) -> Text {
  var text = "", rest = n
  while rest >= 0 {
    text.insert(0, "{Char(u8('A' + rest % 26))}")
    rest = rest / 26 - 1
  }

  text
}

fn joined(count: Int, cue: fn(Int) -> Text) -> List<u8> {
  List.filled_by(count, n => cue(n)).join("").into_bytes()
}

fn trials() -> List<Trial> {
  var rng = random.new(1), shuffled = List.filled_by(76_000, n => n)
  rng.shuffle(edit shuffled)
  falls = List.filled_by(shuffled.size - 1, n => Int(shuffled[n + 1] < shuffled[n])).sum()
  half = book_size / 2
  [
    play(),
    Trial {
      name: "bare markers",
      book: joined(book_size, _ => "*"),
      department: "A",
      cues: 0,
      problems: 0,
    },
    Trial {
      name: "unnumbered",
      book: joined(half, n => if n == 0 { "*a1" } else { "*a" }),
      department: "A",
      cues: half,
      problems: half - 1,
    },
    Trial {
      name: "repeats",
      book: joined(175_000, _ => "*a1"),
      department: "A",
      cues: 175_000,
      problems: 174_999,
    },
    Trial {
      name: "shuffled",
      book: joined(shuffled.size, n => "*a{shuffled[n]}"),
      department: "A",
      cues: shuffled.size,
      problems: falls,
    },
    Trial {
      name: "departments",
      book: joined(91_000, n => "*{letters(n)}1"),
      department: "A",
      cues: 1,
      problems: 0,
    },
    Trial {
      name: "every part",
      book: joined(62_000, n => "*{letters(n)}1.1a"),
      department: "A",
      cues: 1,
      problems: 0,
    },
    Trial {
      name: "a long number",
      book: joined(87_000, n => if n == 0 { "*a{"0".repeat(half)}1" } else { "*a1" }),
      department: "A",
      cues: 87_000,
      problems: 86_999,
    },
    Trial {
      name: "a long department",
      book: joined(87_000, n => if n == 0 { "*{"a".repeat(half)}1" } else { "*a1" }),
      department: "A".repeat(half),
      cues: 1,
      problems: 86_998,
    },
  ]
}

fn main() -> u8 {
  var index = Index.new()
  for trial in trials() {
    var line = "{trial.name}, {trial.book.size} bytes:"
    for question in Question.all {
      var counts = List<Int>()
      fastest = fastest_of(trial.runs, () => {
        _ = index.scan(trial.book)
        counts.push(ask(index, trial, question))
      })

      if counts.first_where(count => not trial.is_right(question, count)) is some(count) {
        return io.report(1, "{trial.name}: {question.name} gave {count}")
      }

      line.add(" {question.name} {fastest.micros()} us")
      if fastest > trial.allowed {
        return io.report(1, "{trial.name}: {question.name} took {fastest}, over {trial.allowed}")
      }
    }

    Console.print(line)
  }

  0
}
