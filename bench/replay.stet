// Replays a thousand keystrokes on an awkward play of half a megabyte, and then scans the books
// that should be hardest. Every index and its suspects are compared with the plain reader's. Exits
// with 1 if one differs, or if scanning or stepping through the suspects is too slow to type with.

import io
import promptbook { Index, Suspect }
import random { Rng }
import ../tests/plain
import ./plays { Typist }
import ./timing { book_size }

const keystrokes = 1000
const time_allowed = 3ms  // for the median scan

// For the fastest scan that's followed by stepping through all the suspects. A busy machine can
// double the median, and a limit that allowed for that would let a search for each suspect pass.
const time_allowed_with_suspects = 5ms

type Trial {
  name: Text,
  index: Index = Index.new(),
  suspects: List<Suspect> = [],
  scans: List<Duration> = [],
  scans_with_suspects: List<Duration> = [],
  plain_reads: List<Duration> = [],
  mismatches: Int = 0,
}

fn Trial.scan(edit self, book: [u8]) {
  start = Clock.monotonic()
  ending = @index.scan(book)
  scanned = Clock.monotonic()
  @step_through_suspects(book)
  stepped = Clock.monotonic()
  expected = plain.read_book(book)
  @plain_reads.push(Clock.monotonic() - stepped)
  @scans.push(scanned - start)
  @scans_with_suspects.push(stepped - start)
  if plain.as_reading(@index, ending) != expected or @suspects != plain.suspects(book) {
    @mismatches += 1
  }
}

fn Trial.step_through_suspects(edit self, book: [u8]) {
  @suspects.clear()
  var from = 0
  while @index.next_suspect(book, from) is some(suspect) {
    @suspects.push(suspect)
    from = suspect.opened_at + 1
  }
}

fn median(times: [Duration]) -> Duration { times.sorted()[times.size / 2] }

fn typing(edit rng: Rng) -> Trial {
  var trial = Trial { name: "typing" }, typist = Typist.new(:awkward)
  var book = plays.made_up_book(edit rng, book_size, :awkward)
  for _ in 0..keystrokes {
    typist.press_key(edit rng, edit book, trial.index)
    trial.scan(book)
  }

  trial
}

fn noise(edit rng: Rng, name: Str, alphabet: [u8]) -> Trial {
  var trial = Trial { name }
  for shortfall in 0..64 {
    trial.scan(List.filled_by(book_size - shortfall, _ => alphabet[rng.below(alphabet.size)]))
  }

  trial
}

fn jumble(edit rng: Rng, name: Str, pieces: [Str]) -> Trial {
  var trial = Trial { name }
  for _ in 0..64 {
    var book = List<u8>()
    while book.size < book_size { book.extend(pieces[rng.below(pieces.size)]) }
    trial.scan(book)
  }

  trial
}

fn main() -> u8 {
  var rng = random.new(1)
  trials = [
    typing(edit rng),
    noise(edit rng, "only cues", "*"),
    noise(edit rng, "only quotes", "\""),
    noise(edit rng, "mostly escapes", `\\\\\\"*`),
    noise(edit rng, "mixed markers", "#@*\"\\\n"),
    noise(edit rng, "any bytes", List.filled_by(256, n => u8(n))),
    jumble(edit rng, "only suspects", ["\"\n*\""]),
    jumble(edit rng, "uneven suspects", ["\"\n*\"", "\"\n @\"", "\"a\n\t#\"", `""`]),
    jumble(edit rng, "stray quotes", ["\"", "\n", " ", "*"]),
  ]

  for trial in trials {
    scan = median(trial.scans)
    Console.print(
      "{trial.name}: {trial.scans.size} scans, {scan.micros()} us each, "
        + "or {median(trial.scans_with_suspects).micros()} us with the suspects, "
        + "against {median(trial.plain_reads).micros()} us a byte at a time"
    )

    if trial.mismatches > 0 { return io.report(1, "{trial.mismatches} indexes were wrong") }
    if scan > time_allowed {
      return io.report(1, "a scan should take at most {time_allowed}")
    }

    if trial.scans_with_suspects.all(time => time > time_allowed_with_suspects) {
      return io.report(1, "with its suspects, it should take at most {time_allowed_with_suspects}")
    }
  }

  0
}
