// What all the benches measure by.

// Every time limit is for a book of about this size.
pub const book_size = 512 * 1024

// A busy machine only ever adds time, so the fastest run is the one to judge.
pub fn fastest_of(runs: Int, work: fn()) -> Duration {
  var fastest = 1h
  for _ in 0..runs {
    start = Clock.monotonic()
    work()
    fastest = min(fastest, Clock.monotonic() - start)
  }

  fastest
}
