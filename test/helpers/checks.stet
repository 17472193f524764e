// How every script reports a failure, and the time that something took.

pub fn check(holds: Bool, what: Str) {
  if not holds {
    Log.line("failed: {what}")
    panic("a check failed")
  }
}

pub fn timed(label: Str, work: fn()) { Console.print("  {label}: {time_of(work).ms()} ms") }

// The same, for work that does something so many times.
pub fn timed_each(label: Str, count: Int, work: fn()) {
  require count > 0

  elapsed = time_of(work)
  Console.print("  {label}: {elapsed.ms()} ms, {elapsed.micros() * 1000 / count} ns each")
}

fn time_of(work: fn()) -> Duration {
  start = Clock.monotonic()
  work()
  Clock.monotonic() - start
}
