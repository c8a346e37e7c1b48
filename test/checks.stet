// How the scripts in this folder judge and time their work. It has no main, so it isn't one itself.

pub fn check(holds: Bool, problem: Str) {
  if not holds { panic("{problem}") }
}

// Returns what the work gave, and how long it took.
pub fn timed<T: Owned, E>(work: fn() -> T fails E) -> (T, Duration) {
  start = Clock.monotonic()
  answer = work()
  (answer, Clock.monotonic() - start)
}

// Prints how long the work took, and checks that against the limit.
pub fn check_time<T: Owned, E>(name: Str, limit: Duration, work: fn() -> T fails E) -> T {
  (answer, time) = timed(() => work())
  Console.print("{name}: {time}")
  check(time < limit, "{name}: too slow")
  answer
}
