// The stopwatch and the report for the programs in this folder. They run in real time, which a
// test's simulated clock can't measure.

import fuzzynum { Problem }

pub type Report { has_failure: Bool = false }

pub fn Report.new() -> Report { Report {} }

// Runs a case and prints how it went. It passes if it comes out right within the limit.
pub fn Report.check(
  edit self,
  title: Str,
  is_right: fn() -> Bool fails Problem,
  limit: Duration = 10s,
) {
  var was_right = false
  taken = time_of(() => { was_right = is_right() })
  verdict = if was_right { "right" } else { "wrong" }
  Console.print("{title} took {taken} of the {limit} allowed, and came out {verdict}.")
  if not was_right or taken > limit { @has_failure = true }
}

pub fn Report.exit_code(self) -> u8 {
  if @has_failure { 1 } else { 0 }
}

pub fn time_of(work: fn() fails Problem) -> Duration {
  start = Clock.monotonic()
  work()
  Clock.monotonic() - start
}
