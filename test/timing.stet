// Checks a script's answers, and holds its queries to a limit on their CPU time.

import tasks

// For the single causes or a proven route, on a large network of cables.
pub const query_limit = 5s

// A pair has to take under 5 s in a built program too, and takes under 2 s. But a script's own
// build can take nearly twice as long.
pub const pair_limit = 10s

pub fn confirm(is_right: Bool, what: Str) {
  if is_right { return }
  Log.line("wrong: {what}")
  panic("a large network got a wrong answer")
}

pub fn confirm_within<E: Copy>(limit: Duration, what: Str, is_right: fn() -> Bool fails E) {
  limits = tasks.Limits { cpu: :total(limit) }
  was_right = tasks.isolated(limits: limits, () => is_right()) catch tasks.StopReport(report) {
    Log.line("stopped: {what}: {report}")
    panic("a query took too long, or panicked")
  }

  confirm(was_right, what)
}
