// Holds a script's queries to a limit on their CPU time.

import tasks

pub fn confirm_within<E: Copy>(limit: Duration, what: Str, is_right: fn() -> Bool fails E) {
  limits = tasks.Limits { cpu: :total(limit) }
  was_right = tasks.isolated(limits: limits, () => is_right()) catch tasks.StopReport(report) {
    Log.line("stopped: {what}: {report}")
    panic("a query took too long, or panicked")
  }

  if was_right { return }
  Log.line("wrong: {what}")
  panic("a large network got a wrong answer")
}
