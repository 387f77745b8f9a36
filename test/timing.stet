// Shared by the scripts beside it. It has no `main`, so it isn't one itself.

import delta { Conflict }
import tasks

// `exit_code` becomes 1 once any work is wrong, or goes over the limits.
pub data Timer { limits: tasks.Limits, exit_code: u8 = 0 }

// Runs work that returns whether its answer was right, and prints how it went.
pub fn Timer.check(edit self, name: Str, work: concurrent fn() -> Bool fails Conflict) {
  started = Clock.monotonic()
  is_right = tasks.isolated(limits: @limits, work) catch e {
    Console.print("{name}: {e}")
    @exit_code = 1
    return
  }

  verdict = if is_right { "right" } else { "wrong" }
  Console.print("{name}: {verdict} in {Clock.monotonic() - started}")
  if not is_right { @exit_code = 1 }
}
