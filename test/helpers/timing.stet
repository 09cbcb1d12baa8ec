// Holds a call to a time limit.

import symmetry

// Logs how long the call takes, and panics if its answer is wrong or late.
pub fn timed(name: Str, limit: Duration, is_right: fn() -> Bool fails symmetry.Problem) {
  start = Clock.monotonic()
  was_right = is_right()
  took = Clock.monotonic() - start
  Log.line("{name} took {took}")
  if not was_right { panic("wrong answer") }
  if took > limit { panic("too slow") }
}
