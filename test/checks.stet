// How the megabyte tests report a failure. It passes up to `main`, which logs it and exits with 1.

pub data Unmet { what: Text }

pub fn check(holds: Bool, what: Str) {
  if not holds { fail Unmet { what } }
}

// Prints how long a step has taken, which has to be no more than seconds.
pub fn check_time(step: Str, start: MonotonicTime) {
  took = Clock.monotonic() - start
  Console.print("{step}: {took}")
  check(took < 10s, "it takes seconds to {step}")
}
