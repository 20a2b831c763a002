// What the scripts in test/ have in common.
import ../../splice { Problem }

pub const array_limit = 64 * 1024 * 1024

pub fn check(what: Str, holds: Bool) {
  if not holds { panic("it isn't true that {what}") }
}

// The best time of some rounds, since other work shares the machine. The work returns a number
// that depends on all of it, and that has to be at least `least`.
pub fn time_of(work: fn() -> Int fails Problem, rounds: Int = 3, least: Int = 1) -> Duration {
  var best = 1h
  for _ in 0..rounds {
    start = Clock.monotonic()
    check("there's a result", work() >= least)
    best = min(best, Clock.monotonic() - start)
  }

  best
}
