// Simple failures, each of whose harms a report has to name.
import ./crash { Crash }
import ./disk { Content }
import ./game { Loaded }
import ./shrink { Failure, harm_of }
import ./states { Coverage }
import ./trace { Trace }

// Says whether the crash has no fault, or just one lost write or torn sector, without which the
// game loads properly.
spec fn is_simple(crash: Crash, trace: Trace, load: pure fn([Content]) -> Loaded) -> Bool {
  crash.is_possible(trace) and match crash.faults {
    [] => true
    [:lost(_) | :torn(_, _)] => harm_of(Crash { cut: crash.cut }, trace, load) is none
    else => false
  }
}

// Says whether these failures have each harm that a simple one does at a finished cut.
pub spec fn are_harms_named(
  failures: [Failure],
  coverage: Coverage,
  trace: Trace,
  load: pure fn([Content]) -> Loaded,
) -> Bool {
  every crash: Crash {
    if is_simple(crash, trace, load)
        and not coverage.is_unfinished(crash.cut)
        and harm_of(crash, trace, load) is some(harm) {
      failures.any(failure => failure.harm == harm)
    }
  }
}
