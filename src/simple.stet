// Simple failures, each of whose harms a report has to name.
part proofs/simple

import ./crash { Crash, Fault }
import ./disk { Content }
import ./game { Loaded }
import ./shrink { Failure, harm_of }
import ./states { Coverage }
import ./trace { Trace, Write }
import ./ways

// Says whether the crash has no fault, or just one lost write or torn sector, without which the
// game loads properly.
spec fn is_simple(crash: Crash, trace: Trace, load: pure fn([Content]) -> Loaded) -> Bool {
  crash.is_possible(trace) and match crash.faults {
    [] => true
    [:lost(_) | :torn(_, _)] => harm_of(Crash { cut: crash.cut }, trace, load) is none
    else => false
  }
}

// Says whether these failures have each harm that a simple one does at a finished cut.
pub spec fn are_harms_named(
  failures: [Failure],
  coverage: Coverage,
  trace: Trace,
  load: pure fn([Content]) -> Loaded,
) -> Bool {
  every crash: Crash {
    if is_simple(crash, trace, load)
        and not coverage.is_unfinished(crash.cut)
        and harm_of(crash, trace, load) is some(harm) {
      failures.any(failure => failure.harm == harm)
    }
  }
}

// Adds a failure for each such harm that none of them does. The search can miss one, since
// shrinking may end at another harm, and a duplicate disk is only shrunk at its first cut.
pub fn add_missing_harms(
  edit failures: List<Failure>,
  coverage: Coverage,
  trace: Trace,
  load: pure fn([Content]) -> Loaded,
) {
  claim are_harms_named(failures, coverage, trace, load)

  // The others are all kept, and each new one is minimal and the first to do its harm.
  claim (old failures).is_prefix_of(failures)
  claim every at in old failures.size..failures.size {
    failures[at].is_minimal(trace, load)
      and every earlier in 0..at { failures[earlier].harm != failures[at].harm }
  }

  candidates = simple_failures(coverage, trace, load)
    .sorted_by(failure => (ways.rank(failure, trace), tie_break(failure.crash)))

  // Sorting loses no harm, and then each candidate's harm is named once it has had its turn.
  prove are_harms_named(candidates, coverage, trace, load)
  for turn, candidate in candidates {
    invariant every done in candidates[..turn] {
      failures.any(failure => failure.harm == done.harm)
    }

    if failures.any(failure => failure.harm == candidate.harm) { continue }
    failures.push(shrink.preferring_reordering(candidate, trace, load))
  }
}

// Of simple failures that rank the same, the best has the earliest cut, then no tear, and then the
// earliest write and the lowest sector. Lower is better.
fn tie_break(crash: Crash) -> (Size, Bool, Size, Size) {
  match crash.faults {
    [] => (crash.cut, false, 0, 0)
    [:lost(step)] => (crash.cut, false, step, 0)
    [:torn(step, sector)] => (crash.cut, true, step, sector)
    else => panic("a simple failure has at most one lost write or torn sector")
  }
}

// Returns the simple failures at the finished cuts. Their order doesn't matter.
fn simple_failures(
  coverage: Coverage,
  trace: Trace,
  load: pure fn([Content]) -> Loaded,
) -> List<Failure> {
  claim are_harms_named(result, coverage, trace, load)
  claim every failure in result {
    failure.is_minimal(trace, load) and failure.crash.faults.size <= 1
  }

  var found = List<Failure>()
  for cut in 0..trace.steps.size + 1 {
    invariant every crash: Crash {
      if crash.cut < cut
          and is_simple(crash, trace, load)
          and not coverage.is_unfinished(crash.cut)
          and harm_of(crash, trace, load) is some(harm) {
        found.any(failure => failure.harm == harm)
      }
    }

    if not coverage.unfinished.any(each => each.cut == cut) {
      found.append(failures_at(cut, trace, load))
    }
  }

  found
}

fn failures_at(cut: Size, trace: Trace, load: pure fn([Content]) -> Loaded) -> List<Failure> {
  require cut <= trace.steps.size
  claim every failure in result {
    failure.is_minimal(trace, load) and failure.crash.faults.size <= 1
  }

  claim every crash: Crash {
    if crash.cut == cut
        and is_simple(crash, trace, load)
        and harm_of(crash, trace, load) is some(harm) {
      result.any(failure => failure.harm == harm)
    }
  }

  if harm_of(Crash { cut }, trace, load) is some(harm) {
    return [Failure { crash: Crash { cut }, harm }]
  }

  var failures = List<Failure>()
  crashes = lost_writes_and_tears(trace, cut).map(fault => Crash { cut, faults: [fault] })
  for at, crash in crashes {
    invariant every done in crashes[..at] {
      if harm_of(done, trace, load) is some(harm) { failures.any(failure => failure.harm == harm) }
    }

    if harm_of(crash, trace, load) is some(harm) { failures.push(Failure { crash, harm }) }
  }

  prove every crash: Crash {
    if crash.cut == cut
        and is_simple(crash, trace, load)
        and harm_of(crash, trace, load) is not none {
      crashes.has(crash)
    }
  } by {
    if is_replaced(trace, crash.faults[0].step(), cut) { replaced_write_hides_fault(crash, trace) }
  }

  failures
}

// Returns each lost write and torn sector that the cut allows. A write that a later one replaces is
// left out, as no single fault on it shows, and there can be hundreds.
fn lost_writes_and_tears(trace: Trace, cut: Size) -> List<Fault> {
  require cut <= trace.steps.size
  claim every fault: Fault {
    if fault is not :late(_, _) and fault.why_impossible(trace, cut) is none {
      result.has(fault) or is_replaced(trace, fault.step(), cut)
    }
  }

  var faults = List<Fault>()
  for step in trace.flushed_steps(cut)..cut {
    invariant every fault: Fault {
      if fault.step() < step
          and fault is not :late(_, _)
          and fault.why_impossible(trace, cut) is none {
        faults.has(fault) or is_replaced(trace, fault.step(), cut)
      }
    }

    :write(write) = trace.steps[step].action else continue
    if is_replaced(trace, step, cut) { continue }
    faults.push(:lost(step))
    faults.append(tears_of(step, write))
  }

  faults
}

fn tears_of(step: Size, write: Write) -> List<Fault> {
  claim every sector: Size {
    if write.covers(sector) { result.has(:torn(step, sector)) }
  }

  List.filled_by(write.contents.size, offset => Fault.torn(step, write.first + offset))
}

// Says whether a later write before the cut covers every sector of this one.
fn is_replaced(trace: Trace, step: Size, cut: Size) -> Bool {
  require step < cut <= trace.steps.size

  :write(write) = trace.steps[step].action else return false
  trace.steps[step + 1..cut].any(
    later => later.action is :write(other)
      and other.covers(write.first)
      and other.covers(write.first + write.contents.size - 1)
  )
}
