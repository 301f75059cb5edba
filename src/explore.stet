// Runs a loader on every state of a trace, and finds each way that it loses progress.
import ./crash { Crash }
import ./disk { Content, Image }
import ./game { Loaded }
import ./losses { Losses, are_finished_cuts_safe }
import ./shortcuts { Shrinker }
import ./shrink { Failure }
import ./simple
import ./states { Coverage }
import ./trace { Trace }
import ./ways { Way }

// `failing` counts the states that lose progress. `failures` has one example of each way.
pub data Findings { coverage: Coverage, failing: Int, failures: List<Failure> }

pub type Verdict = safe | unfinished | loses_progress

pub fn Findings.verdict(self) -> Verdict {
  claim (result == :loses_progress) == (@failing > 0)
  claim (result == :safe) == (@failing <= 0 and @coverage.unfinished.size == 0)

  if @failing > 0 { return :loses_progress }
  if @coverage.unfinished.is_empty() { :safe } else { :unfinished }
}

pub fn explore(trace: Trace, limit: Int, load: pure fn([Content]) -> Loaded) -> Findings {
  require limit > 0
  claim every failure in result.failures { failure.is_minimal(trace, load) }
  claim result.failing >= 0 and (result.failing > 0) == (result.failures.size > 0)
  claim simple.are_harms_named(result.failures, result.coverage, trace, load)

  // If a power cut can leave a disk that loses progress, there's a failure to show, or else that
  // cut is listed as unfinished.
  claim every cut in 0..=trace.steps.size {
    every image: Image {
      if trace.can_leave(cut, image) and load(image).harm(trace.confirmed_save(cut)) is not none {
        result.failures.size > 0 or result.coverage.is_unfinished(cut)
      }
    }
  }

  var failing = 0, examples = Map<Way, Failure>()
  var losses = Losses.new(trace, limit), shrinker = Shrinker.new()
  while losses.next(load) is some(harm) {
    invariant every _, example in examples { example.is_minimal(trace, load) }

    // Any failing disk leaves an example to show.
    invariant failing >= 0 and (failing > 0) == (examples.size > 0)
    invariant if failing == 0 { losses.is_at_start() and shrinker.is_unused() }

    failing += 1
    if shrinker.shrink_if_new(edit losses, harm, load) is some(failure) {
      ways.keep_best(edit examples, failure, trace)
    }
  }

  // If no disk failed, there's no harm to miss, and looking for one would only take time.
  coverage = losses.search.coverage
  if failing == 0 { return Findings { coverage, failing, failures: [] } }

  var failures = examples.values()
  simple.add_missing_harms(edit failures, coverage, trace, load)
  failures.sort_by(failure => (failure.crash.faults.size, failure.crash.cut))
  Findings { coverage, failing, failures }
}

pub type Outcome = loss(Crash) | no_loss(Coverage)

// Tries the same disks as `explore`, but stops at the first that loses progress, and shrinks
// nothing.
pub fn find_loss(trace: Trace, limit: Int, load: pure fn([Content]) -> Loaded) -> Outcome {
  require limit > 0
  claim if result is :no_loss(coverage) { are_finished_cuts_safe(coverage, trace, load) }
  claim if result is :loss(crash) {
    crash.is_possible(trace) and shrink.harm_of(crash, trace, load) is not none
  }

  var losses = Losses.new(trace, limit)
  if losses.next(load) is none { return :no_loss(losses.search.coverage) }
  crash = losses.crash()
  if shrink.harm_of(crash, trace, load) is none { panic("the crash leaves this very disk") }
  :loss(crash)
}
