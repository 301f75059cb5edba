// Turns a crash that loses progress into a minimal one.
//
// A `try_` function replays what it makes, and only returns a failure. A `with_` function makes one
// crash, and a `_candidates` function a list of them, which may do no harm at all.
import ./crash { Crash, Fault }
import ./disk { Content }
import ./game { Harm, Loaded }
import ./trace { Trace, Write }

pub data Failure { crash: Crash, harm: Harm }

// Replays the crash, runs the loader on the disk that it leaves, and judges what that loads.
pub fn harm_of(crash: Crash, trace: Trace, load: pure fn([Content]) -> Loaded) -> Harm? {
  // The claims about failures all use this function, so here it's held to the steps themselves.
  claim (result is none) == match load(crash.replay(trace)) {
    :save(number) => confirms_none_after(trace, crash.cut, number)
    :nothing => confirms_none_after(trace, crash.cut, 0)
    :jumble => false
  }

  load(crash.replay(trace)).harm(trace.confirmed_save(crash.cut))
}

spec fn confirms_none_after(trace: Trace, cut: Size, save: Size) -> Bool {
  every at, step in trace.steps {
    if at < cut and step.action is :confirm { step.save <= save }
  }
}

// Says whether the crash can happen and does its harm, and needs every one of its faults: without
// any one, the game loads properly.
pub spec fn Failure.is_minimal(self, trace: Trace, load: pure fn([Content]) -> Loaded) -> Bool {
  @crash.is_possible(trace)
    and harm_of(@crash, trace, load) == @harm
    and every at in 0..@crash.faults.size { harm_of(@crash.without_fault(at), trace, load) is none }
}

// What the crashes that were met in earlier calls of `shrink` came down to.
pub type Known = Map<Crash, Failure>

pub spec fn are_minimal(known: Known, trace: Trace, load: pure fn([Content]) -> Loaded) -> Bool {
  every _, failure in known { failure.is_minimal(trace, load) }
}

// Returns a minimal failure. Crashes with many faults tend to meet on the way there, and `known`
// saves going the rest of it again.
//
// It terminates because each change leaves fewer faults, or else fewer tears, or else fewer lost
// writes, or else an earlier cut.
pub fn shrink(
  start: Crash,
  trace: Trace,
  edit known: Known,
  load: pure fn([Content]) -> Loaded,
) -> Failure {
  proved require are_minimal(known, trace, load)
  claim result.is_minimal(trace, load) and are_minimal(known, trace, load)

  harm = harm_of(start, trace, load) else panic("a crash that's shrunk has to lose progress")
  var failure = Failure { crash: start, harm }
  failure =
    try_candidates(failure, [with_hidden_writes_lost(start, trace)], trace, load) else failure
  var met = List<Crash>()
  loop {
    if known.get(failure.crash) is some(minimal) {
      failure = minimal
      break
    }

    met.push(failure.crash)

    // Whole writes come first. Putting back one sector of a write that vanished would turn the
    // failure into a tear, which may do a different harm.
    failure = try_losing_whole_write(failure, trace, load)
      else try_dropping_fault(failure.crash, trace, load)
      else try_candidates(failure, earlier_cut_candidates(failure.crash, trace), trace, load)
      else try_candidates(failure, reordering_candidates(failure.crash, trace), trace, load)
      else break
  }

  for crash in take met { known[crash] = failure }
  failure
}

// Tells a lost write as a reordering, if that does the same harm. Unlike `shrink`, it never ends at
// another harm.
pub fn preferring_reordering(
  failure: Failure,
  trace: Trace,
  load: pure fn([Content]) -> Loaded,
) -> Failure {
  proved require failure.is_minimal(trace, load) and failure.crash.faults.size <= 1
  claim result.is_minimal(trace, load) and result.harm == failure.harm

  try_candidates(failure, reordering_candidates(failure.crash, trace), trace, load) else failure
}

// Any harm counts here, so that no fault is kept just because it changes how the game is broken.
fn try_dropping_fault(crash: Crash, trace: Trace, load: pure fn([Content]) -> Loaded) -> Failure? {
  claim if result is some(found) { harm_of(found.crash, trace, load) == found.harm }
  claim if result is none {
    every at in 0..crash.faults.size { harm_of(crash.without_fault(at), trace, load) is none }
  }

  for at in 0..crash.faults.size {
    smaller = crash.without_fault(at)
    if harm_of(smaller, trace, load) is some(harm) { return Failure { crash: smaller, harm } }
  }

  none
}

// Returns the first of the candidates that does the same harm as the failure.
fn try_candidates(
  failure: Failure,
  candidates: [Crash],
  trace: Trace,
  load: pure fn([Content]) -> Loaded,
) -> Failure? {
  claim if result is some(found) { harm_of(found.crash, trace, load) == found.harm }
  claim if result is some(found) { found.harm == failure.harm and candidates.has(found.crash) }

  for crash in candidates {
    if harm_of(crash, trace, load) == failure.harm { return Failure { crash, harm: failure.harm } }
  }

  none
}

// With this, a report only speaks of a tear if losing the whole write wouldn't do the same.
fn try_losing_whole_write(
  failure: Failure,
  trace: Trace,
  load: pure fn([Content]) -> Loaded,
) -> Failure? {
  claim if result is some(found) { harm_of(found.crash, trace, load) == found.harm }

  var tried = List<Size>()
  for fault in failure.crash.faults {
    :torn(step, _) = fault else continue
    if tried.has(step) { continue }
    tried.push(step)
    crash = with_faults_replaced(failure.crash, step, :lost(step))
    if harm_of(crash, trace, load) == failure.harm { return Failure { crash, harm: failure.harm } }
  }

  none
}

// Given a crash with only tears, this loses each torn write that later ones cover the rest of. That
// leaves the same disk, so it's a shortcut: `try_losing_whole_write` would lose them one at a time.
fn with_hidden_writes_lost(crash: Crash, trace: Trace) -> Crash {
  var faults_by_step = List.filled(crash.cut, List<Fault>())
  for fault in crash.faults { faults_by_step[fault.step()].push(fault) }

  var is_covered = List.filled(trace.sector_count, false)
  for step in reverse trace.flushed_steps(crash.cut)..crash.cut {
    :write(write) = trace.steps[step].action else continue
    edit faults = faults_by_step[step]
    var is_hidden = true
    for sector in write.first..write.first + write.contents.size {
      if is_covered[sector] or faults.has(:torn(step, sector)) { continue }
      is_covered[sector] = true
      is_hidden = false
    }

    if is_hidden and not faults.is_empty() { faults = [:lost(step)] }
  }

  Crash { cut: crash.cut, faults: faults_by_step.flat_map(faults => faults) }
}

fn earlier_cut_candidates(crash: Crash, trace: Trace) -> List<Crash> {
  var candidates = List<Crash>()
  for cut in trace.flushed_steps(crash.cut)..crash.cut {
    faults = crash.faults.filter(fault => fault.why_impossible(trace, cut) is none)
    candidates.push(Crash { cut, faults })
  }

  candidates
}

// A write that seems to have vanished may have been overwritten by an earlier one that landed late.
// That needs less of the disk, since it drops nothing.
fn reordering_candidates(crash: Crash, trace: Trace) -> List<Crash> {
  claim every other in result {
    other.cut == crash.cut and other.faults.size <= crash.faults.size
  }

  var candidates = List<Crash>()
  for fault in crash.faults {
    :lost(step) = fault else continue
    :write(lost) = trace.steps[step].action else panic("only a write can be lost")
    for earlier in reverse trace.flushed_steps(crash.cut)..step {
      :write(write) = trace.steps[earlier].action else continue
      if overlap(write, lost) and crash.faults.all(other => other.step() != earlier) {
        candidates.push(with_faults_replaced(crash, step, :late(earlier, step)))
      }
    }
  }

  candidates
}

fn overlap(a: Write, b: Write) -> Bool { a.covers(b.first) or b.covers(a.first) }

// Returns the crash with `fault` in place of all the faults of this step.
fn with_faults_replaced(crash: Crash, step: Size, fault: Fault) -> Crash {
  claim result.cut == crash.cut
  claim if crash.faults.any(other => other.step() == step) {
    result.faults.size <= crash.faults.size
  }

  var faults = crash.faults.filter(other => other.step() != step)
  faults.push(fault)
  faults.sort_by(other => other.step())
  Crash { cut: crash.cut, faults }
}
