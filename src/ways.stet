// Tells the ways of losing progress apart, and chooses the example that's shown for each.
import ./crash { Fault }
import ./shrink { Failure }
import ./trace { Step, Trace }
import ./game

// What's left of a failure if you ignore which save and which sectors it happens to.
pub data Way { harm: game.Harm, last_step: Text?, faults: List<(FaultKind, Text)> }

pub type FaultKind = lost | torn | late

pub fn way_of(failure: Failure, trace: Trace) -> Way {
  var faults = List<(FaultKind, Text)>()
  for fault in failure.crash.faults {
    faults.push_unique((kind_of(fault), role_of(trace.steps[fault.step()])))
  }

  faults.sort_by(((kind, role)) => (Int(kind), role[..]))
  last_step = trace.steps[..failure.crash.cut].last().map(step => role_of(step))
  Way { harm: failure.harm, last_step, faults }
}

table kind_of(fault: Fault) -> FaultKind {
  :lost(_)    => :lost
  :torn(_, _) => :torn
  :late(_, _) => :late
}

fn role_of(step: Step) -> Text {
  match step.action {
    :write(write) => "write {write.label}"
    :flush => "flush"
    :confirm => "confirm"
  }
}

// The best example has the fewest faults, and then a confirmed save at stake. Lower is better.
pub fn rank(failure: Failure, trace: Trace) -> (Int, Bool) {
  (failure.crash.faults.size, trace.confirmed_save(failure.crash.cut) == 0)
}

// Makes the failure its way's example, unless that has one that's as good.
pub fn keep_best(edit examples: Map<Way, Failure>, failure: Failure, trace: Trace) {
  edit example = examples.get_or_insert(way_of(failure, trace), failure)
  if rank(failure, trace) < rank(example, trace) { example = failure }
}
