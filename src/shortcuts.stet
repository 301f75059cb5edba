// Shrinks just the failing disks that are likely to show a new way, as there can be millions.
import ./crash { Crash }
import ./disk { Content }
import ./game { Harm, Loaded }
import ./losses { Losses }
import ./shrink { Failure, Known }
import ./trace { Trace }

// A failing state, apart from which sectors of its writes are missing.
data Shape { cut: Size, harm: Harm, steps: List<Size> }

pub type Shrinker {
  shapes: Set<Shape> = Set(),
  known: Known = Known(),
  last_cut: Size? = none,  // The cut of the last disk that was shrunk.
}

pub fn Shrinker.new() -> Shrinker { Shrinker {} }

pub spec fn Shrinker.is_unused(self) -> Bool { @last_cut is none and @shapes.size == 0 }

pub spec fn Shrinker.suits(self, trace: Trace, load: pure fn([Content]) -> Loaded) -> Bool {
  shrink.are_minimal(@known, trace, load)
}

// Shrinks the disk that `losses` has moved to, or returns none if it's too like an earlier one.
// It's inline, as it runs for every failing disk.
pub inline fn Shrinker.shrink_if_new(
  edit self,
  edit losses: Losses,
  harm: Harm,
  load: pure fn([Content]) -> Loaded,
) -> Failure? {
  proved require @suits(losses.search.trace, load)
  claim identical(losses, old losses) and @suits(losses.search.trace, load)
  claim if result is some(failure) { failure.is_minimal(losses.search.trace, load) }

  // The very first is always shrunk.
  claim if (old self).is_unused() { result is not none }

  // Most failing states only add damage to a simpler one that does the same harm.
  if @last_cut is not none and losses.has_simpler(harm, load) { return none }
  crash = losses.crash()
  if not @add_shape(crash, harm) { return none }
  @move_to_cut(crash.cut)
  shrink.shrink(crash, losses.search.trace, edit @known, load)
}

// Returns false if a state of this shape has been shrunk already. If two long writes have to tear
// together, there's a state for each pair of sectors, and one of them is enough. States with a
// single tear are few, so each counts as new.
fn Shrinker.add_shape(edit self, crash: Crash, harm: Harm) -> Bool {
  steps = crash.faults.map(fault => fault.step())
  steps.size <= 1 or @shapes.add(Shape { cut: crash.cut, harm, steps })
}

// What's known is of little use to a later cut, and would pile up.
fn Shrinker.move_to_cut(edit self, cut: Size) {
  if @last_cut != cut { @known.clear() }
  @last_cut = cut
}
