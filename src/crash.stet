// One particular power cut, and the disk that it leaves.
part proofs/crash

import ./disk { Content, Image }
import ./trace { Trace }

// What can happen to a pending write, which is named by its step.
pub type Fault =
  | lost(step: Size)                // none of it lands
  | torn(step: Size, sector: Size)  // this one of its sectors doesn't land
  | late(step: Size, after: Size)   // it's held back until a later pending write has had its turn

pub fn Fault.step(self) -> Size {
  match self {
    :lost(step) | :torn(step, _) | :late(step, _) => step
  }
}

// The power fails once `cut` steps are done. Pending writes land whole and in order, except as the
// faults say.
pub data Crash { cut: Size, faults: List<Fault> = [] }

pub fn Crash.without_fault(self, at: Int) -> Crash {
  require 0 <= at < @faults.size
  claim result.cut == @cut and result.faults.size == @faults.size - 1
  claim every i in 0..result.faults.size {
    result.faults[i] == @faults[if i < at { i } else { i + 1 }]
  }

  Crash { cut: @cut, faults: @faults[..at] + @faults[at + 1..] }
}

// The reasons that a fault can't happen.
pub table Impossible | message: Str {
  after_cut          | "it names a step that comes after the power cut"
  not_a_write        | "it names a step that isn't a write"
  flushed            | "it would undo a completed flush"
  outside_write      | "that write doesn't cover that sector"
  not_later          | "a write can only be held back until after a later one"
}

pub fn Fault.why_impossible(self, trace: Trace, cut: Size) -> Impossible? {
  require cut <= trace.steps.size

  // A fault is only allowed on a write that no completed flush has followed.
  claim if result is none {
    @step() < cut and every later in @step()..cut { trace.steps[later].action is not :flush }
  }

  step = @step()
  if step >= cut { return :after_cut }
  :write(write) = trace.steps[step].action else return :not_a_write
  if step < trace.flushed_steps(cut) { return :flushed }
  match self {
    :lost(_) => none
    :torn(_, sector) => if write.covers(sector) { none } else { :outside_write }
    :late(_, after) => {
      if after <= step { return :not_later }
      if after >= cut { return :after_cut }
      if trace.steps[after].action is :write(_) { none } else { :not_a_write }
    }
  }
}

pub fn Crash.is_possible(self, trace: Trace) -> Bool {
  @cut <= trace.steps.size and @faults.all(fault => fault.why_impossible(trace, @cut) is none)
}

// Returns the disk that the crash leaves.
pub fn Crash.replay(self, trace: Trace) -> Image {
  require @is_possible(trace)
  claim never panics

  // No flush is undone.
  claim trace.can_leave(@cut, result)

  // A sector holds the last write to reach it, or what was flushed if none does.
  claim every sector, content in result {
    if any step in 0..@cut { @reaches(trace, step, sector) } {
      any last in 0..@cut {
        @reaches_last(trace, last, sector) and trace.written(last, sector) == content
      }
    } else {
      content == trace.last_written(trace.flushed_steps(@cut), sector)
    }
  }

  flushed = trace.flushed_steps(@cut)
  order = @landing_order(flushed)
  spans = @fault_spans()
  var image = trace.image_after(flushed)
  for turn, step in order {
    invariant image.size == trace.sector_count
    invariant every sector, content in image { content == @held_after(trace, order, turn, sector) }

    :write(write) = trace.steps[step].action else continue
    faults = @faults[spans[step].start..spans[step].end]
    prove every fault: Fault {
      if fault.step() == step { faults.has(fault) == @faults.has(fault) }
    }

    if faults.has(:lost(step)) { continue }
    for offset, content in write.contents {
      invariant image.size == trace.sector_count
      invariant every sector, held in image {
        held == @held_after(
          trace,
          order,
          if sector < write.first + offset { turn + 1 } else { turn },
          sector,
        )
      }

      sector = write.first + offset
      if not faults.has(:torn(step, sector)) { image[sector] = content }
    }
  }

  image
}

data Span { start: Size = 0, end: Size = 0 }

// Returns, for each step, a part of the list that has all of its faults. A long routine that never
// flushes can have hundreds, which are too many to go through for every sector.
fn Crash.fault_spans(self) -> List<Span> {
  require @faults.all(fault => fault.step() < @cut)
  claim result.size == @cut and are_spans(result, @faults, @faults.size)

  var spans = List.filled(@cut, Span {})
  for at, fault in @faults {
    edit span = spans[fault.step()]
    if span.end == 0 { span.start = at }
    span.end = at + 1
  }

  spans
}

// Says whether this step is a pending write that puts something in the sector, despite the faults.
spec fn Crash.reaches(self, trace: Trace, step: Size, sector: Size) -> Bool {
  @cut <= trace.steps.size
    and trace.flushed_steps(@cut) <= step < @cut
    and trace.written(step, sector) is not none
    and not @faults.has(:lost(step))
    and not @faults.has(:torn(step, sector))
}

// A write lands after those that it waits for, and after the earlier ones that aren't late.
spec fn Crash.lands_after(self, step: Size, other: Size) -> Bool {
  if step > other {
    every fault in @faults { not (fault is :late(held, _) and held == other) }
  } else {
    step < other and @faults.has(:late(step, other))
  }
}

spec fn Crash.reaches_last(self, trace: Trace, last: Size, sector: Size) -> Bool {
  @reaches(trace, last, sector) and every step in 0..@cut {
    not (@reaches(trace, step, sector) and @lands_after(step, last))
  }
}

// Returns the pending steps, in the order that the disk gets to them. A late write goes right after
// the last of those that it waits for, even if that one is late too.
fn Crash.landing_order(self, flushed: Size) -> List<Size> {
  claim every step in result { flushed <= step < @cut }
  claim every step in flushed..@cut { result.has(step) }
  claim every j in 0..result.size {
    every i in 0..j { not @lands_after(result[i], result[j]) }
  }

  if not @faults.any(fault => fault is :late(_, _)) {
    return List.filled_by(@cut - flushed, at => Size(flushed + at))
  }

  var order = List<Size>()
  for step in reverse flushed..@cut {
    invariant every later in order { step <= later < @cut }

    awaited = if @is_late(step) {
      order.find_last_where(later => @faults.has(:late(step, later)))
    } else {
      none
    }

    order.insert(if awaited is some(at) { at + 1 } else { 0 }, step)
  }

  order
}

fn Crash.is_late(self, step: Size) -> Bool {
  @faults.any(fault => fault is :late(held, _) and held == step)
}

// Returns a crash that leaves this disk, which has to be one that the cut can leave. Tears are
// enough to explain any such disk, since a lost or an overtaken write only leaves sectors with an
// older content.
pub fn Crash.explaining(trace: Trace, cut: Size, image: [Content]) -> Crash {
  require cut <= trace.steps.size
  claim result.cut == cut and result.is_possible(trace)
  claim if trace.can_leave(cut, image) { result.replay(trace) == image } by {
    tears_explain(result, trace, image)
  }

  var faults = List<Fault>(), is_explained = List.filled(image.size, false)
  for step in reverse trace.flushed_steps(cut)..cut {
    // The writes from here on have just the tears that they need.
    invariant tears_from(faults, trace, cut, image, step, 0)
    invariant marks_from(is_explained, trace, cut, image, step, 0)

    :write(write) = trace.steps[step].action else continue
    for offset, content in reverse write.contents {
      invariant marks_from(is_explained, trace, cut, image, step, write.first + offset)
      invariant tears_from(faults, trace, cut, image, step, write.first + offset)

      sector = write.first + offset
      if content == image[sector] { is_explained[sector] = true }
      if not is_explained[sector] { faults.push(:torn(step, sector)) }
    }
  }

  faults.reverse()
  Crash { cut, faults }
}
