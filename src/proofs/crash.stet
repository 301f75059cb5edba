// What the proofs about replaying and explaining a crash need.
part of crash

// What a sector holds once the first `turns` steps of the order have had their turn.
spec fn Crash.held_after(self, trace: Trace, order: [Size], turns: Int, sector: Size) -> Content {
  require @cut <= trace.steps.size, 0 <= turns <= order.size
  claim (every turn in 0..turns { not @reaches(trace, order[turn], sector) }
      and result == trace.last_written(trace.flushed_steps(@cut), sector))
    or any last in 0..turns {
      @reaches(trace, order[last], sector)
        and trace.written(order[last], sector) == result
        and every turn in last + 1..turns { not @reaches(trace, order[turn], sector) }
    }

  if turns == 0 { return trace.last_written(trace.flushed_steps(@cut), sector) }
  step = order[turns - 1]
  if @reaches(trace, step, sector) and trace.written(step, sector) is some(content) {
    return content
  }

  @held_after(trace, order, turns - 1, sector)
}

// Says whether each of the first `count` faults is in the span of its step.
spec fn are_spans(spans: [Span], faults: [Fault], count: Int) -> Bool {
  count <= faults.size
    and every span in spans { span.start <= span.end <= count }
    and every at in 0..count {
      spans.get(faults[at].step()) is some(span) and span.start <= at < span.end
    }
}

spec fn is_written_from(trace: Trace, from: Int, cut: Int, sector: Int, content: Content) -> Bool {
  any step in from..cut { trace.written(step, sector) == content }
}

// A pending write has to tear at a sector, unless it or a later one puts the disk's content there.
spec fn must_tear(trace: Trace, cut: Int, image: [Content], step: Int, sector: Int) -> Bool {
  0 <= cut <= trace.steps.size
    and trace.flushed_steps(cut) <= step < cut
    and 0 <= sector < image.size
    and trace.written(step, sector) is not none
    and not is_written_from(trace, step, cut, sector, image[sector])
}

// `explaining` works backward. These two say what it has found, once it's back to sector `first` of
// the write in `step`.
spec fn marks_from(
  marks: [Bool],
  trace: Trace,
  cut: Int,
  image: [Content],
  step: Int,
  first: Int,
) -> Bool {
  marks.size == image.size and every sector, mark in marks {
    mark == is_written_from(
      trace,
      if sector < first { step + 1 } else { step },
      cut,
      sector,
      image[sector],
    )
  }
}

spec fn tears_from(
  faults: [Fault],
  trace: Trace,
  cut: Size,
  image: [Content],
  step: Size,
  first: Int,
) -> Bool {
  faults.all(fault => fault is :torn(torn, sector) and must_tear(trace, cut, image, torn, sector))
    and every later in step..cut {
      every sector in 0..image.size {
        if (later > step or sector >= first) and must_tear(trace, cut, image, later, sector) {
          faults.any(fault => fault is :torn(torn, place) and torn == later and place == sector)
        }
      }
    }
}

proof fn tears_explain(crash: Crash, trace: Trace, image: [Content]) {
  require trace.can_leave(crash.cut, image), crash.is_possible(trace)
  require tears_from(crash.faults, trace, crash.cut, image, trace.flushed_steps(crash.cut), 0)
  claim crash.replay(trace) == image

  left = crash.replay(trace)

  prove every sector in 0..image.size { left[sector] == image[sector] } by {
    steps = range_list(0, crash.cut)
    if steps.find_last_where(
      step => trace.flushed_steps(crash.cut) <= step
        and trace.written(step, sector) == image[sector]
    ) is some(last) {
      prove crash.reaches(trace, last, sector)
      prove every step in last + 1..crash.cut { not crash.reaches(trace, step, sector) }
    } else {
      prove every step in 0..crash.cut { not crash.reaches(trace, step, sector) }
    }
  }
}
