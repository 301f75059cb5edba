import ./brute_force { Moves, script, sector_count }
import ./sketches { arbitrary_loader, each_state, shrunk_alone, sketch, fill_letters }

// Shrinks a crash for a loader that finds a jumble on the listed disks, and is fine on the rest.
fn shrunk(steps: Str, cut: Size, faults: [Fault], bad: [Str]) -> Crash {
  trace = sketch(3, steps)
  shrunk_alone(Crash { cut, faults }, trace, image => {
    if bad.has(fill_letters(trace, image)) { :jumble } else { :save(9) }
  }).crash
}

test "faults that don't matter are dropped" {
  expect shrunk("0=abc", 1, [:torn(0, 0), :torn(0, 2)], [".b.", "ab."])
    == Crash { cut: 1, faults: [:torn(0, 2)] }
}

test "faults that only do harm together are both kept" {
  expect shrunk("0=abc", 1, [:torn(0, 0), :torn(0, 2)], [".b."]).faults.size == 2
}

test "tears become a lost write, if that does the same harm" {
  expect shrunk("0=ab 2=c", 2, [:torn(0, 0)], [".bc", "..c"]).faults == [:lost(0)]
}

test "the cut moves back to where it alone does the harm" {
  expect shrunk("0=a 1=b 2=c", 3, [:torn(1, 1), :torn(2, 2)], ["a.."]) == Crash { cut: 1 }
}

test "a write that's replaced by an earlier one is told as a reordering" {
  expect shrunk("0=a 0=b 1=c", 3, [:torn(1, 0)], ["ac."]).faults == [:late(0, 1)]
}

test "a fault isn't kept for changing one harm into another" {
  trace = sketch(2, "0=a 1=b confirm")
  failure = shrunk_alone(Crash { cut: 3, faults: [:lost(0), :lost(1)] }, trace, image => {
    match fill_letters(trace, image) {
      ".." => :nothing
      "ab" => :save(1)
      else => :jumble
    }
  })

  expect failure.harm == :corrupt and failure.crash.faults.size <= 1
}

test "whatever the loader, a shrunk failure replays and needs each of its faults" (
  moves: Moves,
  seed: u64,
) {
  trace = sketch(sector_count, script(moves))
  _ = each_state(trace, 1000, (cut, edit search) => {
    if arbitrary_loader(seed, search.image()).harm(trace.confirmed_save(cut)) is none { return }
    start = Crash.explaining(trace, cut, search.image())
    Failure { crash, harm } = shrunk_alone(start, trace, image => arbitrary_loader(seed, image))
    confirmed = trace.confirmed_save(crash.cut)
    expect crash.cut <= cut and crash.faults.size <= start.faults.size
    expect arbitrary_loader(seed, crash.replay(trace)).harm(confirmed) == harm
    for fault in crash.faults {
      rest = Crash { cut: crash.cut, faults: crash.faults.filter(other => other != fault) }
      expect arbitrary_loader(seed, rest.replay(trace)).harm(confirmed) is none
    }
  })
}

// Makes one change at a time, with no shortcuts.
fn plain_shrink(start: Crash, trace: Trace, load: pure fn([Content]) -> Loaded) -> Failure {
  var failure = Failure { crash: start, harm: harm_of(start, trace, load) else panic("it fails") }
  loop {
    crash = failure.crash
    tears = crash.faults.filter(fault => fault is :torn(_, _))
    losses = tears.map(tear => with_faults_replaced(crash, tear.step(), :lost(tear.step())))
    failure = try_candidates(failure, losses, trace, load)
      else try_dropping_fault(crash, trace, load)
      else try_candidates(failure, earlier_cut_candidates(crash, trace), trace, load)
      else try_candidates(failure, reordering_candidates(crash, trace), trace, load)
      else return failure
  }
}

test "the shortcuts don't change what a crash shrinks to" (moves: Moves, seed: u64) {
  trace = sketch(sector_count, script(moves))
  var known = Known()
  _ = each_state(trace, 1000, (cut, edit search) => {
    if arbitrary_loader(seed, search.image()).harm(trace.confirmed_save(cut)) is none { return }
    start = Crash.explaining(trace, cut, search.image())
    expect shrink(start, trace, edit known, image => arbitrary_loader(seed, image))
      == plain_shrink(start, trace, image => arbitrary_loader(seed, image))
  })
}
