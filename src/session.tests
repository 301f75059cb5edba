import ./crash { Crash, Fault }

// Even the broken routines look fine until the power fails.
test "with no power cut, each save is confirmed and loads back" (
  saves: SaveCount,
  sectors: SectorCount,
) {
  for routine in Routine.all {
    session = Session.new(routine, saves, sectors)
    trace = session.trace
    expect session.load(trace.image_after(0)) == :nothing
    expect trace.confirmed_save(trace.steps.size) == saves
    for number in 1..=saves {
      end = trace.steps.count(step => step.save <= number)
      expect session.load(trace.image_after(end)) == :save(number)
    }
  }
}

fn load_after(routine: Routine, cut: Size, faults: [Fault]) -> Loaded {
  session = Session.new(routine, 3, 4)
  session.load(Crash { cut, faults }.replay(session.trace))
}

test "a torn overwrite is a jumble, unless a checksum catches it" {
  expect load_after(:in_place, 6, [:torn(4, 2)]) == :jumble
  expect load_after(:in_place_checked, 6, [:torn(4, 2)]) == :nothing
}

test "a torn slot leaves the other one, if the loader looks there" {
  expect load_after(:slots, 4, [:torn(3, 6)]) == :save(1)
  expect load_after(:slots, 7, [:torn(6, 1)]) == :save(2)
  expect load_after(:slots_no_fallback, 4, [:torn(3, 6)]) == :nothing
}
