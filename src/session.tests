import ./crash { Crash, Fault }
import ./routines/catalog { BuiltIn }

// Even the broken routines look fine until the power fails.
test "with no power cut, each save is confirmed and loads back" (
  saves: SaveCount,
  sectors: SectorCount,
) {
  for routine in BuiltIn.all {
    session = Session.new(:built_in(routine), saves, sectors)
    trace = session.trace
    expect session.load(trace.image_after(0)) == :nothing
    expect trace.confirmed_save(trace.steps.size) == saves
    for number in 1..=saves {
      end = trace.steps.count(step => step.save <= number)
      expect session.load(trace.image_after(end)) == :save(number)
    }
  }
}

fn load_after(routine: BuiltIn, cut: Size, faults: [Fault]) -> Loaded {
  session = Session.new(:built_in(routine), 3, 4)
  session.load(Crash { cut, faults }.replay(session.trace))
}

test "a torn overwrite is a jumble, unless a checksum catches it" {
  expect load_after(:in_place, 6, [:torn(4, 2)]) == :jumble
  expect load_after(:in_place_checked, 6, [:torn(4, 2)]) == :nothing
}

test "a torn slot leaves the other one, if the loader looks there" {
  expect load_after(:slots, 4, [:torn(3, 6)]) == :save(1)
  expect load_after(:slots, 7, [:torn(6, 1)]) == :save(2)
  expect load_after(:slots_no_fallback, 4, [:torn(3, 6)]) == :nothing
}

// These tears leave the game's CRC-32C as it should be.
test "a large game that tears in many places isn't taken for whole" {
  session = Session.new(:built_in(each(BuiltIn.slots, BuiltIn.mirror)), 1, 29)
  sectors: List<Size> = [1, 2, 3, 4, 8, 9, 14, 17, 20, 21, 22, 24, 25, 26, 29]
  crash = Crash { cut: 1, faults: sectors.map(sector => Fault.torn(0, sector)) }
  expect session.load(crash.replay(session.trace)) == :nothing
}
