import ./sketches { sketch, fill_letters }
import ./states { Unfinished }

// Returns the examples that are added to none, if the game finds no save on just the listed disks.
fn examples(steps: Str, bad: [Str], coverage: Coverage = Coverage {}) -> List<Crash> {
  trace = sketch(3, steps)
  var failures = List<Failure>()
  add_missing_harms(edit failures, coverage, trace, image => {
    if bad.has(fill_letters(trace, image)) { :nothing } else { :save(9) }
  })

  failures.map(failure => failure.crash)
}

test "a harm gets one example, with the fewest faults and then the earliest cut" {
  expect examples("0=a confirm 0=. 1=b", ["...", ".b."]) == [Crash { cut: 3 }]
  expect examples("0=ab confirm 2=c", ["a..", "..c"]) == [Crash { cut: 2, faults: [:torn(0, 1)] }]
}

test "at that cut, a vanished write is preferred to a torn one, and a reordering to both" {
  expect examples("0=ab confirm", [".b.", "..."]) == [Crash { cut: 2, faults: [:lost(0)] }]
  expect examples("0=a 0=b confirm", ["a.."]) == [Crash { cut: 3, faults: [:late(0, 1)] }]
}

test "after that, it's the earliest write, and then the lowest sector" {
  expect examples("2=c 0=a confirm", ["..c", "a.."]) == [Crash { cut: 3, faults: [:lost(0)] }]
  expect examples("0=abc confirm", ["ab.", "a.c"]) == [Crash { cut: 2, faults: [:torn(0, 1)] }]
}

test "a write that's only partly replaced can still do harm" {
  expect examples("0=ab 0=c confirm", ["c.."]) == [Crash { cut: 3, faults: [:lost(0)] }]
}

test "nothing is added for an unfinished cut, or for a harm that takes two faults" {
  coverage = Coverage { unfinished: [Unfinished { cut: 2, state_count: :exactly(2) }] }
  expect examples("0=a confirm", ["..."], coverage) == []
  expect examples("0=abc confirm", [".b."]) == []
}
