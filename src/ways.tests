import ./crash { Crash }
import ./sketches { sketch }

// Returns the example that's kept of these crashes, which are all one way.
fn example_of(crashes: [Crash]) -> Crash {
  trace = sketch(2, "0=ab flush confirm 0=ab")
  var examples = Map<Way, Failure>()
  for crash in crashes {
    keep_best(edit examples, Failure { crash, harm: :corrupt }, trace)
  }

  [example] = examples.values() else panic("they're one way")
  example.crash
}

test "a way's example has the fewest faults, then a confirmed save at stake, and then came first" {
  unconfirmed = Crash { cut: 1, faults: [:torn(0, 0)] }
  first_torn = Crash { cut: 4, faults: [:torn(3, 0)] }
  second_torn = Crash { cut: 4, faults: [:torn(3, 1)] }
  both_torn = Crash { cut: 4, faults: [:torn(3, 0), :torn(3, 1)] }
  expect example_of([both_torn, unconfirmed]) == unconfirmed
  expect example_of([unconfirmed, first_torn]) == first_torn
  expect example_of([second_torn, first_torn]) == second_torn
}
