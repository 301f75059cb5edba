import ./sketches { sketch, spelled }

fn left_by(steps: Str, cut: Size, faults: [Fault]) -> Text {
  trace = sketch(3, steps)
  spelled(trace, Crash { cut, faults }.replay(trace))
}

test "with no fault, every write before the cut lands" {
  expect left_by("0=abc flush 1=x 2=y", 3, []) == "axc"
}

test "a write can vanish, though a later one lands" {
  expect left_by("0=abc flush 0=xx 2=y", 4, [:lost(2)]) == "aby"
}

test "a write can tear at any of its sectors" {
  expect left_by("0=abc flush 0=xyz", 3, [:torn(2, 1)]) == "xbz"
  expect left_by("0=abc flush 0=xyz", 3, [:torn(2, 0), :torn(2, 2)]) == "ayc"
}

test "a late write lands on top of those that overtook it" {
  expect left_by("0=aa 1=bb 0=c", 3, [:late(0, 1)]) == "cab"
  expect left_by("0=aa 1=bb 0=c", 3, [:late(0, 2)]) == "aab"
  expect left_by("0=aa 1=bb 0=c", 3, [:late(0, 2), :torn(0, 1)]) == "abb"
}

test "a fault that can't happen is refused, with the reason" {
  trace = sketch(3, "0=a flush 0=bb confirm 1=c 2=d")
  expect Fault.lost(0).why_impossible(trace, 5) == :flushed
  expect Fault.lost(0).why_impossible(trace, 1) is none
  expect Fault.lost(3).why_impossible(trace, 5) == :not_a_write
  expect Fault.lost(5).why_impossible(trace, 5) == :after_cut
  expect Fault.torn(2, 2).why_impossible(trace, 5) == :outside_write
  expect Fault.late(0, 2).why_impossible(trace, 5) == :flushed
  expect Fault.late(4, 2).why_impossible(trace, 5) == :not_later
  expect Fault.late(2, 2).why_impossible(trace, 5) == :not_later
  expect Fault.late(2, 3).why_impossible(trace, 5) == :not_a_write
  expect Fault.late(2, 5).why_impossible(trace, 5) == :after_cut
  expect Fault.late(2, 4).why_impossible(trace, 5) is none
  expect not Crash { cut: 7 }.is_possible(trace)
}

test "a disk is explained by the sectors that didn't land" {
  trace = sketch(3, "0=abc flush 0=xbz 0=y")
  image = Crash { cut: 4, faults: [:lost(2), :lost(3)] }.replay(trace)
  expect Crash.explaining(trace, 4, image).faults == [:torn(2, 0), :torn(2, 2), :torn(3, 0)]
}
