import ./brute_force { Event, Moves, brute_force, events_of, script, script_of, sector_count }
import ./plain_disk { chosen_faults, plain_replay, possible_faults }
import ./sketches { sketch, fill_letters }

fn left_by(steps: Str, cut: Size, faults: [Fault]) -> Text {
  trace = sketch(3, steps)
  fill_letters(trace, Crash { cut, faults }.replay(trace))
}

test "with no fault, every write before the cut lands" {
  expect left_by("0=abc flush 1=x 2=y", 3, []) == "axc"
}

test "a write can vanish, though a later one lands" {
  expect left_by("0=abc flush 0=xx 2=y", 4, [:lost(2)]) == "aby"
}

test "a write can tear at any of its sectors" {
  expect left_by("0=abc flush 0=xyz", 3, [:torn(2, 1)]) == "xbz"
  expect left_by("0=abc flush 0=xyz", 3, [:torn(2, 0), :torn(2, 2)]) == "ayc"
}

test "a late write lands on top of those that overtook it" {
  expect left_by("0=aa 1=bb 0=c", 3, [:late(0, 1)]) == "cab"
  expect left_by("0=aa 1=bb 0=c", 3, [:late(0, 2)]) == "aab"
  expect left_by("0=aa 1=bb 0=c", 3, [:late(0, 2), :torn(0, 1)]) == "abb"
}

test "a write that waits for a late write lands after that one too" {
  expect left_by("0=aaa 0=bb 0=c", 3, [:late(0, 1), :late(1, 2)]) == "aaa"
}

test "writes that wait for the same one stay in order, however the faults are listed" {
  expect left_by("0=aaa 0=bb 0=c", 3, [:late(0, 2), :late(1, 2)]) == "bba"
  expect left_by("0=aaa 0=bb 0=c", 3, [:late(1, 2), :late(0, 2)]) == "bba"
}

test "a replay with several faults agrees with a plain disk" (moves: Moves, choices: List<u8>) {
  trace = sketch(sector_count, script(moves))
  for cut in 0..=moves.size {
    events = events_of(moves[..cut])
    faults = chosen_faults(events, choices)
    for count in 0..=faults.size {
      left = fill_letters(trace, Crash { cut, faults: faults[..count] }.replay(trace))
      expect left == plain_replay(sector_count, events, faults[..count])
    }
  }
}

test "every set of faults on three writes agrees too, and they reach what brute force does" {
  events: List<Event> = [
    :write(0, "abc"),
    :flush,
    :write(0, "def"),
    :write(0, "gh"),
    :write(1, "ij"),
  ]
  trace = sketch(3, script_of(events))
  all_faults = possible_faults(events)
  var reached = Set<Text>()
  for subset in 0..1 << all_faults.size {
    var faults = List<Fault>()
    for at, fault in all_faults {
      if (subset >> at) & 1 == 1 { faults.push(fault) }
    }

    left = fill_letters(trace, Crash { cut: 5, faults }.replay(trace))
    expect left == plain_replay(3, events, faults)
    expect left == fill_letters(trace, Crash { cut: 5, faults: faults.reversed() }.replay(trace))
    reached.add(left)
  }

  expect reached == brute_force(3, events)
}

test "a fault is accepted exactly if the plain disk allows it" (moves: Moves) {
  trace = sketch(sector_count, script(moves))
  for cut in 0..=moves.size {
    allowed = possible_faults(events_of(moves[..cut]))
    for step in 0..=moves.size {
      for other in 0..=max(moves.size, sector_count) {
        for fault in [Fault.lost(step), :torn(step, other), :late(step, other)] {
          expect (fault.why_impossible(trace, cut) is none) == allowed.has(fault)
        }
      }
    }
  }
}

test "a fault that can't happen is refused, with the reason" {
  trace = sketch(3, "0=a flush 0=bb confirm 1=c 2=d")
  expect Fault.lost(0).why_impossible(trace, 5) == :flushed
  expect Fault.lost(0).why_impossible(trace, 1) is none
  expect Fault.lost(3).why_impossible(trace, 5) == :not_a_write
  expect Fault.lost(5).why_impossible(trace, 5) == :after_cut
  expect Fault.torn(2, 2).why_impossible(trace, 5) == :outside_write
  expect Fault.late(0, 2).why_impossible(trace, 5) == :flushed
  expect Fault.late(4, 2).why_impossible(trace, 5) == :not_later
  expect Fault.late(2, 2).why_impossible(trace, 5) == :not_later
  expect Fault.late(2, 3).why_impossible(trace, 5) == :not_a_write
  expect Fault.late(2, 5).why_impossible(trace, 5) == :after_cut
  expect Fault.late(2, 4).why_impossible(trace, 5) is none
  expect not Crash { cut: 7 }.is_possible(trace)
}

test "a disk is explained by the sectors that didn't land" {
  trace = sketch(3, "0=abc flush 0=xbz 0=y")
  image = Crash { cut: 4, faults: [:lost(2), :lost(3)] }.replay(trace)
  expect Crash.explaining(trace, 4, image).faults == [:torn(2, 0), :torn(2, 2), :torn(3, 0)]
}
