import ./brute_force {
  Event, Move, Moves, WideMoves, brute_force, disks_to_try, events_of, flushed_and_pending, script,
  script_of, sector_count, wide_events_of, wide_sector_count,
}
import ./crash { Crash }
import ./routines/catalog { BuiltIn }
import ./session { Session }
import ./sessions { ample_limit }
import ./sketches { each_state, id_letters, id_letter_events, sketch, fill_letters }

// Returns each cut and disk that's visited, in order.
fn visits(trace: Trace, limit: Int = ample_limit) -> (List<(Int, Text)>, Coverage) {
  var seen = List<(Int, Text)>()
  coverage = each_state(trace, limit, (cut, edit search) => {
    seen.push((cut, fill_letters(trace, search.image())))
  })

  (seen, coverage)
}

fn expect_same_as_brute_force(disk_size: Size, events: [Event]) {
  (expected, duplicates) = disks_to_try(disk_size, events)
  (seen, coverage) = visits(sketch(disk_size, script_of(events)))
  expect seen.sorted() == expected.sorted()
  expect coverage == Coverage { visited: expected.size, duplicates }
}

test "it reaches exactly the states that brute force does, once for each confirmation" (
  moves: Moves,
) {
  expect_same_as_brute_force(sector_count, events_of(moves))
}

test "it does on a wider disk too" (moves: WideMoves) {
  expect_same_as_brute_force(wide_sector_count, wide_events_of(moves))
}

test "and on each routine's own trace" {
  (saves, sectors) = each((4, 2), (3, 3))
  trace = Session.new(:built_in(each(BuiltIn.all)), saves, sectors).trace
  var seen = List<(Int, Text)>()
  coverage = each_state(trace, ample_limit, (cut, edit search) => {
    seen.push((cut, id_letters(search.image())))
  })

  (expected, duplicates) = disks_to_try(trace.sector_count, id_letter_events(trace))
  expect seen.sorted() == expected.sorted()
  expect coverage == Coverage { visited: expected.size, duplicates }
}

test "it agrees with brute force on every trace of four steps from a small set" {
  choices: List<Move> = [
    :write(0, [:a, :b]),
    :write(1, [:c, :a]),
    :write(0, [:blank, :b, :c]),
    :write(1, [:a]),
    :flush,
    :confirm,
  ]

  for code in 0..choices.size.pow(4) {
    moves = List.filled_by(4, at => choices[code / choices.size.pow(at) % choices.size])
    expect_same_as_brute_force(sector_count, events_of(moves))
  }
}

test "no state undoes a completed flush" (moves: Moves) {
  (seen, _) = visits(sketch(sector_count, script(moves)))
  for (cut, state) in seen {
    (flushed, pending) = flushed_and_pending(sector_count, events_of(moves[..cut]))
    for sector, letter in state.bytes {
      expect letter == flushed[sector]
        or pending.any(((first, text)) => text.get(sector - first) == letter)
    }
  }
}

test "each state's explanation replays to that state" (moves: Moves) {
  trace = sketch(sector_count, script(moves))
  _ = each_state(trace, ample_limit, (cut, edit search) => {
    expect Crash.explaining(trace, cut, search.image()).replay(trace) == search.image()
  })
}

test "a cut that's over the limit tries the simplest states, and is listed as unfinished" {
  (seen, coverage) = visits(sketch(3, "0=abc"), limit: 4)
  expect seen.map(((_, state)) => state) == ["...", "abc", ".bc", "a.c", "ab."]
  expect coverage.unfinished == [Unfinished { cut: 1, state_count: :exactly(8) }]
}

test "a cut is unfinished exactly when it has more states than the limit" (
  moves: Moves,
  small: u8,
) {
  limit = Int(small) % 20 + 1
  (seen, coverage) = visits(sketch(sector_count, script(moves)), limit)
  for cut in 0..=moves.size {
    states = brute_force(sector_count, events_of(moves[..cut]))
    is_listed = coverage.unfinished.has(Unfinished { cut, state_count: :exactly(states.size) })
    expect is_listed == (states.size > limit)
    if is_listed { continue }

    // An unfinished cut mustn't make a later one skip what it never got to.
    since = (moves[..cut].find_last_where(move => move == :confirm) else -1) + 1
    expect states.all(state => seen.any(((at, disk)) => since <= at <= cut and disk == state))
  }
}

test "a cut can have too many states to count" {
  (_, coverage) = visits(sketch(70, "0={"a".repeat(70)}"), limit: 1)
  expect coverage.unfinished == [Unfinished { cut: 1, state_count: :too_many_to_count }]
}

test "too many states to count are more than any number, and a tie goes to the first cut" {
  counts: List<StateCount> = [
    :exactly(8),
    :exactly(Int.max_value()),
    :too_many_to_count,
    :too_many_to_count,
  ]
  cuts = List.filled_by(counts.size, cut => Unfinished { cut, state_count: counts[cut] })
  expect largest(cuts[..2]) == cuts[1]
  expect largest(cuts) == cuts[2]
}

test "the nearer states each restore one sector, and the state is then put back" {
  trace = sketch(3, "0=abc")
  var nearer = List<Text>()
  _ = each_state(trace, ample_limit, (_, edit search) => {
    if fill_letters(trace, search.image()) != ".b." { return }
    expect not search.any_nearer(image => {
      nearer.push(fill_letters(trace, image))
      false
    })

    expect search.any_nearer(_ => true) and fill_letters(trace, search.image()) == ".b."
  })

  expect nearer == ["ab.", ".bc"]
}
