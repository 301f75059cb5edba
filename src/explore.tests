import ./brute_force { Moves, brute_force, disks_to_try, events_of, script, sector_count }
import ./game { Harm }
import ./plain_disk { plain_replay, possible_faults }
import ./routines/catalog { BuiltIn }
import ./session { Session }
import ./sessions { ample_limit, explored }
import ./sketches {
  arbitrary_loader, each_state, from_id_letters, from_fill_letters, id_letter_events, shrunk_alone,
  sketch, fill_letters,
}
import ./ways { way_of }

test "whatever the loader, each failing state is counted, and something is reported if any is" (
  moves: Moves,
  seed: u64,
) {
  trace = sketch(sector_count, script(moves))
  var failing = 0
  coverage = each_state(trace, ample_limit, (cut, edit search) => {
    loaded = arbitrary_loader(seed, search.image())
    failing += Int(loaded.harm(trace.confirmed_save(cut)) is not none)
  })

  findings = explore(trace, ample_limit, image => arbitrary_loader(seed, image))
  expect findings.coverage == coverage and findings.failing == failing
  expect findings.failures.is_empty() == (failing == 0)
}

type SmallLimit = Int where 1 <= it <= 30

test "find_loss agrees with explore, whichever disk is bad and whichever cut is too large" (
  moves: Moves,
  limit: SmallLimit,
) {
  trace = sketch(sector_count, script(moves))
  disks = Set.of(disks_to_try(sector_count, events_of(moves)).0.map(((_, letters)) => letters))
  for bad in disks.keys() + ["no such disk"] {
    findings = explore(trace, limit, image => bad_at(bad, trace, image))
    match find_loss(trace, limit, image => bad_at(bad, trace, image)) {
      :loss(_) => expect findings.verdict() == :loses_progress
      :no_loss(coverage) => expect findings == Findings { coverage, failing: 0, failures: [] }
    }
  }
}

// Only this disk loses progress, and only once a save is confirmed.
fn bad_at(letters: Str, trace: Trace, image: [Content]) -> Loaded {
  if fill_letters(trace, image) == letters { :nothing } else { :save(99) }
}

// Returns the crashes with one lost write or one torn sector. Those that leave a duplicate are left
// out, since a disk is told by the first cut that can leave it.
fn one_fault_crashes(moves: Moves) -> List<Crash> {
  var crashes = List<Crash>()
  for (cut, letters) in disks_to_try(sector_count, events_of(moves)).0 {
    events = events_of(moves[..cut])
    for fault in possible_faults(events) {
      if fault is not :late(_, _) and plain_replay(sector_count, events, [fault]) == letters {
        crashes.push(Crash { cut, faults: [fault] })
      }
    }
  }

  crashes
}

test "whatever the loader, each way that takes one lost write or one torn sector is reported" (
  moves: Moves,
  first_seed: u64,
) {
  trace = sketch(sector_count, script(moves))
  crashes = one_fault_crashes(moves)

  // Few loaders have one way behind another, so each trace gets many.
  for offset in 0..30 {
    seed = first_seed +% u64(offset)
    findings = explore(trace, ample_limit, image => arbitrary_loader(seed, image))
    found_ways = findings.failures.map(failure => way_of(failure, trace))
    for crash in crashes {
      if shrink.harm_of(crash, trace, image => arbitrary_loader(seed, image)) is none { continue }
      failure = shrunk_alone(crash, trace, image => arbitrary_loader(seed, image))
      if failure.crash == crash { expect found_ways.has(way_of(failure, trace)) }
    }
  }
}

// Returns the harms that simple failures do at the cuts within the limit, on the plain model's
// disks.
fn simple_harms(moves: Moves, limit: Int, load: fn(Str) -> Loaded) -> Set<Harm> {
  var harms = Set<Harm>()
  for cut in 0..=moves.size {
    events = events_of(moves[..cut])
    if brute_force(sector_count, events).size > limit { continue }
    confirmed = events.count(event => event == :confirm)
    if load(plain_replay(sector_count, events, [])).harm(confirmed) is some(harm) {
      harms.add(harm)
      continue
    }

    for fault in possible_faults(events).filter(fault => fault is not :late(_, _)) {
      if load(plain_replay(sector_count, events, [fault])).harm(confirmed) is some(harm) {
        harms.add(harm)
      }
    }
  }

  harms
}

// A harm that many disks do is seldom missed, so here only one disk loads as `rare`.
fn rare_at(letters: Str, rare: Loaded, seed: u64, trace: Trace, image: [Content]) -> Loaded {
  if fill_letters(trace, image) == letters { return rare }
  if arbitrary_loader(seed, image) == :save(99) { return :save(99) }
  if rare == :jumble { :nothing } else { :jumble }
}

test "whatever the loader, each harm that a simple failure does at a finished cut is reported" (
  moves: Moves,
  limit: SmallLimit,
  seed: u64,
) {
  trace = sketch(sector_count, script(moves))
  rare_loads: List<Loaded> = [:nothing, :save(1), :jumble]
  for bad in Set.of(disks_to_try(sector_count, events_of(moves)).0.map(((_, letters)) => letters)) {
    for rare in rare_loads {
      findings = explore(trace, limit, image => rare_at(bad, rare, seed, trace, image))
      harms = simple_harms(moves, limit, letters => {
        rare_at(bad, rare, seed, trace, from_fill_letters(trace, letters))
      })

      for harm in harms {
        expect findings.failures.any(failure => failure.harm == harm)
      }
    }
  }
}

test "a harm isn't left out because its failure shrinks to one with another" {
  trace = sketch(2, "0=a confirm 1=b")
  findings = explore(trace, ample_limit, image => match fill_letters(trace, image) {
    "ab" => :save(1)
    "a." => :jumble
    else => :nothing
  })

  expect findings.failures == [
    Failure { crash: Crash { cut: 1 }, harm: :corrupt },
    Failure { crash: Crash { cut: 3, faults: [:lost(0)] }, harm: :wiped },
  ]
}

test "a disk that was fine before a confirmation is judged again after it" {
  findings = explore(sketch(1, "0=a confirm flush"), ample_limit, image => {
    if image[0] == disk.blank { :nothing } else { :save(1) }
  })

  expect findings.failures
    == [Failure { crash: Crash { cut: 2, faults: [:lost(0)] }, harm: :wiped }]
}

test "a harm that only shows when a whole write vanishes isn't hidden by the tears before it" {
  findings = explore(sketch(2, "0=ab confirm"), ample_limit, image => {
    match image.count(content => content == disk.blank) {
      0 => :save(1)
      1 => :jumble
      else => :nothing
    }
  })

  expect findings.failures.map(failure => failure.harm) == [:corrupt, :wiped]
}

test "nor by another write that does the same harm when it vanishes" {
  trace = sketch(4, "0=ab 2=cd confirm")
  findings = explore(trace, ample_limit, image => match fill_letters(trace, image) {
    "abcd" => :save(1)
    "..cd" | "ab.." | "...." => :nothing
    else => :jumble
  })

  wiped = findings.failures.filter(failure => failure.harm == :wiped)
  expect wiped.map(failure => failure.crash.faults) == [[:lost(0)], [:lost(1)]]
}

test "a tear that only does harm once a later write lands isn't hidden by one that does at once" {
  trace = sketch(3, "0=ab 2=c")
  findings = explore(trace, ample_limit, image => {
    if fill_letters(trace, image) is ".b." | ".bc" | "a.c" { :jumble } else { :nothing }
  })

  expect findings.failures.map(failure => failure.crash)
    == [Crash { cut: 1, faults: [:torn(0, 0)] }, Crash { cut: 2, faults: [:torn(0, 1)] }]
}

test "a way isn't hidden by a simpler disk that was told with other faults, before a flush" {
  trace = sketch(3, "1=.b 0=a flush 1=c 0=.. 2=.")
  findings = explore(trace, ample_limit, image => {
    if fill_letters(trace, image) is "a.." | "ac." { :jumble } else { :nothing }
  })

  expect findings.failures.map(failure => failure.crash)
    == [Crash { cut: 2, faults: [:lost(0)] }, Crash { cut: 6, faults: [:lost(4)] }]
}

// Worked out by hand from what each routine does.
table expected_harms(routine: BuiltIn) -> List<Harm> {
  :in_place             => [:corrupt]
  :in_place_checked     => [:wiped]
  :slots                => []
  :slots_early_confirm  => [:rolled_back, :wiped]
  :slots_no_fallback    => [:wiped]
  :slots_no_flush       => [:rolled_back, :wiped]
  :mirror               => []
  :mirror_no_barrier    => [:wiped]
  :journal              => []
  :journal_early_commit => [:corrupt]
  :journal_early_clear  => [:corrupt]
  :journal_lazy_clear   => [:corrupt]
}

test "the sound routines are safe, and the broken ones do the harm that's expected" {
  routine = each(BuiltIn.all)
  findings = explored(Session.new(:built_in(routine), 3, each(2, 3)))
  harms = Harm.all.filter(harm => findings.failures.any(failure => failure.harm == harm))
  expect harms == expected_harms(routine)
  expect findings.verdict() == if harms.is_empty() { Verdict.safe } else { Verdict.loses_progress }
}

test "each routine fails on as many disks as it does under brute force" {
  session = Session.new(:built_in(each(BuiltIn.all)), 3, 2)
  events = id_letter_events(session.trace)
  (disks, _) = disks_to_try(session.trace.sector_count, events)
  failing = disks.count(((cut, letters)) => {
    // Every routine confirms each save once, and in order.
    confirmed = events[..cut].count(event => event == :confirm)
    bytes = session.load_bytes(from_id_letters(letters)) else return confirmed > 0
    not session.game.saves[max(confirmed - 1, 0)..].has(bytes)
  })

  expect explored(session).failing == failing
}

test "each routine's failures replay, and need each of their faults" {
  session = Session.new(:built_in(each(BuiltIn.all)), 4, 2)
  for failure in explored(session, each(5, ample_limit)).failures {
    crash = failure.crash
    confirmed = session.trace.confirmed_save(crash.cut)
    expect session.load(crash.replay(session.trace)).harm(confirmed) == failure.harm
    for at in 0..crash.faults.size {
      expect session.load(crash.without_fault(at).replay(session.trace)).harm(confirmed) is none
    }
  }
}

test "failures that differ only in their save or their sector are one way" {
  findings = explored(Session.new(:built_in(:slots_no_fallback), 5, 4))
  expect findings.failing > 50
  expect findings.failures
    == [Failure { crash: Crash { cut: 4, faults: [:torn(3, 6)] }, harm: :wiped }]
}

test "a sound routine isn't called safe if states were left out" {
  session = Session.new(:built_in(:slots), 2, 3)
  expect explored(session, 15).verdict() == :unfinished
  expect explored(session, 16).verdict() == :safe
}

test "a mirror with no barrier only fails if both copies tear" {
  [failure] =
    explored(Session.new(:built_in(:mirror_no_barrier), 2, 3)).failures else panic("one way")
  expect failure.crash == Crash { cut: 6, faults: [:torn(4, 0), :torn(5, 4)] }
}

test "a journal that's cleared lazily only fails in the save after" {
  expect explored(Session.new(:built_in(:journal_lazy_clear), 1, 3)).verdict() == :safe
  expect explored(Session.new(:built_in(:journal_lazy_clear), 2, 3)).verdict() == :loses_progress
}

test "for these routines, shrinking every failing state finds no other way" {
  session = Session.new(:built_in(each(BuiltIn.all)), 3, each(2, 3))
  trace = session.trace
  var found_ways = Set<Way>()
  _ = each_state(trace, ample_limit, (cut, edit search) => {
    if session.load(search.image()).harm(trace.confirmed_save(cut)) is none { return }
    crash = Crash.explaining(trace, cut, search.image())
    found_ways.add(way_of(shrunk_alone(crash, trace, image => session.load(image)), trace))
  })

  expect Set.of(explored(session).failures.map(failure => way_of(failure, trace))) == found_ways
}
