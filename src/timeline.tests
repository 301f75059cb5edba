import ./brute_force { Moves, script, sector_count }
import ./crash { Fault }
import ./disk { sector_size }
import ./plain_disk { chosen_faults, plain_replay }
import ./routines/catalog { BuiltIn }
import ./sketches { from_id_letters, id_letters, id_letter_events, sketch }

fn told(routine: BuiltIn, cut: Size, faults: [Fault]) -> Text {
  tell(Session.new(:built_in(routine), 3, 4), Crash { cut, faults })
}

test "a jumble is told by where its parts came from" {
  expect told(:in_place, 5, [:torn(4, 2)]) == """
    ...  save 1 is confirmed and flushed
      5  save 2  write game data to sectors 1-4  TEARS, losing sector 2
         POWER CUT
    The game loads progress that was never saved:
      - the hero and rooms 2 and 3 from save 2
      - room 1 from save 1
      - 1,514 gold in all, where there should be 1,500

    """
}

test "a timeline goes back to the oldest pending write" {
  expect told(:slots_no_flush, 6, [:late(0, 4)]) == """
      1  save 1  write slot to sectors 0-4  LANDS LATE, after step 5
      2  save 1  confirm to the player
      3  save 2  write slot to sectors 5-9  lands
      4  save 2  confirm to the player
      5  save 3  write slot to sectors 0-4  lands
      6  save 3  confirm to the player
         POWER CUT
    The game loads save 2, though save 3 was confirmed.

    """
}

// Each save is written and flushed, but only some are confirmed, as with an autosave.
fn autosaves(are_confirmed: [Bool]) -> Trace {
  var trace = Trace.new(1)
  for is_confirmed in are_confirmed {
    trace.begin_save()
    trace.write("data", 0, List.filled(sector_size, u8(1)))
    trace.flush()
    if is_confirmed { trace.confirm() }
  }

  trace
}

test "a timeline shows an earlier save that was never confirmed" {
  expect steps_text(autosaves([false, true]), Crash { cut: 3 }) == """
      1  save 1  write data to sector 0  flushed
      2  save 1  flush
      3  save 2  write data to sector 0  lands
         POWER CUT

    """
}

test "a write that vanishes is still told as late, since another may wait for it" {
  expect told(:slots_no_flush, 5, [:late(0, 2), :late(2, 4), :lost(2)])
    .contains("sectors 5-9  WAITS until after step 5; VANISHES\n")
}

test "a crash that does no harm says so" {
  expect told(:slots, 5, []) == """
    ...  save 1 is confirmed and flushed
      4  save 2  write slot to sectors 5-9  flushed
      5  save 2  flush
         POWER CUT
    The game loads save 2, and no confirmed save is lost.

    """
  expect told(:slots, 0, [])
    == "     POWER CUT\nThe game finds no save, and no confirmed save is lost.\n"
}

test "a blank sector comes from no save" {
  expect told(:in_place, 2, [:lost(0)]).contains("- the hero and rooms 1-3 from no save at all\n")
}

// Room 1 is the same in saves 2 and 3.
test "a part is never said to come from a save that hadn't begun" {
  expect told(:in_place, 5, [:torn(4, 1)]).contains("- rooms 1-3 from save 2\n")
}

// A loader that trusts a torn length could return these.
test "a jumble that isn't the size of a save is told by its size" {
  playthrough = Playthrough.new(1, 2)
  opening = "The game loads progress that was never saved:\n"
  expect jumble_text(playthrough, playthrough.saves[0][..100], 1)
    == "{opening}  - 100 bytes, where there should be 128\n"
  expect jumble_text(playthrough, playthrough.saves[0] + playthrough.saves[0], 1)
    == "{opening}  - 256 bytes, where there should be 128\n"
}

test "any bytes that a loader returns can be told, and a wrong size is always named" (
  bytes: List<u8>,
) {
  playthrough = Playthrough.new(2, 2)
  loaded = bytes + playthrough.saves[1] + playthrough.saves[0]
  for size in 0..=min(loaded.size, 300) {
    for saves_begun in 0..=2 {
      text = jumble_text(playthrough, loaded[..size], saves_begun)
      expect text.contains("  - {size.with_noun("byte", "bytes")}, where") == (size != 128)
      expect text.contains("the hero") == (size == 128)
    }
  }
}

fn number_in(word: Str) -> Int { word.to_int() else panic("expected a number") }

// Reads "sector 2" or "sectors 1, 2 and 4-6".
fn read_sectors(text: Str) -> List<Int> {
  var sectors = List<Int>()
  plain = text.replace(",", " ").replace(" and ", " ")
  for word in plain.words().list()[1..] {
    (first, last) = word.cut('-')
    for sector in number_in(first)..=number_in(last else first) { sectors.push(sector) }
  }

  sectors
}

// Reads what a timeline says became of a pending write.
fn read_fate(step: Size, fate: Str) -> List<Fault> {
  if fate == "lands" { return [] }
  var faults = List<Fault>()
  for note in fate.split_text("; ") {
    if note == "VANISHES" {
      faults.push(:lost(step))
    } else if note.cut_text(" after step ") is (verb, some(number)) {
      expect verb == if fate.contains("VANISHES") { "WAITS until" } else { "LANDS LATE," }
      faults.push(:late(step, number_in(number) - 1))
    } else {
      sectors = note.strip_prefix("TEARS, losing ") else panic("a fault is late, torn or lost")
      for sector in read_sectors(sectors) { faults.push(:torn(step, sector)) }
    }
  }

  faults
}

// Checks each line of the timeline against the trace, and then does to a plain disk what it says.
fn expect_timeline_tells_replay(trace: Trace, crash: Crash) {
  events = id_letter_events(trace)[..crash.cut]
  flushed = (events.find_last_where(event => event == :flush) else -1) + 1
  text = steps_text(trace, crash)
  expect text.lines().last() == "     POWER CUT"
  rows = text.lines().filter(line => line.trim().bytes[0].is_digit())

  // The steps that are left out have no pending write, and are summed up by the last confirmed
  // save.
  start = crash.cut - rows.size
  expect every step in 0..start { step < flushed or events[step] is not :write(_, _) }
  confirmed = events[..start].count(event => event == :confirm)
  expect text.starts_with("...  save {confirmed} is confirmed and flushed\n") == (start > 0)

  var told_faults = List<Fault>()
  for offset, row in rows {
    step = start + offset
    cells = row.split_text("  ").map(cell => cell.trim()).filter(cell => not cell.is_empty())
    expect cells[0] == "{step + 1}" and cells[1] == "save {trace.steps[step].save}"
    match events[step] {
      :flush => expect cells[2..] == ["flush"]
      :confirm => expect cells[2..] == ["confirm to the player"]
      :write(first, letters) => {
        (_, some(place)) = cells[2].cut_text(" to ") else panic("a write says where it goes")
        expect read_sectors(place) == List.filled_by(letters.size, at => first + at)
        expect (cells[3] == "flushed") == (step < flushed)
        if step >= flushed { told_faults.append(read_fate(step, cells[3])) }
      }
    }
  }

  expect told_faults.all(fault => crash.faults.has(fault))
  expect plain_replay(trace.sector_count, events, told_faults) == id_letters(crash.replay(trace))
}

test "following a timeline by hand leaves the disk that was replayed" (
  moves: Moves,
  choices: List<u8>,
) {
  trace = sketch(sector_count, script(moves))
  for cut in 0..=moves.size {
    faults = chosen_faults(id_letter_events(trace)[..cut], choices)
    for count in 0..=faults.size {
      expect_timeline_tells_replay(trace, Crash { cut, faults: faults[..count] })
    }
  }
}

test "so does a routine's, and it ends with what the game loads from that disk" (
  routine: BuiltIn,
  choices: List<u8>,
) {
  session = Session.new(:built_in(routine), 4, 3)
  trace = session.trace
  for cut in 0..=trace.steps.size {
    events = id_letter_events(trace)[..cut]
    crash = Crash { cut, faults: chosen_faults(events, choices) }
    expect_timeline_tells_replay(trace, crash)

    loaded =
      session.load_bytes(from_id_letters(plain_replay(trace.sector_count, events, crash.faults)))
    confirmed = events.count(event => event == :confirm)
    expect tell(session, crash)
      .contains("POWER CUT\n{plain_outcome(session.game, loaded, confirmed)}")
  }
}

fn plain_outcome(playthrough: Playthrough, loaded: List<u8>?, confirmed: Int) -> Text {
  var opening = "The game finds no save", number = 0
  if loaded is some(bytes) {
    at = playthrough.saves.find(bytes) else return "The game loads progress that was never saved:\n"
    number = at + 1
    opening = "The game loads save {number}"
  }

  if number < confirmed {
    "{opening}, though save {confirmed} was confirmed.\n"
  } else {
    "{opening}, and no confirmed save is lost.\n"
  }
}
