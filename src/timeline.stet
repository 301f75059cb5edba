// Tells a crash as a short timeline. Steps are numbered from 1 for the reader.
import unicode
import ./crash { Crash }
import ./game { Loaded, Playthrough }
import ./session { Session }
import ./trace { Trace, Write }
import ./wording { listed, numbered }

// Returns the steps that led up to the cut, and what the game then loads. It replays the crash to
// find that out, and doesn't take the explorer's word for it.
pub fn tell(session: Session, crash: Crash) -> Text {
  steps_text(session.trace, crash) + outcome_text(session, crash)
}

fn steps_text(trace: Trace, crash: Crash) -> Text {
  start = first_step_to_show(trace, crash.cut)
  var text = "", rows = List<List<Text>>()
  if start > 0 {
    text = "...  save {trace.confirmed_save(start)} is confirmed and flushed\n"
  }

  for at in start..crash.cut {
    step = trace.steps[at]
    rows.push(
      ["{at + 1}".pad_start(3), "save {step.save}"] + match step.action {
        :write(write) => ["write {write.label} to {sectors_of(write)}", fate(trace, crash, at)]
        :flush => ["flush"]
        :confirm => ["confirm to the player"]
      }
    )
  }

  text + unicode.format_table(rows, []) + "     POWER CUT\n"
}

// A timeline has the save that was under way, and any earlier one that still has a pending write or
// came after the last to be confirmed.
fn first_step_to_show(trace: Trace, cut: Size) -> Int {
  require cut <= trace.steps.size
  claim 0 <= result <= cut

  // What's left out is summed up as "save N is confirmed and flushed", so that has to be all of it.
  claim every at in 0..result { trace.steps[at].save <= trace.confirmed_save(result) }
  claim every at in trace.flushed_steps(cut)..result { trace.steps[at].action is not :write(_) }

  last = trace.steps[..cut].last() else return 0
  pending = trace.steps[trace.flushed_steps(cut)..cut]
  oldest = pending.first_where(step => step.action is :write(_))?.save else last.save
  settled = trace.steps[..cut].find_where(step => step.save >= oldest) else cut
  confirmed = trace.confirmed_save(settled)
  trace.steps[..settled].find_where(step => step.save > confirmed) else settled
}

fn sectors_of(write: Write) -> Text {
  numbered("sector", List.filled_by(write.contents.size, offset => write.first + offset))
}

fn fate(trace: Trace, crash: Crash, step: Size) -> Text {
  if step < trace.flushed_steps(crash.cut) { return "flushed" }
  is_lost = crash.faults.has(:lost(step))
  var notes = List<Text>(), missing = List<Int>()
  for fault in crash.faults {
    if fault is :torn(torn, sector) and torn == step { missing.push(sector) }

    // Even a write that vanishes holds up those that wait for it.
    if fault is :late(held, after) and held == step {
      notes.push("{if is_lost { "WAITS until" } else { "LANDS LATE," }} after step {after + 1}")
    }
  }

  if is_lost {
    notes.push("VANISHES")
  } else if not missing.is_empty() {
    notes.push("TEARS, losing {numbered("sector", missing.sorted())}")
  }

  if notes.is_empty() { "lands" } else { notes.join("; ") }
}

fn outcome_text(session: Session, crash: Crash) -> Text {
  image = crash.replay(session.trace)
  confirmed = session.trace.confirmed_save(crash.cut)
  loaded = session.load(image)
  promise = if loaded.harm(confirmed) is not none {
    ", though save {confirmed} was confirmed"
  } else {
    ", and no confirmed save is lost"
  }

  match loaded {
    :nothing => "The game finds no save{promise}.\n"
    :save(number) => "The game loads save {number}{promise}.\n"
    :jumble => {
      bytes = session.load_bytes(image) else panic("a jumble has bytes")
      jumble_text(session.game, bytes, session.trace.steps[..crash.cut].last()?.save else 0)
    }
  }
}

fn jumble_text(playthrough: Playthrough, bytes: [u8], saves_begun: Size) -> Text {
  var text = "The game loads progress that was never saved:\n"
  proper_size = playthrough.saves[0].size
  if bytes.size != proper_size {
    size = bytes.size.with_noun("byte", "bytes")
    return text + "  - {size}, where there should be {proper_size.with_commas()}\n"
  }

  var sectors_by_source = Map<Size?, List<Int>>()
  for sector, source in playthrough.sources(bytes, saves_begun) {
    sectors_by_source.get_or_insert(source, []).push(sector)
  }

  for source, sectors in sectors_by_source {
    origin = if source is some(number) { "from save {number}" } else { "from no save at all" }
    text.add("  - {parts_text(sectors)} {origin}\n")
  }

  gold = game.total_gold(bytes)
  proper = game.total_gold(playthrough.saves[0])
  if gold != proper {
    text.add("  - {gold.with_commas()} gold in all, where there should be {proper.with_commas()}\n")
  }

  text
}

// Sector 0 is the hero, and the others are the rooms.
fn parts_text(sectors: [Int]) -> Text {
  rooms = sectors.filter(sector => sector > 0)
  var parts = List<Text>()
  if sectors.has(0) { parts.push("the hero") }
  if not rooms.is_empty() { parts.push(numbered("room", rooms)) }
  listed(parts)
}
