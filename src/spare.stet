// Finds the flushes that a routine file could do without.
import parallel
import ./checked { survives_every_crash }
import ./explore
import ./session { Session }

// Returns the lines of the spare flushes, in the file's order. Each is judged alone. One that can't
// be judged within the limit may be needed, so it's left out.
pub fn flush_lines(session: Session, limit: Int) -> List<Int> {
  require limit > 0
  claim every line in result { is_spare(session, line) }

  // A user keeps each flush that isn't named, so it has to be needed.
  claim every line: Int {
    if is_taken(session, line) { result.has(line) or is_needed(session, line) }
  }

  :file(_, plan) = session.routine else return []
  lines = plan.flushes_taken(session.game.saves.size)
  parallel
    .map(lines, line => if is_safe_without(session, line, limit) { line } else { none })
    .filter_map(line => line)
}

// A save takes this flush, and no crash at all would lose progress if every save skipped it.
pub spec fn is_spare(session: Session, line: Int) -> Bool {
  is_taken(session, line) and survives_every_crash(session.without_flush(line))
}

// A save takes this flush, and some crash would lose progress if every save skipped it.
pub spec fn is_needed(session: Session, line: Int) -> Bool {
  is_taken(session, line) and not survives_every_crash(session.without_flush(line))
}

pub spec fn is_taken(session: Session, line: Int) -> Bool {
  session.routine is :file(_, plan) and plan.takes_flush(session.game.saves.size, line)
}

fn is_safe_without(session: Session, line: Int, limit: Int) -> Bool {
  require limit > 0
  claim if result { survives_every_crash(session.without_flush(line)) }

  trial = session.without_flush(line)
  explore.is_safe(trial.trace, limit, image => trial.load(image))
}
