// Finds the flushes that a routine file could do without.
import parallel
import ./explore
import ./session { Session }

// Returns the lines of the spare flushes, in the file's order. Each is judged alone. One that can't
// be judged within the limit may be needed, so it's left out.
pub fn flush_lines(session: Session, limit: Int) -> List<Int> {
  require limit > 0

  :file(_, plan) = session.routine else return []
  lines = plan.flushes_taken(session.game.saves.size)
  parallel
    .map(lines, line => if is_spare(session, line, limit) { line } else { none })
    .filter_map(line => line)
}

fn is_spare(session: Session, line: Int, limit: Int) -> Bool {
  require limit > 0

  trial = session.without_flush(line)
  explore.is_safe(trial.trace, limit, image => trial.load(image))
}
