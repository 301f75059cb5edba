// Finds the flushes that a routine file could do without.
import parallel
import ./checked { survives_every_crash }
import ./explore
import ./session { Session }
import ./space { StateCount }
import ./states

// What's said of a flush that wasn't found to be needed. The count is that of the largest cut
// without the flush.
pub type Remark = spare | too_many_states(StateCount)

pub data NamedFlush { line: Int, remark: Remark }

// Returns the flushes that are spare or can't be judged within the limit, in the file's order. Each
// is judged alone.
pub fn named_flushes(session: Session, limit: Int) -> List<NamedFlush> {
  require limit > 0
  claim every flush in result { is_taken(session, flush.line) }
  claim every flush in result {
    if flush.remark == :spare { is_spare(session, flush.line) }
  }

  // A user keeps each flush that isn't named, so it has to be needed.
  claim every line: Int {
    if is_taken(session, line) {
      result.any(flush => flush.line == line) or is_needed(session, line)
    }
  }

  :file(_, plan) = session.routine else return []
  lines = plan.flushes_taken(session.game.saves.size)
  parallel.map(lines, line => judge(session, line, limit)).filter_map(flush => flush)
}

// A save takes this flush, and no crash at all would lose progress if every save skipped it.
pub spec fn is_spare(session: Session, line: Int) -> Bool {
  is_taken(session, line) and survives_every_crash(session.without_flush(line))
}

// A save takes this flush, and some crash would lose progress if every save skipped it.
pub spec fn is_needed(session: Session, line: Int) -> Bool {
  is_taken(session, line) and not survives_every_crash(session.without_flush(line))
}

pub spec fn is_taken(session: Session, line: Int) -> Bool {
  session.routine is :file(_, plan) and plan.takes_flush(session.game.saves.size, line)
}

// Returns none if the flush is needed.
fn judge(session: Session, line: Int, limit: Int) -> NamedFlush? {
  require limit > 0
  claim if result is some(flush) {
    flush.line == line
      and if flush.remark == :spare { survives_every_crash(session.without_flush(line)) }
  } else {
    not survives_every_crash(session.without_flush(line))
  }

  trial = session.without_flush(line)
  outcome = explore.find_loss(trial.trace, limit, image => trial.load(image))
  :no_loss(coverage) = outcome else return none
  largest = states.largest(coverage.unfinished) else return NamedFlush { line, remark: :spare }
  NamedFlush { line, remark: :too_many_states(largest.state_count) }
}
