// A session, with what exploring it found. The report and the exit code are made from these alone.
import ./crash { Crash }
import ./explore { Findings }
import ./session { Session }
import ./shrink
import ./simple
import ./spare { NamedFlush }

// `named_flushes` is none if spare flushes weren't looked for.
pub type Checked {
  pub readonly session: Session,
  pub readonly findings: Findings,
  pub readonly named_flushes: List<NamedFlush>?,
}
  // Every failure replays with the routine's own loader, and needs each of its faults.
  claim every failure in @findings.failures {
    failure.is_minimal(@session.trace, image => @session.load(image))
  }
  // A routine is said to lose progress exactly if there's a failure to show for it.
  claim (@findings.verdict() == :loses_progress) == (@findings.failures.size > 0)
  // Each harm that a simple failure does at a finished cut has a failure to show for it.
  claim simple.are_harms_named(
    @findings.failures,
    @findings.coverage,
    @session.trace,
    image => @session.load(image),
  )
  // No crash at all loses progress with a routine that's called safe.
  claim if @findings.verdict() == :safe { survives_every_crash(@session) }
  // Nor does any if a flush that's called spare is skipped.
  claim if @named_flushes is some(flushes) {
    every flush in flushes {
      if flush.remark == :spare { spare.is_spare(@session, flush.line) }
    }
  }
  // Each flush that a save takes is either named or really needed.
  claim if @named_flushes is some(flushes) {
    every line: Int {
      if spare.is_taken(@session, line) {
        flushes.any(flush => flush.line == line) or spare.is_needed(@session, line)
      }
    }
  }

// Spare flushes are only looked for if they're wanted, and the routine is a file that's safe.
pub fn Checked.new(take session: Session, limit: Int, wants_spare: Bool = false) -> Checked {
  claim identical(result.session, session)
  claim (result.named_flushes is not none)
    == (wants_spare and session.routine is :file(_, _) and result.findings.verdict() == :safe)

  // Looking for them changes nothing else.
  claim result.findings == findings_of(session, limit)

  findings = findings_of(session, limit)
  looks = wants_spare and session.routine is :file(_, _) and findings.verdict() == :safe
  named_flushes: List<NamedFlush>? = if looks { spare.named_flushes(session, limit) } else { none }
  Checked { session, findings, named_flushes }
}

fn findings_of(session: Session, limit: Int) -> Findings {
  explore.explore(session.trace, limit, image => session.load(image))
}

pub spec fn survives_every_crash(session: Session) -> Bool {
  every crash: Crash {
    if crash.is_possible(session.trace) {
      shrink.harm_of(crash, session.trace, image => session.load(image)) is none
    }
  }
}
