// A session, with what exploring it found. The report and the exit code are made from these alone.
import ./crash { Crash }
import ./explore { Findings }
import ./session { Session }
import ./shrink
import ./spare

// `spare_flushes` has their lines, or is none if they weren't looked for.
pub type Checked {
  pub readonly session: Session,
  pub readonly findings: Findings,
  pub readonly spare_flushes: List<Int>?,
}
  // Every failure replays with the routine's own loader, and needs each of its faults.
  claim every failure in @findings.failures {
    failure.is_minimal(@session.trace, image => @session.load(image))
  }
  // A routine is said to lose progress exactly if there's a failure to show for it.
  claim (@findings.verdict() == :loses_progress) == (@findings.failures.size > 0)
  // No crash at all loses progress with a routine that's called safe.
  claim if @findings.verdict() == :safe { survives_every_crash(@session) }
  // Nor does any if a flush that's called spare is skipped.
  claim if @spare_flushes is some(lines) {
    every line in lines { spare.is_spare(@session, line) }
  }

// Spare flushes are only looked for if they're wanted, and the routine is a file that's safe.
pub fn Checked.new(take session: Session, limit: Int, wants_spare: Bool = false) -> Checked {
  claim identical(result.session, session)
  claim (result.spare_flushes is not none)
    == (wants_spare and session.routine is :file(_, _) and result.findings.verdict() == :safe)

  // Looking for them changes nothing else.
  claim result.findings == findings_of(session, limit)

  findings = findings_of(session, limit)
  looks = wants_spare and session.routine is :file(_, _) and findings.verdict() == :safe
  spare_flushes: List<Int>? = if looks { spare.flush_lines(session, limit) } else { none }
  Checked { session, findings, spare_flushes }
}

fn findings_of(session: Session, limit: Int) -> Findings {
  explore.explore(session.trace, limit, image => session.load(image))
}

pub spec fn survives_every_crash(session: Session) -> Bool {
  every crash: Crash {
    if crash.is_possible(session.trace) {
      shrink.harm_of(crash, session.trace, image => session.load(image)) is none
    }
  }
}
