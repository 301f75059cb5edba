// A session, with what exploring it found. The report and the exit code are made from these alone.
import ./crash { Crash }
import ./explore { Findings }
import ./session { Session }
import ./shrink

pub type Checked { pub readonly session: Session, pub readonly findings: Findings }
  // Every failure replays with the routine's own loader, and needs each of its faults.
  claim every failure in @findings.failures {
    failure.is_minimal(@session.trace, image => @session.load(image))
  }
  // A routine is said to lose progress exactly if there's a failure to show for it.
  claim (@findings.verdict() == :loses_progress) == (@findings.failures.size > 0)
  // No crash at all loses progress with a routine that's called safe.
  claim if @findings.verdict() == :safe { survives_every_crash(@session) }

pub fn Checked.new(take session: Session, limit: Int) -> Checked {
  claim identical(result.session, session)

  findings = explore.explore(session.trace, limit, image => session.load(image))
  Checked { session, findings }
}

pub spec fn survives_every_crash(session: Session) -> Bool {
  every crash: Crash {
    if crash.is_possible(session.trace) {
      shrink.harm_of(crash, session.trace, image => session.load(image)) is none
    }
  }
}
