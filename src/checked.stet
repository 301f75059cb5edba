// A session, with what exploring it found. The report and the exit code are made from these alone.
import ./explore { Findings }
import ./session { Session, survives_every_crash }
import ./simple
import ./spare { FileRun, JudgedFlush }

// `flushes` is none if spare flushes weren't looked for.
pub type Checked {
  pub readonly session: Session,
  pub readonly findings: Findings,
  pub readonly flushes: List<JudgedFlush>?,
}
  // Every failure replays with the routine's own loader, and needs each of its faults.
  claim every failure in @findings.failures {
    failure.is_minimal(@session.trace, image => @session.load(image))
  }
  // A routine is said to lose progress exactly if there's a failure to show for it.
  claim (@findings.verdict() == :loses_progress) == (@findings.failures.size > 0)
  // Each harm that a simple failure does at a finished cut has a failure to show for it.
  claim simple.are_harms_named(
    @findings.failures,
    @findings.coverage,
    @session.trace,
    image => @session.load(image),
  )
  // No crash at all loses progress with a routine that's called safe.
  claim if @findings.verdict() == :safe { survives_every_crash(@session) }
  // Each flush that a save takes is judged, and is only called spare or needed if it really is.
  claim if @flushes is some(judged) {
    FileRun.of(@session) is some(run) and run.is_judged_by(judged)
  }

// Spare flushes are only looked for if they're wanted, and the routine is a file that's safe.
pub fn Checked.new(take session: Session, limit: Int, wants_spare: Bool = false) -> Checked {
  claim identical(result.session, session)
  claim (result.flushes is not none)
    == (wants_spare and session.routine is :file(_, _) and result.findings.verdict() == :safe)

  // Looking for them changes nothing else.
  claim result.findings == findings_of(session, limit)

  findings = findings_of(session, limit)
  if wants_spare and findings.verdict() == :safe and FileRun.of(session) is some(run) {
    return Checked { session, findings, flushes: run.judge_flushes(limit) }
  }

  Checked { session, findings, flushes: none }
}

fn findings_of(session: Session, limit: Int) -> Findings {
  explore.explore(session.trace, limit, image => session.load(image))
}
