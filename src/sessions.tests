// Helpers for tests that spell out a routine file, or explore a whole session.
import ./checked { Checked }
import ./explore { Findings }
import ./game { SaveCount, SectorCount }
import ./routines/plan { Plan }
import ./routines/plan_text
import ./routines/routine { Routine }
import ./session { Session }

// This is enough to finish every cut of a small trace.
pub const ample_limit = 1_000_000

// Reads a routine file in which a semicolon stands for a line break.
pub fn plan_of(lines: Str) -> Plan { plan_text.parse(lines.replace(";", "\n")) }

// Runs such a file. As on the command line, it gets its default saves unless a number is given.
pub fn session_of(lines: Str, saves: SaveCount? = none, sectors: SectorCount = 2) -> Session {
  file = Routine.file("my.routine", plan_of(lines))
  Session.new(file, saves else file.default_saves(), sectors)
}

pub fn explored(session: Session, limit: Int = ample_limit) -> Findings {
  Checked.new(session, limit).findings
}
