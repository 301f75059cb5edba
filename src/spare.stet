// Judges each flush of a routine file, to find those that it could do without.
import parallel
import ./explore
import ./game { SaveCount, SectorCount }
import ./routines/plan { Plan }
import ./session { Session, survives_every_crash }
import ./space { StateCount }
import ./states

// What comes of skipping one flush.
pub type Judgment =
  | spare                        // no crash loses progress
  | needed                       // some crash does
  | too_many_states(StateCount)  // none was found, but its largest cut has this many states

pub data JudgedFlush { line: Int, judgment: Judgment }

// What it takes to run a file's session again.
pub type FileRun { path: Text, plan: Plan, save_count: SaveCount, game_sectors: SectorCount }

// Returns none for a built-in routine, which has no lines to skip.
pub fn FileRun.of(session: Session) -> FileRun? {
  claim (result is not none) == (session.routine is :file(_, _))
  claim if result is some(run) {
    session.routine == :file(run.path, run.plan)
      and run.save_count == session.game.saves.size
      and run.game_sectors == session.game_sectors
  }

  :file(path, plan) = session.routine else return none
  FileRun { path, plan, save_count: session.game.saves.size, game_sectors: session.game_sectors }
}

// Returns the flushes that the saves take, in the file's order. Each is judged alone.
pub fn FileRun.judge_flushes(self, limit: Int) -> List<JudgedFlush> {
  require limit > 0
  claim @is_judged_by(result)

  lines = @plan.flushes_taken(@save_count)
  parallel.map(lines, line => JudgedFlush { line, judgment: @judge(line, limit) })
}

// Says whether these are just the flushes that the saves take, and each has the right judgment.
pub spec fn FileRun.is_judged_by(self, flushes: [JudgedFlush]) -> Bool {
  (every line: Int {
    @plan.takes_flush(@save_count, line) == flushes.any(flush => flush.line == line)
  }) and every flush in flushes { is_right(flush.judgment, @without_flush(flush.line)) }
}

spec fn is_right(judgment: Judgment, trial: Session) -> Bool {
  match judgment {
    :spare => survives_every_crash(trial)
    :needed => not survives_every_crash(trial)
    :too_many_states(_) => true
  }
}

fn FileRun.judge(self, line: Int, limit: Int) -> Judgment {
  require limit > 0
  claim is_right(result, @without_flush(line))

  trial = @without_flush(line)
  match explore.find_loss(trial.trace, limit, image => trial.load(image)) {
    :loss(_) => :needed
    :no_loss(coverage) if coverage.unfinished.is_empty() => :spare
    :no_loss(coverage) => :too_many_states(states.largest(coverage.unfinished).state_count)
  }
}

// Runs the file again, with the flush on this line skipped in every save.
fn FileRun.without_flush(self, line: Int) -> Session {
  claim result.routine == :file(@path, @plan.without_flush(line))
  claim result.game.saves.size == @save_count and result.game_sectors == @game_sectors

  Session.new(:file(@path, @plan.without_flush(line)), @save_count, @game_sectors)
}
