// crash-explorer: tries the disk states that a power cut could leave during a game save.
import cli
import io
import parallel
import system
import unicode
import ./checked { Checked }
import ./crash { Crash, Fault }
import ./explore { Verdict }
import ./game { SaveCount, SectorCount }
import ./notation
import ./report
import ./routines/catalog { BuiltIn }
import ./routines/plan_text
import ./routines/routine { Routine }
import ./session { Session, survives_every_crash }
import ./shrink
import ./timeline

// Tries the disk states that a power cut could leave during a game save, and shows each way that
// progress gets lost.
data Options {
  // how many times the game is saved (3 by default, or for a file, twice its lists and one more)
  saves: SaveCount?,
  sectors: SectorCount = 6,  // how many sectors the game's data fills
  command: Command,
}

type Command =
  // explore the named routines and .routine files, or all the built-in routines
  | check(routines: List<cli.Setting>, CheckOptions)
  // cut the power after step CUT, with faults like lost:4, torn:4:9 or late:1:5
  | replay(routine: cli.Setting, cut: Size, faults: List<Text>)
  // list the save routines
  | list

data CheckOptions {
  limit: Limit = 1_000_000,  // the most states to try for a cut after any one step
  spare_flushes: Bool,       // name each flush that a safe .routine file could do without
}

type Limit = Int where it > 0, "has to be at least 1"

Options is cli.Cli { command as "COMMAND" }

// What to print, and the code to exit with.
data Answer { text: Text, exit_code: u8 }

type BadInput { message: Text }

const lost_progress_code: u8 = 1
const bad_input_code: u8 = 2
const unfinished_code: u8 = 3

// A word that ends in .routine is a file's path, and any other names a built-in routine.
fn routine_named(word: cli.Setting) -> Routine {
  name = word.text()
  if name.ends_with(".routine") { return read_routine("{word.setting()}", name) }
  built_in = BuiltIn.from_name(name.replace("-", "_")) else {
    names = BuiltIn.all.map(routine => routine.title()).join(", ")
    fail BadInput { message: "a routine has to be one of {names}, or a path that ends in .routine" }
  }

  :built_in(built_in)
}

fn read_routine(path: Path, name: Str) -> Routine {
  text = read_to_end(path) catch e {
    fail BadInput { message: io.Error { ..e, path: name }.unquoted() }
  }

  plan = plan_text.parse(text) catch e {
    place = if e.line is some(line) { "{name}:{line}" } else { "{name}" }
    fail BadInput { message: "{place}: {e.reason}" }
  }

  :file(name, plan)
}

// A device such as /dev/zero may have no end, and would fill the memory.
fn read_to_end(path: Path) -> List<u8> {
  if io.stat(path)?.kind is some(:char_device | :block_device) { fail io.error(path, :not_file) }
  io.read(path)
}

fn session_for(routine: Routine, options: Options) -> Session {
  Session.new(routine, options.saves else routine.default_saves(), options.sectors)
}

fn check(routines: [Routine], options: Options, limit: Limit, wants_spare: Bool) -> Answer {
  claim if result.exit_code == 0 {
    every routine in routines {
      survives_every_crash(
        Session.new(routine, options.saves else routine.default_saves(), options.sectors)
      )
    }
  }

  results = parallel.map(
    routines,
    routine => Checked.new(session_for(routine, options), limit, wants_spare),
  )
  Answer {
    text: report.write(results, limit),
    exit_code: exit_code_for(results.map(checked => checked.findings.verdict())),
  }
}

fn exit_code_for(verdicts: [Verdict]) -> u8 {
  claim (result == 0) == every verdict in verdicts { verdict == :safe }

  // Lost progress outranks an unfinished save. The codes are spelled out, as scripts rely on them.
  claim (result == 1) == any verdict in verdicts { verdict == :loses_progress }
  claim result == 0 or result == 1 or result == 3

  if verdicts.has(:loses_progress) { return lost_progress_code }
  if verdicts.has(:unfinished) { unfinished_code } else { 0 }
}

fn list() -> Answer {
  rows: List<List<Text>> = BuiltIn.all.map(routine => [routine.title(), routine.summary])
  Answer { text: unicode.format_table(rows, []), exit_code: 0 }
}

fn replay(session: Session, cut: Size, words: [Text]) -> Answer {
  trace = session.trace
  if cut > trace.steps.size {
    fail BadInput { message: "there's no step {cut}, as the last is {trace.steps.size}" }
  }

  var faults = List<Fault>()
  for word in words {
    fault = notation.parse_fault(word) else fail BadInput {
      message: "{word}: a fault is lost:STEP, torn:STEP:SECTOR or late:STEP:LATER_STEP",
    }

    if fault.why_impossible(trace, cut) is some(reason) {
      fail BadInput { message: "{word} can't happen: {reason.message}" }
    }

    faults.push_unique(fault)
  }

  crash = Crash { cut, faults }
  harm = shrink.harm_of(crash, trace, image => session.load(image))
  Answer {
    text: timeline.tell(session, crash),
    exit_code: if harm is none { 0 } else { lost_progress_code },
  }
}

fn run(options: Options) -> Answer {
  match options.command {
    :check(words, CheckOptions { limit, spare_flushes }) => {
      routines = if words.is_empty() {
        BuiltIn.all.map(routine => Routine.built_in(routine))
      } else {
        words.map(word => routine_named(word))
      }

      check(routines, options, limit, spare_flushes)
    }
    :list => list()
    :replay(word, cut, faults) => replay(session_for(routine_named(word), options), cut, faults)
  }
}

fn main() -> u8 {
  options = cli.read<Options>("crash-explorer") catch e { return cli.report(e) }
  answer = run(options) catch e {
    return io.report(bad_input_code, "crash-explorer: {system.unquoted_line(e.message)}")
  }

  // A path is printed with the bytes that it was given in, even if they aren't UTF-8.
  io.with_stdout(print => print(system.raw_name_bytes(answer.text))) catch e {
    return io.report(cli.io_error_code, "crash-explorer: the output is incomplete: {e}")
  }

  answer.exit_code
}
