import ./brute_force { brute_force }
import ./sessions { ample_limit, explored, session_of }
import ./sketches { from_id_letters, id_letter_events }

fn run_of(session: Session) -> FileRun { FileRun.of(session) else panic("it's a file") }

fn spare_in(lines: Str, saves: Int, limit: Int = ample_limit) -> List<Int> {
  flushes = run_of(session_of(lines, saves)).judge_flushes(limit)
  expect flushes.all(flush => flush.judgment is :spare | :needed)
  flushes.filter(flush => flush.judgment == :spare).map(flush => flush.line)
}

test "a flush that the first save could skip is needed once there's an older save to lose" {
  text = "copy a;copy b;save;write a;flush;write b;flush;confirm;load whole a b"
  expect spare_in(text, 1) == [5, 7]
  expect spare_in(text, 2) == []
}

test "a flush in a list that no save takes isn't spare, and one that's alone in its list can be" {
  text = "copy a;save;write a;flush;confirm;save;flush;save;flush;load whole a"
  expect spare_in(text, 1) == []
  expect spare_in(text, 2) == [7]
  expect spare_in(text, 3) == [7, 9]
  expect spare_in("copy a;save;flush;save;confirm;load whole a", 1) == [3]
}

test "a flush that's alone in its list can be needed" {
  // Save 2's flush is all that keeps the pointer from landing before the copy that it points at.
  text = "copy a;pointer p;save;write a;save;flush;save;write p -> a;save;confirm;load unchecked p"
  expect spare_in(text, 2) == [6]
  expect spare_in(text, 3) == []
}

test "a flush isn't called spare if skipping it leaves too many states to finish" {
  // As written, the largest cut has 4 states. Without the first flush, one has 8.
  text = "copy a;save;write a data;flush;write a header;flush;confirm;load whole a"
  expect run_of(session_of(text, 1)).judge_flushes(7) == [
    JudgedFlush { line: 4, judgment: :too_many_states(:exactly(8)) },
    JudgedFlush { line: 6, judgment: :needed },
  ]
  expect spare_in(text, 1, limit: 8) == [4]
}

// Few generated files would be safe, so these start from one that is.
table Sound | text: Str {
  slots     | "copy a;copy b;save;write a data;flush;write a header;flush;confirm;save;write b;flush;confirm"
  mirror    | "copy a;copy b;save;write a;flush;write b;flush;confirm"
  journal   | "copy a;copy b;save;write b;flush;write a;flush;write b blank;flush;confirm"
  rename    | "copy a;copy b;pointer p;save;write a;flush;write p -> a;flush;confirm;save;write b;flush;write p -> b;flush;confirm"
}

table Extra | text: Str {
  flush     | "flush"
  comment   | "# flush"
  blank     | ""
  confirm   | "confirm"
  idle_save | "flush;save;flush"
}

type Extras = List<(u8, Extra)> where it.size <= 4
type FewSaves = Int where 1 <= it <= 4
type Limit = Int where 4 <= it <= 100

fn file_lines(sound: Sound, extras: Extras) -> List<Text> {
  var lines = sound.text.split(';').map(line => "{line}")
  first_step = 1 + (lines.find("save") else panic("it has a list"))
  for (at, extra) in extras {
    lines.insert(first_step + at % (lines.size + 1 - first_step), extra.text)
  }

  lines.push(if sound == :rename { "load unchecked p" } else { "load whole a b" })
  lines.join(";").split(';').map(line => "{line}")
}

// Returns the line that each of the run's steps comes from.
fn lines_run(lines: [Text], saves: Int) -> List<Int> {
  var lists = List<List<Int>>()
  for at, line in lines {
    if line == "save" { lists.push([]) }
    if line.starts_with("write") or line == "flush" or line == "confirm" {
      lists[lists.size - 1].push(at + 1)
    }
  }

  List.filled_by(saves, save => lists[save % lists.size]).flat_map(list => list)
}

// Takes the line's steps out of the run as it was written, and cuts the power after each other one.
// Returns how many disks each cut can leave, and whether any of them loses progress.
fn cuts_without(line: Int, step_lines: [Int], session: Session) -> List<(Int, Bool)> {
  var cuts: List<(Int, Bool)> = [(1, false)]  // Before the first step, the disk is blank.
  var events = List<brute_force.Event>(), confirmed: Size = 0
  for at, event in id_letter_events(session.trace) {
    if step_lines[at] == line { continue }
    events.push(event)
    if event == :confirm { confirmed = session.trace.steps[at].save }
    disks = brute_force(session.trace.sector_count, events)
    loses = disks.any(disk => session.load(from_id_letters(disk)).harm(confirmed) is not none)
    cuts.push((disks.size, loses))
  }

  cuts
}

test "each flush is spare, needed or too large to judge, just as brute force finds" (
  sound: Sound,
  extras: Extras,
  saves: FewSaves,
  limit: Limit,
) {
  lines = file_lines(sound, extras)
  session = session_of(lines.join(";"), saves)
  run = run_of(session)
  step_lines = lines_run(lines, saves)
  var expected = List<JudgedFlush>()
  for line in Set.of(step_lines.filter(line => lines[line - 1] == "flush")).keys().sorted() {
    cuts = cuts_without(line, step_lines, session)
    most = cuts.map(((count, _)) => count).max() else panic("there's always a cut")

    // Past the limit, a loss only counts if it's among the disks that `check` would try.
    is_needed = cuts.any(((count, loses)) => loses and count <= limit)
      or (cuts.any(((_, loses)) => loses)
        and explored(run.without_flush(line), limit).verdict() == :loses_progress)
    judgment: Judgment = if is_needed {
      :needed
    } else if most <= limit {
      :spare
    } else {
      :too_many_states(:exactly(most))
    }

    expected.push(JudgedFlush { line, judgment })
  }

  expect run.judge_flushes(limit) == expected
}
