// The report that `check` prints.
import shlex
import unicode
import ./checked { Checked }
import ./crash { Crash }
import ./explore { Findings }
import ./notation
import ./session { Session }
import ./space { StateCount }
import ./spare { JudgedFlush }
import ./states { Unfinished }
import ./timeline

// Has a section for each routine, and if there are several, a table that sums them up.
pub fn write(results: [Checked], limit: Int) -> Text {
  var sections = results.map(checked => section(checked, limit))
  if results.size > 1 { sections.push(summary(results)) }
  sections.join("\n")
}

fn section(checked: Checked, limit: Int) -> Text {
  Checked { session, findings, flushes } = checked
  coverage = findings.coverage
  var text = "== {session.routine.title()}: {headline(findings)}\n"
  text.add("{session.routine.summary(session.game.saves.size)}.\n")
  text.add(
    "Disks: {coverage.visited.with_commas()} tried, {findings.failing.with_commas()} failed, "
  )
  text.add("{coverage.duplicates.with_commas()} skipped as duplicates.\n")
  if flushes is some(judged) { text.add(flushes_text(judged, limit)) }
  for save, cuts in coverage.unfinished.group_by(each => session.trace.steps[each.cut - 1].save) {
    text.add(unfinished_text(save, cuts, limit))
  }

  for at, failure in findings.failures {
    text.add("\n  {at + 1}. {failure.harm.title}\n")
    for line in timeline.tell(session, failure.crash).lines() { text.add("     {line}\n") }
    text.add("     Replay: {replay_command(session, failure.crash)}\n")
  }

  text
}

fn headline(findings: Findings) -> Text {
  match findings.verdict() {
    :safe => "safe"
    :unfinished => "UNFINISHED, with no failure so far"
    :loses_progress => {
      ways = findings.failures.size.with_noun("way", "ways")
      if findings.coverage.unfinished.is_empty() {
        "LOSES PROGRESS in {ways}"
      } else {
        "LOSES PROGRESS in at least {ways} (unfinished)"
      }
    }
  }
}

fn flushes_text(flushes: [JudgedFlush], limit: Int) -> Text {
  lines = flushes.filter_map(flush => flush_text(flush, limit))
  if lines.is_empty() { "No spare flush was found.\n" } else { lines.join("") }
}

fn flush_text(flush: JudgedFlush, limit: Int) -> Text? {
  // A user keeps each flush that isn't named, so it has to be needed.
  claim (result is none) == (flush.judgment == :needed)

  match flush.judgment {
    :needed => none
    :spare => "The flush on line {flush.line} is spare.\n"
    :too_many_states(count) => "The flush on line {flush.line} has too many states to judge: "
      + "{count_text(count)} without it, and --limit is {limit.with_commas()}.\n"
  }
}

// Names the save's largest cut, since a limit that covers that one will finish the save.
fn unfinished_text(save: Size, cuts: [Unfinished], limit: Int) -> Text {
  largest = states.largest(cuts)
  "Save {save} has too many states to finish: {count_text(largest.state_count)} "
    + "after step {largest.cut}, and --limit is {limit.with_commas()}.\n"
}

fn count_text(state_count: StateCount) -> Text {
  match state_count {
    :exactly(count) => count.with_commas()
    :too_many_to_count => "over 9 quintillion"
  }
}

fn replay_command(session: Session, crash: Crash) -> Text {
  var command = "crash-explorer replay {operand(session.routine.title())} {crash.cut}"
  for fault in crash.faults { command.add(" {notation.fault_text(fault)}") }
  command + " --saves {session.game.saves.size} --sectors {session.game_sectors}"
}

// Even in quotes, a path that begins with a dash would be taken for an option.
fn operand(title: Str) -> Text {
  shlex.quote(if title.starts_with("-") { "./{title}" } else { title })
}

fn summary(results: [Checked]) -> Text {
  var rows: List<List<Text>> = [["routine", "disks", "failed", "verdict"]]
  for checked in results {
    findings = checked.findings
    rows.push([
      checked.session.routine.title(),
      findings.coverage.visited.with_commas(),
      findings.failing.with_commas(),
      headline(findings),
    ])
  }

  "== Summary\n" + unicode.format_table(rows, [:left, :right, :right])
}
