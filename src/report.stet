// The report that `check` prints.
import shlex
import unicode
import ./checked { Checked }
import ./crash { Crash }
import ./explore { Findings }
import ./notation
import ./session { Session }
import ./space { StateCount }
import ./spare { NamedFlush }
import ./states { Unfinished }
import ./timeline

// Has a section for each routine, and if there are several, a table that sums them up.
pub fn write(results: [Checked], limit: Int) -> Text {
  var sections = results.map(checked => section(checked, limit))
  if results.size > 1 { sections.push(summary(results)) }
  sections.join("\n")
}

fn section(checked: Checked, limit: Int) -> Text {
  Checked { session, findings, named_flushes } = checked
  coverage = findings.coverage
  var text = "== {session.routine.title()}: {headline(findings)}\n"
  text.add("{session.routine.summary(session.game.saves.size)}.\n")
  text.add(
    "Disks: {coverage.visited.with_commas()} tried, {findings.failing.with_commas()} failed, "
  )
  text.add("{coverage.duplicates.with_commas()} skipped as duplicates.\n")
  if named_flushes is some(flushes) { text.add(spare_text(flushes, limit)) }
  for save, cuts in coverage.unfinished.group_by(each => session.trace.steps[each.cut - 1].save) {
    text.add(unfinished_text(save, cuts, limit))
  }

  for at, failure in findings.failures {
    text.add("\n  {at + 1}. {failure.harm.title}\n")
    for line in timeline.tell(session, failure.crash).lines() { text.add("     {line}\n") }
    text.add("     Replay: {replay_command(session, failure.crash)}\n")
  }

  text
}

fn headline(findings: Findings) -> Text {
  match findings.verdict() {
    :safe => "safe"
    :unfinished => "UNFINISHED, with no failure so far"
    :loses_progress => {
      ways = findings.failures.size.with_noun("way", "ways")
      if findings.coverage.unfinished.is_empty() {
        "LOSES PROGRESS in {ways}"
      } else {
        "LOSES PROGRESS in at least {ways} (unfinished)"
      }
    }
  }
}

fn spare_text(flushes: [NamedFlush], limit: Int) -> Text {
  if flushes.is_empty() { return "No spare flush was found.\n" }
  flushes.map(flush => flush_text(flush, limit)).join("")
}

fn flush_text(flush: NamedFlush, limit: Int) -> Text {
  match flush.remark {
    :spare => "The flush on line {flush.line} is spare.\n"
    :too_many_states(count) => "The flush on line {flush.line} has too many states to judge: "
      + "{count_text(count)} without it, and --limit is {limit.with_commas()}.\n"
  }
}

// Names the save's largest cut, since a limit that covers that one will finish the save.
fn unfinished_text(save: Size, cuts: [Unfinished], limit: Int) -> Text {
  largest = states.largest(cuts) else panic("a group isn't empty")
  "Save {save} has too many states to finish: {count_text(largest.state_count)} "
    + "after step {largest.cut}, and --limit is {limit.with_commas()}.\n"
}

fn count_text(state_count: StateCount) -> Text {
  match state_count {
    :exactly(count) => count.with_commas()
    :too_many_to_count => "over 9 quintillion"
  }
}

fn replay_command(session: Session, crash: Crash) -> Text {
  var command = "crash-explorer replay {operand(session.routine.title())} {crash.cut}"
  for fault in crash.faults { command.add(" {notation.fault_text(fault)}") }
  command + " --saves {session.game.saves.size} --sectors {session.game_sectors}"
}

// Even in quotes, a path that begins with a dash would be taken for an option.
fn operand(title: Str) -> Text {
  shlex.quote(if title.starts_with("-") { "./{title}" } else { title })
}

fn summary(results: [Checked]) -> Text {
  var rows: List<List<Text>> = [["routine", "disks", "failed", "verdict"]]
  for checked in results {
    findings = checked.findings
    rows.push([
      checked.session.routine.title(),
      findings.coverage.visited.with_commas(),
      findings.failing.with_commas(),
      headline(findings),
    ])
  }

  "== Summary\n" + unicode.format_table(rows, [:left, :right, :right])
}
