// The report that `check` prints.
import shlex
import unicode
import ./checked { Checked }
import ./crash { Crash }
import ./explore { Findings }
import ./notation
import ./session { Session }
import ./states { Unfinished }
import ./timeline

// Has a section for each routine, and if there are several, a table that sums them up.
pub fn write(results: [Checked], limit: Int) -> Text {
  var sections = results.map(checked => section(checked, limit))
  if results.size > 1 { sections.push(summary(results)) }
  sections.join("\n")
}

fn section(checked: Checked, limit: Int) -> Text {
  Checked { session, findings, spare_flushes } = checked
  coverage = findings.coverage
  var text = "== {session.routine.title()}: {headline(findings)}\n"
  text.add("{session.routine.summary(session.game.saves.size)}.\n")
  text.add(
    "Disks: {coverage.visited.with_commas()} tried, {findings.failing.with_commas()} failed, "
  )
  text.add("{coverage.duplicates.with_commas()} skipped as duplicates.\n")
  if spare_flushes is some(lines) { text.add(spare_text(lines)) }
  for save, cuts in coverage.unfinished.group_by(each => session.trace.steps[each.cut - 1].save) {
    text.add(unfinished_text(save, cuts, limit))
  }

  for at, failure in findings.failures {
    text.add("\n  {at + 1}. {failure.harm.title}\n")
    for line in timeline.tell(session, failure.crash).lines() { text.add("     {line}\n") }
    text.add("     Replay: {replay_command(session, failure.crash)}\n")
  }

  text
}

fn headline(findings: Findings) -> Text {
  match findings.verdict() {
    :safe => "safe"
    :unfinished => "UNFINISHED, with no failure so far"
    :loses_progress => {
      ways = findings.failures.size.with_noun("way", "ways")
      if findings.coverage.unfinished.is_empty() {
        "LOSES PROGRESS in {ways}"
      } else {
        "LOSES PROGRESS in at least {ways} (unfinished)"
      }
    }
  }
}

fn spare_text(lines: [Int]) -> Text {
  if lines.is_empty() { return "No spare flush was found.\n" }
  lines.map(line => "The flush on line {line} is spare.\n").join("")
}

// Names the save's largest cut, since a limit that covers that one will finish the save.
fn unfinished_text(save: Size, cuts: [Unfinished], limit: Int) -> Text {
  largest = cuts.max_by(each => (each.state_count is none, each.state_count else 0))
    else panic("a group isn't empty")
  count = if largest.state_count is some(n) { n.with_commas() } else { "over 9 quintillion" }
  "Save {save} has too many states to finish: {count} after step {largest.cut}, "
    + "and --limit is {limit.with_commas()}.\n"
}

fn replay_command(session: Session, crash: Crash) -> Text {
  var command = "crash-explorer replay {operand(session.routine.title())} {crash.cut}"
  for fault in crash.faults { command.add(" {notation.fault_text(fault)}") }
  command + " --saves {session.game.saves.size} --sectors {session.game_sectors}"
}

// Even in quotes, a path that begins with a dash would be taken for an option.
fn operand(title: Str) -> Text {
  shlex.quote(if title.starts_with("-") { "./{title}" } else { title })
}

fn summary(results: [Checked]) -> Text {
  var rows: List<List<Text>> = [["routine", "disks", "failed", "verdict"]]
  for checked in results {
    findings = checked.findings
    rows.push([
      checked.session.routine.title(),
      findings.coverage.visited.with_commas(),
      findings.failing.with_commas(),
      headline(findings),
    ])
  }

  "== Summary\n" + unicode.format_table(rows, [:left, :right, :right])
}
