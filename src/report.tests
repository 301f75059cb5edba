import ./brute_force { brute_force }
import ./routines/catalog { BuiltIn }
import ./sketches { id_letter_events }

type SmallLimit = Int where 1 <= it <= 80

test "the report names just the saves that brute force finds too large, and tells each failure" (
  routine: BuiltIn,
  limit: SmallLimit,
) {
  checked = Checked.new(Session.new(:built_in(routine), 3, 2), limit)
  trace = checked.session.trace
  events = id_letter_events(trace)

  // For each save that's over the limit, the most states that one of its cuts has.
  var too_large = Map<Size, Int>()
  for at, step in trace.steps {
    count = brute_force(trace.sector_count, events[..=at]).size
    if count > limit {
      too_large[step.save] = max(count, too_large.get(step.save) else 0)
    }
  }

  text = write([checked], limit)
  expect text.count("too many states") == too_large.size
  for save, count in too_large {
    expect text.contains("\nSave {save} has too many states to finish: {count} after step ")
  }

  failures = checked.findings.failures
  heading = text.lines()[0]
  expect heading.ends_with(": safe") == (too_large.is_empty() and failures.is_empty())
  expect heading.contains("LOSES PROGRESS") == not failures.is_empty()
  expect heading.lower_ascii().contains("unfinished") == not too_large.is_empty()

  expect text.count("Replay: ") == failures.size
  for at, failure in failures {
    told = timeline.tell(checked.session, failure.crash).lines().map(line => "     {line}\n")
    expect text.contains("  {at + 1}. {failure.harm.title}\n{told.join("")}     Replay: ")
  }
}

test "the summary gives each routine the verdict of its own section" {
  results = BuiltIn.all.map(routine => Checked.new(Session.new(:built_in(routine), 2, 2), 8))
  (sections, some(table)) = write(results, 8).cut_text("== Summary\n") else panic("a summary")
  headings = sections.lines().filter_map(line => line.strip_prefix("== "))
  rows = table.lines()[1..]
  expect headings.size == BuiltIn.all.size and rows.size == BuiltIn.all.size
  for at, heading in headings {
    (title, some(verdict)) = heading.cut_text(": ") else panic("a heading has a verdict")
    expect title == BuiltIn.all[at].title()
    expect rows[at].starts_with("{title} ") and rows[at].ends_with("  {verdict}")
  }
}

test "a flush's states are counted as an unfinished save's are, even if no Int holds them" {
  expect flush_text(JudgedFlush { line: 6, judgment: :too_many_states(:too_many_to_count) }, 1000)
    == "The flush on line 6 has too many states to judge: over 9 quintillion without it, "
      + "and --limit is 1,000.\n"
}
