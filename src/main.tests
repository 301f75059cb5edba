// Tests of the command line. These, and those in end_to_end/, which has a file for each other
// subject, run the real main on a simulated machine.
import server/scenarios { CommandResult, run_command, write_file }

pub fn with_tool(scene: fn()) { scenarios.run(main, autostart: false, scene) }

test "list names every routine" with scenarios {
  with_tool(() => {
    names = run_command("list").stdout.lines().map(line => "{line.cut(' ').0}")
    expect names == BuiltIn.all.map(routine => routine.title())
  })
}

test "list says what each routine does" with scenarios {
  with_tool(() => {
    expect run_command("list") == CommandResult {
      stdout: """
        in-place              Overwrites the only save, and trusts what it finds there
        in-place-checked      Overwrites the only save, and checks its checksum
        slots                 Alternates between two slots, and loads the newest whole one
        slots-early-confirm   Like slots, but confirms the save before it flushes
        slots-no-fallback     Like slots, but the loader only tries the newest slot
        slots-no-flush        Like slots, but never flushes
        mirror                Overwrites a main copy, flushes, and then overwrites a backup
        mirror-no-barrier     Like mirror, but writes both copies before it flushes
        journal               Commits to a journal, overwrites the home copy, and clears the journal
        journal-early-commit  Like journal, but commits before the journal is flushed
        journal-early-clear   Like journal, but clears the journal before the home copy is flushed
        journal-lazy-clear    Like journal, but doesn't flush after it clears the journal

        """,
    }
  })
}

test "a built-in name is spelled with dashes or underscores, and is never a file" with scenarios {
  with_tool(() => {
    for name in ["in_place", "mine.txt"] { write_file(name, "copy a\nsave\nconfirm\nload whole a") }
    expect run_command("check in_place").stdout.starts_with("== in-place: ")
    unknown = run_command("check mine.txt")
    expect unknown is CommandResult { exit_code: 2, stdout: "", .. }
    expect unknown.stderr.contains("journal-lazy-clear, or a path that ends in .routine")
  })
}
