// The command lines, files and faults that are refused.
import server/scenarios { CommandResult, run_command, write_file }
import /src/main { with_tool }
import ./common { refusal }

test "a bad command line exits with 2" with scenarios {
  with_tool(() => {
    for line in [
      "", "replay nothing 1", "replay slots -1", "list --saves 0", "list --sectors 65",
      "check --limit 0",
    ] {
      expect run_command(line) is CommandResult { exit_code: 2, stdout: "", .. }
    }
  })
}

test "only check takes --spare-flushes, and it takes no value" with scenarios {
  with_tool(() => {
    for line in ["replay slots 1 --spare-flushes", "list --spare-flushes"] {
      expect run_command(line) == refusal("unknown option --spare-flushes (see --help)")
    }

    expect run_command("check slots --spare-flushes=yes")
      is CommandResult { exit_code: 2, stdout: "", .. }
  })
}

test "a bad file is refused by its path and line, even if other routines were named"
    with scenarios {
  with_tool(() => {
    write_file(
      "bad.routine",
      """
        # There is no copy b.
        copy a
        pointer current

        save
          write a
          write current -> b
          flush
          confirm
        load whole current
        """,
    )
    for line in [
      "check slots bad.routine",
      "check bad.routine gone.routine",
      "replay bad.routine 0",
    ] {
      expect run_command(line) == refusal("bad.routine:7: there's no place called b")
    }

    write_file("silent.routine", "copy a\nsave\n  write a\n  flush\nload whole a\n")
    expect run_command("check silent.routine")
      == refusal("silent.routine: a routine needs a confirm somewhere")
    expect run_command("check slots gone.routine")
      == refusal("gone.routine: no such file or folder")
  })
}

test "a replay that can't happen is refused" with scenarios {
  with_tool(() => {
    expect run_command("replay slots 5 lost:4")
      == refusal("lost:4 can't happen: it would undo a completed flush")
    expect run_command("replay mirror 8 torn:6:0")
      == refusal("torn:6:0 can't happen: it would undo a completed flush")
    expect run_command("replay slots 4 torn:4:0")
      == refusal("torn:4:0 can't happen: that write doesn't cover that sector")
    expect run_command("replay slots 10") == refusal("there's no step 10, as the last is 9")
    expect run_command("replay slots 4 gone:4")
      == refusal("gone:4: a fault is lost:STEP, torn:STEP:SECTOR or late:STEP:LATER_STEP")
  })
}
