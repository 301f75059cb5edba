// These tests run the real main on a simulated machine.
import server/scenarios { CommandResult, run_command }

fn with_tool(scene: fn()) { scenarios.run(main, autostart: false, scene) }

test "list names every routine" with scenarios {
  with_tool(() => {
    names = run_command("list").stdout.lines().map(line => "{line.cut(' ').0}")
    expect names == Routine.all.map(routine => routine.title())
  })
}

test "a replay exits with 1 only if progress is lost" with scenarios {
  with_tool(() => {
    expect run_command("replay slots-early-confirm 5 lost:4") == CommandResult {
      exit_code: 1,
      stdout: """
        ...  save 1 is confirmed and flushed
          4  save 2  write slot to sectors 7-13  VANISHES
          5  save 2  confirm to the player
             POWER CUT
        The game loads save 1, though save 2 was confirmed.

        """,
    }

    expect run_command("replay slots-early-confirm 5").exit_code == 0
    expect run_command("replay slots-early-confirm 4 lost:4").exit_code == 0
  })
}

fn refusal(message: Str) -> CommandResult {
  CommandResult { exit_code: 2, stderr: "crash-explorer: {message}\n" }
}

test "a replay that can't happen is refused" with scenarios {
  with_tool(() => {
    expect run_command("replay slots 5 lost:4")
      == refusal("lost:4 can't happen: it would undo a completed flush")
    expect run_command("replay slots 4 torn:4:0")
      == refusal("torn:4:0 can't happen: that write doesn't cover that sector")
    expect run_command("replay slots 10") == refusal("there's no step 10, as the last is 9")
    expect run_command("replay slots 4 gone:4")
      == refusal("gone:4: a fault is lost:STEP, torn:STEP:SECTOR or late:STEP:LATER_STEP")
  })
}

test "a bad command line exits with 2" with scenarios {
  with_tool(() => {
    for line in ["", "replay nothing 1", "replay slots -1", "list --saves 0", "list --sectors 65"] {
      expect run_command(line) is CommandResult { exit_code: 2, stdout: "", .. }
    }
  })
}
