// These tests run the real main on a simulated machine.
import server/scenarios { CommandResult, run_command }

fn with_tool(scene: fn()) { scenarios.run(main, autostart: false, scene) }

test "list names every routine" with scenarios {
  with_tool(() => {
    names = run_command("list").stdout.lines().map(line => "{line.cut(' ').0}")
    expect names == BuiltIn.all.map(routine => routine.title())
  })
}

test "a replay exits with 1 only if progress is lost" with scenarios {
  with_tool(() => {
    expect run_command("replay slots-early-confirm 5 lost:4") == CommandResult {
      exit_code: 1,
      stdout: """
        ...  save 1 is confirmed and flushed
          4  save 2  write slot to sectors 7-13  VANISHES
          5  save 2  confirm to the player
             POWER CUT
        The game loads save 1, though save 2 was confirmed.

        """,
    }

    expect run_command("replay slots-early-confirm 5").exit_code == 0
    expect run_command("replay slots-early-confirm 4 lost:4").exit_code == 0
  })
}

fn refusal(message: Str) -> CommandResult {
  CommandResult { exit_code: 2, stderr: "crash-explorer: {message}\n" }
}

test "a replay that can't happen is refused" with scenarios {
  with_tool(() => {
    expect run_command("replay slots 5 lost:4")
      == refusal("lost:4 can't happen: it would undo a completed flush")
    expect run_command("replay slots 4 torn:4:0")
      == refusal("torn:4:0 can't happen: that write doesn't cover that sector")
    expect run_command("replay slots 10") == refusal("there's no step 10, as the last is 9")
    expect run_command("replay slots 4 gone:4")
      == refusal("gone:4: a fault is lost:STEP, torn:STEP:SECTOR or late:STEP:LATER_STEP")
  })
}

test "a bad command line exits with 2" with scenarios {
  with_tool(() => {
    for line in [
      "", "replay nothing 1", "replay slots -1", "list --saves 0", "list --sectors 65",
      "check --limit 0",
    ] {
      expect run_command(line) is CommandResult { exit_code: 2, stdout: "", .. }
    }
  })
}

test "a sound routine is reported as safe" with scenarios {
  with_tool(() => {
    expect run_command("check slots --sectors 2") == CommandResult {
      stdout: """
        == slots: safe
        Alternates between two slots, and loads the newest whole one.
        Disks: 25 tried, 0 failed, 6 skipped as duplicates.

        """,
    }
  })
}

test "a broken routine is reported with a timeline for each way" with scenarios {
  with_tool(() => {
    expect run_command("check slots-no-fallback --saves 2 --sectors 2") == CommandResult {
      exit_code: 1,
      stdout: """
        == slots-no-fallback: LOSES PROGRESS in 1 way
        Like slots, but the loader only tries the newest slot.
        Disks: 17 tried, 3 failed, 4 skipped as duplicates.

          1. All progress is gone
             ...  save 1 is confirmed and flushed
               4  save 2  write slot to sectors 3-5  TEARS, losing sector 4
                  POWER CUT
             The game finds no save, though save 1 was confirmed.
             Replay: crash-explorer replay slots-no-fallback 4 torn:4:4 --saves 2 --sectors 2

        """,
    }
  })
}

test "a save with too many states is named, and the routine isn't called safe" with scenarios {
  with_tool(() => {
    expect run_command("check slots --saves 1 --sectors 2 --limit 7") == CommandResult {
      exit_code: 3,
      stdout: """
        == slots: UNFINISHED, with no failure so far
        Alternates between two slots, and loads the newest whole one.
        Disks: 10 tried, 0 failed, 0 skipped as duplicates.
        Save 1 has too many states to finish: 8 after step 1, and --limit is 7.

        """,
    }

    broken = run_command("check slots-no-flush --sectors 2 --limit 64")
    expect broken.exit_code == 1 and broken.stdout.contains("ways (unfinished)\n")
    expect broken.stdout.count("too many states") == 1
    expect broken.stdout.contains("Save 3 has too many states to finish: 216 after step 5")
    expect run_command("check slots --sectors 64 --limit 1").stdout.contains("over 9 quintillion")
  })
}

test "lost progress in one routine outranks an unfinished save in another" with scenarios {
  with_tool(() => {
    (safe, unfinished, broken) = ("slots", "mirror-no-barrier", "in-place")
    for (names, exit_code) in [
      ([safe, safe], 0),
      ([safe, unfinished], 3),
      ([unfinished, safe], 3),
      ([unfinished, broken], 1),
      ([broken, unfinished], 1),
      ([safe, broken], 1),
    ] {
      result = run_command("check {names.join(" ")} --saves 1 --sectors 2 --limit 8")
      expect Int(result.exit_code) == exit_code
    }
  })
}

test "with no routine named, it checks them all and sums them up" with scenarios {
  with_tool(() => {
    result = run_command("check --sectors 2")
    expect result.exit_code == 1
    expect result.stdout.lines().count(line => line.starts_with("== ")) == BuiltIn.all.size + 1
    expect result.stdout.contains("== Summary\n")
  })
}

test "each printed replay fails as told, and is fine without any one of its faults" with scenarios {
  options = each("--sectors 2", "--saves 5 --sectors 3 --limit 40")
  with_tool(() => {
    printed = run_command("check {options}").stdout
    commands =
      printed.lines().filter_map(line => line.trim().strip_prefix("Replay: crash-explorer "))
    expect commands.size >= 10
    for command in commands {
      replayed = run_command(command)
      told = replayed.stdout.lines().map(line => "     {line}\n").join("")
      expect replayed.exit_code == 1
      expect printed.contains("{told}     Replay: crash-explorer {command}\n")
      for fault in command.words().filter(word => word.has(':')) {
        expect run_command(command.replace(" {fault} ", " ")).exit_code == 0
      }
    }
  })
}
