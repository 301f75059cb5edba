// The verdict, the counts and the exit code that `check` gives, for one routine or several.
import server/scenarios { CommandResult, run_command, write_file }
import /src/main { with_tool }
import /src/routines/catalog { BuiltIn }
import ./common { rename_file }

test "a sound routine is reported as safe" with scenarios {
  with_tool(() => {
    expect run_command("check slots --sectors 2") == CommandResult {
      stdout: """
        == slots: safe
        Alternates between two slots, and loads the newest whole one.
        Disks: 25 tried, 0 failed, 6 skipped as duplicates.

        """,
    }
  })
}

test "a sound file is reported as safe" with scenarios {
  with_tool(() => {
    write_file("rename.routine", rename_file)
    expect run_command("check rename.routine") == CommandResult {
      stdout: """
        == rename.routine: safe
        From a file, over 5 saves.
        Disks: 646 tried, 0 failed, 20 skipped as duplicates.

        """,
    }
  })
}

test "a game of two sectors can hide a bug, as a save may change just one of them" with scenarios {
  with_tool(() => {
    // Save 3 overwrites b while the pointer is at it.
    write_file(
      "overwrite.routine",
      """
        copy a
        copy b
        pointer p
        save
          write a
          write b
          flush
          write p -> a
          flush
          confirm
        save
          write b
          flush
          write p -> b
          flush
          confirm
        load unchecked p
        """,
    )
    expect run_command("check overwrite.routine --saves 3 --sectors 2").exit_code == 0
    larger = run_command("check overwrite.routine --saves 3")
    expect larger.exit_code == 1 and larger.stdout.contains("1. Corrupt progress\n")
  })
}

test "a save with too many states is named, and the routine isn't called safe" with scenarios {
  with_tool(() => {
    expect run_command("check slots --saves 1 --sectors 2 --limit 7") == CommandResult {
      exit_code: 3,
      stdout: """
        == slots: UNFINISHED, with no failure so far
        Alternates between two slots, and loads the newest whole one.
        Disks: 10 tried, 0 failed, 0 skipped as duplicates.
        Save 1 has too many states to finish: 8 after step 1, and --limit is 7.

        """,
    }

    broken = run_command("check slots-no-flush --sectors 2 --limit 64")
    expect broken.exit_code == 1 and broken.stdout.contains("ways (unfinished)\n")
    expect broken.stdout.count("too many states") == 1
    expect broken.stdout.contains("Save 3 has too many states to finish: 216 after step 5")
    expect run_command("check slots --sectors 64 --limit 1").stdout.contains("over 9 quintillion")
  })
}

test "each save with too many states to count is named" with scenarios {
  with_tool(() => {
    expect run_command("check slots --saves 2 --sectors 64 --limit 5") == CommandResult {
      exit_code: 3,
      stdout: """
        == slots: UNFINISHED, with no failure so far
        Alternates between two slots, and loads the newest whole one.
        Disks: 15 tried, 0 failed, 0 skipped as duplicates.
        Save 1 has too many states to finish: over 9 quintillion after step 1, and --limit is 5.
        Save 2 has too many states to finish: over 9 quintillion after step 4, and --limit is 5.

        """,
    }
  })
}

test "lost progress in one routine outranks an unfinished save in another" with scenarios {
  with_tool(() => {
    (safe, unfinished, broken) = ("slots", "mirror-no-barrier", "in-place")
    for (names, exit_code) in [
      ([safe, safe], 0),
      ([safe, unfinished], 3),
      ([unfinished, safe], 3),
      ([unfinished, broken], 1),
      ([broken, unfinished], 1),
      ([safe, broken], 1),
    ] {
      result = run_command("check {names.join(" ")} --saves 1 --sectors 2 --limit 8")
      expect Int(result.exit_code) == exit_code
    }
  })
}

test "with no routine named, it checks them all and sums them up" with scenarios {
  with_tool(() => {
    result = run_command("check --sectors 2")
    expect result.exit_code == 1
    expect result.stdout.lines().count(line => line.starts_with("== ")) == BuiltIn.all.size + 1
    expect result.stdout.contains("== Summary\n")
  })
}

test "files and built-in routines can be mixed" with scenarios {
  with_tool(() => {
    write_file(
      "my saves/mirror.routine",
      """
        copy main
        copy backup
        save
          write main as main copy
          write backup
          flush
          confirm
        load whole main
        load whole backup
        """,
    )
    expect run_command("check 'my saves/mirror.routine' slots") == CommandResult {
      exit_code: 1,
      stdout: """
        == my saves/mirror.routine: LOSES PROGRESS in 1 way
        From a file, over 3 saves.
        Disks: 21,505 tried, 4,744 failed, 230 skipped as duplicates.

          1. All progress is gone
             ...  save 1 is confirmed and flushed
               5  save 2  write main copy to sectors 0-6  TEARS, losing sector 0
               6  save 2  write backup to sectors 7-13    TEARS, losing sector 7
                  POWER CUT
             The game finds no save, though save 1 was confirmed.
             Replay: crash-explorer replay 'my saves/mirror.routine' 6 torn:5:0 torn:6:7 --saves 3 --sectors 6

        == slots: safe
        Alternates between two slots, and loads the newest whole one.
        Disks: 385 tried, 0 failed, 6 skipped as duplicates.

        == Summary
        routine                   disks  failed  verdict
        my saves/mirror.routine  21,505   4,744  LOSES PROGRESS in 1 way
        slots                       385       0  safe

        """,
    }
  })
}
