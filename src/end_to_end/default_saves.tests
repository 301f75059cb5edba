// How many times the game is saved without --saves.
import server/scenarios { CommandResult, run_command, write_file }
import /src/main { with_tool }
import ./common { fallback_file, refusal }

test "--saves counts for every routine, and otherwise each has its own default" with scenarios {
  with_tool(() => {
    write_file("long.routine", "copy a\n{"save\nconfirm\n".repeat(4)}load whole a")
    mixed = run_command("check long.routine in-place --sectors 2").stdout
    expect mixed.contains("From a file, over 9 saves.\n")
    expect mixed.contains("replay long.routine 1 --saves 9 --sectors 2\n")
    expect mixed.contains(run_command("check in-place --sectors 2").stdout)
    expect run_command("check long.routine --saves 1").stdout
      .contains("From a file, over 1 save.\n")
    expect run_command("replay long.routine 10") == refusal("there's no step 10, as the last is 9")
    expect run_command("replay long.routine 4 --saves 3")
      == refusal("there's no step 4, as the last is 3")
  })
}

test "a file gets enough saves for a bug in going round to show" with scenarios {
  with_tool(() => {
    write_file(
      "ring.routine",
      """
        copy a
        copy b
        copy c
        save
          write a
          flush
          confirm
        save
          write b
          flush
          confirm
        save
          write c
          flush
          confirm
        load whole c
        load whole b
        load whole a
        """,
    )
    expect run_command("check ring.routine --sectors 2") == CommandResult {
      exit_code: 1,
      stdout: """
        == ring.routine: LOSES PROGRESS in 2 ways
        From a file, over 7 saves.
        Disks: 57 tried, 10 failed, 14 skipped as duplicates.

          1. A confirmed save is rolled back
             ...  save 3 is confirmed and flushed
              10  save 4  write a to sectors 0-2  flushed
              11  save 4  flush
              12  save 4  confirm to the player
                  POWER CUT
             The game loads save 3, though save 4 was confirmed.
             Replay: crash-explorer replay ring.routine 12 --saves 7 --sectors 2

          2. A confirmed save is rolled back
             ...  save 4 is confirmed and flushed
              13  save 5  write b to sectors 3-5  flushed
              14  save 5  flush
                  POWER CUT
             The game loads save 3, though save 4 was confirmed.
             Replay: crash-explorer replay ring.routine 14 --saves 7 --sectors 2

        """,
    }
  })
}

test "check and replay both reach a loss in the last list's second turn" with scenarios {
  with_tool(() => {
    write_file("trimmed.routine", fallback_file.replace("write b\n  flush\n", "write b\n"))
    expect run_command("check trimmed.routine") == CommandResult {
      exit_code: 1,
      stdout: """
        == trimmed.routine: LOSES PROGRESS in 1 way
        From a file, over 5 saves.
        Disks: 900 tried, 1 failed, 272 skipped as duplicates.

          1. A confirmed save is rolled back
             ...  save 3 is confirmed and flushed
              15  save 4  write b to sectors 7-13    VANISHES
              16  save 4  write p -> b to sector 14  lands
                  POWER CUT
             The game loads save 2, though save 3 was confirmed.
             Replay: crash-explorer replay trimmed.routine 16 lost:15 --saves 5 --sectors 6

        """,
    }

    expect run_command("replay trimmed.routine 16 lost:15") == CommandResult {
      exit_code: 1,
      stdout: """
        ...  save 3 is confirmed and flushed
         15  save 4  write b to sectors 7-13    VANISHES
         16  save 4  write p -> b to sector 14  lands
             POWER CUT
        The game loads save 2, though save 3 was confirmed.

        """,
    }
  })
}
