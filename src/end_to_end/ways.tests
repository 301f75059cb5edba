// The ways of losing progress that a report tells.
import server/scenarios { CommandResult, run_command, write_file }
import /src/main { with_tool }

test "a broken routine is reported with a timeline for each way" with scenarios {
  with_tool(() => {
    expect run_command("check slots-no-fallback --saves 2 --sectors 2") == CommandResult {
      exit_code: 1,
      stdout: """
        == slots-no-fallback: LOSES PROGRESS in 1 way
        Like slots, but the loader only tries the newest slot.
        Disks: 17 tried, 3 failed, 4 skipped as duplicates.

          1. All progress is gone
             ...  save 1 is confirmed and flushed
               4  save 2  write slot to sectors 3-5  TEARS, losing sector 4
                  POWER CUT
             The game finds no save, though save 1 was confirmed.
             Replay: crash-explorer replay slots-no-fallback 4 torn:4:4 --saves 2 --sectors 2

        """,
    }
  })
}

test "a way can take a fault in each of two saves" with scenarios {
  with_tool(() => {
    expect run_command("check journal-lazy-clear --sectors 3") == CommandResult {
      exit_code: 1,
      stdout: """
        == journal-lazy-clear: LOSES PROGRESS in 1 way
        Like journal, but doesn't flush after it clears the journal.
        Disks: 51 tried, 4 failed, 25 skipped as duplicates.

          1. Corrupt progress
               1  save 1  write journal to sectors 5-7             flushed
               2  save 1  flush
               3  save 1  write commit record to sector 4          flushed
               4  save 1  flush
               5  save 1  write home copy to sectors 0-3           flushed
               6  save 1  flush
               7  save 1  write cleared commit record to sector 4  VANISHES
               8  save 1  confirm to the player
               9  save 2  write journal to sectors 5-7             TEARS, losing sector 5
                  POWER CUT
             The game loads progress that was never saved:
               - the hero from save 1
               - rooms 1 and 2 from save 2
               - 986 gold in all, where there should be 1,000
             Replay: crash-explorer replay journal-lazy-clear 9 lost:7 torn:9:5 --saves 3 --sectors 3

        """,
    }
  })
}

test "a file's writes that are called the same are one kind" with scenarios {
  with_tool(() => {
    write_file(
      "early-switch.routine",
      """
        copy a
        copy b
        pointer current
        save
          write a as spare copy
          write current -> a as pointer  # no flush before this
          flush
          confirm
        save
          write b as spare copy
          write current -> b as pointer
          flush
          confirm
        load whole current
        """,
    )
    expect run_command("check early-switch.routine --sectors 2") == CommandResult {
      exit_code: 1,
      stdout: """
        == early-switch.routine: LOSES PROGRESS in 3 ways
        From a file, over 5 saves.
        Disks: 81 tried, 28 failed, 50 skipped as duplicates.

          1. All progress is gone
             ...  save 1 is confirmed and flushed
               5  save 2  write spare copy to sectors 3-5  VANISHES
               6  save 2  write pointer to sector 6        lands
                  POWER CUT
             The game finds no save, though save 1 was confirmed.
             Replay: crash-explorer replay early-switch.routine 6 lost:5 --saves 5 --sectors 2

          2. All progress is gone
             ...  save 2 is confirmed and flushed
               9  save 3  write spare copy to sectors 0-2  TEARS, losing sector 0
              10  save 3  write pointer to sector 6        lands
                  POWER CUT
             The game finds no save, though save 2 was confirmed.
             Replay: crash-explorer replay early-switch.routine 10 torn:9:0 --saves 5 --sectors 2

          3. A confirmed save is rolled back
             ...  save 2 is confirmed and flushed
               9  save 3  write spare copy to sectors 0-2  VANISHES
              10  save 3  write pointer to sector 6        lands
                  POWER CUT
             The game loads save 1, though save 2 was confirmed.
             Replay: crash-explorer replay early-switch.routine 10 lost:9 --saves 5 --sectors 2

        """,
    }
  })
}

test "a higher limit can show fewer ways, as duplicates are then skipped" with scenarios {
  with_tool(() => {
    write_file(
      "-again.routine",
      """
        copy a
        save
          write a
          write a header
          flush
          confirm
        load whole a
        """,
    )
    expect run_command("check --limit 10 -- -again.routine") == CommandResult {
      exit_code: 1,
      stdout: """
        == -again.routine: LOSES PROGRESS in at least 2 ways (unfinished)
        From a file, over 3 saves.
        Disks: 67 tried, 36 failed, 0 skipped as duplicates.
        Save 1 has too many states to finish: 128 after step 1, and --limit is 10.
        Save 2 has too many states to finish: 64 after step 5, and --limit is 10.
        Save 3 has too many states to finish: 32 after step 9, and --limit is 10.

          1. All progress is gone
             ...  save 1 is confirmed and flushed
               5  save 2  write a to sectors 0-6  TEARS, losing sector 0
                  POWER CUT
             The game finds no save, though save 1 was confirmed.
             Replay: crash-explorer replay ./-again.routine 5 torn:5:0 --saves 3 --sectors 6

          2. All progress is gone
             ...  save 1 is confirmed and flushed
               5  save 2  write a to sectors 0-6      VANISHES
               6  save 2  write a header to sector 0  lands
                  POWER CUT
             The game finds no save, though save 1 was confirmed.
             Replay: crash-explorer replay ./-again.routine 6 lost:5 --saves 3 --sectors 6

        """,
    }

    expect run_command("check -- -again.routine").stdout
      .starts_with("== -again.routine: LOSES PROGRESS in 1 way\n")
    expect run_command("replay ./-again.routine 6 lost:5").exit_code == 1
  })
}

test "a report names a harm that takes one lost write" with scenarios {
  with_tool(() => {
    write_file(
      "early.routine",
      """
        copy a
        save
          write a header
          confirm
          write a data
          flush
        load unchecked a
        """,
    )
    expect run_command("check early.routine") == CommandResult {
      exit_code: 1,
      stdout: """
        == early.routine: LOSES PROGRESS in 4 ways
        From a file, over 3 saves.
        Disks: 228 tried, 220 failed, 12 skipped as duplicates.

          1. Corrupt progress
               1  save 1  write a header to sector 0  lands
                  POWER CUT
             The game loads progress that was never saved:
               - the hero and rooms 1-5 from no save at all
               - 0 gold in all, where there should be 2,500
             Replay: crash-explorer replay early.routine 1 --saves 3 --sectors 6

          2. A confirmed save is rolled back
             ...  save 1 is confirmed and flushed
               5  save 2  write a header to sector 0  lands
               6  save 2  confirm to the player
                  POWER CUT
             The game loads save 1, though save 2 was confirmed.
             Replay: crash-explorer replay early.routine 6 --saves 3 --sectors 6

          3. All progress is gone
               1  save 1  write a header to sector 0   VANISHES
               2  save 1  confirm to the player
               3  save 1  write a data to sectors 1-6  lands
                  POWER CUT
             The game finds no save, though save 1 was confirmed.
             Replay: crash-explorer replay early.routine 3 lost:1 --saves 3 --sectors 6

          4. Corrupt progress
             ...  save 1 is confirmed and flushed
               5  save 2  write a header to sector 0   lands
               6  save 2  confirm to the player
               7  save 2  write a data to sectors 1-6  TEARS, losing sector 1
                  POWER CUT
             The game loads progress that was never saved:
               - the hero from save 1
               - rooms 1-5 from save 2
               - 2,456 gold in all, where there should be 2,500
             Replay: crash-explorer replay early.routine 7 torn:7:1 --saves 3 --sectors 6

        """,
    }
  })
}

test "a report names a rollback that takes no fault, though its disk is a duplicate"
    with scenarios {
  with_tool(() => {
    write_file(
      "hide.routine",
      """
        copy a
        pointer p
        save
          write p blank
          confirm
          write p -> a
          write a
          flush
        load whole p
        """,
    )
    expect run_command("check hide.routine") == CommandResult {
      exit_code: 1,
      stdout: """
        == hide.routine: LOSES PROGRESS in 3 ways
        From a file, over 3 saves.
        Disks: 449 tried, 445 failed, 19 skipped as duplicates.

          1. All progress is gone
               1  save 1  write p blank to sector 7  lands
               2  save 1  confirm to the player
                  POWER CUT
             The game finds no save, though save 1 was confirmed.
             Replay: crash-explorer replay hide.routine 2 --saves 3 --sectors 6

          2. All progress is gone
             ...  save 1 is confirmed and flushed
               6  save 2  write p blank to sector 7  lands
                  POWER CUT
             The game finds no save, though save 1 was confirmed.
             Replay: crash-explorer replay hide.routine 6 --saves 3 --sectors 6

          3. A confirmed save is rolled back
             ...  save 1 is confirmed and flushed
               6  save 2  write p blank to sector 7  lands
               7  save 2  confirm to the player
               8  save 2  write p -> a to sector 7   lands
                  POWER CUT
             The game loads save 1, though save 2 was confirmed.
             Replay: crash-explorer replay hide.routine 8 --saves 3 --sectors 6

        """,
    }
  })
}

test "a report says that the cut alone can lose everything, though that disk is a duplicate"
    with scenarios {
  with_tool(() => {
    write_file(
      "blanked.routine",
      """
        copy a
        save
          write a header
          confirm
          flush
          write a blank
        load unchecked a
        """,
    )
    expect run_command("check blanked.routine") == CommandResult {
      exit_code: 1,
      stdout: """
        == blanked.routine: LOSES PROGRESS in 3 ways
        From a file, over 3 saves.
        Disks: 12 tried, 11 failed, 14 skipped as duplicates.

          1. Corrupt progress
               1  save 1  write a header to sector 0  lands
                  POWER CUT
             The game loads progress that was never saved:
               - the hero and rooms 1-5 from no save at all
               - 0 gold in all, where there should be 2,500
             Replay: crash-explorer replay blanked.routine 1 --saves 3 --sectors 6

          2. Corrupt progress
               1  save 1  write a header to sector 0  flushed
               2  save 1  confirm to the player
               3  save 1  flush
                  POWER CUT
             The game loads progress that was never saved:
               - the hero and rooms 1-5 from no save at all
               - 0 gold in all, where there should be 2,500
             Replay: crash-explorer replay blanked.routine 3 --saves 3 --sectors 6

          3. All progress is gone
               1  save 1  write a header to sector 0  flushed
               2  save 1  confirm to the player
               3  save 1  flush
               4  save 1  write a blank to sector 0   lands
                  POWER CUT
             The game finds no save, though save 1 was confirmed.
             Replay: crash-explorer replay blanked.routine 4 --saves 3 --sectors 6

        """,
    }
  })
}

test "a report names a rollback that takes one late write" with scenarios {
  with_tool(() => {
    write_file(
      "eager.routine",
      """
        copy a
        pointer p
        save
          confirm
          write a
          write p -> a
          write p blank
        load whole p
        """,
    )
    expect run_command("check eager.routine --saves 2 --sectors 2") == CommandResult {
      exit_code: 1,
      stdout: """
        == eager.routine: LOSES PROGRESS in 2 ways
        From a file, over 2 saves.
        Disks: 71 tried, 68 failed, 149 skipped as duplicates.

          1. All progress is gone
               1  save 1  confirm to the player
                  POWER CUT
             The game finds no save, though save 1 was confirmed.
             Replay: crash-explorer replay eager.routine 1 --saves 2 --sectors 2

          2. A confirmed save is rolled back
               1  save 1  confirm to the player
               2  save 1  write a to sectors 0-2     LANDS LATE, after step 6
               3  save 1  write p -> a to sector 3   lands
               4  save 1  write p blank to sector 3  lands
               5  save 2  confirm to the player
               6  save 2  write a to sectors 0-2     lands
               7  save 2  write p -> a to sector 3   lands
                  POWER CUT
             The game loads save 1, though save 2 was confirmed.
             Replay: crash-explorer replay eager.routine 7 late:2:6 --saves 2 --sectors 2

        """,
    }
  })
}
