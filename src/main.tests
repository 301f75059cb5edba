// These tests run the real main on a simulated machine.
import shlex
import server/scenarios { CommandResult, run_command, write_file }

fn with_tool(scene: fn()) { scenarios.run(main, autostart: false, scene) }

test "list names every routine" with scenarios {
  with_tool(() => {
    names = run_command("list").stdout.lines().map(line => "{line.cut(' ').0}")
    expect names == BuiltIn.all.map(routine => routine.title())
  })
}

test "a replay exits with 1 only if progress is lost" with scenarios {
  with_tool(() => {
    expect run_command("replay slots-early-confirm 5 lost:4") == CommandResult {
      exit_code: 1,
      stdout: """
        ...  save 1 is confirmed and flushed
          4  save 2  write slot to sectors 7-13  VANISHES
          5  save 2  confirm to the player
             POWER CUT
        The game loads save 1, though save 2 was confirmed.

        """,
    }

    expect run_command("replay slots-early-confirm 5").exit_code == 0
    expect run_command("replay slots-early-confirm 4 lost:4").exit_code == 0
  })
}

fn refusal(message: Str) -> CommandResult {
  CommandResult { exit_code: 2, stderr: "crash-explorer: {message}\n" }
}

test "a replay that can't happen is refused" with scenarios {
  with_tool(() => {
    expect run_command("replay slots 5 lost:4")
      == refusal("lost:4 can't happen: it would undo a completed flush")
    expect run_command("replay slots 4 torn:4:0")
      == refusal("torn:4:0 can't happen: that write doesn't cover that sector")
    expect run_command("replay slots 10") == refusal("there's no step 10, as the last is 9")
    expect run_command("replay slots 4 gone:4")
      == refusal("gone:4: a fault is lost:STEP, torn:STEP:SECTOR or late:STEP:LATER_STEP")
  })
}

test "a bad command line exits with 2" with scenarios {
  with_tool(() => {
    for line in [
      "", "replay nothing 1", "replay slots -1", "list --saves 0", "list --sectors 65",
      "check --limit 0",
    ] {
      expect run_command(line) is CommandResult { exit_code: 2, stdout: "", .. }
    }
  })
}

test "a sound routine is reported as safe" with scenarios {
  with_tool(() => {
    expect run_command("check slots --sectors 2") == CommandResult {
      stdout: """
        == slots: safe
        Alternates between two slots, and loads the newest whole one.
        Disks: 25 tried, 0 failed, 6 skipped as duplicates.

        """,
    }
  })
}

test "a broken routine is reported with a timeline for each way" with scenarios {
  with_tool(() => {
    expect run_command("check slots-no-fallback --saves 2 --sectors 2") == CommandResult {
      exit_code: 1,
      stdout: """
        == slots-no-fallback: LOSES PROGRESS in 1 way
        Like slots, but the loader only tries the newest slot.
        Disks: 17 tried, 3 failed, 4 skipped as duplicates.

          1. All progress is gone
             ...  save 1 is confirmed and flushed
               4  save 2  write slot to sectors 3-5  TEARS, losing sector 4
                  POWER CUT
             The game finds no save, though save 1 was confirmed.
             Replay: crash-explorer replay slots-no-fallback 4 torn:4:4 --saves 2 --sectors 2

        """,
    }
  })
}

test "a save with too many states is named, and the routine isn't called safe" with scenarios {
  with_tool(() => {
    expect run_command("check slots --saves 1 --sectors 2 --limit 7") == CommandResult {
      exit_code: 3,
      stdout: """
        == slots: UNFINISHED, with no failure so far
        Alternates between two slots, and loads the newest whole one.
        Disks: 10 tried, 0 failed, 0 skipped as duplicates.
        Save 1 has too many states to finish: 8 after step 1, and --limit is 7.

        """,
    }

    broken = run_command("check slots-no-flush --sectors 2 --limit 64")
    expect broken.exit_code == 1 and broken.stdout.contains("ways (unfinished)\n")
    expect broken.stdout.count("too many states") == 1
    expect broken.stdout.contains("Save 3 has too many states to finish: 216 after step 5")
    expect run_command("check slots --sectors 64 --limit 1").stdout.contains("over 9 quintillion")
  })
}

test "lost progress in one routine outranks an unfinished save in another" with scenarios {
  with_tool(() => {
    (safe, unfinished, broken) = ("slots", "mirror-no-barrier", "in-place")
    for (names, exit_code) in [
      ([safe, safe], 0),
      ([safe, unfinished], 3),
      ([unfinished, safe], 3),
      ([unfinished, broken], 1),
      ([broken, unfinished], 1),
      ([safe, broken], 1),
    ] {
      result = run_command("check {names.join(" ")} --saves 1 --sectors 2 --limit 8")
      expect Int(result.exit_code) == exit_code
    }
  })
}

test "with no routine named, it checks them all and sums them up" with scenarios {
  with_tool(() => {
    result = run_command("check --sectors 2")
    expect result.exit_code == 1
    expect result.stdout.lines().count(line => line.starts_with("== ")) == BuiltIn.all.size + 1
    expect result.stdout.contains("== Summary\n")
  })
}

// It confirms early, twice or not at all, and leaves writes pending from one save to the next.
const odd_file = """
  pointer p
  copy a
  copy b
  save
    write a data
    write p -> a
    write a header
    confirm
    write b blank
    confirm
  save
    write b
    flush
    write p blank
  save
    write b header
    write a
    write p -> b
    confirm
  load newest p
  load unchecked b a
  """

test "each printed replay fails as told, and is fine without any one of its faults" with scenarios {
  options = each(
    "--sectors 2",
    "--saves 5 --sectors 3 --limit 40",
    "odd.routine slots-no-flush --sectors 2 --limit 200",
  )
  with_tool(() => {
    write_file("odd.routine", odd_file)
    printed = run_command("check {options}").stdout
    commands =
      printed.lines().filter_map(line => line.trim().strip_prefix("Replay: crash-explorer "))
    expect commands.size >= 10
    for command in commands {
      replayed = run_command(command)
      told = replayed.stdout.lines().map(line => "     {line}\n").join("")
      expect replayed.exit_code == 1
      expect printed.contains("{told}     Replay: crash-explorer {command}\n")
      for fault in command.words().filter(word => word.has(':')) {
        expect run_command(command.replace(" {fault} ", " ")).exit_code == 0
      }
    }
  })
}

test "a sound file is reported as safe" with scenarios {
  with_tool(() => {
    write_file(
      "rename.routine",
      """
        # Write a spare copy, and then switch to it, as a rename does.
        copy a
        copy b
        pointer current

        save
          write a
          flush
          write current -> a
          flush
          confirm
        save
          write b
          flush
          write current -> b
          flush
          confirm

        load unchecked current
        """,
    )
    expect run_command("check rename.routine") == CommandResult {
      stdout: """
        == rename.routine: safe
        From a file, over 5 saves.
        Disks: 646 tried, 0 failed, 20 skipped as duplicates.

        """,
    }
  })
}

test "a file's writes that are called the same are one kind" with scenarios {
  with_tool(() => {
    write_file(
      "hasty.routine",
      """
        copy a
        copy b
        pointer current
        save
          write a as spare copy
          write current -> a as pointer  # no flush before this
          flush
          confirm
        save
          write b as spare copy
          write current -> b as pointer
          flush
          confirm
        load whole current
        """,
    )
    expect run_command("check hasty.routine --sectors 2") == CommandResult {
      exit_code: 1,
      stdout: """
        == hasty.routine: LOSES PROGRESS in 3 ways
        From a file, over 5 saves.
        Disks: 81 tried, 28 failed, 50 skipped as duplicates.

          1. All progress is gone
             ...  save 1 is confirmed and flushed
               5  save 2  write spare copy to sectors 3-5  VANISHES
               6  save 2  write pointer to sector 6        lands
                  POWER CUT
             The game finds no save, though save 1 was confirmed.
             Replay: crash-explorer replay hasty.routine 6 lost:5 --saves 5 --sectors 2

          2. All progress is gone
             ...  save 2 is confirmed and flushed
               9  save 3  write spare copy to sectors 0-2  TEARS, losing sector 0
              10  save 3  write pointer to sector 6        lands
                  POWER CUT
             The game finds no save, though save 2 was confirmed.
             Replay: crash-explorer replay hasty.routine 10 torn:9:0 --saves 5 --sectors 2

          3. A confirmed save is rolled back
             ...  save 2 is confirmed and flushed
               9  save 3  write spare copy to sectors 0-2  VANISHES
              10  save 3  write pointer to sector 6        lands
                  POWER CUT
             The game loads save 1, though save 2 was confirmed.
             Replay: crash-explorer replay hasty.routine 10 lost:9 --saves 5 --sectors 2

        """,
    }
  })
}

test "a file gets enough saves for a bug in going round to show" with scenarios {
  with_tool(() => {
    write_file(
      "ring.routine",
      """
        copy a
        copy b
        copy c
        save
          write a
          flush
          confirm
        save
          write b
          flush
          confirm
        save
          write c
          flush
          confirm
        load whole c
        load whole b
        load whole a
        """,
    )
    expect run_command("check ring.routine --sectors 2") == CommandResult {
      exit_code: 1,
      stdout: """
        == ring.routine: LOSES PROGRESS in 2 ways
        From a file, over 7 saves.
        Disks: 57 tried, 10 failed, 14 skipped as duplicates.

          1. A confirmed save is rolled back
             ...  save 3 is confirmed and flushed
              10  save 4  write a to sectors 0-2  flushed
              11  save 4  flush
              12  save 4  confirm to the player
                  POWER CUT
             The game loads save 3, though save 4 was confirmed.
             Replay: crash-explorer replay ring.routine 12 --saves 7 --sectors 2

          2. A confirmed save is rolled back
             ...  save 4 is confirmed and flushed
              13  save 5  write b to sectors 3-5  flushed
              14  save 5  flush
                  POWER CUT
             The game loads save 3, though save 4 was confirmed.
             Replay: crash-explorer replay ring.routine 14 --saves 7 --sectors 2

        """,
    }
  })
}

test "a file can be replayed" with scenarios {
  with_tool(() => {
    write_file(
      "log.routine",
      """
        copy home
        copy log
        save
          write log data
          flush
          write log header
          flush
          write home
          flush
          write log blank
          confirm
        load unchecked log
        load unchecked home
        """,
    )
    expect run_command("replay log.routine 9 lost:7 torn:9:8") == CommandResult {
      exit_code: 1,
      stdout: """
          1  save 1  write log data to sectors 8-13  flushed
          2  save 1  flush
          3  save 1  write log header to sector 7    flushed
          4  save 1  flush
          5  save 1  write home to sectors 0-6       flushed
          6  save 1  flush
          7  save 1  write log blank to sector 7     VANISHES
          8  save 1  confirm to the player
          9  save 2  write log data to sectors 8-13  TEARS, losing sector 8
             POWER CUT
        The game loads progress that was never saved:
          - the hero from save 1
          - rooms 1-5 from save 2
          - 2,456 gold in all, where there should be 2,500

        """,
    }
  })
}

test "a replay calls a file's writes by their own words" with scenarios {
  with_tool(() => {
    write_file(
      "newest.routine",
      """
        copy a
        copy b
        pointer last
        save
          write a
          write last -> a
          flush
          confirm
        save
          write b
          write last -> b
          flush
          confirm
        load newest a b
        """,
    )
    expect run_command("replay newest.routine 6 torn:5:8") == CommandResult {
      exit_code: 1,
      stdout: """
        ...  save 1 is confirmed and flushed
          5  save 2  write b to sectors 7-13       TEARS, losing sector 8
          6  save 2  write last -> b to sector 14  lands
             POWER CUT
        The game finds no save, though save 1 was confirmed.

        """,
    }
  })
}

test "a bad file is refused by its path and line, even if other routines were named"
    with scenarios {
  with_tool(() => {
    write_file(
      "bad.routine",
      """
        # There is no copy b.
        copy a
        pointer current

        save
          write a
          write current -> b
          flush
          confirm
        load whole current
        """,
    )
    for line in [
      "check slots bad.routine",
      "check bad.routine gone.routine",
      "replay bad.routine 0",
    ] {
      expect run_command(line) == refusal("bad.routine:7: there's no place called b")
    }

    write_file("silent.routine", "copy a\nsave\n  write a\n  flush\nload whole a\n")
    expect run_command("check silent.routine")
      == refusal("silent.routine: a routine needs a confirm somewhere")
    expect run_command("check slots gone.routine")
      == refusal("gone.routine: no such file or folder")
  })
}

test "--saves counts for every routine, and otherwise each has its own default" with scenarios {
  with_tool(() => {
    write_file("long.routine", "copy a\n{"save\nconfirm\n".repeat(4)}load whole a")
    mixed = run_command("check long.routine in-place --sectors 2").stdout
    expect mixed.contains("From a file, over 9 saves.\n")
    expect mixed.contains("replay long.routine 1 --saves 9 --sectors 2\n")
    expect mixed.contains(run_command("check in-place --sectors 2").stdout)
    expect run_command("check long.routine --saves 1").stdout
      .contains("From a file, over 1 save.\n")
    expect run_command("replay long.routine 10") == refusal("there's no step 10, as the last is 9")
    expect run_command("replay long.routine 4 --saves 3")
      == refusal("there's no step 4, as the last is 3")
  })
}

test "a built-in name is spelled with dashes or underscores, and is never a file" with scenarios {
  with_tool(() => {
    for name in ["in_place", "mine.txt"] { write_file(name, "copy a\nsave\nconfirm\nload whole a") }
    expect run_command("check in_place").stdout.starts_with("== in-place: ")
    unknown = run_command("check mine.txt")
    expect unknown is CommandResult { exit_code: 2, stdout: "", .. }
    expect unknown.stderr.contains("journal-lazy-clear, or a path that ends in .routine")
  })
}

test "files and built-in routines can be mixed" with scenarios {
  with_tool(() => {
    write_file(
      "my saves/mirror.routine",
      """
        copy main
        copy backup
        save
          write main as main copy
          write backup
          flush
          confirm
        load whole main
        load whole backup
        """,
    )
    expect run_command("check 'my saves/mirror.routine' slots") == CommandResult {
      exit_code: 1,
      stdout: """
        == my saves/mirror.routine: LOSES PROGRESS in 1 way
        From a file, over 3 saves.
        Disks: 21,505 tried, 4,744 failed, 230 skipped as duplicates.

          1. All progress is gone
             ...  save 1 is confirmed and flushed
               5  save 2  write main copy to sectors 0-6  TEARS, losing sector 0
               6  save 2  write backup to sectors 7-13    TEARS, losing sector 7
                  POWER CUT
             The game finds no save, though save 1 was confirmed.
             Replay: crash-explorer replay 'my saves/mirror.routine' 6 torn:5:0 torn:6:7 --saves 3 --sectors 6

        == slots: safe
        Alternates between two slots, and loads the newest whole one.
        Disks: 385 tried, 0 failed, 6 skipped as duplicates.

        == Summary
        routine                   disks  failed  verdict
        my saves/mirror.routine  21,505   4,744  LOSES PROGRESS in 1 way
        slots                       385       0  safe

        """,
    }
  })
}

test "a replay command quotes a path only if it needs it, and runs as shown" with scenarios {
  (path, shown) = each(
    ("saves/v1.2_my-game.routine", "saves/v1.2_my-game.routine"),
    ("it's.routine", `'it'\''s.routine'`),
    ("$HOME;*.routine", "'$HOME;*.routine'"),
    ("-x.routine", "./-x.routine"),
    ("--my game.routine", "'./--my game.routine'"),
  )
  with_tool(() => {
    write_file(path, "copy a\nsave\nconfirm\nload whole a")
    printed = run_command("check -- {shlex.quote(path)}").stdout
    command = "replay {shown} 1 --saves 3 --sectors 6"
    expect printed.starts_with("== {path}: LOSES PROGRESS in 1 way\n")
    expect printed.ends_with("Replay: crash-explorer {command}\n")
    expect run_command(command).exit_code == 1
  })
}

const careful_file = """
  # Two slots, each written with great care.
  copy a
  copy b

  save
    write a data
    flush   # data before header
    write a header
    flush
    confirm

  # The same for the other slot. No flush here is an accident.
  save
    write b data
    flush
    write b header
    flush
    confirm

  load whole a b
  """

test "a file that needs every flush has none to name" with scenarios {
  with_tool(() => {
    write_file("rename.routine", example)
    result = run_command("check rename.routine --saves 4 --spare-flushes")
    expect result == CommandResult {
      stdout: """
        == rename.routine: safe
        From a file, over 4 saves.
        Disks: 517 tried, 0 failed, 16 skipped as duplicates.
        No spare flush was found.

        """,
    }
  })
}

test "spare flushes are named by their lines, in the file's order" with scenarios {
  with_tool(() => {
    write_file("careful.routine", careful_file)
    result = run_command("check --spare-flushes careful.routine --saves 4")
    expect result == CommandResult {
      stdout: """
        == careful.routine: safe
        From a file, over 4 saves.
        Disks: 261 tried, 0 failed, 16 skipped as duplicates.
        The flush on line 7 is spare.
        The flush on line 15 is spare.

        """,
    }
  })
}

test "a flush in a list that no save takes isn't named, and each file has its own answer"
    with scenarios {
  with_tool(() => {
    write_file("careful.routine", careful_file)
    write_file("trusting.routine", careful_file.replace("load whole", "load unchecked"))
    result =
      run_command("check careful.routine trusting.routine --saves 1 --sectors 3 --spare-flushes")
    expect result == CommandResult {
      stdout: """
        == careful.routine: safe
        From a file, over 1 save.
        Disks: 10 tried, 0 failed, 4 skipped as duplicates.
        The flush on line 7 is spare.

        == trusting.routine: safe
        From a file, over 1 save.
        Disks: 10 tried, 0 failed, 4 skipped as duplicates.
        No spare flush was found.

        == Summary
        routine           disks  failed  verdict
        careful.routine      10       0  safe
        trusting.routine     10       0  safe

        """,
    }
  })
}

test "each flush is judged alone, with the others kept" with scenarios {
  with_tool(() => {
    write_file(
      "twice.routine",
      """
        copy main
        copy backup
        save
          write main
          flush
          flush
          write backup
          flush
          confirm
        load whole main
        load whole backup
        """,
    )
    result = run_command("check twice.routine --sectors 4 --spare-flushes")
    expect result == CommandResult {
      stdout: """
        == twice.routine: safe
        From a file, over 3 saves.
        Disks: 126 tried, 0 failed, 15 skipped as duplicates.
        The flush on line 5 is spare.
        The flush on line 6 is spare.

        """,
    }
  })
}

test "a flush that's the only step of its list is judged, and a place called flush isn't"
    with scenarios {
  with_tool(() => {
    write_file(
      "idle.routine",
      """
        copy flush
        copy b
        save
          write flush as flush
          flush
          confirm
        save
          write b
          flush
          confirm
        save
          flush
        load whole flush b
        """,
    )
    result = run_command("check idle.routine --saves 3 --sectors 2 --spare-flushes")
    expect result == CommandResult {
      stdout: """
        == idle.routine: safe
        From a file, over 3 saves.
        Disks: 17 tried, 0 failed, 5 skipped as duplicates.
        The flush on line 12 is spare.

        """,
    }
  })
}

test "built-in routines and files that aren't safe get no word on spare flushes" with scenarios {
  with_tool(() => {
    write_file(
      "hasty.routine",
      """
        copy a
        copy b
        save
          write a
          confirm
          flush
        save
          write b
          flush
          flush
          confirm
        load whole a b
        """,
    )
    write_file("careful.routine", careful_file)
    result =
      run_command("check slots hasty.routine careful.routine --saves 2 --sectors 2 --spare-flushes")
    expect result == CommandResult {
      exit_code: 1,
      stdout: """
        == slots: safe
        Alternates between two slots, and loads the newest whole one.
        Disks: 17 tried, 0 failed, 4 skipped as duplicates.

        == hasty.routine: LOSES PROGRESS in 1 way
        From a file, over 2 saves.
        Disks: 24 tried, 7 failed, 5 skipped as duplicates.

          1. All progress is gone
               1  save 1  write a to sectors 0-2  VANISHES
               2  save 1  confirm to the player
                  POWER CUT
             The game finds no save, though save 1 was confirmed.
             Replay: crash-explorer replay hasty.routine 2 lost:1 --saves 2 --sectors 2

        == careful.routine: safe
        From a file, over 2 saves.
        Disks: 11 tried, 0 failed, 8 skipped as duplicates.
        The flush on line 7 is spare.
        The flush on line 15 is spare.

        == Summary
        routine          disks  failed  verdict
        slots               17       0  safe
        hasty.routine       24       7  LOSES PROGRESS in 1 way
        careful.routine     11       0  safe

        """,
    }
  })
}

test "only check takes --spare-flushes, and it takes no value" with scenarios {
  with_tool(() => {
    for line in ["replay slots 1 --spare-flushes", "list --spare-flushes"] {
      expect run_command(line) == refusal("unknown option --spare-flushes (see --help)")
    }

    expect run_command("check slots --spare-flushes=yes")
      is CommandResult { exit_code: 2, stdout: "", .. }
  })
}

test "--spare-flushes only adds its own lines, and only for a file that's safe" with scenarios {
  // The file is unfinished at the first limit, and skipping a flush leaves it so at the second.
  (limit, added) = each(
    (3, ""),
    (
      7,
      "The flush on line 7 has too many states to judge: 8 without it, and --limit is 7.\n"
        + "The flush on line 15 has too many states to judge: 8 without it, and --limit is 7.\n",
    ),
    (8, "The flush on line 7 is spare.\nThe flush on line 15 is spare.\n"),
  )
  others = each("", "slots odd.routine in-place")
  with_tool(() => {
    write_file("careful.routine", careful_file)
    write_file("odd.routine", odd_file)
    command = "check careful.routine {others} --sectors 2 --limit {limit}"
    plain = run_command(command)
    lines = plain.stdout.lines().map(line => "{line}\n")
    expect run_command("{command} --spare-flushes")
      == CommandResult { ..plain, stdout: lines[..3].join("") + added + lines[3..].join("") }
  })
}

const fallback_file = """
  copy a
  copy b
  pointer p
  save
    write a
    flush
    write p -> a
    flush
    confirm
  save
    write b
    flush
    write p -> b
    flush
    confirm
  load whole p
  load whole a b
  """

test "a flush isn't spare if its list needs it the second time round" with scenarios {
  with_tool(() => {
    write_file("fallback.routine", fallback_file)
    expect run_command("check fallback.routine --spare-flushes") == CommandResult {
      stdout: """
        == fallback.routine: safe
        From a file, over 5 saves.
        Disks: 646 tried, 0 failed, 20 skipped as duplicates.
        No spare flush was found.

        """,
    }
  })
}

test "check and replay both reach a loss in the last list's second turn" with scenarios {
  with_tool(() => {
    write_file("trimmed.routine", fallback_file.replace("write b\n  flush\n", "write b\n"))
    expect run_command("check trimmed.routine") == CommandResult {
      exit_code: 1,
      stdout: """
        == trimmed.routine: LOSES PROGRESS in 1 way
        From a file, over 5 saves.
        Disks: 900 tried, 1 failed, 272 skipped as duplicates.

          1. A confirmed save is rolled back
             ...  save 3 is confirmed and flushed
              15  save 4  write b to sectors 7-13    VANISHES
              16  save 4  write p -> b to sector 14  lands
                  POWER CUT
             The game loads save 2, though save 3 was confirmed.
             Replay: crash-explorer replay trimmed.routine 16 lost:15 --saves 5 --sectors 6

        """,
    }

    expect run_command("replay trimmed.routine 16 lost:15") == CommandResult {
      exit_code: 1,
      stdout: """
        ...  save 3 is confirmed and flushed
         15  save 4  write b to sectors 7-13    VANISHES
         16  save 4  write p -> b to sector 14  lands
             POWER CUT
        The game loads save 2, though save 3 was confirmed.

        """,
    }
  })
}

const three_file = """
  copy a
  copy b
  copy c
  save
    write a
    flush
    write b
    flush
    write c
    flush
    confirm
  load whole a b c
  """

test "a flush with too many states to judge is named among the spare ones" with scenarios {
  with_tool(() => {
    write_file("three.routine", three_file)
    expect run_command("check three.routine --sectors 9 --spare-flushes") == CommandResult {
      stdout: """
        == three.routine: safe
        From a file, over 3 saves.
        Disks: 4,603 tried, 0 failed, 18 skipped as duplicates.
        The flush on line 6 has too many states to judge: 1,048,576 without it, and --limit is 1,000,000.
        The flush on line 8 has too many states to judge: 1,048,576 without it, and --limit is 1,000,000.
        The flush on line 10 is spare.

        """,
    }
  })
}

test "a flush is needed if skipping it loses progress, even at an unfinished cut" with scenarios {
  with_tool(() => {
    write_file("three.routine", three_file)
    write_file(
      "two.routine",
      """
        copy a
        copy b
        save
          write a
          flush
          write b
          flush
          confirm
        load whole a b
        """,
    )
    result = run_command("check three.routine two.routine --limit 1000 --spare-flushes")
    expect result == CommandResult {
      stdout: """
        == three.routine: safe
        From a file, over 3 saves.
        Disks: 667 tried, 0 failed, 18 skipped as duplicates.
        The flush on line 6 has too many states to judge: 16,384 without it, and --limit is 1,000.
        The flush on line 8 has too many states to judge: 16,384 without it, and --limit is 1,000.
        The flush on line 10 has too many states to judge: 8,192 without it, and --limit is 1,000.

        == two.routine: safe
        From a file, over 3 saves.
        Disks: 446 tried, 0 failed, 12 skipped as duplicates.
        No spare flush was found.

        == Summary
        routine        disks  failed  verdict
        three.routine    667       0  safe
        two.routine      446       0  safe

        """,
    }
  })
}

test "a report names a harm that takes one lost write" with scenarios {
  with_tool(() => {
    write_file(
      "early.routine",
      """
        copy a
        save
          write a header
          confirm
          write a data
          flush
        load unchecked a
        """,
    )
    expect run_command("check early.routine") == CommandResult {
      exit_code: 1,
      stdout: """
        == early.routine: LOSES PROGRESS in 4 ways
        From a file, over 3 saves.
        Disks: 228 tried, 220 failed, 12 skipped as duplicates.

          1. Corrupt progress
               1  save 1  write a header to sector 0  lands
                  POWER CUT
             The game loads progress that was never saved:
               - the hero and rooms 1-5 from no save at all
               - 0 gold in all, where there should be 2,500
             Replay: crash-explorer replay early.routine 1 --saves 3 --sectors 6

          2. A confirmed save is rolled back
             ...  save 1 is confirmed and flushed
               5  save 2  write a header to sector 0  lands
               6  save 2  confirm to the player
                  POWER CUT
             The game loads save 1, though save 2 was confirmed.
             Replay: crash-explorer replay early.routine 6 --saves 3 --sectors 6

          3. All progress is gone
               1  save 1  write a header to sector 0   VANISHES
               2  save 1  confirm to the player
               3  save 1  write a data to sectors 1-6  lands
                  POWER CUT
             The game finds no save, though save 1 was confirmed.
             Replay: crash-explorer replay early.routine 3 lost:1 --saves 3 --sectors 6

          4. Corrupt progress
             ...  save 1 is confirmed and flushed
               5  save 2  write a header to sector 0   lands
               6  save 2  confirm to the player
               7  save 2  write a data to sectors 1-6  TEARS, losing sector 1
                  POWER CUT
             The game loads progress that was never saved:
               - the hero from save 1
               - rooms 1-5 from save 2
               - 2,456 gold in all, where there should be 2,500
             Replay: crash-explorer replay early.routine 7 torn:7:1 --saves 3 --sectors 6

        """,
    }
  })
}

test "a report names a rollback that takes no fault, though its disk is a duplicate"
    with scenarios {
  with_tool(() => {
    write_file(
      "hide.routine",
      """
        copy a
        pointer p
        save
          write p blank
          confirm
          write p -> a
          write a
          flush
        load whole p
        """,
    )
    expect run_command("check hide.routine") == CommandResult {
      exit_code: 1,
      stdout: """
        == hide.routine: LOSES PROGRESS in 3 ways
        From a file, over 3 saves.
        Disks: 449 tried, 445 failed, 19 skipped as duplicates.

          1. All progress is gone
               1  save 1  write p blank to sector 7  lands
               2  save 1  confirm to the player
                  POWER CUT
             The game finds no save, though save 1 was confirmed.
             Replay: crash-explorer replay hide.routine 2 --saves 3 --sectors 6

          2. All progress is gone
             ...  save 1 is confirmed and flushed
               6  save 2  write p blank to sector 7  lands
                  POWER CUT
             The game finds no save, though save 1 was confirmed.
             Replay: crash-explorer replay hide.routine 6 --saves 3 --sectors 6

          3. A confirmed save is rolled back
             ...  save 1 is confirmed and flushed
               6  save 2  write p blank to sector 7  lands
               7  save 2  confirm to the player
               8  save 2  write p -> a to sector 7   lands
                  POWER CUT
             The game loads save 1, though save 2 was confirmed.
             Replay: crash-explorer replay hide.routine 8 --saves 3 --sectors 6

        """,
    }
  })
}

test "a report says that the cut alone can lose everything, though that disk is a duplicate"
    with scenarios {
  with_tool(() => {
    write_file(
      "blanked.routine",
      """
        copy a
        save
          write a header
          confirm
          flush
          write a blank
        load unchecked a
        """,
    )
    expect run_command("check blanked.routine") == CommandResult {
      exit_code: 1,
      stdout: """
        == blanked.routine: LOSES PROGRESS in 3 ways
        From a file, over 3 saves.
        Disks: 12 tried, 11 failed, 14 skipped as duplicates.

          1. Corrupt progress
               1  save 1  write a header to sector 0  lands
                  POWER CUT
             The game loads progress that was never saved:
               - the hero and rooms 1-5 from no save at all
               - 0 gold in all, where there should be 2,500
             Replay: crash-explorer replay blanked.routine 1 --saves 3 --sectors 6

          2. Corrupt progress
               1  save 1  write a header to sector 0  flushed
               2  save 1  confirm to the player
               3  save 1  flush
                  POWER CUT
             The game loads progress that was never saved:
               - the hero and rooms 1-5 from no save at all
               - 0 gold in all, where there should be 2,500
             Replay: crash-explorer replay blanked.routine 3 --saves 3 --sectors 6

          3. All progress is gone
               1  save 1  write a header to sector 0  flushed
               2  save 1  confirm to the player
               3  save 1  flush
               4  save 1  write a blank to sector 0   lands
                  POWER CUT
             The game finds no save, though save 1 was confirmed.
             Replay: crash-explorer replay blanked.routine 4 --saves 3 --sectors 6

        """,
    }
  })
}

const readme: Str = embed "../README.md"
const example: Str = embed "../examples/rename.routine"

fn indented(text: Str) -> Text {
  text.lines().map(line => if line.is_empty() { "\n" } else { "    {line}\n" }).join("")
}

test "the README shows the example file, and what checking it prints" with scenarios {
  with_tool(() => {
    write_file("examples/rename.routine", example)
    result = run_command("check examples/rename.routine")
    expect result.exit_code == 0
    expect readme.contains(indented(example)) and readme.contains(indented(result.stdout))

    write_file("hasty.routine", example.replace("spare copy\n  flush\n", "spare copy\n"))
    expect run_command("check hasty.routine").stdout.contains("LOSES PROGRESS in 3 ways\n")
  })
}

const twice: Str = embed "../examples/twice.routine"

test "the README shows two spare flushes that can't both go" with scenarios {
  with_tool(() => {
    write_file("examples/twice.routine", twice)
    result = run_command("check examples/twice.routine --spare-flushes")
    expect result.exit_code == 0 and result.stdout.count("is spare") == 2
    expect readme.contains(indented(twice)) and readme.contains(indented(result.stdout))

    for (kept, exit_code) in [("  flush\n", 0), ("", 1)] {
      write_file("fewer.routine", twice.replace("  flush\n  flush\n", kept))
      expect Int(run_command("check fewer.routine").exit_code) == exit_code
    }
  })
}
