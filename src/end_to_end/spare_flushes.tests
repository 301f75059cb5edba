// What --spare-flushes adds to a report.
import server/scenarios { CommandResult, run_command, write_file }
import /src/main { with_tool }
import ./common { fallback_file, odd_file, rename_file }

const careful_file = """
  # Two slots, each written with great care.
  copy a
  copy b

  save
    write a data
    flush   # data before header
    write a header
    flush
    confirm

  # The same for the other slot. No flush here is an accident.
  save
    write b data
    flush
    write b header
    flush
    confirm

  load whole a b
  """

const three_file = """
  copy a
  copy b
  copy c
  save
    write a
    flush
    write b
    flush
    write c
    flush
    confirm
  load whole a b c
  """

test "a file that needs every flush has none to name" with scenarios {
  with_tool(() => {
    write_file("rename.routine", rename_file)
    result = run_command("check rename.routine --saves 4 --spare-flushes")
    expect result == CommandResult {
      stdout: """
        == rename.routine: safe
        From a file, over 4 saves.
        Disks: 517 tried, 0 failed, 16 skipped as duplicates.
        No spare flush was found.

        """,
    }
  })
}

test "spare flushes are named by their lines, in the file's order" with scenarios {
  with_tool(() => {
    write_file("careful.routine", careful_file)
    result = run_command("check --spare-flushes careful.routine --saves 4")
    expect result == CommandResult {
      stdout: """
        == careful.routine: safe
        From a file, over 4 saves.
        Disks: 261 tried, 0 failed, 16 skipped as duplicates.
        The flush on line 7 is spare.
        The flush on line 15 is spare.

        """,
    }
  })
}

test "a file that was saved on Windows has the same line numbers" with scenarios {
  with_tool(() => {
    write_file(
      "windows.routine",
      "\u{feff}# Saved on Windows.\r\ncopy a\r\ncopy b\r\n\r\nsave\r\n\twrite a\r\n\tflush\r\n"
        + "\twrite b\r\n\tflush\r\n\tconfirm\r\n\tflush # for luck\r\nload whole a b\r\n",
    )
    expect run_command("check windows.routine --sectors 3 --spare-flushes") == CommandResult {
      stdout: """
        == windows.routine: safe
        From a file, over 3 saves.
        Disks: 62 tried, 0 failed, 15 skipped as duplicates.
        The flush on line 9 is spare.
        The flush on line 11 is spare.

        """,
    }
  })
}

test "each flush is judged alone, with the others kept" with scenarios {
  with_tool(() => {
    write_file(
      "twice.routine",
      """
        copy main
        copy backup
        save
          write main
          flush
          flush
          write backup
          flush
          confirm
        load whole main
        load whole backup
        """,
    )
    result = run_command("check twice.routine --sectors 4 --spare-flushes")
    expect result == CommandResult {
      stdout: """
        == twice.routine: safe
        From a file, over 3 saves.
        Disks: 126 tried, 0 failed, 15 skipped as duplicates.
        The flush on line 5 is spare.
        The flush on line 6 is spare.

        """,
    }
  })
}

test "a flush in a list that no save takes isn't named, and each file has its own answer"
    with scenarios {
  with_tool(() => {
    write_file("careful.routine", careful_file)
    write_file("trusting.routine", careful_file.replace("load whole", "load unchecked"))
    result =
      run_command("check careful.routine trusting.routine --saves 1 --sectors 3 --spare-flushes")
    expect result == CommandResult {
      stdout: """
        == careful.routine: safe
        From a file, over 1 save.
        Disks: 10 tried, 0 failed, 4 skipped as duplicates.
        The flush on line 7 is spare.

        == trusting.routine: safe
        From a file, over 1 save.
        Disks: 10 tried, 0 failed, 4 skipped as duplicates.
        No spare flush was found.

        == Summary
        routine           disks  failed  verdict
        careful.routine      10       0  safe
        trusting.routine     10       0  safe

        """,
    }
  })
}

test "a flush that's the only step of its list is judged, and a place called flush isn't"
    with scenarios {
  with_tool(() => {
    write_file(
      "idle.routine",
      """
        copy flush
        copy b
        save
          write flush as flush
          flush
          confirm
        save
          write b
          flush
          confirm
        save
          flush
        load whole flush b
        """,
    )
    result = run_command("check idle.routine --saves 3 --sectors 2 --spare-flushes")
    expect result == CommandResult {
      stdout: """
        == idle.routine: safe
        From a file, over 3 saves.
        Disks: 17 tried, 0 failed, 5 skipped as duplicates.
        The flush on line 12 is spare.

        """,
    }
  })
}

test "a flush isn't spare if its list needs it the second time round" with scenarios {
  with_tool(() => {
    write_file("fallback.routine", fallback_file)
    expect run_command("check fallback.routine --spare-flushes") == CommandResult {
      stdout: """
        == fallback.routine: safe
        From a file, over 5 saves.
        Disks: 646 tried, 0 failed, 20 skipped as duplicates.
        No spare flush was found.

        """,
    }
  })
}

test "a flush with too many states to judge is named among the spare ones" with scenarios {
  with_tool(() => {
    write_file("three.routine", three_file)
    expect run_command("check three.routine --sectors 9 --spare-flushes") == CommandResult {
      stdout: """
        == three.routine: safe
        From a file, over 3 saves.
        Disks: 4,603 tried, 0 failed, 18 skipped as duplicates.
        The flush on line 6 has too many states to judge: 1,048,576 without it, and --limit is 1,000,000.
        The flush on line 8 has too many states to judge: 1,048,576 without it, and --limit is 1,000,000.
        The flush on line 10 is spare.

        """,
    }
  })
}

test "a flush is needed if skipping it loses progress, even at an unfinished cut" with scenarios {
  with_tool(() => {
    write_file("three.routine", three_file)
    write_file(
      "two.routine",
      """
        copy a
        copy b
        save
          write a
          flush
          write b
          flush
          confirm
        load whole a b
        """,
    )
    result = run_command("check three.routine two.routine --limit 1000 --spare-flushes")
    expect result == CommandResult {
      stdout: """
        == three.routine: safe
        From a file, over 3 saves.
        Disks: 667 tried, 0 failed, 18 skipped as duplicates.
        The flush on line 6 has too many states to judge: 16,384 without it, and --limit is 1,000.
        The flush on line 8 has too many states to judge: 16,384 without it, and --limit is 1,000.
        The flush on line 10 has too many states to judge: 8,192 without it, and --limit is 1,000.

        == two.routine: safe
        From a file, over 3 saves.
        Disks: 446 tried, 0 failed, 12 skipped as duplicates.
        No spare flush was found.

        == Summary
        routine        disks  failed  verdict
        three.routine    667       0  safe
        two.routine      446       0  safe

        """,
    }
  })
}

test "built-in routines and files that aren't safe get no word on spare flushes" with scenarios {
  with_tool(() => {
    write_file(
      "early-confirm.routine",
      """
        copy a
        copy b
        save
          write a
          confirm
          flush
        save
          write b
          flush
          flush
          confirm
        load whole a b
        """,
    )
    write_file("careful.routine", careful_file)
    result = run_command(
      "check slots early-confirm.routine careful.routine --saves 2 --sectors 2 --spare-flushes"
    )
    expect result == CommandResult {
      exit_code: 1,
      stdout: """
        == slots: safe
        Alternates between two slots, and loads the newest whole one.
        Disks: 17 tried, 0 failed, 4 skipped as duplicates.

        == early-confirm.routine: LOSES PROGRESS in 1 way
        From a file, over 2 saves.
        Disks: 24 tried, 7 failed, 5 skipped as duplicates.

          1. All progress is gone
               1  save 1  write a to sectors 0-2  VANISHES
               2  save 1  confirm to the player
                  POWER CUT
             The game finds no save, though save 1 was confirmed.
             Replay: crash-explorer replay early-confirm.routine 2 lost:1 --saves 2 --sectors 2

        == careful.routine: safe
        From a file, over 2 saves.
        Disks: 11 tried, 0 failed, 8 skipped as duplicates.
        The flush on line 7 is spare.
        The flush on line 15 is spare.

        == Summary
        routine                disks  failed  verdict
        slots                     17       0  safe
        early-confirm.routine     24       7  LOSES PROGRESS in 1 way
        careful.routine           11       0  safe

        """,
    }
  })
}

test "--spare-flushes only adds its own lines, and only for a file that's safe" with scenarios {
  // The file is unfinished at the first limit, and skipping a flush leaves it so at the second.
  (limit, added) = each(
    (3, ""),
    (
      7,
      "The flush on line 7 has too many states to judge: 8 without it, and --limit is 7.\n"
        + "The flush on line 15 has too many states to judge: 8 without it, and --limit is 7.\n",
    ),
    (8, "The flush on line 7 is spare.\nThe flush on line 15 is spare.\n"),
  )
  others = each("", "slots odd.routine in-place")
  with_tool(() => {
    write_file("careful.routine", careful_file)
    write_file("odd.routine", odd_file)
    command = "check careful.routine {others} --sectors 2 --limit {limit}"
    plain = run_command(command)
    lines = plain.stdout.lines().map(line => "{line}\n")
    expect run_command("{command} --spare-flushes")
      == CommandResult { ..plain, stdout: lines[..3].join("") + added + lines[3..].join("") }
  })
}
