// `replay`, and the replay commands that a report prints.
import shlex
import server/scenarios { CommandResult, run_command, write_file }
import /src/main { with_tool }
import ./common { odd_file }

test "a replay exits with 1 only if progress is lost" with scenarios {
  with_tool(() => {
    expect run_command("replay slots-early-confirm 5 lost:4") == CommandResult {
      exit_code: 1,
      stdout: """
        ...  save 1 is confirmed and flushed
          4  save 2  write slot to sectors 7-13  VANISHES
          5  save 2  confirm to the player
             POWER CUT
        The game loads save 1, though save 2 was confirmed.

        """,
    }

    expect run_command("replay slots-early-confirm 5").exit_code == 0
    expect run_command("replay slots-early-confirm 4 lost:4").exit_code == 0
  })
}

test "a late write can wait for one that vanishes" with scenarios {
  with_tool(() => {
    expect run_command("replay slots-no-flush 6 late:1:3 late:3:5 lost:3 --sectors 2")
      == CommandResult {
        exit_code: 1,
        stdout: """
            1  save 1  write slot to sectors 0-2  LANDS LATE, after step 3
            2  save 1  confirm to the player
            3  save 2  write slot to sectors 3-5  WAITS until after step 5; VANISHES
            4  save 2  confirm to the player
            5  save 3  write slot to sectors 0-2  lands
            6  save 3  confirm to the player
               POWER CUT
          The game loads save 1, though save 3 was confirmed.

          """,
      }
  })
}

test "a file can be replayed" with scenarios {
  with_tool(() => {
    write_file(
      "log.routine",
      """
        copy home
        copy log
        save
          write log data
          flush
          write log header
          flush
          write home
          flush
          write log blank
          confirm
        load unchecked log
        load unchecked home
        """,
    )
    expect run_command("replay log.routine 9 lost:7 torn:9:8") == CommandResult {
      exit_code: 1,
      stdout: """
          1  save 1  write log data to sectors 8-13  flushed
          2  save 1  flush
          3  save 1  write log header to sector 7    flushed
          4  save 1  flush
          5  save 1  write home to sectors 0-6       flushed
          6  save 1  flush
          7  save 1  write log blank to sector 7     VANISHES
          8  save 1  confirm to the player
          9  save 2  write log data to sectors 8-13  TEARS, losing sector 8
             POWER CUT
        The game loads progress that was never saved:
          - the hero from save 1
          - rooms 1-5 from save 2
          - 2,456 gold in all, where there should be 2,500

        """,
    }
  })
}

test "a replay calls a file's writes by their own words" with scenarios {
  with_tool(() => {
    write_file(
      "newest.routine",
      """
        copy a
        copy b
        pointer last
        save
          write a
          write last -> a
          flush
          confirm
        save
          write b
          write last -> b
          flush
          confirm
        load newest a b
        """,
    )
    expect run_command("replay newest.routine 6 torn:5:8") == CommandResult {
      exit_code: 1,
      stdout: """
        ...  save 1 is confirmed and flushed
          5  save 2  write b to sectors 7-13       TEARS, losing sector 8
          6  save 2  write last -> b to sector 14  lands
             POWER CUT
        The game finds no save, though save 1 was confirmed.

        """,
    }
  })
}

test "each printed replay fails as told, and is fine without any one of its faults" with scenarios {
  options = each(
    "--sectors 2",
    "--saves 5 --sectors 3 --limit 40",
    "odd.routine slots-no-flush --sectors 2 --limit 200",
  )
  with_tool(() => {
    write_file("odd.routine", odd_file)
    printed = run_command("check {options}").stdout
    commands =
      printed.lines().filter_map(line => line.trim().strip_prefix("Replay: crash-explorer "))
    expect commands.size >= 10
    for command in commands {
      replayed = run_command(command)
      told = replayed.stdout.lines().map(line => "     {line}\n").join("")
      expect replayed.exit_code == 1
      expect printed.contains("{told}     Replay: crash-explorer {command}\n")
      for fault in command.words().filter(word => word.has(':')) {
        expect run_command(command.replace(" {fault} ", " ")).exit_code == 0
      }
    }
  })
}

test "a replay command quotes a path only if it needs it, and runs as shown" with scenarios {
  (path, shown) = each(
    ("saves/v1.2_my-game.routine", "saves/v1.2_my-game.routine"),
    ("it's.routine", `'it'\''s.routine'`),
    ("$HOME;*.routine", "'$HOME;*.routine'"),
    ("-x.routine", "./-x.routine"),
    ("--my game.routine", "'./--my game.routine'"),
  )
  with_tool(() => {
    write_file(path, "copy a\nsave\nconfirm\nload whole a")
    printed = run_command("check -- {shlex.quote(path)}").stdout
    command = "replay {shown} 1 --saves 3 --sectors 6"
    expect printed.starts_with("== {path}: LOSES PROGRESS in 1 way\n")
    expect printed.ends_with("Replay: crash-explorer {command}\n")
    expect run_command(command).exit_code == 1
  })
}
