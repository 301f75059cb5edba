// README.md's examples run as they're shown.
import server/scenarios { run_command, write_file }
import /src/main { with_tool }
import ./common { rename_file }

const readme: Str = embed "../../README.md"
const backup_file: Str = embed "../../examples/backup.routine"
const twice_file: Str = embed "../../examples/twice.routine"

fn indented(text: Str) -> Text {
  text.lines().map(line => if line.is_empty() { "\n" } else { "    {line}\n" }).join("")
}

test "the README's first routine fails, replays and is fixed just as it shows" with scenarios {
  with_tool(() => {
    write_file("examples/backup.routine", backup_file)
    expect readme.contains(indented(backup_file))

    check = "check examples/backup.routine"
    for (command, exit_code) in [(check, 1), ("replay examples/backup.routine 6 torn:5:0", 0)] {
      result = run_command(command)
      expect Int(result.exit_code) == exit_code
      expect readme.contains(
        "    crash-explorer {command}\n\nThat prints:\n\n{indented(result.stdout)}\n"
      )
    }

    write_file("examples/backup.routine", backup_file.replace("write main", "write main\nflush"))
    fixed = run_command(check)
    expect fixed.exit_code == 0 and readme.contains(indented(fixed.stdout))
  })
}

test "the README shows a routine that renames, and what checking it prints" with scenarios {
  with_tool(() => {
    write_file("examples/rename.routine", rename_file)
    result = run_command("check examples/rename.routine")
    expect result.exit_code == 0
    expect readme.contains(indented(rename_file)) and readme.contains(indented(result.stdout))

    write_file("fewer.routine", rename_file.replace("spare copy\n  flush\n", "spare copy\n"))
    expect run_command("check fewer.routine").stdout.contains("LOSES PROGRESS in 3 ways\n")
  })
}

test "the README shows two spare flushes that can't both go" with scenarios {
  with_tool(() => {
    write_file("examples/twice.routine", twice_file)
    result = run_command("check examples/twice.routine --spare-flushes")
    expect result.exit_code == 0 and result.stdout.count("is spare") == 2
    expect readme.contains(indented(twice_file)) and readme.contains(indented(result.stdout))

    for (kept, exit_code) in [("  flush\n", 0), ("", 1)] {
      write_file("thinned.routine", twice_file.replace("  flush\n  flush\n", kept))
      expect Int(run_command("check thinned.routine").exit_code) == exit_code
    }
  })
}
