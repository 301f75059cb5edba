// README.md's examples run as they're shown.
import server/scenarios { run_command, write_file }
import /src/main { with_tool }
import ./common { rename_file }

const readme: Str = embed "../../README.md"
const twice_file: Str = embed "../../examples/twice.routine"

fn indented(text: Str) -> Text {
  text.lines().map(line => if line.is_empty() { "\n" } else { "    {line}\n" }).join("")
}

test "the README shows the example file, and what checking it prints" with scenarios {
  with_tool(() => {
    write_file("examples/rename.routine", rename_file)
    result = run_command("check examples/rename.routine")
    expect result.exit_code == 0
    expect readme.contains(indented(rename_file)) and readme.contains(indented(result.stdout))

    write_file("fewer.routine", rename_file.replace("spare copy\n  flush\n", "spare copy\n"))
    expect run_command("check fewer.routine").stdout.contains("LOSES PROGRESS in 3 ways\n")
  })
}

test "the README shows two spare flushes that can't both go" with scenarios {
  with_tool(() => {
    write_file("examples/twice.routine", twice_file)
    result = run_command("check examples/twice.routine --spare-flushes")
    expect result.exit_code == 0 and result.stdout.count("is spare") == 2
    expect readme.contains(indented(twice_file)) and readme.contains(indented(result.stdout))

    for (kept, exit_code) in [("  flush\n", 0), ("", 1)] {
      write_file("thinned.routine", twice_file.replace("  flush\n  flush\n", kept))
      expect Int(run_command("check thinned.routine").exit_code) == exit_code
    }
  })
}
