// Tests of the command line. These, and those in end_to_end/, which has a file for each other
// subject, run the real main on a simulated machine.
import server/scenarios { CommandResult, run_command, write_file }

pub fn with_tool(scene: fn()) { scenarios.run(main, autostart: false, scene) }

test "list names every routine" with scenarios {
  with_tool(() => {
    names = run_command("list").stdout.lines().map(line => "{line.cut(' ').0}")
    expect names == BuiltIn.all.map(routine => routine.title())
  })
}

test "a built-in name is spelled with dashes or underscores, and is never a file" with scenarios {
  with_tool(() => {
    for name in ["in_place", "mine.txt"] { write_file(name, "copy a\nsave\nconfirm\nload whole a") }
    expect run_command("check in_place").stdout.starts_with("== in-place: ")
    unknown = run_command("check mine.txt")
    expect unknown is CommandResult { exit_code: 2, stdout: "", .. }
    expect unknown.stderr.contains("journal-lazy-clear, or a path that ends in .routine")
  })
}
