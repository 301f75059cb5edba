// The routine files and answers that the tests of several subjects use.
import server/scenarios { CommandResult }

pub const rename_file: Str = embed "../../examples/rename.routine"

// It confirms early, twice or not at all, and leaves writes pending from one save to the next.
pub const odd_file = """
  pointer p
  copy a
  copy b
  save
    write a data
    write p -> a
    write a header
    confirm
    write b blank
    confirm
  save
    write b
    flush
    write p blank
  save
    write b header
    write a
    write p -> b
    confirm
  load newest p
  load unchecked b a
  """

// A rename with a fallback. Its second list only needs its first flush on its second turn.
pub const fallback_file = """
  copy a
  copy b
  pointer p
  save
    write a
    flush
    write p -> a
    flush
    confirm
  save
    write b
    flush
    write p -> b
    flush
    confirm
  load whole p
  load whole a b
  """

pub fn refusal(message: Str) -> CommandResult {
  CommandResult { exit_code: 2, stderr: "crash-explorer: {message}\n" }
}
