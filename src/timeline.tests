import ./crash { Fault }
import ./routines/catalog { Routine }

fn told(routine: Routine, cut: Size, faults: [Fault]) -> Text {
  tell(Session.new(routine, 3, 4), Crash { cut, faults })
}

test "a jumble is told by where its parts came from" {
  expect told(:in_place, 5, [:torn(4, 2)]) == """
    ...  save 1 is confirmed and flushed
      5  save 2  write game data to sectors 1-4  TEARS, losing sector 2
         POWER CUT
    The game loads progress that was never saved:
      - the hero and rooms 2 and 3 from save 2
      - room 1 from save 1
      - 1,514 gold in all, where there should be 1,500

    """
}

test "a timeline goes back to the oldest pending write" {
  expect told(:slots_no_flush, 6, [:late(0, 4)]) == """
      1  save 1  write slot to sectors 0-4  LANDS LATE, after step 5
      2  save 1  confirm to the player
      3  save 2  write slot to sectors 5-9  lands
      4  save 2  confirm to the player
      5  save 3  write slot to sectors 0-4  lands
      6  save 3  confirm to the player
         POWER CUT
    The game loads save 2, though save 3 was confirmed.

    """
}

test "a crash that does no harm says so" {
  expect told(:slots, 5, []) == """
    ...  save 1 is confirmed and flushed
      4  save 2  write slot to sectors 5-9  flushed
      5  save 2  flush
         POWER CUT
    The game loads save 2, and no confirmed save is lost.

    """
  expect told(:slots, 0, [])
    == "     POWER CUT\nThe game finds no save, and no confirmed save is lost.\n"
}

test "a blank sector comes from no save" {
  expect told(:in_place, 2, [:lost(0)]).contains("- the hero and rooms 1-3 from no save at all\n")
}

// Room 1 is the same in saves 2 and 3.
test "a part is never said to come from a save that hadn't begun" {
  expect told(:in_place, 5, [:torn(4, 1)]).contains("- rooms 1-3 from save 2\n")
}
