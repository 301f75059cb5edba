// Journalling. A save goes to the journal first, and a commit record says that the journal is
// whole. Only then is the home copy overwritten, after which the commit record is cleared. Nothing
// has a checksum, so it all rests on the flushes.
//
// The disk has the home copy's marker, the home copy, the commit record and the journal.
import /src/disk { Disk, sector_size }
import /src/trace { Trace }

// The flush that a broken routine leaves out.
internal type Barrier = before_commit | before_clear | after_clear

const is_set: u8 = 1

internal fn save(edit trace: Trace, game: [u8], missing: Barrier?) {
  commit_at = 1 + game.size / sector_size
  trace.write("journal", commit_at + 1, game)
  if missing != :before_commit { trace.flush() }
  trace.write("commit record", commit_at, flag(is_set))
  trace.flush()

  trace.write("home copy", 0, flag(is_set) + game)
  if missing != :before_clear { trace.flush() }
  trace.write("cleared commit record", commit_at, flag(0))
  if missing != :after_clear { trace.flush() }
  trace.confirm()
}

internal fn load(disk: Disk, game_sectors: Int) -> List<u8>? {
  commit_at = 1 + game_sectors
  if disk.sector(commit_at)[0] == is_set { return disk.read(commit_at + 1, game_sectors) }
  if disk.sector(0)[0] == is_set { disk.read(1, game_sectors) } else { none }
}

fn flag(value: u8) -> List<u8> {
  var sector = List.filled(sector_size, u8(0))
  sector[0] = value
  sector
}
