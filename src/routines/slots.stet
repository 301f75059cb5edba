// Alternating slots. The disk has two records, and each save replaces the older one.
import /src/disk { Disk, sector_size }
import /src/trace { Trace }
import ./record

internal type Flush = before_confirming | after_confirming | skipped

internal fn save(edit trace: Trace, number: Size, game: [u8], flush: Flush) {
  slot = (number - 1) % 2
  trace.write("slot", slot * (1 + game.size / sector_size), record.encode(number, game))
  if flush == :before_confirming { trace.flush() }
  trace.confirm()
  if flush == :after_confirming { trace.flush() }
}

// Loads the newer record, or the other if that one is damaged.
internal fn load(disk: Disk, game_sectors: Int) -> List<u8>? {
  (newer, older) = by_age(disk, game_sectors)
  record.read_checked(disk, newer, game_sectors) else record.read_checked(disk, older, game_sectors)
}

internal fn load_newer_only(disk: Disk, game_sectors: Int) -> List<u8>? {
  record.read_checked(disk, by_age(disk, game_sectors).0, game_sectors)
}

// Returns where the two records start, the newer one first. A missing record counts as the oldest.
fn by_age(disk: Disk, game_sectors: Int) -> (Int, Int) {
  second = 1 + game_sectors
  is_second_newer = (record.number(disk, second) else 0) > (record.number(disk, 0) else 0)
  if is_second_newer { (second, 0) } else { (0, second) }
}
