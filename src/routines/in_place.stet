// Overwriting in place. The disk has one record, and each save replaces it.
import /src/disk { Disk, sector_size }
import /src/trace { Trace }
import ./record

internal fn save(edit trace: Trace, number: Size, game: [u8]) {
  bytes = record.encode(number, game)
  trace.write("game data", 1, bytes[sector_size..])
  trace.write("header", 0, bytes[..sector_size])
  trace.flush()
  trace.confirm()
}

internal fn load_unchecked(disk: Disk, game_sectors: Int) -> List<u8>? {
  if record.number(disk, 0) is none { return none }
  disk.read(1, game_sectors)
}

internal fn load_checked(disk: Disk, game_sectors: Int) -> List<u8>? {
  record.read_checked(disk, 0, game_sectors)
}
