// Mirroring. Each save overwrites two records, one after the other.
import /src/disk { Disk, sector_size }
import /src/trace { Trace }
import ./record

internal fn save(edit trace: Trace, number: Size, game: [u8], has_barrier: Bool) {
  bytes = record.encode(number, game)
  trace.write("main copy", 0, bytes)
  if has_barrier { trace.flush() }
  trace.write("backup", bytes.size / sector_size, bytes)
  trace.flush()
  trace.confirm()
}

internal fn load(disk: Disk, game_sectors: Int) -> List<u8>? {
  record.read_checked(disk, 0, game_sectors)
    else record.read_checked(disk, 1 + game_sectors, game_sectors)
}
