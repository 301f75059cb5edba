// A save behind a header sector, which has the save's number and a checksum of both.
import crc
import /src/disk { Disk, sector_size }

const magic: u32 = 0x4556_4153  // "SAVE"

const magic_at = 0
const number_at = 4
const checksum_at = 8

// Returns the header and then the game.
internal fn encode(number: Size, game: [u8]) -> List<u8> {
  var bytes = List.filled(sector_size, u8(0))
  bytes.store_le32(magic_at, magic)
  bytes.store_le32(number_at, u32(number))
  bytes.store_le32(checksum_at, checksum(bytes, game))
  bytes.extend(game)
  bytes
}

// Returns the number in the header at this sector, without checking the rest of the record.
internal fn number(disk: Disk, at: Int) -> Int? {
  header = disk.sector(at)
  if header.load_le32(magic_at) == magic { header.load_le32(number_at) } else { none }
}

// Returns the game in the record at this sector, unless there's none or its checksum is wrong.
internal fn read_checked(disk: Disk, at: Int, game_sectors: Int) -> List<u8>? {
  if number(disk, at) is none { return none }
  header = disk.sector(at)
  game = disk.read(at + 1, game_sectors)
  if checksum(header, game) == header.load_le32(checksum_at) { game } else { none }
}

fn checksum(header: [u8], game: [u8]) -> u32 {
  crc.crc32c(crc.crc32c(0, header[..checksum_at]), game)
}
