// A save behind a header sector, which has the save's number and a checksum of both.
//
// The largest game can tear in 2^64 ways, so the checksum needs well over 64 bits to tell them all
// from a whole save. It has 96: a CRC, which quickly turns away nearly every tear, and a hash.
import crc
import xxh
import /src/disk { Disk, sector_size }

const magic: u32 = 0x4556_4153  // "SAVE"

const magic_at = 0
const number_at = 4
const crc_at = 8
const hash_at = 12

// Returns the header and then the game.
internal fn encode(number: Size, game: [u8]) -> List<u8> {
  var bytes = List.filled(sector_size, u8(0))
  bytes.store_le32(magic_at, magic)
  bytes.store_le32(number_at, u32(number))
  bytes.store_le32(crc_at, crc_of(bytes, game))
  bytes.store_le64(hash_at, hash_of(bytes, game))
  bytes.extend(game)
  bytes
}

// Returns the number in the header at this sector, without checking the rest of the record.
internal fn number(disk: Disk, at: Int) -> Int? {
  header = disk.sector(at)
  if header.load_le32(magic_at) == magic { header.load_le32(number_at) } else { none }
}

// Returns the game in the record at this sector, unless there's none or its checksum is wrong.
internal fn read_checked(disk: Disk, at: Int, game_sectors: Int) -> List<u8>? {
  if number(disk, at) is none { return none }
  header = disk.sector(at)
  game = disk.read(at + 1, game_sectors)
  is_whole = crc_of(header, game) == header.load_le32(crc_at)
    and hash_of(header, game) == header.load_le64(hash_at)
  if is_whole { game } else { none }
}

fn crc_of(header: [u8], game: [u8]) -> u32 { crc.crc32c(crc.crc32c(0, header[..crc_at]), game) }

fn hash_of(header: [u8], game: [u8]) -> u64 { xxh.xxh64(game, seed: header.load_le32(number_at)) }
