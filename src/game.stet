// The game that's being saved, and what counts as losing progress in it.
//
// A hero loots a dungeon. A save's first sector is the hero, and each of the others is a room with
// a chest. Gold only moves from the chests to the hero, so a mix of two saves tends to create or
// destroy some.
import splitmix
import ./disk { sector_size }

pub type SaveCount = Int where 1 <= it <= 32, "has to be from 1 to 32"
pub type SectorCount = Int where 2 <= it <= 64, "has to be from 2 to 64"

// Each sector starts with the number of the save that last changed it, and its gold. The rest is
// scenery.
const number_at = 0
const gold_at = 4
const scenery_at = 8

const chest_gold = 500
const max_loot = 15  // Even after the last save, no chest is empty.

// The bytes of each save in one session of play. Save 1 is `saves[0]`.
pub type Playthrough { pub readonly saves: List<List<u8>> }
  claim every at, save in @saves { save.le32(number_at) is some(number) and number == at + 1 }

pub fn Playthrough.new(save_count: SaveCount, sector_count: SectorCount) -> Playthrough {
  claim result.saves.size == save_count
  claim every save in result.saves { save.size == sector_count * sector_size }

  var world = List.filled(sector_count * sector_size, u8(0)), saves = List<List<u8>>()
  for room in 1..sector_count { set_sector(edit world, room, 1, chest_gold) }
  for number in 1..=save_count {
    var purse = gold_in(world, 0)
    for room in 1..sector_count {
      // Some rooms are left alone, so that a save rewrites sectors that haven't changed.
      if (room + number) % 4 == 0 { continue }
      loot = 1 + (7 * room + 3 * number) % max_loot
      set_sector(edit world, room, number, gold_in(world, room) - loot)
      purse += loot
    }

    set_sector(edit world, 0, number, purse)
    saves.push(world)
  }

  Playthrough { saves }
}

fn set_sector(edit world: [u8], sector: Int, number: Int, gold: Int) {
  claim if sector == 0 { world.le32(number_at) is some(stored) and stored == number }

  start = sector * sector_size
  world.store_le32(start + number_at, u32(number))
  world.store_le32(start + gold_at, u32(gold))
  var seed = u64(number << 32 | sector)
  for at in scenery_at..sector_size by 8 { world.store_le64(start + at, splitmix.next(edit seed)) }
}

fn gold_in(world: [u8], sector: Int) -> Int { world.load_le32(sector * sector_size + gold_at) }

pub fn total_gold(world: [u8]) -> Int {
  var total = 0
  for sector in 0..world.size / sector_size { total += gold_in(world, sector) }
  total
}

// What a loader came back with. `jumble` is anything that's not, byte for byte, one of the saves.
pub type Loaded = nothing | save(Size) | jumble

pub fn Playthrough.identify(self, bytes: [u8]) -> Loaded {
  claim result is not :nothing
  claim if result is :save(number) { 1 <= number <= @saves.size and @saves[number - 1] == bytes }

  // A real save is never called corrupt.
  claim if result is :jumble {
    every save in @saves { save != bytes }
  }

  // The hero changes in every save, so its number says which save these bytes could be.
  number: Int = bytes.le32(number_at) else return :jumble
  if 1 <= number <= @saves.size and @saves[number - 1] == bytes { :save(number) } else { :jumble }
}

// Returns the save that each of a jumble's sectors came from, if any. A room that was left alone is
// the same in several saves, and counts toward the latest of those that had begun.
pub fn Playthrough.sources(self, bytes: [u8], saves_begun: Size) -> List<Size?> {
  require @saves.all(save => save.size == bytes.size)

  var sources = List<Size?>()
  for start in 0..bytes.size by sector_size {
    end = start + sector_size
    at = @saves[..saves_begun].find_last_where(save => save[start..end] == bytes[start..end])
    sources.push(at.map(index => Size(index + 1)))
  }

  sources
}

pub table Harm | title: Str {
  corrupt      | "Corrupt progress"
  rolled_back  | "A confirmed save is rolled back"
  wiped        | "All progress is gone"
}

// `confirmed` is the last save that the player was told is safe, or 0 if there's none.
pub fn Loaded.harm(self, confirmed: Size) -> Harm? {
  claim (result is none) == match self {
    :save(number) => number >= confirmed
    :nothing => confirmed == 0
    :jumble => false
  }

  claim if result is some(harm) {
    (harm == :corrupt) == (self is :jumble) and (harm == :wiped) == (self is :nothing)
  }

  match self {
    :jumble => :corrupt
    :save(number) if number < confirmed => :rolled_back
    :nothing if confirmed > 0 => :wiped
    :save(_) | :nothing => none
  }
}
