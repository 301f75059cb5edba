test "each save is recognized, and has all of the dungeon's gold" (
  saves: SaveCount,
  sectors: SectorCount,
) {
  game = Playthrough.new(saves, sectors)
  expect game.saves.size == saves
  for at, bytes in game.saves {
    expect bytes.size == sectors * sector_size
    expect game.identify(bytes) == :save(at + 1)
    expect total_gold(bytes) == (sectors - 1) * chest_gold
  }
}

test "the chests last through the longest game" { expect Playthrough.new(32, 64).saves.size == 32 }

test "a save with any byte changed is a jumble" (position: u8, flip: u8) {
  game = Playthrough.new(3, 4)
  var bytes = copy game.saves[1]
  bytes[position] ^= flip
  expect game.identify(bytes) == if flip == 0 { Loaded.save(2) } else { Loaded.jumble }
}

test "so is one that's blank, empty or cut short" {
  game = Playthrough.new(1, 2)
  expect game.identify(List.filled(2 * sector_size, u8(0))) == :jumble
  expect game.identify([]) == :jumble
  expect game.identify(game.saves[0][..sector_size]) == :jumble
}

test "only a save that wasn't confirmed may be lost, and a jumble is never fine" {
  expect Loaded.nothing.harm(0) is none
  expect Loaded.save(2).harm(2) is none
  expect Loaded.save(3).harm(2) is none
  expect Loaded.save(1).harm(2) == :rolled_back
  expect Loaded.nothing.harm(1) == :wiped
  expect Loaded.jumble.harm(each(0, 1)) == :corrupt
}
