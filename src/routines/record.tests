import /src/game { Playthrough, SectorCount }

// A game of n sectors can tear in 2^n ways, and each passes a checksum of b bits one time in 2^b.
// That's too rare for drawn tears to show, so this counts the bits that depend on the game.
test "a checksum has bits to spare for all the ways that the largest game can tear" {
  sectors: SectorCount = 64
  expect SectorCount.of(sectors + 1) is none

  headers = Playthrough.new(32, sectors).saves.map(game => encode(1, game))
  var bits = 0
  for at in 0..sector_size {
    var varying = u8(0)
    for header in headers { varying |= header[at] ^ headers[0][at] }
    bits += varying.count_ones()
  }

  expect bits >= sectors + 32
}
