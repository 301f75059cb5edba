// A disk as a loader sees it.
//
// The bytes of each sector that was ever written are stored once, in a pool that every disk shares.
// A disk is only an image: a table that says which of the pool's contents each sector holds. So
// overlaying a change takes one store, and two sectors are equal exactly when their numbers are.

pub const sector_size = 64

pub type Sector = [u8; sector_size]

// A position in a Pool.
pub type Content = u32

// The content of a sector that has never been written, which is all zeros.
pub const blank: Content = 0

// What each of a disk's sectors holds.
pub type Image = List<Content>

pub type Pool { pub readonly sectors: List<Sector>, positions: Map<Sector, Content> }
  claim @sectors.size > 0 and every byte in @sectors[blank] { byte == 0 }
  // Each content is found by its bytes, so no two have the same.
  claim every content, sector in @sectors { @positions.get(sector) is some(at) and at == content }
  claim every sector, content in @positions { @sectors.get(content) == sector }

pub fn Pool.new() -> Pool {
  zeros = [u8(0); sector_size]
  Pool { sectors: [zeros], positions: Map.of_pairs([(zeros, blank)]) }
}

// Returns the same content whenever it's given the same bytes.
pub fn Pool.add(edit self, bytes: [u8]) -> Content {
  require bytes.size == sector_size
  claim result < @sectors.size and @sectors[result] == bytes
  claim (old @sectors).is_prefix_of(@sectors)

  var sector = [u8(0); sector_size]
  sector[..].copy_from(bytes)
  if @positions.get(sector) is some(known) { return known }
  content = Content(@sectors.size)
  @sectors.push(sector)
  @positions[sector] = content
  content
}

// Says whether the bytes begin with these contents, one sector after another.
pub spec fn Pool.spells(self, contents: [Content], bytes: [u8]) -> Bool {
  contents.size * sector_size <= bytes.size and every at, content in contents {
    content < @sectors.size and @sectors[content] == bytes[at * sector_size..(at + 1) * sector_size]
  }
}

pub type Disk { sectors: [Sector], image: [Content] }

pub fn Pool.disk(self, image: [Content]) -> Disk { Disk { sectors: @sectors, image } }

pub fn Disk.sector(self, at: Int) -> [u8] { @sectors[@image[at]] }

pub fn Disk.read(self, first: Int, count: Int) -> List<u8> {
  var bytes = List<u8>()
  bytes.reserve(count * sector_size)
  for content in @image[first..first + count] { bytes.extend(@sectors[content]) }
  bytes
}
