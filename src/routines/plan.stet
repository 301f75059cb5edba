// A routine as data: the places on its disk, what each save does to them, and how the game is
// loaded. A place is named by its position in `places`.
import /src/disk { Disk, sector_size }
import /src/game { SectorCount }
import /src/trace { Trace }
import ./record

// A copy is a record: a header sector, and then the game. A pointer is one sector.
pub type Place = game_copy | pointer

pub type Change =
  | header_and_data(place: Size)
  | header(place: Size)
  | game_data(place: Size)
  | point(place: Size, target: Size)
  | blank(place: Size)

// The label is what a timeline calls the write.
pub type Step = write(change: Change, label: Text) | flush | confirm

// How a load line chooses among its copies, once they're ranked.
pub type How =
  | whole      // the first whose checksum fits
  | newest     // the very first, only if its checksum fits
  | unchecked  // the very first, as it is

pub data LoadLine { how: How, places: List<Size> }

pub data Plan { places: List<Place>, lists: List<List<Step>>, load_lines: List<LoadLine> }

// A pointer holds its copy's position plus one, so that a blank one points at none.
const target_at = 0

// The places lie on the disk in order, so this many sectors come before the one at this position.
fn Plan.start_of(self, place: Size, game_sectors: Size) -> Size {
  place + @places[..place].count(earlier => earlier == :game_copy) * game_sectors
}

pub fn Plan.disk_sectors(self, game_sectors: SectorCount) -> Size {
  @start_of(@places.size, game_sectors)
}

// Saves take the lists in turn, going round.
pub fn Plan.save(self, edit trace: Trace, number: Size, game: [u8]) {
  for step in @lists[(number - 1) % @lists.size] {
    match step {
      :write(change, label) => trace.write(
        label,
        @first_sector(change, game.size / sector_size),
        change.bytes(number, game),
      )
      :flush => trace.flush()
      :confirm => trace.confirm()
    }
  }
}

fn Plan.first_sector(self, change: Change, game_sectors: Size) -> Size {
  match change {
    :game_data(place) => @start_of(place, game_sectors) + 1
    :header_and_data(place) | :header(place) | :point(place, _) | :blank(place) =>
      @start_of(place, game_sectors)
  }
}

fn Change.bytes(self, number: Size, game: [u8]) -> List<u8> {
  match self {
    :header_and_data(_) => record.encode(number, game)
    :header(_) => record.encode(number, game)[..sector_size]
    :game_data(_) => game
    :point(_, target) => pointer_to(target)
    :blank(_) => List.filled(sector_size, u8(0))
  }
}

fn pointer_to(target: Size) -> List<u8> {
  var sector = List.filled(sector_size, u8(0))
  sector[target_at] = u8(target + 1)
  sector
}

// A copy that has a header, with the sector that it starts at and the header's save number.
data Candidate { start: Size, number: Int }

// Returns the game's bytes, or none if the loader finds no save. The first line to take a copy
// decides.
pub fn Plan.load(self, disk: Disk, game_sectors: SectorCount) -> List<u8>? {
  for line in @load_lines {
    if @follow(line, disk, game_sectors) is some(game) { return game }
  }

  none
}

fn Plan.follow(self, line: LoadLine, disk: Disk, game_sectors: SectorCount) -> List<u8>? {
  var ranked = line.places.filter_map(place => @candidate(place, disk, game_sectors))
  ranked.sort_by(candidate => -candidate.number)  // It's stable, so ties keep the order named.
  first = try ranked.first()
  match line.how {
    :whole => {
      for candidate in ranked {
        if record.read_checked(disk, candidate.start, game_sectors) is some(game) { return game }
      }

      none
    }
    :newest => record.read_checked(disk, first.start, game_sectors)
    :unchecked => disk.read(first.start + 1, game_sectors)
  }
}

// A pointer stands for its copy, or for none while it's blank.
fn Plan.candidate(self, place: Size, disk: Disk, game_sectors: SectorCount) -> Candidate? {
  var start = @start_of(place, game_sectors)
  if @places[place] == :pointer {
    start = @start_of(try target_of(disk.sector(start)), game_sectors)
  }

  Candidate { start, number: try record.number(disk, start) }
}

fn target_of(pointer: [u8]) -> Size? { Size.of(Int(pointer[target_at]) - 1) }
