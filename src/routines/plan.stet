// A routine as data: the places on its disk, what each save does to them, and how the game is
// loaded. A place is named by its position in `places`.
import /src/disk { Disk, sector_size }
import /src/game { SectorCount }
import /src/trace { Action, Trace }
import ./record

// A copy is a record: a header sector, and then the game. A pointer is one sector.
pub type Place = game_copy | pointer

pub type Change =
  | header_and_data(place: Size)
  | header(place: Size)
  | game_data(place: Size)
  | point(place: Size, target: Size)
  | blank(place: Size)

// The label is what a timeline calls the write. A flush has its line in the file, counting from 1.
pub type Step = write(change: Change, label: Text) | flush(line: Int) | confirm

// How a load line chooses among its copies, once they're ranked.
pub type How =
  | whole      // the first whose checksum fits
  | newest     // the very first, only if its checksum fits
  | unchecked  // the very first, as it is

pub data LoadLine { how: How, places: List<Size> }

pub data Plan { places: List<Place>, lists: List<List<Step>>, load_lines: List<LoadLine> }

// Says whether the plan is within the format's limits, and only names places of the right kind.
pub spec fn Plan.is_valid(self) -> Bool {
  @is_valid_so_far()
    and @lists.all(list => list.size >= 1)
    and @lists.any(list => list.has(:confirm))
    and @load_lines.size >= 1
}

pub spec fn Plan.is_valid_so_far(self) -> Bool {
  @places.size <= 8
    and @lists.size <= 8
    and @load_lines.size <= 8
    and @lists.all(list => list.size <= 16 and list.all(step => step.suits(@places)))
    and @load_lines.all(line => line.places.size >= 1 and line.places.all(at => at < @places.size))
}

pub spec fn Step.suits(self, places: [Place]) -> Bool {
  :write(change, _) = self else return true
  match change {
    :header_and_data(at) | :header(at) | :game_data(at) => places.get(at) == :game_copy
    :point(at, target) => places.get(at) == :pointer and places.get(target) == :game_copy
    :blank(at) => at < places.size
  }
}

// A pointer holds its copy's position plus one, so that a blank one points at none.
const target_at = 0

// The places lie on the disk in order, so this many sectors come before the one at this position.
fn Plan.start_of(self, place: Size, game_sectors: Size) -> Size {
  require place <= @places.size
  claim result == sectors_in(@places[..place], game_sectors)

  place + @places[..place].count(earlier => earlier == :game_copy) * game_sectors
}

pub fn Plan.disk_sectors(self, game_sectors: SectorCount) -> Size {
  @start_of(@places.size, game_sectors)
}

// Saves take the lists in turn, going round.
pub fn Plan.save(self, edit trace: Trace, number: Size, game: [u8]) {
  require number >= 1, @lists.size >= 1

  // The trace gains just the steps of this save's list, in order.
  spec list = @lists[(number - 1) % @lists.size]
  claim trace.steps.size == old trace.steps.size + list.size
  claim (old trace.steps).is_prefix_of(trace.steps)
  claim every at, step in list {
    @is_done(step, trace.steps[old trace.steps.size + at].action, game.size / sector_size)
  }

  for step in @lists[(number - 1) % @lists.size] {
    match step {
      :write(change, label) => trace.write(
        label,
        @first_sector(change, game.size / sector_size),
        change.bytes(number, game),
      )
      :flush(_) => trace.flush()
      :confirm => trace.confirm()
    }
  }
}

// Returns the lines of the flushes that this many saves take, in the file's order.
pub fn Plan.flushes_taken(self, save_count: Size) -> List<Int> {
  claim every line: Int { result.has(line) == @takes_flush(save_count, line) }

  var lines = List<Int>()
  for list in @lists.first_items(save_count) {
    for step in list {
      if step is :flush(line) { lines.push(line) }
    }
  }

  lines
}

// Says whether one of the saves takes a list that has the flush on this line.
pub spec fn Plan.takes_flush(self, save_count: Int, line: Int) -> Bool {
  any at in 0..min(save_count, @lists.size) { @lists[at].has(:flush(line)) }
}

// A list that's left with no steps still has its turn.
pub fn Plan.without_flush(self, line: Int) -> Plan {
  claim result.places == @places and result.load_lines == @load_lines
  claim result.lists.size == @lists.size

  // That flush is gone, and no other step is.
  claim every at, list in result.lists {
    not list.has(:flush(line))
      and every step in @lists[at] { step == :flush(line) or list.has(step) }
  }

  Plan { ..self, lists: @lists.map(list => list.filter(step => step != :flush(line))) }
}

// Says whether the action is this step. A write has to cover just the sectors that it names.
spec fn Plan.is_done(self, step: Step, action: Action, game_sectors: Int) -> Bool {
  match step {
    :flush(_) => action is :flush
    :confirm => action is :confirm
    :write(change, label) => {
      (place, offset, size): (Int, Int, Int) = match change {
        :header_and_data(at) => (at, 0, 1 + game_sectors)
        :game_data(at) => (at, 1, game_sectors)
        :header(at) | :point(at, _) | :blank(at) => (at, 0, 1)
      }

      action is :write(write)
        and write.label == label
        and place <= @places.size
        and write.first == sectors_in(@places[..place], game_sectors) + offset
        and write.contents.size == size
    }
  }
}

spec fn sectors_in(places: [Place], game_sectors: Int) -> Int {
  last = places.last() else return 0
  sectors_in(places[..places.size - 1], game_sectors)
    + if last == :pointer { 1 } else { 1 + game_sectors }
}

fn Plan.first_sector(self, change: Change, game_sectors: Size) -> Size {
  match change {
    :game_data(place) => @start_of(place, game_sectors) + 1
    :header_and_data(place) | :header(place) | :point(place, _) | :blank(place) =>
      @start_of(place, game_sectors)
  }
}

fn Change.bytes(self, number: Size, game: [u8]) -> List<u8> {
  match self {
    :header_and_data(_) => record.encode(number, game)
    :header(_) => record.encode(number, game)[..sector_size]
    :game_data(_) => game
    :point(_, target) => pointer_to(target)
    :blank(_) => List.filled(sector_size, u8(0))
  }
}

fn pointer_to(target: Size) -> List<u8> {
  var sector = List.filled(sector_size, u8(0))
  sector[target_at] = u8(target + 1)
  sector
}

// A copy that has a header, with the sector that it starts at and the header's save number.
data Candidate { start: Size, number: Int }

// Returns the game's bytes, or none if the loader finds no save. The first line to take a copy
// decides.
pub fn Plan.load(self, disk: Disk, game_sectors: SectorCount) -> List<u8>? {
  claim (result is none) == every line in @load_lines { @follow(line, disk, game_sectors) is none }
  claim if result is not none {
    any at in 0..@load_lines.size {
      @follow(@load_lines[at], disk, game_sectors) == result
        and every earlier in 0..at { @follow(@load_lines[earlier], disk, game_sectors) is none }
    }
  }

  for line in @load_lines {
    if @follow(line, disk, game_sectors) is some(game) { return game }
  }

  none
}

fn Plan.follow(self, line: LoadLine, disk: Disk, game_sectors: SectorCount) -> List<u8>? {
  candidates = line.places.filter_map(place => @candidate(place, disk, game_sectors))
  chosen = try choose(
    line.how,
    candidates,
    start => record.read_checked(disk, start, game_sectors) is not none,
  )
  disk.read(candidates[chosen].start + 1, game_sectors)
}

// Returns the position of the copy to take. They're given in the order that they were named.
fn choose(how: How, candidates: [Candidate], fits: pure fn(Size) -> Bool) -> Size? {
  claim if result is some(at) {
    at < candidates.size and is_chosen(how, candidates, at, fits)
  }

  claim if result is none {
    every at in 0..candidates.size { not is_chosen(how, candidates, at, fits) }
  }

  var best: Size? = none
  for at, candidate in candidates {
    invariant if best is some(found) {
      found < at and (how != :whole or fits(candidates[found].start))
    }

    invariant every done in 0..at {
      (how == :whole and not fits(candidates[done].start))
        or (best is some(found) and not outranks(candidates, done, found))
    }

    if best is some(other) and candidate.number <= candidates[other].number { continue }
    if how != :whole or fits(candidate.start) { best = at }
  }

  first = try best
  if how == :newest and not fits(candidates[first].start) { none } else { first }
}

spec fn is_chosen(how: How, candidates: [Candidate], at: Int, fits: pure fn(Size) -> Bool) -> Bool {
  require 0 <= at < candidates.size

  (how == :unchecked or fits(candidates[at].start)) and every other in 0..candidates.size {
    if outranks(candidates, other, at) { how == :whole and not fits(candidates[other].start) }
  }
}

// The highest save number comes first, with ties in the order named.
spec fn outranks(candidates: [Candidate], a: Int, b: Int) -> Bool {
  require 0 <= a < candidates.size, 0 <= b < candidates.size

  candidates[a].number > candidates[b].number
    or (candidates[a].number == candidates[b].number and a < b)
}

// A pointer stands for its copy, or for none while it's blank.
fn Plan.candidate(self, place: Size, disk: Disk, game_sectors: SectorCount) -> Candidate? {
  var start = @start_of(place, game_sectors)
  if @places[place] == :pointer {
    start = @start_of(try target_of(disk.sector(start)), game_sectors)
  }

  Candidate { start, number: try record.number(disk, start) }
}

fn target_of(pointer: [u8]) -> Size? { Size.of(Int(pointer[target_at]) - 1) }
