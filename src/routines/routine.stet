// A save routine to explore, which is one of the catalog's or one that was read from a file.
import /src/disk { Disk }
import /src/game { SaveCount, SectorCount }
import /src/trace { Trace }
import ./catalog { BuiltIn }
import ./plan { Plan }

pub type Routine = built_in(BuiltIn) | file(path: Text, plan: Plan)

const built_in_saves = 3

// Returns the word that names it on the command line.
pub fn Routine.title(self) -> Text {
  match self {
    :built_in(routine) => routine.title()
    :file(path, _) => path
  }
}

pub fn Routine.summary(self, save_count: Int) -> Text {
  match self {
    :built_in(routine) => routine.summary
    :file(_, _) => "From a file, over {save_count.with_noun("save", "saves")}"
  }
}

// A list's first turn may only write to blank places, so a file takes each list twice. One more
// save shows any harm that the last list leaves for the next.
pub fn Routine.default_saves(self) -> SaveCount {
  match self {
    :built_in(_) => built_in_saves
    :file(_, plan) => 2 * plan.lists.size + 1
  }
}

pub fn Routine.disk_sectors(self, game_sectors: SectorCount) -> Size {
  match self {
    :built_in(_) => catalog.disk_sectors(game_sectors)
    :file(_, plan) => plan.disk_sectors(game_sectors)
  }
}

pub fn Routine.save(self, edit trace: Trace, number: Size, game: [u8]) {
  match self {
    :built_in(routine) => routine.save(edit trace, number, game)
    :file(_, plan) => plan.save(edit trace, number, game)
  }
}

// Returns the game's bytes, or none if the loader finds no save.
pub fn Routine.load(self, disk: Disk, game_sectors: SectorCount) -> List<u8>? {
  match self {
    :built_in(routine) => routine.load(disk, game_sectors)
    :file(_, plan) => plan.load(disk, game_sectors)
  }
}
