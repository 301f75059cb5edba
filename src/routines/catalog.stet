// The save routines that can be explored. To add one, give it a row here, and an arm in `save` and
// in `load`.
import /src/disk { Disk }
import /src/game { SectorCount }
import /src/trace { Trace }
import ./in_place
import ./slots

pub table Routine     | summary: Str {
  in_place            | "Overwrites the only save, and trusts what it finds there"
  in_place_checked    | "Overwrites the only save, and checks its checksum"
  slots               | "Alternates between two slots, and loads the newest whole one"
  slots_early_confirm | "Like slots, but confirms the save before it flushes"
  slots_no_fallback   | "Like slots, but the loader only tries the newest slot"
  slots_no_flush      | "Like slots, but never flushes"
}

// Returns the name that's used on the command line.
pub fn Routine.title(self) -> Text { @name.replace("_", "-") }

// Every routine fits in two copies of the game, with a header sector for each.
pub fn disk_sectors(game_sectors: SectorCount) -> Size { 2 * (1 + game_sectors) }

pub fn Routine.save(self, edit trace: Trace, number: Size, game: [u8]) {
  match self {
    :in_place | :in_place_checked => in_place.save(edit trace, number, game)
    :slots | :slots_no_fallback => slots.save(edit trace, number, game, :before_confirming)
    :slots_early_confirm => slots.save(edit trace, number, game, :after_confirming)
    :slots_no_flush => slots.save(edit trace, number, game, :skipped)
  }
}

// Returns the game's bytes, or none if the loader finds no save.
pub fn Routine.load(self, disk: Disk, game_sectors: SectorCount) -> List<u8>? {
  match self {
    :in_place => in_place.load_unchecked(disk, game_sectors)
    :in_place_checked => in_place.load_checked(disk, game_sectors)
    :slots | :slots_early_confirm | :slots_no_flush => slots.load(disk, game_sectors)
    :slots_no_fallback => slots.load_newer_only(disk, game_sectors)
  }
}
