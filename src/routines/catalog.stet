// The built-in save routines. To add one, give it a row here, and an arm in `save` and in `load`.
import /src/disk { Disk }
import /src/game { SectorCount }
import /src/trace { Trace }
import ./in_place
import ./journal
import ./mirror
import ./slots

pub table BuiltIn      | summary: Str {
  in_place             | "Overwrites the only save, and trusts what it finds there"
  in_place_checked     | "Overwrites the only save, and checks its checksum"
  slots                | "Alternates between two slots, and loads the newest whole one"
  slots_early_confirm  | "Like slots, but confirms the save before it flushes"
  slots_no_fallback    | "Like slots, but the loader only tries the newest slot"
  slots_no_flush       | "Like slots, but never flushes"
  mirror               | "Overwrites a main copy, flushes, and then overwrites a backup"
  mirror_no_barrier    | "Like mirror, but writes both copies before it flushes"
  journal              | "Commits to a journal, overwrites the home copy, and clears the journal"
  journal_early_commit | "Like journal, but commits before the journal is flushed"
  journal_early_clear  | "Like journal, but clears the journal before the home copy is flushed"
  journal_lazy_clear   | "Like journal, but doesn't flush after it clears the journal"
}

// Returns the name that's used on the command line.
pub fn BuiltIn.title(self) -> Text { @name.replace("_", "-") }

// Every routine fits in two copies of the game, with a header sector for each.
pub fn disk_sectors(game_sectors: SectorCount) -> Size { 2 * (1 + game_sectors) }

pub fn BuiltIn.save(self, edit trace: Trace, number: Size, game: [u8]) {
  match self {
    :in_place | :in_place_checked => in_place.save(edit trace, number, game)
    :slots | :slots_no_fallback => slots.save(edit trace, number, game, :before_confirming)
    :slots_early_confirm => slots.save(edit trace, number, game, :after_confirming)
    :slots_no_flush => slots.save(edit trace, number, game, :skipped)
    :mirror => mirror.save(edit trace, number, game, has_barrier: true)
    :mirror_no_barrier => mirror.save(edit trace, number, game, has_barrier: false)
    :journal => journal.save(edit trace, game, missing: none)
    :journal_early_commit => journal.save(edit trace, game, missing: :before_commit)
    :journal_early_clear => journal.save(edit trace, game, missing: :before_clear)
    :journal_lazy_clear => journal.save(edit trace, game, missing: :after_clear)
  }
}

// Returns the game's bytes, or none if the loader finds no save.
pub fn BuiltIn.load(self, disk: Disk, game_sectors: SectorCount) -> List<u8>? {
  match self {
    :in_place => in_place.load_unchecked(disk, game_sectors)
    :in_place_checked => in_place.load_checked(disk, game_sectors)
    :slots | :slots_early_confirm | :slots_no_flush => slots.load(disk, game_sectors)
    :slots_no_fallback => slots.load_newer_only(disk, game_sectors)
    :mirror | :mirror_no_barrier => mirror.load(disk, game_sectors)
    :journal | :journal_early_commit | :journal_early_clear | :journal_lazy_clear =>
      journal.load(disk, game_sectors)
  }
}
