// One routine's run over a playthrough: what it did to the disk, and how it reads a disk back.
import ./crash { Crash }
import ./disk { Content, sector_size }
import ./game { Loaded, Playthrough, SaveCount, SectorCount }
import ./routines/routine { Routine }
import ./shrink
import ./trace { Trace }

pub type Session {
  pub readonly routine: Routine,
  pub readonly game: Playthrough,
  pub readonly game_sectors: SectorCount,
  pub readonly trace: Trace,
}

pub fn Session.new(
  take routine: Routine,
  save_count: SaveCount,
  game_sectors: SectorCount,
) -> Session {
  claim result.routine == routine and result.game_sectors == game_sectors
  claim result.game.saves.size == save_count
  claim every save in result.game.saves { save.size == game_sectors * sector_size }

  game = Playthrough.new(save_count, game_sectors)
  var trace = Trace.new(routine.disk_sectors(game_sectors))
  for at, bytes in game.saves {
    trace.begin_save()
    routine.save(edit trace, at + 1, bytes)
  }

  Session { routine, game, game_sectors, trace }
}

// Runs the routine's loader, which sees nothing but the disk.
pub fn Session.load_bytes(self, image: [Content]) -> List<u8>? {
  @routine.load(@trace.pool.disk(image), @game_sectors)
}

pub fn Session.load(self, image: [Content]) -> Loaded {
  claim match result {
    :nothing => @load_bytes(image) is none
    :save(number) => @load_bytes(image) is some(bytes) and @game.saves.get(number - 1) == bytes
    :jumble => @load_bytes(image) is some(bytes) and not @game.saves.has(bytes)
  }

  bytes = @load_bytes(image) else return :nothing
  @game.identify(bytes)
}

pub spec fn survives_every_crash(session: Session) -> Bool {
  every crash: Crash {
    if crash.is_possible(session.trace) {
      shrink.harm_of(crash, session.trace, image => session.load(image)) is none
    }
  }
}
