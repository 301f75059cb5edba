// Goes through just the disks that lose progress, by running a loader on each state of a search.
import ./crash { Crash }
import ./disk { Content, Image }
import ./game { Harm, Loaded }
import ./states { Coverage, Search }
import ./trace { Trace }

// `confirmed_at` has the last confirmed save for each cut, which is too slow to find for every
// disk.
pub type Losses { pub readonly search: Search, confirmed_at: List<Size> }
  claim @confirmed_at.size == @search.trace.steps.size + 1
  claim every cut, save in @confirmed_at { save == @search.trace.confirmed_save(cut) }

pub fn Losses.new(trace: Trace, limit: Int) -> Losses {
  require limit > 0
  claim identical(result.search.trace, trace) and result.is_at_start()

  confirmed_at = List.filled_by(trace.steps.size + 1, cut => trace.confirmed_save(cut))
  Losses { search: Search.new(trace, limit), confirmed_at }
}

pub spec fn Losses.is_at_start(self) -> Bool { @search.visits.size == 0 }

// Moves to the next disk that loses progress and returns its harm, or none if there's none left.
pub fn Losses.next(edit self, load: pure fn([Content]) -> Loaded) -> Harm? {
  claim identical(@search.trace, old @search.trace)
  claim if result is none and (old self).is_at_start() {
    are_finished_cuts_safe(@search.coverage, @search.trace, load)
  }

  while @search.next() {
    invariant if (old self).is_at_start() {
      every visit in @search.visits {
        visit.cut <= @search.trace.steps.size
          and load(visit.image).harm(@search.trace.confirmed_save(visit.cut)) is none
      }
    }

    if load(@search.image()).harm(@confirmed_at[@search.cut]) is some(harm) { return harm }
  }

  none
}

// Says whether the game loads properly from every disk that a finished cut could leave.
pub spec fn are_finished_cuts_safe(
  coverage: Coverage,
  trace: Trace,
  load: pure fn([Content]) -> Loaded,
) -> Bool {
  every cut in 0..=trace.steps.size {
    every image: Image {
      if trace.can_leave(cut, image) and not coverage.is_unfinished(cut) {
        load(image).harm(trace.confirmed_save(cut)) is none
      }
    }
  }
}

// Returns a crash that leaves the disk that `next` has moved to. It may not need all its faults.
pub fn Losses.crash(self) -> Crash {
  Crash.explaining(@search.trace, @search.cut, @search.image())
}

// Says whether this cut has tried a disk that has one stale sector fewer, and does this harm.
pub fn Losses.has_simpler(edit self, harm: Harm, load: pure fn([Content]) -> Loaded) -> Bool {
  claim identical(self, old self)

  confirmed = @confirmed_at[@search.cut]
  @search.any_nearer(image => load(image).harm(confirmed) == harm)
}
