// Goes through the disk states that a power cut could leave, for each cut of a trace in turn.
import ./disk { Content, Image }
import ./space { Space, StateCount }
import ./trace { Trace }
import ./walk { Walk }

// A cut that has more states than the limit.
pub data Unfinished { cut: Size, state_count: StateCount }

// Returns the cut with the most states, or the first of those that tie.
pub fn largest(cuts: [Unfinished]) -> Unfinished {
  require not cuts.is_empty()

  cuts.max_by(each => each.state_count.magnitude()) else panic("there's a cut")
}

// `duplicates` counts the states that were skipped, as an earlier cut had left the same disk.
pub data Coverage { visited: Int = 0, duplicates: Int = 0, unfinished: List<Unfinished> = [] }

pub spec fn Coverage.is_unfinished(self, cut: Int) -> Bool {
  @unfinished.any(each => each.cut == cut)
}

// A disk that the search has stopped at, for its caller to judge.
pub data Visit { cut: Size, image: Image }

// Says whether this disk has been visited at this cut, or at an earlier one that had the same save
// confirmed.
pub spec fn was_tried(visits: [Visit], trace: Trace, cut: Int, image: [Content]) -> Bool {
  any visit in visits {
    visit.image == image
      and visit.cut <= cut <= trace.steps.size
      and trace.confirmed_save(visit.cut) == trace.confirmed_save(cut)
  }
}

// Every disk that the cut could leave was tried, or else the cut is listed as unfinished.
pub spec fn is_covered(visits: [Visit], coverage: Coverage, trace: Trace, cut: Int) -> Bool {
  coverage.is_unfinished(cut) or every image: Image {
    if trace.can_leave(cut, image) { was_tried(visits, trace, cut, image) }
  }
}

// The states that a cut shares with `finished[earlier]`. Only the sectors in `telling` can hold a
// content that the earlier cut doesn't allow.
data Overlap { earlier: Size, telling: List<Size> }

// Visits up to `limit` states for each cut. A state is only visited again if a save has been
// confirmed in between, as a disk that was good enough before then may not be now.
pub type Search {
  pub readonly trace: read Trace,
  pub readonly cut: Size = 0,
  pub readonly coverage: Coverage = Coverage {},
  limit: Int,
  budget: Int,
  walk: Walk,
  finished: List<Space> = [],  // The cuts that were finished since the last confirmation.
  overlaps: List<Overlap> = [],
  pub readonly visits: ProofOnly<List<Visit>> = proof_only([]),
}
  claim every earlier in 0..@cut { is_covered(@visits, @coverage, @trace, earlier) }
  claim if @cut <= @trace.steps.size {
    @walk.space.landed.size == @trace.sector_count
      and every image: Image { @walk.space.has(image) == @trace.can_leave(@cut, image) }
  }
  claim if @cut <= @trace.steps.size {
    every image: Image {
      if @walk.space.has(image) and not @walk.is_ahead(image) {
        was_tried(@visits, @trace, @cut, image)
      }
    }
  }
  claim if @cut <= @trace.steps.size { are_tried(@finished, @visits, @trace, @cut) }
  claim if @cut <= @trace.steps.size { are_overlaps(@overlaps, @walk.space, @finished) }

pub fn Search.new(trace: Trace, limit: Int) -> Search {
  require limit > 0
  claim identical(result.trace, trace) and result.visits.size == 0

  Search { trace, limit, budget: limit, walk: Walk.new(Space.new(trace, 0)) }
}

// The disk that `next` has moved to.
pub fn Search.image(self) -> [Content] { @walk.image }

// Moves to the next state that isn't a duplicate, or returns false if there's none left.
// It's inline, as it runs for every disk.
pub inline fn Search.next(edit self) -> Bool {
  claim identical(@trace, old @trace)
  claim @visits
    == if result { old @visits + [Visit { cut: @cut, image: @image() }] } else { old @visits }

  // It only stops at a disk that a power cut could leave.
  claim if result { @trace.can_leave(@cut, @image()) }

  // It only ends once it has tried them all, apart from the cuts that it lists as unfinished.
  claim if not result {
    every cut in 0..=@trace.steps.size { is_covered(@visits, @coverage, @trace, cut) }
  }

  while @cut <= @trace.steps.size {
    if @budget == 0 or not @walk.advance() {
      @end_cut()
      continue
    }

    @budget -= 1
    if not is_duplicate(@walk.image, @overlaps, @finished) {
      @coverage.visited += 1
      @visits = proof_only(@visits + [Visit { cut: @cut, image: @walk.image }])
      return true
    }

    @coverage.duplicates += 1
  }

  false
}

fn Search.end_cut(edit self) {
  proved require @cut <= @trace.steps.size
  claim identical(@trace, old @trace) and @visits == old @visits

  has_more = @walk.advance()
  if has_more {
    @coverage.unfinished.push(Unfinished { cut: @cut, state_count: @walk.space.state_count() })
  } else {
    @finished.push(@walk.space)
  }

  prove are_tried(@finished, @visits, @trace, @cut)
  @cut += 1
  if @cut > @trace.steps.size { return }
  if @trace.steps[@cut - 1].action is :confirm { @finished.clear() }

  // The finished cuts still count, since the same save is confirmed as when they were tried.
  prove @finished.size == 0 or @trace.confirmed_save(@cut) == @trace.confirmed_save(@cut - 1)

  @walk = Walk.new(Space.new(@trace, @cut))
  @overlaps = overlaps_with(@walk.space, @finished)
  @budget = @limit
}

spec fn are_tried(spaces: [Space], visits: [Visit], trace: Trace, cut: Int) -> Bool {
  every space in spaces {
    every image: Image {
      if space.has(image) { was_tried(visits, trace, cut, image) }
    }
  }
}

spec fn are_overlaps(overlaps: [Overlap], space: Space, finished: [Space]) -> Bool {
  every overlap in overlaps {
    overlap.earlier < finished.size
      and space.tells_apart(finished[overlap.earlier], overlap.telling)
  }
}

// The latest cut comes first, as it's the likeliest to have a state.
fn overlaps_with(space: Space, finished: [Space]) -> List<Overlap> {
  claim are_overlaps(result, space, finished)

  var overlaps = List<Overlap>()
  for earlier in reverse 0..finished.size {
    if space.telling_sectors(finished[earlier]) is some(telling) {
      overlaps.push(Overlap { earlier, telling })
    }
  }

  overlaps
}

fn is_duplicate(image: [Content], overlaps: [Overlap], finished: [Space]) -> Bool {
  overlaps.any(overlap => finished[overlap.earlier].allows_at(overlap.telling, image))
}

// Says whether the test passes for some state that has one stale sector fewer than this one, and
// isn't a duplicate. So that state has been visited at this very cut.
pub fn Search.any_nearer(edit self, test: fn([Content]) -> Bool) -> Bool {
  claim identical(self, old self)

  @walk.any_nearer(image => not is_duplicate(image, @overlaps, @finished) and test(image))
}
