// Goes through the disk states that a power cut could leave, for each cut of a trace in turn.
import ./disk { Content }
import ./space { Space }
import ./trace { Trace }
import ./walk { Walk }

// A cut that has more states than the limit. The count is none if it's too large for an Int.
pub data Unfinished { cut: Size, state_count: Int? }

// `duplicates` counts the states that were skipped, as an earlier cut had left the same disk.
pub data Coverage { visited: Int = 0, duplicates: Int = 0, unfinished: List<Unfinished> = [] }

// The states that a cut shares with `finished[earlier]`. Only the sectors in `telling` can hold a
// content that the earlier cut doesn't allow.
data Overlap { earlier: Size, telling: List<Size> }

// Visits up to `limit` states for each cut. A state is only visited again if a save has been
// confirmed in between, as a disk that was good enough before then may not be now.
pub type Search {
  pub readonly trace: read Trace,
  pub readonly cut: Size = 0,
  pub readonly coverage: Coverage = Coverage {},
  limit: Int,
  budget: Int,
  walk: Walk,
  finished: List<Space> = [],  // The cuts that were finished since the last confirmation.
  overlaps: List<Overlap> = [],
}

pub fn Search.new(trace: Trace, limit: Int) -> Search {
  require limit > 0

  Search { trace, limit, budget: limit, walk: Walk.new(Space.new(trace, 0)) }
}

// The disk that `next` has moved to.
pub fn Search.image(self) -> [Content] { @walk.image }

// Moves to the next state that isn't a duplicate, or returns false if there's none left.
pub fn Search.next(edit self) -> Bool {
  while @cut <= @trace.steps.size {
    if @budget == 0 or not @walk.advance() {
      @end_cut()
      continue
    }

    @budget -= 1
    if not is_duplicate(@walk.image, @overlaps, @finished) {
      @coverage.visited += 1
      return true
    }

    @coverage.duplicates += 1
  }

  false
}

fn Search.end_cut(edit self) {
  has_more = @walk.advance()
  if has_more {
    @coverage.unfinished.push(Unfinished { cut: @cut, state_count: @walk.space.state_count() })
  } else {
    @finished.push(@walk.space)
  }

  @cut += 1
  if @cut > @trace.steps.size { return }
  if @trace.steps[@cut - 1].action is :confirm { @finished.clear() }
  @walk = Walk.new(Space.new(@trace, @cut))
  @overlaps = overlaps_with(@walk.space, @finished)
  @budget = @limit
}

// The latest cut comes first, as it's the likeliest to have a state.
fn overlaps_with(space: Space, finished: [Space]) -> List<Overlap> {
  var overlaps = List<Overlap>()
  for earlier in reverse 0..finished.size {
    if space.telling_sectors(finished[earlier]) is some(telling) {
      overlaps.push(Overlap { earlier, telling })
    }
  }

  overlaps
}

fn is_duplicate(image: [Content], overlaps: [Overlap], finished: [Space]) -> Bool {
  overlaps.any(overlap => finished[overlap.earlier].allows_at(overlap.telling, image))
}

// Says whether the test passes for some state that has one stale sector fewer than this one.
pub fn Search.any_nearer(edit self, test: fn([Content]) -> Bool) -> Bool { @walk.any_nearer(test) }
