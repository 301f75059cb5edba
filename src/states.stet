// Enumerates the disk states that a power cut could leave.
//
// Pending writes can vanish, land in any order and tear at any sector, so no sector's fate depends
// on another's. Each ends up with its flushed content or that of any one pending write, and a cut's
// states are all the combinations. That avoids the permutations that brute force goes through, and
// needs no table of the states that have been seen.
import ./disk { Content, Image }
import ./trace { Trace }

// The states of one cut. `landed` is the one in which every write landed in order. For each sector,
// `older` has the other contents that it could hold, with no repeats.
type Space { landed: Image, older: List<List<Content>> }

fn Space.new(trace: Trace, cut: Size) -> Space {
  flushed = trace.flushed_steps(cut)
  var landed = trace.image_after(flushed), older = List.filled(trace.sector_count, List<Content>())
  for step in trace.steps[flushed..cut] {
    :write(write) = step.action else continue
    for offset, content in write.contents {
      sector = write.first + offset
      older[sector].push_unique(replace(edit landed[sector], content))
      older[sector].retain(other => other != content)
    }
  }

  Space { landed, older }
}

// Returns none if it's too large for an Int.
fn Space.state_count(self) -> Int? {
  var count = 1
  for contents in @older { count = try count.checked_mul(contents.size + 1) }
  count
}

fn Space.allows(self, sector: Int, content: Content) -> Bool {
  @landed[sector] == content or @older[sector].has(content)
}

// A state, as changes laid over the image in which every write landed. The sectors that differ from
// that image are "stale". One Overlay is changed in place for all of a cut's states.
pub type Overlay { landed: Image, pub readonly image: Image, stale: List<Size> = [] }

// Says whether the test passes for some state that has one stale sector fewer than this one.
pub fn Overlay.any_nearer(edit self, test: fn([Content]) -> Bool) -> Bool {
  for sector in @stale {
    content = replace(edit @image[sector], @landed[sector])
    passes = test(@image)
    @image[sector] = content
    if passes { return true }
  }

  false
}

type Walk { space: read Space, doubtful: List<Size>, overlay: Overlay, budget: Int }

// Visits each state once, starting with those that have the fewest stale sectors, so that a walk
// that reaches its limit has tried the simplest. Returns false if it did reach it, and states are
// left.
fn Space.walk(self, limit: Int, visit: fn(edit Overlay)) -> Bool {
  var doubtful = List<Size>()
  for sector, contents in @older {
    if not contents.is_empty() { doubtful.push(sector) }
  }

  overlay = Overlay { landed: @landed, image: @landed }
  var walk = Walk { space: self, doubtful, overlay, budget: limit }
  for stale_count in 0..=walk.doubtful.size {
    if not walk.spoil(0, stale_count, visit) { return false }
  }

  true
}

// Visits each way to make `count` more sectors stale, chosen from `doubtful[from..]`.
fn Walk.spoil(edit self, from: Int, count: Int, visit: fn(edit Overlay)) -> Bool {
  if count == 0 {
    if @budget == 0 { return false }
    @budget -= 1
    visit(edit @overlay)
    return true
  }

  for at in from..=@doubtful.size - count {
    sector = @doubtful[at]
    @overlay.stale.push(sector)
    for choice in 0..@space.older[sector].size {
      @overlay.image[sector] = @space.older[sector][choice]
      if not @spoil(at + 1, count - 1, visit) { return false }
    }

    @overlay.image[sector] = @space.landed[sector]
    _ = @overlay.stale.pop()
  }

  true
}

// The states that a cut shares with an earlier one. Only the sectors in `telling` can hold a
// content that the earlier cut doesn't allow.
type Overlap { earlier: read Space, telling: List<Size> }

// Returns none if the two have no state in common.
fn Space.overlap(self, earlier: Space) -> Overlap? {
  var telling = List<Size>()
  for sector, contents in @older {
    shared = contents.count(content => earlier.allows(sector, content))
      + Int(earlier.allows(sector, @landed[sector]))
    if shared == 0 { return none }
    if shared <= contents.size { telling.push(sector) }
  }

  Overlap { earlier, telling }
}

fn Overlap.has(self, image: [Content]) -> Bool {
  @telling.all(sector => @earlier.allows(sector, image[sector]))
}

// A cut that has more states than the limit. The count is none if it's too large for an Int.
pub data Unfinished { cut: Size, state_count: Int? }

// `duplicates` counts the states that were skipped, as an earlier cut had left the same disk.
pub data Coverage { visited: Int = 0, duplicates: Int = 0, unfinished: List<Unfinished> = [] }

// Visits the states of every cut in turn, up to `limit` for each. A state is only visited again if
// a save has been confirmed in between, as a disk that was good enough before then may not be now.
pub fn each_state(trace: Trace, limit: Int, visit: fn(Size, edit Overlay)) -> Coverage {
  require limit > 0

  var coverage = Coverage {}, finished = List<Space>()
  for cut in 0..=trace.steps.size {
    if cut > 0 and trace.steps[cut - 1].action is :confirm { finished.clear() }
    space = Space.new(trace, cut)
    var overlaps = List<Overlap>()
    for earlier in reverse finished {
      if space.overlap(earlier) is some(overlap) { overlaps.push(overlap) }
    }

    is_finished = space.walk(limit, (edit overlay) => {
      if overlaps.any(overlap => overlap.has(overlay.image)) {
        coverage.duplicates += 1
      } else {
        coverage.visited += 1
        visit(cut, edit overlay)
      }
    })

    if is_finished {
      finished.push(space)
    } else {
      coverage.unfinished.push(Unfinished { cut, state_count: space.state_count() })
    }
  }

  coverage
}
