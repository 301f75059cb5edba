// The disk states that one power cut could leave.
//
// Pending writes can vanish, land in any order and tear at any sector, so no sector's fate depends
// on another's. Each ends up with its flushed content or that of any one pending write, and a cut's
// states are all the combinations. That avoids the permutations that brute force goes through, and
// needs no table of the states that have been seen.
import ./disk { Content, Image }
import ./trace { Trace }

// `landed` is the state in which every write landed in order. For each sector, `older` has the
// other contents that it could hold, with no repeats.
pub type Space { pub readonly landed: Image, pub readonly older: List<List<Content>> }
  claim @older.size == @landed.size

// Says whether the image is one of the states.
pub spec fn Space.has(self, image: [Content]) -> Bool {
  image.size == @landed.size and every sector, content in image { @has_at(sector, content) }
}

pub spec fn Space.has_at(self, sector: Int, content: Content) -> Bool {
  0 <= sector < @landed.size and (@landed[sector] == content or @older[sector].has(content))
}

pub fn Space.new(trace: Trace, cut: Size) -> Space {
  require cut <= trace.steps.size
  claim result.landed.size == trace.sector_count
  claim every image: Image { result.has(image) == trace.can_leave(cut, image) }

  flushed = trace.flushed_steps(cut)
  var landed = trace.image_after(flushed), older = List.filled(trace.sector_count, List<Content>())
  for step in flushed..cut {
    // Each sector's choices are the contents that it has had since the flush.
    invariant landed.size == trace.sector_count and older.size == landed.size
    invariant every sector in 0..landed.size {
      has_choices(landed[sector], older[sector], trace, flushed, step, sector)
    }

    :write(write) = trace.steps[step].action else continue
    for offset, content in write.contents {
      invariant landed.size == trace.sector_count and older.size == landed.size
      invariant every sector in 0..landed.size {
        end = if sector < write.first + offset { step + 1 } else { step }
        has_choices(landed[sector], older[sector], trace, flushed, end, sector)
      }

      sector = write.first + offset
      older[sector].push_unique(replace(edit landed[sector], content))
      older[sector].retain(other => other != content)
    }
  }

  space = Space { landed, older }
  prove every sector in 0..trace.sector_count {
    every content: Content {
      space.has_at(sector, content) == trace.can_hold(cut, sector, content)
    }
  }

  space
}

// Says whether these are just the contents that a sector has had from one step up to another.
spec fn has_choices(
  landed: Content,
  older: [Content],
  trace: Trace,
  from: Int,
  to: Int,
  sector: Int,
) -> Bool {
  every content: Content {
    (content == landed or older.has(content))
      == (content == trace.last_written(from, sector)
        or any step in from..to { trace.written(step, sector) == content })
  }
}

// A large game's cut can have more states than an Int holds.
pub type StateCount = exactly(Int) | too_many_to_count

// A key to compare counts by. Too many to count is more than any exact number.
pub fn StateCount.magnitude(self) -> i128 {
  match self {
    :exactly(count) => count
    :too_many_to_count => i128.max_value()
  }
}

pub fn Space.state_count(self) -> StateCount {
  var count = 1
  for contents in @older {
    count = count.checked_mul(contents.size + 1) else return :too_many_to_count
  }

  :exactly(count)
}

fn Space.allows(self, sector: Int, content: Content) -> Bool {
  @landed[sector] == content or @older[sector].has(content)
}

// Returns the sectors that can hold a content which the earlier cut doesn't allow, or none if the
// two have no state in common.
pub fn Space.telling_sectors(self, earlier: Space) -> List<Size>? {
  require earlier.landed.size == @landed.size
  claim if result is some(telling) { @tells_apart(earlier, telling) }

  var telling = List<Size>()
  for sector, contents in @older {
    invariant every done in 0..sector {
      telling.has(done) or every content: Content {
        if @has_at(done, content) { earlier.has_at(done, content) }
      }
    }

    shared = contents.count(content => earlier.allows(sector, content))
      + Int(earlier.allows(sector, @landed[sector]))
    if shared == 0 { return none }
    if shared <= contents.size { telling.push(sector) }
  }

  telling
}

pub fn Space.allows_at(self, sectors: [Size], image: [Content]) -> Bool {
  sectors.all(sector => @allows(sector, image[sector]))
}

// Says whether it's enough to look at these sectors, to know that the earlier cut has a state too.
pub spec fn Space.tells_apart(self, earlier: Space, sectors: [Size]) -> Bool {
  earlier.landed.size == @landed.size
    and sectors.all(sector => sector < @landed.size)
    and every image: Image {
      if @has(image) and sectors.all(sector => earlier.has_at(sector, image[sector])) {
        earlier.has(image)
      }
    }
}
