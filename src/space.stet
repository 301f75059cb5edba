// The disk states that one power cut could leave.
//
// Pending writes can vanish, land in any order and tear at any sector, so no sector's fate depends
// on another's. Each ends up with its flushed content or that of any one pending write, and a cut's
// states are all the combinations. That avoids the permutations that brute force goes through, and
// needs no table of the states that have been seen.
import ./disk { Content, Image }
import ./trace { Trace }

// `landed` is the state in which every write landed in order. For each sector, `older` has the
// other contents that it could hold, with no repeats.
pub type Space { pub readonly landed: Image, pub readonly older: List<List<Content>> }

pub fn Space.new(trace: Trace, cut: Size) -> Space {
  flushed = trace.flushed_steps(cut)
  var landed = trace.image_after(flushed), older = List.filled(trace.sector_count, List<Content>())
  for step in flushed..cut {
    :write(write) = trace.steps[step].action else continue
    for offset, content in write.contents {
      sector = write.first + offset
      older[sector].push_unique(replace(edit landed[sector], content))
      older[sector].retain(other => other != content)
    }
  }

  Space { landed, older }
}

// Returns none if it's too large for an Int.
pub fn Space.state_count(self) -> Int? {
  var count = 1
  for contents in @older { count = try count.checked_mul(contents.size + 1) }
  count
}

fn Space.allows(self, sector: Int, content: Content) -> Bool {
  @landed[sector] == content or @older[sector].has(content)
}

// Returns the sectors that can hold a content which the earlier cut doesn't allow, or none if the
// two have no state in common.
pub fn Space.telling_sectors(self, earlier: Space) -> List<Size>? {
  var telling = List<Size>()
  for sector, contents in @older {
    shared = contents.count(content => earlier.allows(sector, content))
      + Int(earlier.allows(sector, @landed[sector]))
    if shared == 0 { return none }
    if shared <= contents.size { telling.push(sector) }
  }

  telling
}

pub fn Space.allows_at(self, sectors: [Size], image: [Content]) -> Bool {
  sectors.all(sector => @allows(sector, image[sector]))
}
