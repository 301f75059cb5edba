// Why a walk misses no state. Each state has a list of picks, those lists are in an order, and
// `pick_next` moves to the very next one.
part of walk

// Says whether these are, in order, the sectors below `end` that can be stale.
spec fn lists_doubts(doubts: [Doubt], space: Space, end: Int) -> Bool {
  0 <= end <= space.older.size
    and doubts.all(
      doubt => doubt.sector < end
        and doubt.older == space.older[doubt.sector]
        and doubt.older.size > 0
    )
    and (every j in 0..doubts.size {
      every i in 0..j { doubts[i].sector < doubts[j].sector }
    })
    and every sector in 0..end {
      space.older[sector].size == 0 or doubts.any(doubt => doubt.sector == sector)
    }
}

// Picks name real choices, of doubts in rising order.
spec fn are_valid(picks: [Pick], doubts: [Doubt]) -> Bool {
  picks.all(pick => pick.at < doubts.size and pick.choice < doubts[pick.at].older.size)
    and every j in 0..picks.size {
      every i in 0..j { picks[i].at < picks[j].at }
    }
}

spec fn holds_pick(image: [Content], pick: Pick, doubts: [Doubt]) -> Bool {
  pick.at < doubts.size
    and doubts[pick.at].sector < image.size
    and pick.choice < doubts[pick.at].older.size
    and image[doubts[pick.at].sector] == doubts[pick.at].older[pick.choice]
}

// Says whether the image is `landed` with just these picks laid over it.
spec fn spells(picks: [Pick], doubts: [Doubt], landed: [Content], image: [Content]) -> Bool {
  image.size == landed.size
    and picks.all(pick => holds_pick(image, pick, doubts))
    and every sector, content in image {
      content == landed[sector] or picks.any(pick => doubts[pick.at].sector == sector)
    }
}

// The picks that lead to an image, among the first `count` doubts.
spec fn picks_of(image: [Content], doubts: [Doubt], count: Size) -> [Pick] {
  require count <= doubts.size
  claim result.size <= count and are_valid(result, doubts)
  claim every pick in result { pick.at < count and holds_pick(image, pick, doubts) }
  claim every at in 0..count {
    if doubts[at].sector < image.size and doubts[at].older.has(image[doubts[at].sector]) {
      result.any(pick => pick.at == at)
    }
  }

  if count == 0 { return [] }
  earlier = picks_of(image, doubts, count - 1)
  doubt = doubts[count - 1]
  if doubt.sector >= image.size { return earlier }
  choice = doubt.older.find_where(content => content == image[doubt.sector]) else return earlier
  earlier + [Pick { at: count - 1, choice }]
}

spec fn is_lower(a: Pick, b: Pick) -> Bool { a.at < b.at or (a.at == b.at and a.choice < b.choice) }

spec fn agree_below(a: [Pick], b: [Pick], end: Int) -> Bool {
  0 <= end <= min(a.size, b.size) and every i in 0..end { a[i] == b[i] }
}

// Fewer picks come first, and after that it's the order of a dictionary.
spec fn comes_before(a: [Pick], b: [Pick]) -> Bool {
  a.size < b.size
    or (a.size == b.size and any i in 0..a.size { agree_below(a, b, i) and is_lower(a[i], b[i]) })
}

// From `start` on, the picks are the first choices of the doubts from `first` on.
spec fn is_run(picks: [Pick], start: Size, first: Int) -> Bool {
  every i in start..picks.size { picks[i].at == first + i - start and picks[i].choice == 0 }
}

// From `start` on, the picks are the last choices of the last doubts, so none can move on.
spec fn are_last_from(picks: [Pick], start: Size, doubts: [Doubt]) -> Bool {
  every i in start..picks.size {
    picks[i].at + picks.size - i == doubts.size
      and picks[i].choice + 1 == doubts[picks[i].at].older.size
  }
}

proof fn leaves_room(picks: [Pick], i: Size, doubts: [Doubt]) {
  require are_valid(picks, doubts), i < picks.size
  decreases picks.size - i
  claim picks[i].at + picks.size - i <= doubts.size

  if i + 1 < picks.size { leaves_room(picks, i + 1, doubts) }
}

proof fn last_are_last(picks: [Pick], target: [Pick], start: Size, doubts: [Doubt]) {
  require are_valid(target, doubts), are_last_from(picks, start, doubts)
  claim if picks.size == target.size {
    every i in start..picks.size { not is_lower(picks[i], target[i]) }
  }
}

// If each pick from `start` on is the lowest that can follow those before it, nothing else that
// starts in the same way comes earlier.
proof fn first_are_first(picks: [Pick], target: [Pick], start: Size, doubts: [Doubt]) {
  require are_valid(target, doubts), target.size == picks.size, agree_below(picks, target, start)
  require every i in start..picks.size {
    picks[i].choice == 0 and picks[i].at == if i == 0 { 0 } else { picks[i - 1].at + 1 }
  }

  decreases picks.size - start
  claim target == picks or comes_before(picks, target)

  if start < picks.size {
    if picks[start] == target[start] { first_are_first(picks, target, start + 1, doubts) }
  }
}

// Nothing comes between two lists of picks, if one pick has moved on by the least that it can, and
// those after it have gone from last to first.
proof fn skips_nothing(
  before: [Pick],
  after: [Pick],
  moved: Size,
  target: [Pick],
  doubts: [Doubt],
) {
  require are_valid(target, doubts), are_valid(before, doubts), comes_before(before, target)
  require moved < before.size, after.size == before.size, agree_below(before, after, moved)
  require are_last_from(before, moved + 1, doubts), is_run(after, moved + 1, after[moved].at + 1)
  require if before[moved].choice + 1 < doubts[before[moved].at].older.size {
    after[moved].at == before[moved].at and after[moved].choice == before[moved].choice + 1
  } else {
    after[moved].at == before[moved].at + 1 and after[moved].choice == 0
  }

  claim target == after or comes_before(after, target)

  if target.size == before.size {
    last_are_last(before, target, moved + 1, doubts)
    if agree_below(after, target, moved + 1) { first_are_first(after, target, moved + 1, doubts) }
  }
}
