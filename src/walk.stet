// Goes through the states of one cut, by changing one image in place.
//
// A state is a few changes, laid over the image in which every write landed. The sectors that
// differ from that image are "stale". The states with the fewest stale sectors come first, so that
// a walk that's stopped early has tried the simplest.
part proofs/walk

import ./disk { Content, Image }
import ./space { Space }

// A sector that can be stale, and the contents that it can then hold.
data Doubt { sector: Size, older: List<Content> }

// The sector of `doubts[at]` is stale, and holds that doubt's `older[choice]`.
data Pick { at: Size, choice: Size }

type Phase = before_first | under_way | after_last

pub type Walk {
  pub readonly space: Space,
  pub readonly image: Image,
  doubts: List<Doubt>,
  picks: List<Pick> = [],
  phase: Phase = :before_first,
}
  claim lists_doubts(@doubts, @space, @space.landed.size)
  claim are_valid(@picks, @doubts)
  claim spells(@picks, @doubts, @space.landed, @image)
  claim if @phase == :before_first { @picks.size == 0 }

// Says whether the walk has yet to reach this state.
pub spec fn Walk.is_ahead(self, image: [Content]) -> Bool {
  opaque
  match @phase {
    :before_first => true
    :under_way => comes_before(@picks, picks_of(image, @doubts, @doubts.size))
    :after_last => false
  }
}

pub fn Walk.new(take space: Space) -> Walk {
  claim result.space == space
  claim every image: Image { result.is_ahead(image) }

  var doubts = List<Doubt>()
  for sector, older in space.older {
    if not older.is_empty() { doubts.push(Doubt { sector, older }) }
  }

  Walk { image: space.landed, space, doubts }
}

// Moves to the next state, or returns false if there's none left.
pub fn Walk.advance(edit self) -> Bool {
  claim @space == old @space and @space.has(@image)

  // It passes over no state, and doesn't stop while one is ahead.
  claim every image: Image {
    if @space.has(image) and (old self).is_ahead(image) {
      result and (image == @image or @is_ahead(image))
    }
  }

  match @phase {
    :before_first => @phase = :under_way
    :under_way => if not @pick_next() { @phase = :after_last }
    :after_last => {}
  }

  @phase == :under_way
}

// This works like an odometer. The last pick that can move on does so, and those after it start
// over. If none can, they all start over, with one more.
fn Walk.pick_next(edit self) -> Bool {
  proved require @phase == :under_way
  claim @space == old @space and @doubts == old @doubts and @phase == old @phase
  claim every target: List<Pick> {
    if are_valid(target, @doubts) and comes_before(old @picks, target) {
      result and (target == @picks or comes_before(@picks, target))
    }
  }

  count = @picks.size
  spec before = @picks
  while not @picks.is_empty() {
    invariant @picks.is_prefix_of(before) and are_last_from(before, @picks.size, @doubts)

    last = @unpick()
    spec moved = @picks.size
    proof leaves_room(before, moved, @doubts)
    if last.choice + 1 < @doubts[last.at].older.size {
      @pick(Pick { at: last.at, choice: last.choice + 1 })
    } else if last.at + count - @picks.size == @doubts.size {
      continue
    }

    @pick_run(last.at + 1, count)
    prove every target: List<Pick> {
      if are_valid(target, @doubts) and comes_before(before, target) {
        target == @picks or comes_before(@picks, target)
      }
    } by {
      skips_nothing(before, @picks, moved, target, @doubts)
    }

    return true
  }

  prove every target: List<Pick> {
    if are_valid(target, @doubts) and comes_before(before, target) {
      count < target.size <= @doubts.size
    }
  }

  if count == @doubts.size { return false }
  @pick_run(0, count + 1)
  prove every target: List<Pick> {
    if are_valid(target, @doubts) and target.size == count + 1 {
      target == @picks or comes_before(@picks, target)
    }
  } by {
    first_are_first(@picks, target, 0, @doubts)
  }

  true
}

// Picks the first choice of each doubt from `first` on, until there are `count` picks.
fn Walk.pick_run(edit self, first: Size, count: Size) {
  proved require @phase == :under_way and @picks.all(pick => pick.at < first)
  proved require @picks.size <= count and first + count - @picks.size <= @doubts.size
  claim @space == old @space and @doubts == old @doubts and @phase == old @phase
  claim @picks.size == count and (old @picks).is_prefix_of(@picks)
  claim is_run(@picks, old @picks.size, first)

  for at in first..first + count - @picks.size { @pick(Pick { at, choice: 0 }) }
}

fn Walk.pick(edit self, pick: Pick) {
  proved require @phase == :under_way and @picks.all(earlier => earlier.at < pick.at)
  claim @space == old @space and @doubts == old @doubts and @phase == old @phase
  claim @picks == old @picks + [pick]

  doubt = @doubts[pick.at]
  @image[doubt.sector] = doubt.older[pick.choice]
  @picks.push(pick)
}

fn Walk.unpick(edit self) -> Pick {
  claim @space == old @space and @doubts == old @doubts and @phase == old @phase
  claim old @picks == @picks + [result]

  last = @picks.pop() else panic("there's a pick to take back")
  sector = @doubts[last.at].sector
  @image[sector] = @space.landed[sector]
  last
}

// Says whether the test passes for some state that has one stale sector fewer than this one.
pub fn Walk.any_nearer(edit self, test: fn([Content]) -> Bool) -> Bool {
  claim identical(self, old self)

  for pick in @picks {
    sector = @doubts[pick.at].sector
    content = replace(edit @image[sector], @space.landed[sector])
    passes = test(@image)
    @image[sector] = content
    if passes { return true }
  }

  false
}
