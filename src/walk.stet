// Goes through the states of one cut, by changing one image in place.
//
// A state is a few changes, laid over the image in which every write landed. The sectors that
// differ from that image are "stale". The states with the fewest stale sectors come first, so that
// a walk that's stopped early has tried the simplest.
import ./disk { Content, Image }
import ./space { Space }

// A sector that can be stale, and the contents that it can then hold.
data Doubt { sector: Size, older: List<Content> }

// The sector of `doubts[at]` is stale, and holds that doubt's `older[choice]`.
data Pick { at: Size, choice: Size }

type Phase = before_first | under_way | after_last

pub type Walk {
  pub readonly space: Space,
  pub readonly image: Image,
  doubts: List<Doubt>,
  picks: List<Pick> = [],
  phase: Phase = :before_first,
}

pub fn Walk.new(take space: Space) -> Walk {
  var doubts = List<Doubt>()
  for sector, older in space.older {
    if not older.is_empty() { doubts.push(Doubt { sector, older }) }
  }

  Walk { image: space.landed, space, doubts }
}

// Moves to the next state, or returns false if there's none left.
pub fn Walk.advance(edit self) -> Bool {
  match @phase {
    :before_first => @phase = :under_way
    :under_way => if not @pick_next() { @phase = :after_last }
    :after_last => {}
  }

  @phase == :under_way
}

// This works like an odometer. The last pick that can move on does so, and those after it start
// over. If none can, they all start over, with one more.
fn Walk.pick_next(edit self) -> Bool {
  count = @picks.size
  while not @picks.is_empty() {
    last = @unpick()
    if last.choice + 1 < @doubts[last.at].older.size {
      @pick(Pick { at: last.at, choice: last.choice + 1 })
    } else if last.at + count - @picks.size == @doubts.size {
      continue
    }

    @pick_run(last.at + 1, count)
    return true
  }

  if count == @doubts.size { return false }
  @pick_run(0, count + 1)
  true
}

// Picks the first choice of each doubt from `first` on, until there are `count` picks.
fn Walk.pick_run(edit self, first: Size, count: Size) {
  for at in first..first + count - @picks.size { @pick(Pick { at, choice: 0 }) }
}

fn Walk.pick(edit self, pick: Pick) {
  doubt = @doubts[pick.at]
  @image[doubt.sector] = doubt.older[pick.choice]
  @picks.push(pick)
}

fn Walk.unpick(edit self) -> Pick {
  last = @picks.pop() else panic("there's a pick to take back")
  sector = @doubts[last.at].sector
  @image[sector] = @space.landed[sector]
  last
}

// Says whether the test passes for some state that has one stale sector fewer than this one.
pub fn Walk.any_nearer(edit self, test: fn([Content]) -> Bool) -> Bool {
  for pick in @picks {
    sector = @doubts[pick.at].sector
    content = replace(edit @image[sector], @space.landed[sector])
    passes = test(@image)
    @image[sector] = content
    if passes { return true }
  }

  false
}
