// Small generated traces, and the slow and obvious way to find the disks that they can leave. The
// model works on letters, and calls none of the program's code.

pub const sector_count = 3

// With so few letters, writes often repeat a content, or put an old one back.
pub table Letter | text: Str {
  a              | "a"
  b              | "b"
  c              | "c"
  blank          | "."
}

pub type Place = Int where 0 <= it < sector_count
pub type Letters = List<Letter> where 1 <= it.size <= sector_count

// A write that would run off the end of the disk is moved back to fit.
pub type Move = write(Place, Letters) | flush | confirm
pub type Moves = List<Move> where it.size <= 8

// A step of any trace, with a letter for each sector that it writes.
pub type Event = write(first: Int, letters: Text) | flush | confirm

pub fn events_of(moves: [Move]) -> List<Event> {
  moves.map(move => match move {
    :write(place, letters) => Event.write(
      min(place, sector_count - letters.size),
      letters.map(letter => letter.text).join(""),
    )
    :flush => :flush
    :confirm => :confirm
  })
}

// The same kind of trace on a larger disk, where each write is moved along by up to three sectors.
pub const wide_sector_count = sector_count + 3

pub type Shift = Int where 0 <= it <= wide_sector_count - sector_count
pub type WideMoves = List<(Move, Shift)> where it.size <= 5

pub fn wide_events_of(moves: WideMoves) -> List<Event> {
  moves.map(((move, shift)) => match events_of([move])[0] {
    :write(first, letters) => Event.write(first + shift, letters)
    other => other
  })
}

// Returns the events in the form that `sketch` reads.
pub fn script_of(events: [Event]) -> Text {
  words = events.map(event => match event {
    :write(first, letters) => "{first}={letters}"
    :flush => "flush"
    :confirm => "confirm"
  })

  words.join(" ")
}

pub fn script(moves: [Move]) -> Text { script_of(events_of(moves)) }

// Returns the disk as of the last flush in the events, and the writes since then.
pub fn flushed_and_pending(disk_size: Int, events: [Event]) -> (List<u8>, List<(Int, Text)>) {
  var disk = List.filled(disk_size, u8('.')), pending = List<(Int, Text)>()
  for event in events {
    match event {
      :write(first, letters) => pending.push((first, letters))
      :confirm => {}
      :flush => {
        for (first, text) in pending { disk[first..first + text.size].copy_from(text) }
        pending.clear()
      }
    }
  }

  (disk, pending)
}

// Returns every disk that a power cut right after the events could leave.
pub fn brute_force(disk_size: Int, events: [Event]) -> Set<Text> {
  (disk, pending) = flushed_and_pending(disk_size, events)
  var tried = Set<(List<u8>, Int)>()
  land_any(disk, pending, 0, edit tried)
  Set.of(tried.map(((bytes, _)) => bytes.utf8_lossy()))
}

// Returns each cut and disk that a search has to try, and how many it may skip as duplicates.
pub fn disks_to_try(disk_size: Int, events: [Event]) -> (List<(Int, Text)>, Int) {
  var disks = List<(Int, Text)>(), known = Set<Text>(), duplicates = 0
  for cut in 0..=events.size {
    if events[..cut].last() == :confirm { known = Set() }
    for state in brute_force(disk_size, events[..cut]) {
      if known.add(state) { disks.push((cut, state)) } else { duplicates += 1 }
    }
  }

  (disks, duplicates)
}

// The power may fail now. Or else any write that isn't in the bit set `done` goes next, and any
// subset of its sectors lands.
fn land_any(disk: [u8], pending: [(Int, Text)], done: Int, edit tried: Set<(List<u8>, Int)>) {
  if not tried.add((copy disk, done)) { return }
  for at, (first, text) in pending {
    if (done >> at) & 1 == 1 { continue }
    for subset in 0..1 << text.size {
      var next = copy disk
      for offset, letter in text.bytes {
        if (subset >> offset) & 1 == 1 { next[first + offset] = letter }
      }

      land_any(next, pending, done | (1 << at), edit tried)
    }
  }
}
