// Small generated traces, and the slow and obvious way to find the disks that they can leave. The
// model works on letters, and calls none of the program's code.

pub const sector_count = 3

// With so few letters, writes often repeat a content, or put an old one back.
pub table Letter | text: Str {
  a              | "a"
  b              | "b"
  c              | "c"
  blank          | "."
}

pub type Place = Int where 0 <= it < sector_count
pub type Letters = List<Letter> where 1 <= it.size <= sector_count

// A write that would run off the end of the disk is moved back to fit.
pub type Move = write(Place, Letters) | flush | confirm
pub type Moves = List<Move> where it.size <= 8

fn placed(place: Place, letters: Letters) -> (Int, Text) {
  (min(place, sector_count - letters.size), letters.map(letter => letter.text).join(""))
}

// Returns the moves in the form that `sketch` reads.
pub fn script(moves: [Move]) -> Text {
  words = moves.map(move => match move {
    :write(place, letters) => {
      (first, text) = placed(place, letters)
      "{first}={text}"
    }
    :flush => "flush"
    :confirm => "confirm"
  })

  words.join(" ")
}

// Returns the disk as of the last flush in the moves, and the writes since then.
pub fn flushed_and_pending(moves: [Move]) -> (List<u8>, List<(Int, Text)>) {
  var disk = List.filled(sector_count, u8('.')), pending = List<(Int, Text)>()
  for move in moves {
    match move {
      :write(place, letters) => pending.push(placed(place, letters))
      :confirm => {}
      :flush => {
        for (first, text) in pending { disk[first..first + text.size].copy_from(text) }
        pending.clear()
      }
    }
  }

  (disk, pending)
}

// Returns every disk that a power cut right after the moves could leave.
pub fn brute_force(moves: [Move]) -> Set<Text> {
  (disk, pending) = flushed_and_pending(moves)
  var tried = Set<(List<u8>, Int)>()
  land_any(disk, pending, 0, edit tried)
  Set.of(tried.map(((bytes, _)) => bytes.utf8_lossy()))
}

// The power may fail now. Or else any write that isn't in the bit set `done` goes next, and any
// subset of its sectors lands.
fn land_any(disk: [u8], pending: [(Int, Text)], done: Int, edit tried: Set<(List<u8>, Int)>) {
  if not tried.add((copy disk, done)) { return }
  for at, (first, text) in pending {
    if (done >> at) & 1 == 1 { continue }
    for subset in 0..1 << text.size {
      var next = copy disk
      for offset, letter in text.bytes {
        if (subset >> offset) & 1 == 1 { next[first + offset] = letter }
      }

      land_any(next, pending, done | (1 << at), edit tried)
    }
  }
}
