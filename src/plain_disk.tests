// A plain model of what faults do to a disk, written from the table in README.md. Like brute force,
// it works on letters, and calls none of the program's code.
import ./brute_force { Event, flushed_and_pending }
import ./crash { Fault }

// Returns each write since the last flush, as its step, its first sector and its letters.
fn pending_writes(events: [Event]) -> List<(Size, Int, Text)> {
  var pending = List<(Size, Int, Text)>()
  for step, event in events {
    if event == :flush { pending.clear() }
    if event is :write(first, letters) { pending.push((step, first, letters)) }
  }

  pending
}

// Returns every fault that can happen if the power fails right after the events.
pub fn possible_faults(events: [Event]) -> List<Fault> {
  pending = pending_writes(events)
  var faults = List<Fault>()
  for at, (step, first, letters) in pending {
    faults.push(:lost(step))
    for sector in first..first + letters.size { faults.push(:torn(step, sector)) }
    for (later, _, _) in pending[at + 1..] { faults.push(:late(step, later)) }
  }

  faults
}

// Turns generated numbers into faults that can happen, in any order and with no repeats.
pub fn chosen_faults(events: [Event], choices: [u8]) -> List<Fault> {
  var left = possible_faults(events), faults = List<Fault>()
  for choice in choices {
    if not left.is_empty() { faults.push(left.remove(Int(choice) % left.size)) }
  }

  faults
}

// Returns the disk that's left. It always takes the oldest write that isn't waiting for another.
pub fn plain_replay(disk_size: Int, events: [Event], faults: [Fault]) -> Text {
  var disk = flushed_and_pending(disk_size, events).0, queue = pending_writes(events)
  while not queue.is_empty() {
    next = queue.find_where(((step, _, _)) => {
      queue.all(((other, _, _)) => not faults.has(:late(step, other)))
    }) else panic("the newest write waits for none")

    (step, first, letters) = queue.remove(next)
    for offset, letter in letters.bytes {
      is_dropped = faults.has(:lost(step)) or faults.has(:torn(step, first + offset))
      if not is_dropped { disk[first + offset] = letter }
    }
  }

  disk.utf8_lossy()
}
