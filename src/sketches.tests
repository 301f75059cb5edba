// Small traces for tests, in which each sector is filled with one letter.
import splitmix
import ./brute_force { Event }
import ./crash { Crash }
import ./disk { Content, sector_size }
import ./game { Loaded }
import ./shrink { Failure }
import ./states { Coverage, Search }
import ./trace { Trace }

// Records steps such as "1=ab flush confirm", where 1=ab writes a to sector 1 and b to sector 2.
// A period stands for a blank sector. Each write is its own label, and a new save begins after each
// confirmation.
pub fn sketch(sector_count: Size, steps: Str) -> Trace {
  var trace = Trace.new(sector_count)
  trace.begin_save()
  for step in steps.words() {
    if step == "flush" {
      trace.flush()
    } else if step == "confirm" {
      trace.confirm()
      trace.begin_save()
    } else {
      (digits, some(letters)) = step.cut('=') else panic("a step is flush, confirm or a write")
      first = digits.to_int() else panic("a write starts with its sector")
      bytes = letters.bytes.flat_map(letter => List.filled(sector_size, byte_for(letter)))
      trace.write(step, first, bytes)
    }
  }

  trace
}

fn byte_for(letter: u8) -> u8 {
  if letter == '.' { 0 } else { letter }
}

// Returns the letter that each sector of a sketch's disk is filled with.
pub fn fill_letters(trace: Trace, image: [Content]) -> Text {
  var letters = ""
  for sector in 0..image.size {
    byte = trace.pool.disk(image).sector(sector)[0]
    letters.push_char(if byte == 0 { '.' } else { Char(byte) })
  }

  letters
}

pub fn from_fill_letters(trace: Trace, letters: Str) -> List<Content> {
  letters.bytes.map(letter => {
    at = trace.pool.sectors.find_where(sector => sector[0] == byte_for(letter))
    Content(at else panic("the trace writes each letter"))
  })
}

// A routine's sectors aren't filled with a letter, so this makes one from each content's id: A for
// the first that was written, B for the second, and so on.
pub fn id_letters(contents: [Content]) -> Text {
  var letters = ""
  for content in contents {
    letters.push_char(if content == disk.blank { '.' } else { Char(u8(content + '@')) })
  }

  letters
}

pub fn from_id_letters(letters: Str) -> List<Content> {
  letters.bytes.map(letter => if letter == '.' { disk.blank } else { Content(letter - '@') })
}

pub fn id_letter_events(trace: Trace) -> List<Event> {
  trace.steps.map(step => match step.action {
    :write(write) => Event.write(write.first, id_letters(write.contents))
    :flush => :flush
    :confirm => :confirm
  })
}

// Runs a whole search, and stops at each state that it visits.
pub fn each_state(trace: Trace, limit: Int, visit: fn(Size, edit Search)) -> Coverage {
  var search = Search.new(trace, limit)
  while search.next() { visit(search.cut, edit search) }
  search.coverage
}

pub fn shrunk_alone(crash: Crash, trace: Trace, load: pure fn([Content]) -> Loaded) -> Failure {
  var known = shrink.Known()
  shrink.shrink(crash, trace, edit known, load)
}

// A loader with no pattern to it, which is fine on about half of all disks.
pub fn arbitrary_loader(seed: u64, image: [Content]) -> Loaded {
  var hash = seed
  for content in image {
    hash = splitmix.mix(hash +% splitmix.increment +% u64(content))
  }

  match hash % 8 {
    0 => :jumble
    1 => :nothing
    2 => :save(1)
    3 => :save(2)
    else => :save(99)
  }
}
