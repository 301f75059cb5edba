// A simulated disk that records what a save routine does to it.
import ./disk { Content, Image, Pool, sector_size }

// The label says what the write is for, such as "journal".
pub data Write { label: Text, first: Size, contents: List<Content> }

pub fn Write.covers(self, sector: Int) -> Bool { @first <= sector < @first + @contents.size }

// To confirm a save is to tell the player that it's safe.
pub type Action = write(Write) | flush | confirm

// Saves are numbered from 1.
pub data Step { save: Size, action: Action }

// The disk starts out blank. Throughout the program, a step is named by its position in `steps`,
// and a cut by the number of steps that were done before the power failed.
pub type Trace {
  pub readonly sector_count: Size,
  pub readonly pool: Pool,
  pub readonly steps: List<Step> = [],
  current_save: Size = 0,
}
  // Every write fits on the disk.
  claim every step in @steps {
    if step.action is :write(write) { write.first + write.contents.size <= @sector_count }
  }
  // Saves only count up.
  claim every step in @steps { step.save <= @current_save }
  claim every later in 0..@steps.size {
    every earlier in 0..later { @steps[earlier].save <= @steps[later].save }
  }

pub fn Trace.new(sector_count: Size) -> Trace { Trace { sector_count, pool: Pool.new() } }

pub fn Trace.begin_save(edit self) {
  claim @current_save == old @current_save + 1 and @steps == old @steps

  @current_save += 1
}

pub fn Trace.write(edit self, label: Str, first: Size, bytes: [u8]) {
  require bytes.size > 0, bytes.size % sector_size == 0
  require first + bytes.size / sector_size <= @sector_count

  // What's recorded is these bytes, in this place, and the earlier steps keep theirs.
  claim @steps.size == old @steps.size + 1 and (old @steps).is_prefix_of(@steps)
  claim (old @pool.sectors).is_prefix_of(@pool.sectors)
  claim @steps[@steps.size - 1].action is :write(write)
    and write.label == label
    and write.first == first
    and write.contents.size * sector_size == bytes.size
    and @pool.spells(write.contents, bytes)

  var contents = List<Content>()
  for sector in bytes.chunks(sector_size) { contents.push(@pool.add(sector)) }

  @record(:write(Write { label, first, contents }))
}

pub fn Trace.flush(edit self) {
  claim @steps == old @steps + [Step { save: old @current_save, action: :flush }]

  @record(:flush)
}

pub fn Trace.confirm(edit self) {
  claim @steps == old @steps + [Step { save: old @current_save, action: :confirm }]

  @record(:confirm)
}

fn Trace.record(edit self, take action: Action) {
  proved require if action is :write(write) { write.first + write.contents.size <= @sector_count }

  @steps.push(Step { save: @current_save, action })
}

// Returns how many steps the last flush before the cut made durable. The writes from there up to
// the cut are pending.
pub fn Trace.flushed_steps(self, cut: Int) -> Int {
  require 0 <= cut <= @steps.size
  claim 0 <= result <= cut and (result == 0 or @steps[result - 1].action is :flush)
  claim every at in result..cut { @steps[at].action is not :flush }

  last_flush = @steps[..cut].find_last_where(step => step.action is :flush) else return 0
  last_flush + 1
}

// Returns the last save that was confirmed before the cut, or 0 if none was.
pub fn Trace.confirmed_save(self, cut: Int) -> Size {
  require 0 <= cut <= @steps.size

  // No confirmation is forgotten, and none is made up.
  claim every at in 0..cut {
    if @steps[at].action is :confirm { @steps[at].save <= result }
  }

  claim result == 0
    or any at in 0..cut { @steps[at].action is :confirm and @steps[at].save == result }

  @steps[..cut].last_where(step => step.action is :confirm)?.save else 0
}

// Returns the disk that results if each write before the cut lands, whole and in order.
pub fn Trace.image_after(self, cut: Int) -> Image {
  require 0 <= cut <= @steps.size
  claim result.size == @sector_count
  claim every sector, content in result { content == @last_written(cut, sector) }

  var image = List.filled(@sector_count, disk.blank)
  for step in @steps[..cut] {
    if step.action is :write(write) {
      image[write.first..write.first + write.contents.size].copy_from(write.contents)
    }
  }

  image
}

// What this step writes to the sector, if anything.
pub spec fn Trace.written(self, step: Int, sector: Int) -> Content? {
  if @steps.get(step) is some(found) and found.action is :write(write) {
    write.contents.get(sector - write.first)
  } else {
    none
  }
}

// What the last write to the sector before the cut put there.
pub spec fn Trace.last_written(self, cut: Int, sector: Int) -> Content {
  if cut <= 0 {
    disk.blank
  } else {
    @written(cut - 1, sector) else @last_written(cut - 1, sector)
  }
}

// A sector may hold what it did at the last flush, or what any pending write puts there.
pub spec fn Trace.can_hold(self, cut: Int, sector: Int, content: Content) -> Bool {
  0 <= cut <= @steps.size
    and (content == @last_written(@flushed_steps(cut), sector)
      or any step in @flushed_steps(cut)..cut { @written(step, sector) == content })
}

// The disks that a power cut could leave. Replays and the search are both held to this.
pub spec fn Trace.can_leave(self, cut: Int, image: [Content]) -> Bool {
  0 <= cut <= @steps.size
    and image.size == @sector_count
    and every sector, content in image { @can_hold(cut, sector, content) }
}

// Once a flush has followed a write, its sectors hold that write or a later one.
pub proof fn no_flush_is_undone(trace: Trace, cut: Int, image: [Content], write: Int, flush: Int) {
  require trace.can_leave(cut, image)
  require 0 <= write < flush < cut, trace.steps[flush].action is :flush
  claim every sector, content in image {
    if trace.written(write, sector) is not none {
      any step in write..cut { trace.written(step, sector) == content }
    }
  }
}
