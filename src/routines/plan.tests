import /src/game { Playthrough }
import /src/trace { Write }

// A game of two sectors, so a copy has three.
const playthrough = Playthrough.new(5, 2)

fn trace_of(plan: Plan) -> Trace {
  var trace = Trace.new(plan.disk_sectors(2))
  for at, game in playthrough.saves {
    trace.begin_save()
    plan.save(edit trace, at + 1, game)
  }

  trace
}

fn writes_of(trace: Trace) -> List<Write> {
  trace.steps.filter_map(step => if step.action is :write(write) { write } else { none })
}

// Returns where save 1 puts this change, and its bytes.
fn written(change: Change) -> (Int, List<u8>) {
  places: List<Place> = [:pointer, :game_copy, :pointer, :game_copy]
  trace = trace_of(Plan { places, lists: [[:write(change, "it")]] })
  expect trace.sector_count == 8
  write = writes_of(trace)[0]
  (write.first, trace.pool.disk(write.contents).read(0, write.contents.size))
}

test "each kind of write changes just its own part of its place" {
  game = playthrough.saves[0]
  header = record.encode(1, game)[..sector_size]
  zeros = List.filled(sector_size, u8(0))
  expect written(:header_and_data(1)) == (1, header + game)
  expect written(:header(3)) == (5, header)
  expect written(:game_data(3)) == (6, game)
  expect written(:blank(3)) == (5, zeros)
  expect written(:blank(2)) == (4, zeros)
  expect written(:point(2, 1)).0 == 4 and written(:point(2, 1)).1.size == sector_size
}

test "a pointer says only which copy it points at" {
  list: List<Step> = [:write(:point(2, 0), "first"), :write(:point(2, 1), "second")]
  writes = writes_of(trace_of(Plan { places: [:game_copy, :game_copy, :pointer], lists: [list] }))
  (first, second) = (writes[0].contents, writes[1].contents)
  expect first != second and first != [disk.blank] and second != [disk.blank]
  for write in writes {
    expect write.contents == if write.label == "first" { first } else { second }
  }
}

test "saves take the lists in turn, going round" {
  trace = trace_of(Plan { places: [:game_copy], lists: [[:flush, :confirm], [:confirm], [:flush]] })
  expect trace.steps.map(step => (step.save, step.action)) == [
    (1, :flush),
    (1, :confirm),
    (2, :confirm),
    (3, :flush),
    (4, :flush),
    (4, :confirm),
    (5, :confirm),
  ]
}
