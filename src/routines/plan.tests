import /src/game { Loaded, Playthrough }
import /src/trace { Write }

// A game of two sectors, so a copy has three.
const playthrough = Playthrough.new(5, 2)

fn trace_of(places: [Place], lists: [List<Step>]) -> Trace {
  plan = Plan { places, lists, load_lines: [] }
  var trace = Trace.new(plan.disk_sectors(2))
  for at, game in playthrough.saves {
    trace.begin_save()
    plan.save(edit trace, at + 1, game)
  }

  trace
}

fn writes_of(trace: Trace) -> List<Write> {
  trace.steps.filter_map(step => if step.action is :write(write) { write } else { none })
}

// Returns where save 1 puts this change, and its bytes.
fn written(change: Change) -> (Int, List<u8>) {
  places: List<Place> = [:pointer, :game_copy, :pointer, :game_copy]
  trace = trace_of(places, [[:write(change, "it")]])
  expect trace.sector_count == 8
  write = writes_of(trace)[0]
  (write.first, trace.pool.disk(write.contents).read(0, write.contents.size))
}

test "each kind of write changes just its own part of its place" {
  game = playthrough.saves[0]
  header = record.encode(1, game)[..sector_size]
  zeros = List.filled(sector_size, u8(0))
  expect written(:header_and_data(1)) == (1, header + game)
  expect written(:header(3)) == (5, header)
  expect written(:game_data(3)) == (6, game)
  expect written(:blank(3)) == (5, zeros)
  expect written(:blank(2)) == (4, zeros)
  expect written(:point(2, 1)).0 == 4 and written(:point(2, 1)).1.size == sector_size
}

test "a pointer says only which copy it points at" {
  list: List<Step> = [:write(:point(2, 0), "first"), :write(:point(2, 1), "second")]
  writes = writes_of(trace_of([:game_copy, :game_copy, :pointer], [list]))
  (first, second) = (writes[0].contents, writes[1].contents)
  expect first != second and first != [disk.blank] and second != [disk.blank]
  for write in writes {
    expect write.contents == if write.label == "first" { first } else { second }
  }
}

test "saves take the lists in turn, going round" {
  trace = trace_of([:game_copy], [[:flush(3), :confirm], [:confirm], [:flush(8)]])
  expect trace.steps.map(step => (step.save, step.action)) == [
    (1, :flush),
    (1, :confirm),
    (2, :confirm),
    (3, :flush),
    (4, :flush),
    (4, :confirm),
    (5, :confirm),
  ]
}

const a = 0
const b = 1
const current = 2

// Makes one of these changes in each save, and then loads the game.
fn loaded_after(changes: [Change], lines: [(How, List<Size>)]) -> Loaded {
  plan = Plan {
    places: [:game_copy, :game_copy, :pointer],
    lists: changes.map(change => [Step.write(change, "it")]),
    load_lines: lines.map(((how, places)) => LoadLine { how, places }),
  }

  trace = trace_of(plan.places, plan.lists)
  image = trace.image_after(changes.size)
  playthrough.identify(plan.load(trace.pool.disk(image), 2) else return :nothing)
}

test "the copy with the highest number comes first, wherever it's named" {
  how = each(How.all)
  changes: List<Change> = [:header_and_data(a), :header_and_data(b)]
  expect loaded_after(changes, [(how, [a, b])]) == :save(2)
  expect loaded_after(changes, [(how, [b, a])]) == :save(2)
}

test "the three ways to load differ when the newest copy is damaged" {
  changes: List<Change> = [:header_and_data(a), :header(b)]
  expect loaded_after(changes, [(:whole, [a, b])]) == :save(1)
  expect loaded_after(changes, [(:newest, [a, b])]) == :nothing
  expect loaded_after(changes, [(:unchecked, [a, b])]) == :jumble
}

test "a copy with no header isn't ranked" {
  how = each(How.all)
  expect loaded_after([:game_data(a)], [(how, [a])]) == :nothing
  expect loaded_after([:header_and_data(a), :header_and_data(b), :blank(b)], [(how, [b, a])])
    == :save(1)
}

test "a pointer stands for its copy, or for none while it's blank" {
  how = each(How.all)
  both: List<Change> = [:header_and_data(a), :header_and_data(b)]
  expect loaded_after(both, [(how, [current])]) == :nothing
  expect loaded_after(both + [:point(current, a)], [(how, [current])]) == :save(1)
  expect loaded_after(both + [:point(current, b)], [(how, [current])]) == :save(2)
  expect loaded_after(both + [:point(current, b), :blank(current)], [(how, [current])]) == :nothing
}

test "the first line to take a copy decides" {
  both: List<Change> = [:header_and_data(a), :header_and_data(b)]
  expect loaded_after(both, [(:whole, [a]), (:whole, [b])]) == :save(1)
  expect loaded_after(both + [:header(a)], [(:newest, [a, b]), (:whole, [b])]) == :save(2)
}

test "a tie goes to the copy that's named first" {
  places: List<Place> = [:game_copy, :game_copy]
  lists: List<List<Step>> = [[:write(:header_and_data(a), "a"), :write(:header(b), "b")]]
  trace = trace_of(places, lists)
  image = trace.image_after(2)
  for (named, is_found) in [([a, b], true), ([b, a], false)] {
    plan = Plan {
      places,
      lists,
      load_lines: [LoadLine { how: :newest, places: [named[0], named[1]] }],
    }

    expect (plan.load(trace.pool.disk(image), 2) is not none) == is_found
  }
}
