// Generated routine files, against a plain model of what README.md says that they mean. The model
// works on what a sector stands for, and knows nothing of how headers and pointers are encoded.
import /src/checked { Checked }
import /src/disk { Content, sector_size }
import /src/report
import /src/session { Session }
import /src/sessions { session_of }
import /src/sketches { each_state }

// Every file has three copies and two pointers, in any order.
table Spot | word: Str | is_copy: Bool {
  a        | "a"       | true
  b        | "as"      | true
  c        | "blank"   | true
  p        | "p"       | false
  q        | "data"    | false
}

type CopySpot = Spot where it.is_copy
type PointerSpot = Spot where not it.is_copy

type Line =
  | write(CopySpot)
  | write_header(CopySpot)
  | write_data(CopySpot)
  | point(PointerSpot, CopySpot)
  | blank(Spot)
  | flush
  | confirm

type Lines = List<Line> where 1 <= it.size <= 5
type Lists = List<Lines> where 1 <= it.size <= 3
type Choosing = whole | newest | unchecked
type Named = List<Spot> where 1 <= it.size <= 4
type Loads = List<(Choosing, Named)> where 1 <= it.size <= 3

data Sample { first_spots: Named, lists: Lists, loads: Loads }

fn Sample.spots(self) -> List<Spot> { Set.of(@first_spots + Spot.all).keys() }

// The first list always ends by confirming, as some list has to.
fn Sample.list(self, at: Int) -> List<Line> {
  @lists[at] + if at == 0 { [Line.confirm] } else { [] }
}

fn Line.text(self) -> Text {
  match self {
    :write(spot) => "write {spot.word}"
    :write_header(spot) => "write {spot.word} header"
    :write_data(spot) => "write {spot.word} data"
    :point(spot, target) => "write {spot.word} -> {target.word}"
    :blank(spot) => "write {spot.word} blank"
    :flush => "flush"
    :confirm => "confirm"
  }
}

fn Sample.lines(self) -> List<Text> {
  var lines = @spots().map(spot => "{if spot.is_copy { "copy" } else { "pointer" }} {spot.word}")
  for at in 0..@lists.size { lines.append(["save"] + @list(at).map(line => line.text())) }
  for (how, named) in @loads {
    lines.push("load {how.name} {named.map(spot => spot.word).join(" ")}")
  }

  lines
}

const game_sectors = 2

type Meaning = nothing | header(save: Int) | game_part(List<u8>) | pointer_to(Spot)

// Returns the place that each of the disk's sectors belongs to.
fn Sample.owners(self) -> List<Spot> {
  @spots().flat_map(spot => List.filled(if spot.is_copy { 1 + game_sectors } else { 1 }, spot))
}

fn Sample.start(self, spot: Spot) -> Int { @owners().find(spot) else panic("it's on the disk") }

fn parts_of(game: [u8]) -> List<Meaning> {
  [:game_part(game[..sector_size]), :game_part(game[sector_size..])]
}

// Checks that each save took just its list's steps, and returns what each content stands for.
fn expect_steps(sample: Sample, session: Session) -> Map<Content, Meaning> {
  trace = session.trace
  expect trace.sector_count == sample.owners().size
  var meanings = Map.of_pairs([(disk.blank, Meaning.nothing)])
  for at, game in session.game.saves {
    steps = trace.steps.filter(step => step.save == at + 1)
    lines = sample.list(at % sample.lists.size)
    expect steps.size == lines.size
    for position, line in lines {
      action = steps[position].action
      (first, sectors): (Int, List<Meaning>) = match line {
        :write(spot) => (sample.start(spot), [Meaning.header(at + 1)] + parts_of(game))
        :write_header(spot) => (sample.start(spot), [:header(at + 1)])
        :write_data(spot) => (sample.start(spot) + 1, parts_of(game))
        :point(spot, target) => (sample.start(spot), [:pointer_to(target)])
        :blank(spot) => (sample.start(spot), [:nothing])
        :flush | :confirm => {
          expect action == if line == :flush { :flush } else { :confirm }
          continue
        }
      }

      :write(write) = action else panic("the step is a write")
      expect "write {write.label}" == line.text() and write.first == first
      expect write.contents.size == sectors.size
      for offset, content in write.contents {
        expect meanings.get_or_insert(content, sectors[offset]) == sectors[offset]
      }
    }
  }

  // Sectors that mean the same are the same, or there would be more disks to try.
  expect Set.of(meanings.values()).size == meanings.size
  meanings
}

fn plain_load(sample: Sample, saves: [List<u8>], sectors: [Meaning]) -> List<Meaning>? {
  for (how, named) in sample.loads {
    var ranked = List<(List<Meaning>, Bool)>()
    for number in reverse 1..=saves.size {
      for spot in named {
        start = sample.start(if sectors[sample.start(spot)] is :pointer_to(to) { to } else { spot })
        if sectors[start] != :header(number) { continue }
        parts = copy sectors[start + 1..start + 1 + game_sectors]
        ranked.push((parts, parts == parts_of(saves[number - 1])))
      }
    }

    for rank, (parts, fits) in ranked {
      is_chosen = match how {
        :whole => fits
        :newest => rank == 0 and fits
        :unchecked => rank == 0
      }

      if is_chosen { return parts }
    }
  }

  none
}

test "each save does just its list's steps, and the loader follows just the load lines" (
  sample: Sample,
) {
  session = session_of(sample.lines().join("\n"), 4, game_sectors)
  meanings = expect_steps(sample, session)
  zeros = Meaning.game_part(List.filled(sector_size, u8(0)))
  _ = each_state(session.trace, 20, (_, edit search) => {
    sectors = search.image().map(content => meanings.get(content) else panic("it was written"))
    expected = plain_load(sample, session.game.saves, sectors)
      .map(parts => parts.map(part => if part == :nothing { zeros } else { part }))
    expect session.load_bytes(search.image()).map(game => parts_of(game)) == expected
  })
}

const stray_words: List<Text> = [
  "",
  "\n",
  "#",
  "copy",
  "pointer",
  "save",
  "write",
  "flush",
  "confirm",
  "load",
  "whole",
  "header",
  "data",
  "blank",
  "->",
  "as",
  "a",
  "p",
  "\u{1b}",
]

test "a file with a stray word is run or refused, and never for a line before that one" (
  sample: Sample,
  choice: u16,
) {
  lines = sample.lines()
  at = choice % lines.size
  words = lines[at].words().map(word => "{word}")
  for stray in stray_words {
    var changed = copy lines, changed_words = copy words
    changed_words[choice / lines.size % words.size] = stray
    changed[at] = changed_words.join(" ")
    session = session_of(changed.join("\n"), 2, game_sectors) catch e {
      // A list that's left with no steps is the fault of its own line.
      if e.line is some(line) { expect line > at or lines[line - 1] == "save" }
      continue
    }

    expect report.write([Checked.new(session, 2)], 2).starts_with("== my.routine: ")
  }
}
