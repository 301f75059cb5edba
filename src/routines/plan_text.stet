// Reads the text of a routine file. README.md has the format.
import unicode
import ./plan { Change, How, LoadLine, Place, Plan, Step }

const max_places = 8
const max_lists = 8
const max_steps = 16
const max_load_lines = 8

// Why a file is refused, with the first line that's at fault, if one is. Lines count from 1.
pub data Refusal { line: Int?, reason: Text }

// What's wrong with the line that's being read.
type BadLine { reason: Text }

// `names` has the name of each of the plan's places.
type Reader { plan: Plan, names: List<Text> = [], last_save_line: Int = 0 }
  claim @plan.is_valid_so_far() and @names.size == @plan.places.size
  claim every at in 0..@plan.lists.size - 1 { @plan.lists[at].size >= 1 }

pub fn parse(text: [u8]) -> Plan {
  claim never panics
  claim if succeeds { result.is_valid() }

  // Each flush has the number of a line that holds one.
  spec lines = (text.strip_prefix("\u{feff}") else text).parts('\n')
  claim if succeeds { has_flushes_of(result, lines) }

  var reader = Reader { plan: Plan { places: [], lists: [], load_lines: [] } }, number = 0
  for line in (text.strip_prefix("\u{feff}") else text).split('\n') {
    invariant 0 <= number <= lines.size and _rest.remaining() == lines[number..]

    number += 1
    reader.read_line(number, line) catch BadLine { reason } {
      fail Refusal { line: number, reason }
    }
  }

  reader.refuse_empty_list()
  plan = reader.plan
  if not plan.lists.any(list => list.has(:confirm)) {
    fail Refusal { line: none, reason: "a routine needs a confirm somewhere" }
  }

  if plan.load_lines.is_empty() {
    fail Refusal { line: none, reason: "a routine needs a load line" }
  }

  plan
}

spec fn has_flushes_of(plan: Plan, lines: [List<u8>]) -> Bool {
  every number: Int {
    if has_flush(plan, number) { 1 <= number <= lines.size and says_flush(lines[number - 1]) }
  }
}

spec fn has_flush(plan: Plan, line: Int) -> Bool {
  any list in plan.lists { list.has(:flush(line)) }
}

// Any real line is within that size, which a proof's lists needn't be.
spec fn says_flush(line: [u8]) -> Bool {
  line.size <= 1 << 48
    and line.cut('#').0.utf8() is some(item)
    and unicode.words(item).size == 1
    and unicode.words(item)[0] == "flush"
}

fn refuse(reason: Str) -> never { fail BadLine { reason } }

fn Reader.read_line(edit self, number: Int, line: [u8]) {
  claim every other: Int {
    if has_flush(@plan, other) {
      has_flush(old @plan, other) or (other == number and says_flush(line))
    }
  }

  words = unicode.words(line.cut('#').0.utf8() else refuse("this line isn't UTF-8"))
  keyword = words.first() else return
  rest = words[1..]
  match keyword {
    "copy" => @add_place(:game_copy, rest)
    "pointer" => @add_place(:pointer, rest)
    "save" => @begin_list(number, rest)
    "flush" | "confirm" => {
      if not rest.is_empty() { refuse("nothing can follow {keyword} on its line") }
      @add_step(if keyword == "flush" { :flush(number) } else { :confirm })
    }
    "write" => @add_step(@parse_write(rest))
    "load" => @add_load_line(rest)
    else => refuse(
      "a line begins with copy, pointer, save, write, flush, confirm or load, and not {keyword}"
    )
  }
}

fn Reader.add_place(edit self, place: Place, words: [Str]) {
  if @plan.lists.size > 0 or @plan.load_lines.size > 0 {
    refuse("places have to come before the steps and the load lines")
  }

  [name] = words else refuse("a place needs a name of one word")
  if @names.has(name) { refuse("there's already a place called {name}") }
  if @plan.places.size >= max_places { refuse("a routine can have up to {max_places} places") }
  @plan.places.push(place)
  @names.push(name)
}

fn Reader.begin_list(edit self, line_number: Int, words: [Str]) {
  @refuse_empty_list()
  if @plan.load_lines.size > 0 { refuse("lists of steps have to come before the load lines") }
  if not words.is_empty() { refuse("nothing can follow save on its line") }
  if @plan.lists.size >= max_lists {
    refuse("a routine can have up to {max_lists} lists of steps")
  }

  @plan.lists.push([])
  @last_save_line = line_number
}

// A list only turns out to be empty once it ends, but its own line is the one at fault.
fn Reader.refuse_empty_list(self) {
  if @plan.lists.last() is some(list) and list.is_empty() {
    fail Refusal { line: @last_save_line, reason: "this list has no steps" }
  }
}

fn Reader.add_step(edit self, take step: Step) {
  proved require step.suits(@plan.places)

  if @plan.load_lines.size > 0 { refuse("steps have to come before the load lines") }
  edit list = @plan.lists.last() else refuse("a list of steps has to begin with the line save")
  if list.size >= max_steps { refuse("a list can have up to {max_steps} steps") }
  list.push(step)
}

// Words are told apart by where they stand, so a place can have any name, even "as".
fn Reader.parse_write(self, words: [Str]) -> Step {
  (change, used): (Change, Int) = match words {
    [] => refuse("a write needs a place")
    [name, "->"] => refuse("-> needs a copy for {name} to point at")
    [name, "->", target, ..] => (:point(@find(name, :pointer), @find(target, :game_copy)), 3)
    [name, "header", ..] => (:header(@find(name, :game_copy)), 2)
    [name, "data", ..] => (:game_data(@find(name, :game_copy)), 2)
    [name, "blank", ..] => (:blank(@find_any(name)), 2)
    [name, ..] => (:header_and_data(@find(name, :game_copy)), 1)
  }

  label = match words[used..] {
    [] => words.join(" ")
    ["as"] => refuse("as needs words to call the write by")
    ["as", ..] => words[used + 1..].join(" ")
    [other, ..] => refuse("{other} isn't part of a write")
  }

  :write(change, label)
}

fn Reader.add_load_line(edit self, words: [Str]) {
  @refuse_empty_list()
  [word, _, ..] = words else refuse("a load line needs whole, newest or unchecked, and then places")
  how = How.from_name(word) else refuse("a load is whole, newest or unchecked, and not {word}")

  // Naming a place again can't change what's taken, and would only slow the loader down.
  var places = List<Size>()
  for done, name in words[1..] {
    invariant places.size >= min(done, 1) and places.all(place => place < @names.size)

    places.push_unique(@find_any(name))
  }

  if @plan.load_lines.size >= max_load_lines {
    refuse("a routine can have up to {max_load_lines} load lines")
  }

  @plan.load_lines.push(LoadLine { how, places })
}

fn Reader.find_any(self, name: Str) -> Size {
  @names.find_where(known => known == name) else refuse("there's no place called {name}")
}

fn Reader.find(self, name: Str, wanted: Place) -> Size {
  place = @find_any(name)
  if @plan.places[place] == wanted { return place }
  match wanted {
    :game_copy => refuse("{name} is a pointer, where a copy is needed")
    :pointer => refuse("{name} is a copy, where a pointer is needed")
  }
}
