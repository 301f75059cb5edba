import /src/sessions { plan_of }

fn refusal_of(lines: Str) -> Text {
  _ = plan_of(lines) catch e { return "{e.line else 0}: {e.reason}" }
  "accepted"
}

fn step_of(line: Str) -> Step {
  plan_of("copy a;pointer p;copy as;copy blank;save;{line};confirm;load whole a").lists[0][0]
}

test "a file has places, lists and load lines" {
  expect plan_of(
    "copy a;pointer p;save;write a;flush;save;confirm;load newest p a;load unchecked a"
  )
    == Plan {
      places: [:game_copy, :pointer],
      lists: [[:write(:header_and_data(0), "a"), :flush(5)], [:confirm]],
      load_lines: [
        LoadLine { how: :newest, places: [1, 0] },
        LoadLine { how: :unchecked, places: [0] },
      ],
    }
}

test "a write is called by its own words, or by those after as" {
  expect step_of("write a header") == :write(:header(0), "a header")
  expect step_of("write a data") == :write(:game_data(0), "a data")
  expect step_of("write a blank") == :write(:blank(0), "a blank")
  expect step_of("write p blank") == :write(:blank(1), "p blank")
  expect step_of("write p   ->\ta") == :write(:point(1, 0), "p -> a")
  expect step_of("write a as spare   copy # of it") == :write(:header_and_data(0), "spare copy")
  expect step_of("write a as header") == :write(:header_and_data(0), "header")
  expect step_of("write a data as soon as we can") == :write(:game_data(0), "soon as we can")
}

test "a place can be named by one of the format's own words" {
  expect step_of("write as") == :write(:header_and_data(2), "as")
  expect step_of("write as data") == :write(:game_data(2), "as data")
  expect step_of("write as as as") == :write(:header_and_data(2), "as")
  expect step_of("write p -> as") == :write(:point(1, 2), "p -> as")
  expect step_of("write blank") == :write(:header_and_data(3), "blank")
  expect step_of("write blank blank") == :write(:blank(3), "blank blank")
}

test "blank lines, white space and comments are ignored, however an editor saves them" {
  plain = plan_of("copy a;save;confirm;load whole a")
  expect parse("\u{feff}copy a#b\r\n\r\n # c\r\n\tsave \r\n\u{a0}confirm\r\nload  whole a\r\n")
    == plain
  expect parse(concat(["copy a # caf", [0xe9], "\nsave\nconfirm\nload whole a"])) == plain
  expect parse(concat(["\ncopy caf", [0xe9]])) fails Refusal { line: 2, .. }
}

test "a flush has its line, counting blank lines and comments" {
  ending = each("\n", "\r\n")
  text = "\u{feff}# flush;copy a;;save; flush # a\r\u{2028}b;# flush;;flush;save;confirm;flush;load whole a"
  expect parse(text.replace(";", ending)).lists == [[:flush(5), :flush(8)], [:confirm, :flush(11)]]
}

test refusal_of {
  ""                                       => "0: a routine needs a confirm somewhere"
  "copy a;save;flush;load whole a"         => "0: a routine needs a confirm somewhere"
  "copy a;load whole a"                    => "0: a routine needs a confirm somewhere"
  "copy a;save;confirm"                    => "0: a routine needs a load line"
  "# a;;copy"                              => "3: a place needs a name of one word"
  "pointer a b"                            => "1: a place needs a name of one word"
  "copy a;pointer a"                       => "2: there's already a place called a"
  "save;confirm;copy a"                    => "3: places have to come before the steps and the load lines"
  "copy a;load whole a;copy b"             => "3: places have to come before the steps and the load lines"
  "copy a;write a"                         => "2: a list of steps has to begin with the line save"
  "save now"                               => "1: nothing can follow save on its line"
  "save;flush as barrier"                  => "2: nothing can follow flush on its line"
  "save;confirm it"                        => "2: nothing can follow confirm on its line"
  "copy a;save;confirm;load whole a;save;flush" => "5: lists of steps have to come before the load lines"
  "copy a;save;confirm;load whole a;flush" => "5: steps have to come before the load lines"
  "copy a;save;confirm;load whole"         => "4: a load line needs whole, newest or unchecked, and then places"
  "copy a;save;confirm;load a a"           => "4: a load is whole, newest or unchecked, and not a"
  "copy a;save;confirm;load whole a A"     => "4: there's no place called A"
  "Copy a"                                 => "1: a line begins with copy, pointer, save, write, flush, confirm or load, and not Copy"
}

fn write_refusal(line: Str) -> Text { refusal_of("copy a;pointer p;save;{line}") }

test write_refusal {
  "write"                => "4: a write needs a place"
  "write b"              => "4: there's no place called b"
  "write p"              => "4: p is a pointer, where a copy is needed"
  "write p header"       => "4: p is a pointer, where a copy is needed"
  "write p data"         => "4: p is a pointer, where a copy is needed"
  "write p -> p"         => "4: p is a pointer, where a copy is needed"
  "write a -> a"         => "4: a is a copy, where a pointer is needed"
  "write p ->"           => "4: -> needs a copy for p to point at"
  "write p -> a a"       => "4: a isn't part of a write"
  "write a header data"  => "4: data isn't part of a write"
  "write a as # nothing" => "4: as needs words to call the write by"
}

test "an empty list is the fault of its own line, before any later one" {
  ending = each("", ";save;confirm", ";load whole a", ";save now", ";load nothing")
  expect refusal_of("copy a;save;# to do{ending}") == "2: this list has no steps"
}

fn sized(places: Int, lists: Int, steps: Int, load_lines: Int) -> Text {
  List.filled_by(places, at => "copy c{at};").join("")
    + "save;{"confirm;".repeat(steps)}".repeat(lists)
    + "load whole c0;".repeat(load_lines)
}

test "a file can reach each limit, but not pass it" {
  expect refusal_of(sized(8, 8, 16, 8)) == "accepted"
  expect refusal_of(sized(9, 1, 1, 1)) == "9: a routine can have up to 8 places"
  expect refusal_of(sized(1, 9, 1, 1)) == "18: a routine can have up to 8 lists of steps"
  expect refusal_of(sized(1, 1, 17, 1)) == "19: a list can have up to 16 steps"
  expect refusal_of(sized(1, 1, 1, 9)) == "12: a routine can have up to 8 load lines"
}
