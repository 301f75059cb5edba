import /src/session { Session }
import /src/sessions { explored, session_of }

test "a file gets twice as many saves as it has lists, and one more" {
  (lists, saves) = each((1, 3), (2, 5), (3, 7), (8, 17))
  file = session_of("copy a;{"save;confirm;".repeat(lists)}load whole a").routine
  expect file.default_saves() == saves
}

// Each list writes its own copy, and then points at it.
fn ring_lines(copies: [Text], loader: Str) -> List<Text> {
  copies.map(name => "copy {name}")
    + ["pointer p"]
    + copies.flat_map(name => [
      "save;write {name}",
      "flush",
      "write p -> {name}",
      "flush",
      "confirm",
    ])
    + [loader.replace("*", copies.join(" "))]
}

test "a file that's safe by default stays so with more saves, whichever step a ring goes without" {
  copies = List.filled_by(each(2..=5), at => "c{at}")
  lines = ring_lines(copies, each("load whole *", "load unchecked p", "load whole p;load whole *"))
  for at, line in lines {
    if line is not "flush" | "confirm" and not line.starts_with("write") { continue }
    text = (lines[..at] + lines[at + 1..]).join(";")
    if explored(session_of(text), 1000).verdict() != :safe { continue }
    expect explored(session_of(text, 32), 1000).verdict() == :safe
  }
}

fn in_place_text(how: Str) -> Text {
  "copy a;save;write a data as game data;write a header as header;flush;confirm;load {how} a"
}

fn slots_text(ending: Str, how: Str) -> Text {
  "copy a;copy b;save;write a as slot;{ending};save;write b as slot;{ending};load {how} a b"
}

fn mirror_text(barrier: Str) -> Text {
  "copy a;copy b;save;write a as main copy;{barrier};write b as backup;flush;confirm;"
    + "load whole a;load whole b"
}

fn journal_text(before_commit: Str, before_clear: Str, after_clear: Str) -> Text {
  "copy home;copy log;save;write log data;{before_commit};write log header;flush;"
    + "write home;{before_clear};write log blank;{after_clear};confirm;"
    + "load unchecked log;load unchecked home"
}

table text_of(routine: BuiltIn) -> Text {
  :in_place             => in_place_text("unchecked")
  :in_place_checked     => in_place_text("whole")
  :slots                => slots_text("flush;confirm", "whole")
  :slots_early_confirm  => slots_text("confirm;flush", "whole")
  :slots_no_fallback    => slots_text("flush;confirm", "newest")
  :slots_no_flush       => slots_text("confirm", "whole")
  :mirror               => mirror_text("flush")
  :mirror_no_barrier    => mirror_text("")
  :journal              => journal_text("flush", "flush", "flush")
  :journal_early_commit => journal_text("", "flush", "flush")
  :journal_early_clear  => journal_text("flush", "", "flush")
  :journal_lazy_clear   => journal_text("flush", "flush", "")
}

test "a file that does what a built-in routine does gets the same counts, verdict and failures" {
  built_in = each(BuiltIn.all.filter(routine => not routine.name.starts_with("journal")))
  (saves, sectors, limit) = each((1, 2, 1000), (3, 2, 1000), (2, 3, 1000), (5, 4, 20))
  expect explored(session_of(text_of(built_in), saves, sectors), limit)
    == explored(Session.new(:built_in(built_in), saves, sectors), limit)
}

// A file's headers change with each save, where a built-in journal's markers don't.
test "a file that journals gets the same verdict, and the same counts for the first save" {
  built_in = each(BuiltIn.all.filter(routine => routine.name.starts_with("journal")))
  saves: SaveCount = each(1, 2, 3)
  found = explored(session_of(text_of(built_in), saves, 2), 1000)
  expected = explored(Session.new(:built_in(built_in), saves, 2), 1000)
  expect found.verdict() == expected.verdict()
  if saves == 1 { expect found == expected }
}
