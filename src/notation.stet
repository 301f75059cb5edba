// How a fault is written on the command line, where steps are numbered from 1 as in a timeline.
import ./crash { Fault }

pub fn fault_text(fault: Fault) -> Text {
  match fault {
    :lost(step) => "lost:{step + 1}"
    :torn(step, sector) => "torn:{step + 1}:{sector}"
    :late(step, after) => "late:{step + 1}:{after + 1}"
  }
}

pub fn parse_fault(text: Str) -> Fault? {
  match text.split(':').list() {
    ["lost", step] => :lost(try parse_step(step))
    ["torn", step, sector] => :torn(try parse_step(step), try Size.of(try sector.parse_digits(10)))
    ["late", step, after] => :late(try parse_step(step), try parse_step(after))
    else => none
  }
}

fn parse_step(text: Str) -> Size? { Size.of((try text.parse_digits(10)) - 1) }

test "a fault reads back as it was written" (fault: Fault) {
  expect parse_fault(fault_text(fault)) == fault
}

test "anything else is refused" {
  expect parse_fault(
    each(
      "",
      "lost",
      "lost:0",
      "lost:-1",
      "lost:1:2",
      "torn:1",
      "late:1:x",
      "gone:1",
      "lost:99999999999999999999",
    )
  ) is none
}
