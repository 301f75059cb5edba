// Lists of things, in English.

// Returns "a", "a and b" or "a, b and c".
pub fn listed(items: [Text]) -> Text {
  last = items.last() else return ""
  if items.size == 1 { last } else { "{items[..items.size - 1].join(", ")} and {last}" }
}

// Returns "room 2" or "rooms 1, 2 and 4-9". The numbers have to be in rising order.
pub fn numbered(noun: Str, numbers: [Int]) -> Text {
  require not numbers.is_empty()

  var runs = List<Text>(), start = 0
  for end in 1..=numbers.size {
    if end < numbers.size and numbers[end] == numbers[end - 1] + 1 { continue }
    if end - start > 2 {
      runs.push("{numbers[start]}-{numbers[end - 1]}")
    } else {
      for number in numbers[start..end] { runs.push("{number}") }
    }

    start = end
  }

  "{noun}{if numbers.size == 1 { "" } else { "s" }} {listed(runs)}"
}

expect numbered("room", [2]) == "room 2"
expect numbered("room", [2, 3]) == "rooms 2 and 3"
expect numbered("room", [1, 2, 4, 5, 6, 9]) == "rooms 1, 2, 4-6 and 9"
