import ./helpers { expansion_of, spelled }

// Ranks some expansions of 1/2, which are added starting from any one of them.
fn ranked(order: Order, first: Size) -> List<Text> {
  choices: List<List<Int>> = [[3, 7, 42], [3, 6], [6, 9, 10, 15, 18], [4, 5, 20], [5, 6, 12, 20]]
  var entries = List<Entry>()
  for i in 0..choices.size {
    add(edit entries, order, expansion_of("1/2", choices[(first + i) % choices.size]), "test")
  }

  entries.map(entry => spelled(entry.expansion))
}

expect ranked(:length, each(0..5)) == ["3 6", "4 5 20", "3 7 42", "5 6 12 20", "6 9 10 15 18"]
expect ranked(:denominator, each(0..5)) == ["3 6", "6 9 10 15 18", "4 5 20", "5 6 12 20", "3 7 42"]

test "an expansion that two methods give is listed once, under both" {
  var entries = List<Entry>()
  add(edit entries, :length, expansion_of("1/2", [3, 6]), "one")
  add(edit entries, :length, expansion_of("1/2", [6, 3]), "other")
  expect entries.map(entry => entry.sources.join(" ")) == ["one other"]
}
