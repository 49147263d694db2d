// Prints an answer key.
import ./expansion { Expansion }
import ./key { Count, Key }
import ./rows { Row }
import ./shortest { Shortest }
import ./wording { budget_stop }

// There may be millions of entries, so each is printed as soon as it's worded.
pub fn print(key: Key, labelled: Shortest, shows_working: Bool) {
  claim if key.is_stopped() {
    last Console.print(line) returned _ and line.starts_with("  Total: at least ")
  }

  Console.print("{title(key)}\n")

  shown = key.tally.ranked()
  for at, sum in shown {
    expansion = Expansion.of(key.question.target, sum.denominators.map(n => n.to_nat()))
    Console.print(entry(at + 1, expansion, labelled, shows_working))
  }

  Console.print("Count:")
  for row in key.rows() { Console.print(count_line(row)) }

  Console.print(total_line(key, shown.size))
}

fn title(key: Key) -> Text {
  question = key.question
  var clauses: List<Text> = ["up to {wording.terms(question.max_terms)}"]
  if question.restrictions.max_denominator is some(most) {
    clauses.push("denominators up to {most}")
  }

  if question.restrictions.parts is some(parts) { clauses.push("denominators dividing {parts}") }
  clauses.push("ranked by {key.tally.order.title}")
  "Answer key for {wording.with_lowest_terms(question.target)}: {clauses.join(", ")}"
}

fn entry(rank: Int, expansion: Expansion, labelled: Shortest, shows_working: Bool) -> Text {
  heading = "{rank}. {wording.size_of(expansion)}{label(expansion, labelled)}"
  "{heading}\n{wording.write_out(expansion, shows_working).join("\n")}\n"
}

fn label(expansion: Expansion, labelled: Shortest) -> Str {
  claim result
    == if labelled is :length(terms) and terms == expansion.length() { " [shortest]" } else { "" }

  if labelled == :length(expansion.length()) { " [shortest]" } else { "" }
}

// Returns none if the key has its label, or has no answer to put it on.
pub fn why_unlabelled(labelled: Shortest) -> Text? {
  match labelled {
    :length(_) | :no_answer => none
    :beaten(shorter) => "your restrictions forbid a shorter sum: {wording.equation(shorter)}"
    :stopped => "the search for a shorter sum was {budget_stop}"
  }
}

fn count_line(row: Row<Count>) -> Text {
  wording.row_line(row.first, row.last, verdict(row.outcome))
}

fn verdict(count: Count) -> Text {
  claim result.starts_with("stopped by its budget") == count.is_stopped

  found = count.found.with_commas()
  if count.is_stopped { return "{budget_stop} after finding {found}" }

  if count.found == 0 { "none" } else { found }
}

fn total_line(key: Key, shown: Size) -> Text {
  claim if key.is_stopped() { result.starts_with("  Total: at least ") }

  total = key.tally.total
  hedge = if key.is_stopped() { "at least " } else { "" }
  note = if shown < total { " ({shown.with_commas()} shown)" } else { "" }
  "  Total: {hedge}{total.with_commas()}{note}"
}
