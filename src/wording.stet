// The phrases and lines that the comparison's page and a key's have in common.
import big { Nat }
import ./expansion { Expansion, Working }
import ./fraction { Fraction }

pub const budget_stop = "stopped by its budget (--budget)"

pub fn terms(count: Int) -> Text { count.with_noun("term", "terms") }

// A heading gives only the size of a long number. The sum below it has every digit.
pub fn brief(number: Nat) -> Text {
  digits = number.decimal()
  if digits.size <= 15 { digits } else { "of {digits.size.with_commas()} digits" }
}

pub fn with_lowest_terms(target: Fraction) -> Text {
  lowest = target.lowest_terms()
  if lowest == target { "{target}" } else { "{target} = {lowest}" }
}

pub fn size_of(expansion: Expansion) -> Text {
  "{terms(expansion.length())}, largest denominator {brief(expansion.largest_denominator())}"
}

pub fn equation(expansion: Expansion) -> Text {
  "{expansion.target} = {expansion.denominators.map(n => "1/{n}").join(" + ")}"
}

// Returns the lines of the sum and its working.
pub fn write_out(expansion: Expansion, shows_working: Bool) -> List<Text> {
  var lines: List<Text> = ["   {equation(expansion)}"]
  if shows_working and expansion.length() > 1 { lines.append(working(expansion)) }
  lines
}

fn working(expansion: Expansion) -> List<Text> {
  target = "{expansion.target}"
  margin = " ".repeat("   {target}".size)
  Working { common, parts, total } = expansion.working()
  sum = "{total}/{common}"
  var lines: List<Text> = [
    "{margin} = ({parts.map(n => "{n}").join(" + ")})/{common}",
    "{margin} = {sum}",
  ]

  if sum != target { lines.push("{margin} = {target}") }
  lines
}

// The line for the lengths from `first` to `last`, in the search's summary or a key's count.
pub fn row_line(first: Int, last: Int, verdict: Str) -> Text {
  lengths = if first == last { terms(last) } else { "{first.with_commas()} to {terms(last)}" }
  "  {lengths}: {verdict}"
}
