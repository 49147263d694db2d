// Runs each method on a fraction, and words the comparison.
import big { Nat }
import ./expansion { Expansion }
import ./fraction { Fraction }
import ./methods { Method, Refusal }
import ./ranking { Entry, Order }

pub data Settings { order: Order, shows_working: Bool, max_digits: Size }
pub data Report { text: Text, has_expansion: Bool }

pub fn compare(target: Fraction, settings: Settings) -> Report {
  var entries = List<Entry>(), refusals = List<Text>()
  for method in Method.all {
    expansion = methods.expand(method, target, settings.max_digits) catch refusal {
      refusals.push("  {method.title}: {explain(refusal, settings.max_digits)}")
      continue
    }

    ranking.add(edit entries, settings.order, expansion, method.title)
  }

  var paragraphs: List<Text> = [heading(target, settings.order)]
  for at, entry in entries {
    paragraphs.push(describe(at + 1, entry, settings.shows_working))
  }

  if not refusals.is_empty() { paragraphs.push("No expansion from:\n{refusals.join("\n")}") }

  Report { text: paragraphs.join("\n\n"), has_expansion: not entries.is_empty() }
}

fn heading(target: Fraction, order: Order) -> Text {
  lowest = target.lowest_terms()
  name = if lowest == target { "{target}" } else { "{target} = {lowest}" }
  "Expansions of {name}, ranked by {order.title}"
}

fn explain(refusal: Refusal, max_digits: Size) -> Text {
  match refusal {
    :even_denominator => "it needs an odd denominator"
    :too_many_digits => "stopped after {max_digits.with_noun("digit", "digits")} (--max-digits)"
  }
}

fn describe(rank: Int, entry: Entry, shows_working: Bool) -> Text {
  expansion = entry.expansion
  largest = brief(expansion.largest_denominator())
  var lines: List<Text> = [
    "{rank}. {entry.sources.join(", ")}: {terms(expansion.length())}, largest denominator {largest}",
    "   {expansion.target} = {expansion.terms.map(term => "1/{term.denominator}").join(" + ")}",
  ]

  if shows_working and expansion.length() > 1 { lines.append(working(expansion)) }
  lines.join("\n")
}

fn working(expansion: Expansion) -> List<Text> {
  margin = " ".repeat("   {expansion.target}".size)
  parts = expansion.terms.map(term => "{term.parts}").join(" + ")
  [
    "{margin} = ({parts})/{expansion.common_denominator}",
    "{margin} = {expansion.total_parts()}/{expansion.common_denominator}",
  ]
}

fn terms(count: Int) -> Text { count.with_noun("term", "terms") }

// A heading gives only the size of a long number. The sum below it has every digit.
fn brief(number: Nat) -> Text {
  digits = number.decimal()
  if digits.size <= 15 { digits } else { "of {digits.size.with_commas()} digits" }
}
