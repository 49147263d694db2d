// An answer key, which counts every expansion of each length and shows those that rank first.
import ./budget { Budget, OutOfBudget }
import ./fraction { Fraction }
import ./primes
import ./ranking { Order }
import ./restrictions { Bound, Restrictions }
import ./tally { Sum, Tally }
import ./walk { Rest, Walk }
import ./whole { one }

// The exercise that was set.
pub data Question { target: Fraction, max_terms: Bound, restrictions: Restrictions }

pub data Settings { order: Order, max_shown: Size, budget: Size }

pub type Key {
  pub readonly question: Question,
  pub readonly tally: Tally,
  pub readonly lengths_finished: Int,  // The budget stopped any that are longer.
}

pub fn Key.of(question: Question, settings: Settings) -> Key {
  lowest = question.target.lowest_terms()
  rest = Rest { a: whole.from_nat(lowest.numerator), b: whole.from_nat(lowest.denominator) }

  var tally = Tally(settings.order, settings.max_shown)
  if rest.a == one and question.restrictions.accept(rest.b) { tally.add(Sum.of([rest.b])) }

  (shortest, longest) = lengths_to_walk(question, rest)
    else return Key { question, tally, lengths_finished: question.max_terms }

  var budget = Budget { steps_left: settings.budget }
  factors = primes.factorize(rest.b, edit budget) catch OutOfBudget {} {
    return Key { question, tally, lengths_finished: shortest - 1 }
  }

  var walk = Walk.with_tally(budget, question.restrictions, tally)
  var lengths_finished: Int = question.max_terms
  for length in shortest..longest + 1 {
    walk.count(rest, factors, length) catch OutOfBudget {} {
      lengths_finished = length - 1
      break
    }
  }

  Key { question, tally: walk.into_tally(), lengths_finished }
}

// Returns the least and the greatest length that an answer of several terms might have, or none if
// there can be no such answer.
fn lengths_to_walk(question: Question, rest: Rest) -> (Int, Int)? {
  allowed = question.restrictions
  if allowed.rule_out(rest.b) { return none }

  // No term is above 1. This also keeps a about as narrow as b, whose width sets a step's cost.
  shortest = rest.a.ceil_div(rest.b).max(whole.of(2))

  var longest = whole.of(question.max_terms)
  if allowed.max_terms() is some(most) { longest = longest.min(whole.of(most)) }
  if allowed.cap() is some(cap) { longest = longest.min(rest.a.mul(cap).div(rest.b)) }
  if longest.is_below(shortest) { return none }
  (Int(shortest.low_word()), Int(longest.low_word()))
}

pub fn Key.is_stopped(self) -> Bool { @lengths_finished < @question.max_terms }

// Each length from `first` to `last` had this many finds.
pub data Row { first: Int, last: Int, count: Int, is_stopped: Bool }

// Each length that had a find gets a row, and so does each run of the others that ended alike.
pub fn Key.rows(self) -> List<Row> {
  var rows = List<Row>(), first = 1
  while first <= @question.max_terms {
    last = @end_of_row(first)
    count = @tally.count_of_length(first)
    rows.push(Row { first, last, count, is_stopped: first > @lengths_finished })
    first = last + 1
  }

  rows
}

// There may be a billion lengths, so this doesn't look at each.
fn Key.end_of_row(self, first: Int) -> Int {
  var last = if first <= @lengths_finished { @lengths_finished } else { Int(@question.max_terms) }
  for length, _ in @tally.counts {
    if length >= first { last = min(last, length - 1) }
  }

  max(first, last)
}
