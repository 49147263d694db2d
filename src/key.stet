// An answer key, which counts every expansion of each length and shows those that rank first.
import ./budget { Budget, OutOfBudget }
import ./counting_walk { CountingWalk, is_sought }
import ./fraction { Fraction }
import ./harmonic
import ./primes
import ./proofs/primality { theorems_hold }
import ./proofs/splits { Split }
import ./ranking { Order }
import ./rest { Rest }
import ./restrictions { Bound, Restrictions }
import ./rows { Row, covers }
import ./tally { Sum, Tally, ranks_before }
import ./whole { one }

// The exercise that was set.
pub data Question { target: Fraction, max_terms: Bound, restrictions: Restrictions }

// The split is a right answer.
pub spec fn Question.has_answer(self, split: Split) -> Bool {
  @target.has_split(split)
    and split.length() <= @max_terms
    and @restrictions.allow_all(split.denominators)
}

pub spec fn Question.is_answered_by(self, sum: Sum) -> Bool {
  any split: Split { @has_answer(split) and split.denominators == sum.values() }
}

// The sums are different right answers, and include all those of up to `length` terms.
pub spec fn Question.is_settled_by(self, sums: [Sum], length: Int) -> Bool {
  every sum in sums { @is_answered_by(sum) }
    and sums.all_distinct(sum => sum.values())
    and every split: Split {
      if @has_answer(split) and split.length() <= length {
        any sum in sums { sum.values() == split.denominators }
      }
    }
}

pub data Settings { order: Order, max_shown: Size, budget: Size }

pub type Key {
  pub readonly question: Question,
  pub readonly tally: Tally,
  pub readonly lengths_finished: Int,  // The budget stopped any that are longer.
}
  claim 1 <= @lengths_finished <= @question.max_terms
  claim if theorems_hold() { @question.is_settled_by(@tally.counted, @lengths_finished) }
  // Nothing is found beyond the first length that was stopped.
  claim if theorems_hold() {
    every sum in @tally.counted { sum.denominators.size <= @lengths_finished + 1 }
  }

// If a row isn't stopped, its count is the size of a list that has each answer of that length once.
pub proof fn counts_are_true(key: Key, row: Row<Count>, length: Int, other: Split) {
  spec answers = key.tally.counted.filter(sum => sum.denominators.size == length)

  require theorems_hold(), key.rows().has(row), row.first <= length <= row.last

  claim row.outcome.found == answers.size and answers.all_distinct(sum => sum.values())
  claim every sum in answers { key.question.is_answered_by(sum) }
  claim if not row.outcome.is_stopped
      and key.question.has_answer(other)
      and other.length() == length {
    any sum in answers { sum.values() == other.denominators }
  }
}

// A key shows right answers, in order. Unless it was stopped, any other ranks after them all.
pub proof fn shows_the_first_answers(key: Key, other: Split) {
  spec order = key.tally.order

  require theorems_hold()

  claim every sum in key.tally.ranked() { key.question.is_answered_by(sum) }
  claim every j, later in key.tally.ranked() {
    every i in 0..j {
      ranks_before(key.tally.ranked()[i].values(), later.values(), order)
    }
  }

  claim if key.question.has_answer(other) and not key.is_stopped() {
    any sum in key.tally.ranked() { sum.values() == other.denominators }
      or (key.tally.ranked().size == key.tally.max_kept and every sum in key.tally.ranked() {
        ranks_before(sum.values(), other.denominators, order)
      })
  }
}

pub fn Key.of(question: Question, settings: Settings) -> Key {
  claim result.question == question
  claim result.tally.order == settings.order and result.tally.max_kept == settings.max_shown
  claim if Budget.spend failed _ { result.is_stopped() }

  rest = Rest.of(question.target)
  var tally = Tally(settings.order, settings.max_shown)
  if rest.a == one and question.restrictions.accept(rest.b) {
    tally.add(Sum { denominators: [rest.b] })
  }

  proof splits.one_term_is_a_split(rest.b.value())
  prove every split: Split {
    if question.has_answer(split) and split.length() <= 1 {
      rest.a == one and split.denominators == [rest.b.value()]
    }
  } by {
    split.short_cases(rest.a.value(), rest.b.value())
  }

  prove every sum in tally.counted { sum.values() == [rest.b.value()] }
  prove question.is_settled_by(tally.counted, 1)

  (shortest, longest) = lengths_to_walk(question, rest)
    else return Key { question, tally, lengths_finished: question.max_terms }

  var budget = Budget { steps_left: settings.budget }
  factors = primes.factorize(rest.b, edit budget) catch OutOfBudget {} {
    return Key { question, tally, lengths_finished: shortest - 1 }
  }

  var walk = CountingWalk(budget, question.restrictions, tally)
  spec at_start = walk
  for length in shortest..longest + 1 {
    invariant walk.continues(at_start) and Budget.spend never failed
    invariant if theorems_hold() {
      question.is_settled_by(walk.tally.counted, length - 1)
        and every sum in walk.tally.counted { sum.values().size < length }
    }

    walk.count(rest, factors, length) catch OutOfBudget {} {
      return Key { question, tally: walk.into_tally(), lengths_finished: length - 1 }
    }
  }

  Key { question, tally: walk.into_tally(), lengths_finished: question.max_terms }
}

// Returns the least and the greatest length that an answer of several terms might have, or none if
// there can be no such answer.
fn lengths_to_walk(question: Question, rest: Rest) -> (Int, Int)? {
  claim if result is some((least, most)) { 2 <= least <= most <= question.max_terms }
  claim every split: Split {
    if rest.is_lowest()
        and 2 <= split.length() <= question.max_terms
        and is_sought(split, rest, split.length(), question.restrictions) {
      result is some((least, most)) and least <= split.length() <= most
    }
  } by {
    high = if question.restrictions.cap() is some(limit) { limit.value() } else { split.largest() }
    split.is_bounded(rest.a.value(), rest.b.value(), 1, high)
    prove split.length() <= rest.a.value() * high / rest.b.value()
  }

  allowed = question.restrictions
  if allowed.rule_out(rest.b) { return none }

  // No term is above 1. This also keeps a about as narrow as b, whose width sets a step's cost.
  var shortest = rest.a.ceil_div(rest.b).max(whole.of(2))

  // Nor is the nth term above 1/n. A bar's pieces are smaller still, which the walk sees at once.
  needed = harmonic.terms_to_reach(rest.a, rest.b, question.max_terms)
  shortest = shortest.max(whole.of(needed))

  var longest = whole.of(question.max_terms)
  if allowed.max_terms() is some(most) { longest = longest.min(whole.of(most)) }
  if allowed.cap() is some(cap) { longest = longest.min(rest.a.mul(cap).div(rest.b)) }
  if longest.is_below(shortest) { return none }
  (Int(shortest.low_word()), Int(longest.low_word()))
}

pub fn Key.is_stopped(self) -> Bool { @lengths_finished < @question.max_terms }

// How many sums of one length were found.
pub data Count { found: Int, is_stopped: Bool }

// Each length that had a find gets a row, and so does each run of the others that ended alike.
pub fn Key.rows(self) -> List<Row<Count>> {
  claim covers(result, 1, @question.max_terms)
  claim every row in result {
    every length in row.first..=row.last {
      row.outcome.found == @tally.counted.count(sum => sum.denominators.size == length)
        and row.outcome.is_stopped == (length > @lengths_finished)
    }
  }

  alone = @tally.counts.keys()
  finished = rows.group(1, @lengths_finished, alone, length => @count_of(length))
  stopped =
    rows.group(@lengths_finished + 1, @question.max_terms, alone, length => @count_of(length))
  finished + stopped
}

fn Key.count_of(self, length: Int) -> Count {
  Count { found: @tally.count_of_length(length), is_stopped: length > @lengths_finished }
}
