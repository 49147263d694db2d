// Tries one length after another, first for the shortest expansion and then for gentler ones.
import ./budget { Budget, OutOfBudget }
import ./expansion { Expansion }
import ./findings { Findings }
import ./fraction { Fraction }
import ./gentlest_walk { GentlestWalk }
import ./primes { Factor, is_factorization }
import ./proofs/primality { theorems_hold }
import ./proofs/splits { Split }
import ./rest { Rest }
import ./whole { Whole, one }

// One length may use only a share of the budget. If it can't be settled, there's then enough left
// to find something longer.
const shares = 3

// Goes on for `extra_terms` lengths after the first find, or until it has used `steps`.
pub fn search(target: Fraction, steps: Size, extra_terms: Size) -> Findings {
  claim every find in result.finds { find.target == target }
  claim if theorems_hold() { result.misses_nothing(target) }
  claim records_each_walk(result)
  claim if Budget.spend failed _ { result.has_stop() }
  claim if not result.is_factored { result.stopped == [2] and result.lengths_tried == 2 }

  var progress = Search(target, steps)
  while progress.can_go_on() and not is_far_enough(progress.findings, extra_terms) {
    progress.try_next_length()
  }

  progress.findings
}

fn is_far_enough(findings: Findings, extra_terms: Size) -> Bool {
  findings.finds.first() is some(first) and findings.lengths_tried - first.length() >= extra_terms
}

// Running out of budget is always recorded, and a walk that finished never counts as stopped.
spec fn records_each_walk(findings: Findings) -> Bool {
  every GentlestWalk.run(length: length) failed {
    any stop in findings.stopped { stop == length } and length <= findings.lengths_tried
  } and every GentlestWalk.run(length: length) returned _ { findings.is_finished(length) }
}

// A search that's under way. Its caller decides how many lengths to try.
pub type Search {
  pub readonly target: Fraction,
  pub readonly findings: Findings,
  rest: Rest,
  factors: List<Factor>? = none,  // One term doesn't need them.
  steps_left: Int,
  steps_per_length: Int,
}
  claim if theorems_hold() { @findings.misses_nothing(@target) }
  claim every find in @findings.finds {
    find.target == @target and find.length() <= @findings.lengths_tried
  }
  claim @findings.lengths_tried >= 1
    and every stop in @findings.stopped { 1 <= stop <= @findings.lengths_tried }
  claim @rest.is_lowest() and every split: Split {
    @target.has_split(split) == split.is_of(@rest.a.value(), @rest.b.value())
  }
  claim if @factors is some(known) {
    is_factorization(known, @rest.b.value()) and @findings.is_factored
  } else if @findings.is_factored {
    @findings.stopped.size == 0 and @findings.lengths_tried == 1
  } else {
    @findings.stopped == [2] and @findings.lengths_tried == 2
  }

// It begins with a single term settled, which takes no steps.
pub fn Search.new(target: Fraction, steps: Size) -> Search {
  claim result.target == target and result.findings.lengths_tried == 1

  rest = Rest.of(target)

  prove every split: Split {
    if target.has_split(split) {
      split.is_of(rest.a.value(), rest.b.value())
        and split.length() >= 1
        and (split.length() > 1 or (rest.a == one and split.largest() == rest.b.value()))
    }
  } by {
    split.short_cases(rest.a.value(), rest.b.value())
  }

  var findings = Findings { lengths_tried: 1 }
  if rest.a == one { findings.finds.push(Expansion.of(target, [rest.b.to_nat()])) }

  Search { target, findings, rest, steps_left: steps, steps_per_length: steps.ceil_div(shares) }
}

// It ends when the budget does. A unit fraction ends it at once, since the terms of any longer sum
// would be smaller, and so less gentle.
pub fn Search.can_go_on(self) -> Bool {
  is_spent = @steps_left == 0 and @findings.stopped.has(@findings.lengths_tried)
  @rest.a != one and @findings.is_factored and not is_spent
}

pub fn Search.try_next_length(edit self) {
  proved require @can_go_on()
  claim @target == old @target and @findings.lengths_tried == old @findings.lengths_tried + 1
  claim @findings.stopped == old @findings.stopped
    or @findings.stopped == old @findings.stopped + [@findings.lengths_tried]
  claim records_each_walk(@findings)
  claim if Budget.spend failed _ { @findings.has_stop() }

  if @factors is none { @factorize() }
  factors = @factors else return

  length = @findings.lengths_tried + 1
  allowance = min(@steps_left, @steps_per_length)

  var walk = GentlestWalk(Budget { steps_left: allowance })
  walk.run(@rest, factors, length, cap_to_improve_on(@findings)) catch OutOfBudget {} {
    @findings.stopped.push(length)
  }

  if walk.best is some(best) {
    @findings.finds.push(Expansion.of(@target, best.map(n => n.to_nat())))
  }

  @findings.lengths_tried = length
  @steps_left -= allowance - walk.steps_left()
}

// This may use the whole budget. If that's not enough, it counts as stopping two terms.
fn Search.factorize(edit self) {
  proved require @factors is none and @findings.is_factored

  var budget = Budget { steps_left: @steps_left }
  @factors = primes.factorize(@rest.b, edit budget) catch OutOfBudget {} {
    @findings = Findings { ..@findings, lengths_tried: 2, stopped: [2], is_factored: false }
    return
  }

  @steps_left = budget.steps_left
}

fn cap_to_improve_on(findings: Findings) -> Whole? {
  claim if result is some(cap) {
    any find in findings.finds { find.largest() == cap.value() + 1 }
  }

  findings.finds.last().map(find => whole.from_nat(find.largest_denominator()).sub(one))
}
