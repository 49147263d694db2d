// Tries one length after another, first for the shortest expansion and then for gentler ones.
import ./budget { Budget, OutOfBudget }
import ./expansion { Expansion }
import ./findings { Findings }
import ./fraction { Fraction }
import ./gentlest_walk { GentlestWalk }
import ./primes
import ./proofs/primality { theorems_hold }
import ./proofs/splits { Split }
import ./rest as remainder { Rest }
import ./whole { Whole, one }

// One length may use only a share of the budget. If it can't be settled, there's then enough left
// to find something longer.
const shares = 3

// Stops `extra_terms` lengths after the first find, after `max_length`, or when it has used
// `steps`.
pub fn search(
  target: Fraction,
  steps: Size,
  extra_terms: Size,
  max_length: Int? = none,
) -> Findings {
  claim every find in result.finds { find.target == target }
  claim if theorems_hold() { result.misses_nothing(target) }

  // It reaches `max_length` unless it has a find or a stop, and doesn't go beyond it.
  claim if max_length is some(most) and most >= 1 {
    every find in result.finds { find.length() <= most }
      and (result.lengths_tried == most or result.finds.size > 0 or result.stopped.size > 0)
  }

  // Running out of budget is always recorded, and a walk that finished never counts as stopped.
  claim every GentlestWalk.run(length: length) failed {
    any stop in result.stopped { stop == length } and length <= result.lengths_tried
  }

  claim every GentlestWalk.run(length: length) returned _ { result.is_finished(length) }
  claim if Budget.spend failed _ { result.has_stop() }
  claim if not result.is_factored { result.stopped == [2] and result.lengths_tried == 2 }

  rest = Rest.of(target)

  prove every split: Split {
    if target.has_split(split) {
      split.is_of(rest.a.value(), rest.b.value())
        and split.length() >= 1
        and (split.length() > 1 or (rest.a == one and split.largest() == rest.b.value()))
    }
  } by {
    split.short_cases(rest.a.value(), rest.b.value())
  }

  // One term needs no search. If it's enough, every other term would be smaller, and so less
  // gentle.
  if rest.a == one {
    return Findings { lengths_tried: 1, finds: [Expansion.of(target, [rest.b.to_nat()])] }
  }

  if max_length == 1 { return Findings { lengths_tried: 1 } }

  var budget = Budget { steps_left: steps }
  factors = primes.factorize(rest.b, edit budget) catch OutOfBudget {} {
    return Findings { lengths_tried: 2, stopped: [2], is_factored: false }
  }

  var findings = Findings { lengths_tried: 1 }, steps_left = budget.steps_left
  loop {
    invariant if Budget.spend failed _ { findings.has_stop() }
    invariant if theorems_hold() { findings.misses_nothing(target) }
    invariant every find in findings.finds {
      find.target == target and find.length() <= findings.lengths_tried
    }

    invariant if max_length is some(most) and most >= 1 { findings.lengths_tried < most }
    invariant every stop in findings.stopped { stop <= findings.lengths_tried }
    invariant every GentlestWalk.run(length: tried) failed {
      any stop in findings.stopped { stop == tried } and tried <= findings.lengths_tried
    }

    invariant every GentlestWalk.run(length: tried) returned _ { findings.is_finished(tried) }

    length = findings.lengths_tried + 1
    allowance = min(steps_left, steps.ceil_div(shares))

    var walk = GentlestWalk.new(Budget { steps_left: allowance })
    walk.run(rest, factors, length, cap_to_improve_on(findings)) catch OutOfBudget {} {
      findings.stopped.push(length)
    }

    if walk.best is some(best) {
      findings.finds.push(Expansion.of(target, best.map(n => n.to_nat())))
    }

    findings.lengths_tried = length
    steps_left -= allowance - walk.steps_left()

    is_far_enough = max_length == length
      or (findings.finds.first() is some(first) and length - first.length() >= extra_terms)
    if is_far_enough or (steps_left == 0 and findings.stopped.has(length)) { return findings }
  }
}

fn cap_to_improve_on(findings: Findings) -> Whole? {
  claim if result is some(cap) {
    any find in findings.finds { find.largest() == cap.value() + 1 }
  }

  findings.finds.last().map(find => whole.from_nat(find.largest_denominator()).sub(one))
}
