// Tries one length after another, first for the shortest expansion and then for gentler ones.
import ./budget { Budget, OutOfBudget }
import ./expansion { Expansion }
import ./findings { Findings }
import ./fraction { Fraction }
import ./primes
import ./walk { Rest, Walk }
import ./whole { Whole, one }

// One length may use only a share of the budget. If it can't be settled, there's then enough left
// to find something longer.
const shares = 3

// Stops `extra_terms` lengths after the first find, or when it has used `steps`.
pub fn search(target: Fraction, steps: Size, extra_terms: Size) -> Findings {
  claim every find in result.finds { find.target == target }

  lowest = target.lowest_terms()
  rest = Rest { a: whole.from_nat(lowest.numerator), b: whole.from_nat(copy lowest.denominator) }

  // One term needs no search. If it's enough, every other term would be smaller, and so less
  // gentle.
  if rest.a == one {
    return Findings { lengths_tried: 1, finds: [Expansion.of(target, [lowest.denominator])] }
  }

  var budget = Budget { steps_left: steps }
  factors = primes.factorize(rest.b, edit budget) catch OutOfBudget {} {
    return Findings { lengths_tried: 2, stopped: [2], is_factored: false }
  }

  var findings = Findings { lengths_tried: 1 }, steps_left = budget.steps_left
  loop {
    length = findings.lengths_tried + 1
    allowance = min(steps_left, steps.ceil_div(shares))

    var walk = Walk.new(Budget { steps_left: allowance })
    walk.run(rest, factors, length, cap_to_improve_on(findings)) catch OutOfBudget {} {
      findings.stopped.push(length)
    }

    if walk.best is some(best) {
      findings.finds.push(Expansion.of(target, best.map(n => n.to_nat())))
    }

    findings.lengths_tried = length
    steps_left -= allowance - walk.budget.steps_left

    is_far_enough = findings.finds.first() is some(first) and length - first.length() >= extra_terms
    if is_far_enough or (steps_left == 0 and findings.stopped.has(length)) { return findings }
  }
}

fn cap_to_improve_on(findings: Findings) -> Whole? {
  findings.finds.last().map(find => whole.from_nat(find.largest_denominator()).sub(one))
}
