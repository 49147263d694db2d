// Sums of the largest unit fractions: 1/1 + 1/2 + 1/3 and so on.
import ./arithmetic { factorial }
import ./proofs/divisibility { divides }
import ./proofs/splits { Split }
import ./restrictions { Bound }
import ./whole { Whole }

// Returns how many of them it takes to reach a/b, or `most` + 1 if `most` don't. No sum of fewer
// distinct unit fractions makes it.
pub fn terms_to_reach(a: Whole, b: Whole, most: Bound) -> Int {
  claim result >= 0
  claim every split: Split {
    if split.is_of(a.value(), b.value()) { result <= split.length() }
  }

  common = factorial(most)
  goal = a.mul(common).ceil_div(b)
  var count = 0, total = whole.zero
  while count <= most and total.is_below(goal) {
    invariant count >= 0 and total.value() == sum_over(common.value(), count)

    // Each count that has fallen short is ruled out.
    invariant every split: Split {
      if split.is_of(a.value(), b.value()) { count <= split.length() }
    }

    prove every split: Split {
      if split.is_of(a.value(), b.value()) { count != split.length() }
    } by {
      if count == split.length() {
        no_split_is_larger(split, a.value(), b.value(), common.value())
      }
    }

    count += 1
    total = total.add(common.div(whole.of(count)))
  }

  count
}

// The numerator of 1/1 + ... + 1/count, over `common`.
spec fn sum_over(common: Int, count: Int) -> Int {
  if count <= 0 { 0 } else { sum_over(common, count - 1) + splits.part(count, common) }
}

proof fn no_split_is_larger(split: Split, a: Int, b: Int, common: Int) {
  require split.is_of(a, b), b > 0, common > 0, every d in 1..=split.length() { divides(d, common) }
  claim a * common <= sum_over(common, split.length()) * b

  no_parts_are_larger(split.denominators, split.common, common)
}

// The nth denominator is at least n.
proof fn no_parts_are_larger(denominators: [Int], own: Int, common: Int) {
  require splits.is_rising(denominators), splits.is_common_multiple(own, denominators)
  require common > 0, every d in 1..=denominators.size { divides(d, common) }

  claim (denominators.last() else 0) >= denominators.size
  claim splits.parts(denominators, own) * common <= sum_over(common, denominators.size) * own

  last = denominators.last() else return
  no_parts_are_larger(denominators[..denominators.size - 1], own, common)
  prove splits.part(last, own) * common <= splits.part(denominators.size, common) * own
}
