// Counts how many of the largest unit fractions, 1/1, 1/2 and so on, a fraction takes. There are
// two ways, and neither can do the other's job.
//
// The methods take up to millions of these terms, whose common denominator would be far too long.
// So `terms_that_fit` rounds, and its count may fall short, which the methods then make up.
//
// A key has to rule out every length that's too short, however narrowly, and prove it. So
// `terms_to_reach` is exact, but it works over a factorial, which limits how far it can count.
import big { Nat }
import ./arithmetic { ceiling, factorial, max_factorial, one, quotient }
import ./proofs/divisibility { divides }
import ./proofs/splits { Split }
import ./whole { Whole }

// The denominator at this index among 1/1, 1/(1 + step) and so on.
pub fn leading_term(at: Int, step: Int) -> Nat { Nat.from_u64(u64(1 + at * step)) }

// The binary places to which leading terms are rounded. Fewer would only be slower.
const places_kept = 64

// Returns how many leading terms fit in a/b when each is rounded up. It calls `pay` with each of
// their denominators, and only a failure there stops it for a large fraction.
pub fn terms_that_fit<E>(a: Nat, b: Nat, step: Int, pay: fn(Nat) fails E) -> Int {
  unit = one.shl(places_kept)
  room = quotient(a.shl(places_kept), b)
  var count = 0, total = Nat.zero()
  loop {
    next = leading_term(count, step)
    total = total.add(ceiling(unit, next))
    if total.compare(room) > 0 { return count }
    pay(next)
    count += 1
  }
}

// Returns how many of 1/1, 1/2 and so on it takes to reach a/b. No sum of fewer distinct unit
// fractions makes it. If `max_terms` or `max_factorial` of them fall short, it returns one more.
pub fn terms_to_reach(a: Whole, b: Whole, max_terms: Size) -> Int {
  claim result >= 0
  claim every split: Split {
    if split.is_of(a.value(), b.value()) { result <= split.length() }
  }

  most = min(max_terms, max_factorial)
  common = factorial(most)
  goal = a.mul(common).ceil_div(b)
  var count = 0, total = whole.zero
  while count <= most and total.is_below(goal) {
    invariant count >= 0 and total.value() == sum_over(common.value(), count)

    // Each count that has fallen short is ruled out.
    invariant every split: Split {
      if split.is_of(a.value(), b.value()) { count <= split.length() }
    }

    prove every split: Split {
      if split.is_of(a.value(), b.value()) { count != split.length() }
    } by {
      if count == split.length() {
        no_split_is_larger(split, a.value(), b.value(), common.value())
      }
    }

    count += 1
    total = total.add(common.div(whole.of(count)))
  }

  count
}

// The numerator of 1/1 + ... + 1/count, over `common`.
spec fn sum_over(common: Int, count: Int) -> Int {
  if count <= 0 { 0 } else { sum_over(common, count - 1) + splits.part(count, common) }
}

proof fn no_split_is_larger(split: Split, a: Int, b: Int, common: Int) {
  require split.is_of(a, b), b > 0, common > 0, every d in 1..=split.length() { divides(d, common) }
  claim a * common <= sum_over(common, split.length()) * b

  no_parts_are_larger(split.denominators, split.common, common)
}

// The nth denominator is at least n.
proof fn no_parts_are_larger(denominators: [Int], own: Int, common: Int) {
  require splits.is_rising(denominators), splits.is_common_multiple(own, denominators)
  require common > 0, every d in 1..=denominators.size { divides(d, common) }

  claim (denominators.last() else 0) >= denominators.size
  claim splits.parts(denominators, own) * common <= sum_over(common, denominators.size) * own

  last = denominators.last() else return
  no_parts_are_larger(denominators[..denominators.size - 1], own, common)
  prove splits.part(last, own) * common <= splits.part(denominators.size, common) * own
}
