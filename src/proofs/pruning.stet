// Why what a walk skips can't be an expansion.
part of walk

spec fn is_in_bounds(least: Int, a: Int, b: Int, count: Int, cap: Whole?) -> Bool {
  a > 0
    and divides(1, least)
    and b / a < least <= (b * count - 1) / a
    and if cap is some(limit) {
      most = limit.value()
      spare = a * most - b * (count - 1)
      b <= most.power(count)
        and b * count < a * most
        and spare > 0
        and (b * most).ceil_div(spare) <= least
    }
}

proof fn least_is_in_bounds(split: Split, a: Int, b: Int, cap: Whole?) {
  spec count = split.denominators.size

  require split.is_of(a, b), are_coprime(a, b), count >= 2
  require every d in split.denominators { is_under(cap, d) }

  claim is_in_bounds(split.denominators[0], a, b, count, cap)

  most = if cap is some(limit) { limit.value() } else { split.denominators[count - 1] }
  split.bounds_its_least(a, b, most)
  split.needs_a_large_product(a, b, most)
}

proof fn prime_powers_are_strides(split: Split, a: Int, b: Int, factors: [Factor]) {
  require split.is_of(a, b), are_coprime(a, b), split.denominators.size > 0
  require theorems_hold(), is_factorization(factors, b)
  claim every factor in factors { has_multiple(split, factor.value()) }

  primes.factors_divide_product(factors)
  prove every factor in factors { has_multiple(split, factor.value()) } by {
    split.has_multiple_of(a, b, factor.prime.value(), factor.exponent)
  }
}

// A split that has this choice as its least multiple of the stride goes on down that branch.
pub proof fn Walk.branch_covers(
  self,
  split: Split,
  at: Int,
  rest: Rest,
  choice: Choice,
  next: Rest,
) {
  spec d = choice.denominator.value()

  require completes(split, rest, split.length(), @path, @cap), rest.is_lowest()
  require 0 <= at < split.length(), split.denominators[at] == d
  require every other in split.denominators {
    if divides(choice.stride.value(), other) { d <= other }
  }

  require next.a.value() * (rest.b.value() * d)
    == (rest.a.value() * d - rest.b.value()) * next.b.value()

  claim completes(split.without(at), next, split.length() - 1, @path + [choice], @cap)

  (a, b) = (rest.a.value(), rest.b.value())

  // Without that term, the split makes a/b - 1/d, which `next` has in lowest terms.
  split.takes_off(a, b, at)
  split.without(at).is_of_equal(a * d - b, b * d, next.a.value(), next.b.value())
}

pub proof fn two_terms_solve(split: Split, a: Int, b: Int) {
  require split.is_of(a, b), split.denominators.size == 2
  claim Solution { x: split.denominators[0], y: split.denominators[1] }.solves(a, b)

  (x, y) = (split.denominators[0], split.denominators[1])
  split.without(1).takes_off(a * y - b, b * y, 0)
}
