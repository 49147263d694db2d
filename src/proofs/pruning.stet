// Why what the walk skips can't be an expansion.
part of walk

spec fn is_in_bounds(least: Int, a: Int, b: Int, count: Int, cap: Whole?) -> Bool {
  a > 0
    and divides(1, least)
    and b / a < least <= (b * count - 1) / a
    and if cap is some(limit) {
      most = limit.value()
      spare = a * most - b * (count - 1)
      b <= most.power(count)
        and b * count < a * most
        and spare > 0
        and (b * most).ceil_div(spare) <= least
    }
}

proof fn least_is_in_bounds(split: Split, a: Int, b: Int, cap: Whole?) {
  spec count = split.denominators.size

  require split.is_of(a, b), are_coprime(a, b), count >= 2
  require every d in split.denominators { is_under(cap, d) }

  claim is_in_bounds(split.denominators[0], a, b, count, cap)

  most = if cap is some(limit) { limit.value() } else { split.denominators[count - 1] }
  split.bounds_its_least(a, b, most)
  split.needs_a_large_product(a, b, most)
}

proof fn prime_powers_are_strides(split: Split, a: Int, b: Int, factors: [Factor]) {
  require split.is_of(a, b), are_coprime(a, b), split.denominators.size > 0
  require theorems_hold(), is_factorization(factors, b)
  claim every factor in factors { has_multiple(split, factor.value()) }

  primes.factors_divide_product(factors)
  prove every factor in factors { has_multiple(split, factor.value()) } by {
    split.has_multiple_of(a, b, factor.prime.value(), factor.exponent)
  }
}

// The sums that `minus_unit` does, which come to the same thing if b and d share nothing.
proof fn difference_is_lowest(a: Int, b: Int, d: Int) {
  spec shared_part = gcd(b, d)
  spec numerator = a * (d / shared_part) - b / shared_part
  spec canceled = gcd(numerator, shared_part)
  spec below = b / shared_part * (d / canceled)

  require are_coprime(a, b), d > 0, b < a * d

  claim numerator > 0
    and are_coprime(numerator / canceled, below)
    and numerator / canceled * (b * d) == (a * d - b) * below

  (own_b, own_d) = (b / shared_part, d / shared_part)
  divisibility.canceling_leaves_coprime(b, d)
  divisibility.coprime_to_divisor(a, b, own_b)
  own_parts_do_not_cancel(a, own_b, own_d)

  (above, kept) = (numerator / canceled, shared_part / canceled)
  divisibility.canceling_leaves_coprime(numerator, shared_part)
  divisibility.divides_multiple(above, canceled, numerator)
  divisibility.coprime_to_product(above, own_b * own_d, kept)
  divisibility.divides_multiple(canceled, kept * own_d, d)

  // The new numerator shares nothing with any of these three.
  prove below == own_b * own_d * kept
}

proof fn own_parts_do_not_cancel(a: Int, b: Int, d: Int) {
  spec numerator = a * d - b

  require are_coprime(a, b), are_coprime(b, d), numerator > 0

  claim are_coprime(b * d, numerator)

  with_b = gcd(numerator, b)
  divisibility.coprime_either_way(a, b)
  divisibility.only_one_divides_both(b, a * d, with_b)

  with_d = gcd(numerator, d)
  divisibility.gcd_divides(numerator, d)
  divisibility.only_one_divides_both(b, d, with_d)

  divisibility.coprime_to_product(numerator, b, d)
}

// A split that has this choice as its least multiple of the stride goes on down that branch.
proof fn Walk.branch_covers(
  self,
  below: Walk,
  split: Split,
  rest: Rest,
  terms_left: Int,
  choice: Choice,
  next: Rest,
) {
  spec d = choice.denominator.value()

  require @wants(split, rest, terms_left), rest.is_lowest()
  require every other in split.denominators {
    if divides(choice.stride.value(), other) { d <= other }
  }

  require next.a.value() * (rest.b.value() * d)
    == (rest.a.value() * d - rest.b.value()) * next.b.value()
  require below.path == @path + [choice], below.cap == @cap
  require below.restrictions == @restrictions, below.counted() == @counted()
  require below.is_exhausted(next, terms_left - 1)

  claim every other in split.denominators { other != d }

  if split.denominators.find_where(other => other == d) is some(at) {
    (a, b) = (rest.a.value(), rest.b.value())
    split.takes_off(a, b, at)
    split.without(at).is_of_equal(a * d - b, b * d, next.a.value(), next.b.value())
    prove every sum in @counted() {
      not joins(sum.values(), below.path, split.without(at).denominators)
    } by {
      choice_changes_sides(sum.values(), @path, choice, split.denominators, at)
    }

    prove below.wants(split.without(at), next, terms_left - 1)
  }
}

proof fn two_terms_solve(split: Split, a: Int, b: Int) {
  require split.is_of(a, b), split.denominators.size == 2
  claim Solution { x: split.denominators[0], y: split.denominators[1] }.solves(a, b)

  (x, y) = (split.denominators[0], split.denominators[1])
  split.without(1).takes_off(a * y - b, b * y, 0)
}
