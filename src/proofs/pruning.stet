// Why what the walk skips can't be an expansion.
part of walk

spec fn is_in_bounds(least: Int, a: Int, b: Int, count: Int, cap: Whole?) -> Bool {
  a > 0
    and divides(1, least)
    and b / a < least <= (b * count - 1) / a
    and if cap is some(limit) {
      most = limit.value()
      spare = a * most - b * (count - 1)
      b <= most.power(count)
        and b * count < a * most
        and spare > 0
        and (b * most).ceil_div(spare) <= least
    }
}

proof fn least_is_in_bounds(split: Split, a: Int, b: Int, cap: Whole?) {
  spec count = split.denominators.size

  require split.is_of(a, b), are_coprime(a, b), count >= 2
  require every d in split.denominators { is_under(cap, d) }

  claim is_in_bounds(split.denominators[0], a, b, count, cap)

  least = split.denominators[0]
  most = if cap is some(limit) { limit.value() } else { split.denominators[count - 1] }
  spare = a * most - b * (count - 1)
  split.bounds_its_least(a, b, most)
  split.needs_a_large_product(a, b, most)
  quotient_bound(b, a, least)
  quotient_bound(b * count - 1, a, least)
  scaling_keeps_order(least, (b * most).ceil_div(spare), spare)
}
