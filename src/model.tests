// A slow and obvious search, which shares nothing with the real one.
import big { Nat }
import ./helpers { nat }
import ./ranking { Order }

// Returns the least largest denominator of any expansion of p/q that has exactly `length` terms,
// with denominators from `least` to `most`. It returns none if there's no such expansion.
pub fn least_largest(p: Int, q: Int, length: Int, least: Int = 1, most: Int = 1 << 60) -> Int? {
  if p <= 0 { return none }
  if length == 1 {
    return if q % p == 0 and least <= q / p <= most { q / p } else { none }
  }

  var best: Int? = none
  for d in max(least, q / p)..=min(most, length * q / p) {
    common = (p * d - q).gcd(q * d)
    limit = if best is some(found) { found - 1 } else { most }
    best = least_largest((p * d - q) / common, q * d / common, length - 1, d + 1, limit) else best
  }

  best
}

expect least_largest(3, 7, 2) is none
expect least_largest(3, 7, 3) == 28
expect least_largest(1, 1, 3) == 6

// The same for numbers of any size, by trying every choice from `allowed`, which is in rising
// order.
pub fn least_largest_among(p: Nat, q: Nat, length: Int, allowed: [Nat]) -> Nat? {
  for at, largest in allowed {
    rest = p.mul(largest).checked_sub(q) else continue
    is_expansion = if length == 1 {
      rest.is_zero()
    } else {
      least_largest_among(rest, q.mul(largest), length - 1, allowed[..at]) is not none
    }

    if is_expansion { return largest }
  }

  none
}

expect least_largest_among(nat(3), nat(7), 3, List.filled_by(99, i => nat(i + 1))) == nat(28)

// Puts sums, each with its denominators in rising order, in the order of a key.
pub fn ranked(sums: [List<Int>], order: Order) -> List<List<Int>> {
  sums.sorted_by(sum => match order {
    :length => [sum.size, sum[sum.size - 1]] + sum
    :denominator => [sum[sum.size - 1], sum.size] + sum
  })
}

// Returns every expansion of p/q that has exactly `length` terms, with denominators from `least` to
// `most` that divide `parts`. Every number divides 0.
pub fn every_sum(
  p: Int,
  q: Int,
  length: Int,
  most: Int,
  parts: Int,
  least: Int = 1,
) -> List<List<Int>> {
  var sums = List<List<Int>>()
  if length == 0 and p == 0 { sums.push([]) }
  if length == 0 or p <= 0 { return sums }

  for d in max(least, q / p)..=min(most, length * q / p) {
    if parts % d != 0 { continue }
    common = (p * d - q).gcd(q * d)
    for rest in every_sum((p * d - q) / common, q * d / common, length - 1, most, parts, d + 1) {
      sums.push([d] + rest)
    }
  }

  sums
}

expect every_sum(3, 4, 3, 12, 0) == [[2, 6, 12], [3, 4, 6]]

// Returns how many sets of different pieces of a bar of `parts` squares have `squares` in all.
pub fn count_by_table(squares: Size, parts: Size) -> Int {
  var ways = List.filled(squares + 1, 0)
  ways[0] = 1
  for piece in 1..=parts {
    if parts % piece != 0 { continue }
    for total in reverse piece..squares + 1 { ways[total] += ways[total - piece] }
  }

  ways[squares]
}

expect count_by_table(12, 12) == 3
