// Why every solution turns up as a match between the solver's two lists of keys.
part of pairs

spec fn square_of(factors: [Factor]) -> Int { product_of(factors) * product_of(factors) }

proof fn sides_make_the_square(factors: [Factor], index: Int) {
  require index >= 0
  claim numbered(factors, index, :divisor) * numbered(factors, index, :cofactor)
    == square_of(factors)

  if factors.last() is some(last) {
    (earlier, prime) = (factors[..factors.size - 1], last.prime.value())
    digit = index / count_of(earlier) % (2 * last.exponent + 1)
    sides_make_the_square(earlier, index)
    power_of_sum(prime, digit, 2 * last.exponent - digit)
    square_step(factors)
  }
}

proof fn products_multiply(a: Int, b: Int, ab: Int, c: Int, d: Int, cd: Int) {
  require a * b == ab, c * d == cd
  claim (a * c) * (b * d) == ab * cd
}

proof fn square_step(factors: [Factor]) {
  claim if factors.last() is some(last) {
    square_of(factors)
      == square_of(factors[..factors.size - 1]) * last.prime.value().power(2 * last.exponent)
  }

  if factors.last() is some(last) {
    power_of_sum(last.prime.value(), last.exponent, last.exponent)
  }
}

// Every divisor of the square has an index. This is where the factors have to be primes.
spec fn index_of(factors: [Factor], divisor: Int) -> Int {
  opaque

  require are_prime_powers(factors), divides(divisor, square_of(factors))
  claim 0 <= result < count_of(factors) and numbered(factors, result, :divisor) == divisor

  divides_exactly(divisor, square_of(factors))
  last = factors.last() else return 0
  (earlier, prime) = (factors[..factors.size - 1], last.prime.value())
  square_step(factors)
  primes.product_is_positive(earlier)
  (low, high) =
    divisibility.split_divisor(divisor, square_of(earlier), prime.power(2 * last.exponent))
  (lower, digit) = (index_of(earlier, low), primality.exponent_of(high, prime, 2 * last.exponent))
  higher_digits_are_ignored(earlier, lower, digit)
  index_splits(digit, lower, count_of(earlier))
  scaling_keeps_order(digit, 2 * last.exponent + 1, count_of(earlier))
  lower + digit * count_of(earlier)
}

spec fn index_of_cofactor(factors: [Factor], cofactor: Int) -> Int {
  opaque

  require are_prime_powers(factors), divides(cofactor, square_of(factors))
  claim 0 <= result < count_of(factors) and numbered(factors, result, :cofactor) == cofactor

  primes.product_is_positive(factors)
  divides_exactly(cofactor, square_of(factors))
  divisor = square_of(factors) / cofactor
  divides_multiple(divisor, cofactor, square_of(factors))
  index = index_of(factors, divisor)
  sides_make_the_square(factors, index)
  scaling_keeps_order(numbered(factors, index, :cofactor), cofactor, divisor)
  index
}

proof fn product_splits(factors: [Factor], at: Int) {
  require 0 <= at <= factors.size
  claim product_of(factors) == product_of(factors[..at]) * product_of(factors[at..])

  if at < factors.size { product_splits(factors[..factors.size - 1], at) }
}

// The fraction a/b, with b's factors in the solver's three groups.
spec data Layout { a: Int, b: Int, tabled: List<Factor>, inner: List<Factor>, outer: List<Factor> }

spec fn Layout.s(self) -> Int { product_of(@tabled) }
spec fn Layout.t(self) -> Int { product_of(@inner) * product_of(@outer) }

spec fn Layout.is_valid(self) -> Bool {
  are_coprime(@a, @b)
    and @b == @s() * @t()
    and are_prime_powers(@tabled)
    and are_prime_powers(@inner)
    and are_prime_powers(@outer)
}

spec fn Layout.u(self, i: Int, j: Int, k: Int) -> Int {
  opaque

  numbered(@tabled, i, :divisor) * numbered(@inner, j, :cofactor) * numbered(@outer, k, :cofactor)
}

spec fn Layout.tabled_key(self, i: Int) -> Int {
  opaque

  if @a > 0 { residue_at(@tabled, i, @t() % @a, @a) % (1 << 64) } else { 0 }
}

spec fn Layout.sought_key(self, j: Int, k: Int) -> Int {
  opaque

  if @a > 0 {
    residue_at(@inner, j, (@a - @s() % @a) * numbered(@outer, k, :divisor) % @a, @a) % (1 << 64)
  } else {
    0
  }
}

spec fn Layout.indexes_of(self, u: Int) -> (Int, Int, Int) {
  opaque

  require @is_valid(), divides(u, @b * @b)
  claim 0 <= result.0 < count_of(@tabled)
    and 0 <= result.1 < count_of(@inner)
    and 0 <= result.2 < count_of(@outer)
  claim @u(result.0, result.1, result.2) == u

  primes.product_is_positive(@tabled)
  primes.product_is_positive(@inner)
  primes.product_is_positive(@outer)
  products_multiply(@s(), @t(), @b, @s(), @t(), @b)
  (e, rest) =
    divisibility.split_divisor(u, square_of(@tabled), square_of(@inner) * square_of(@outer))
  (g, h) = divisibility.split_divisor(rest, square_of(@inner), square_of(@outer))
  (index_of(@tabled, e), index_of_cofactor(@inner, g), index_of_cofactor(@outer, h))
}

// With u = e g and f g = t^2, (u + b) f = t (t e + s f), and t shares no factor with a.
proof fn condition_splits(a: Int, s: Int, t: Int, e: Int, f: Int, g: Int) {
  require are_coprime(a, t), s > 0, e >= 0, f > 0, f * g == t * t, divides(a, e * g + s * t)
  claim divides(a, t * e + s * f)

  divisibility.euclids_lemma(a, t, t * e + s * f)
}

proof fn residues_meet(a: Int, s: Int, t: Int, e: Int, inner: Int, outer: Int) {
  require s > 0, t > 0, e >= 0, inner >= 0, outer >= 0, divides(a, t * e + s * (inner * outer))
  claim t % a * e % a == (a - s % a) * outer % a * inner % a
}

proof fn Layout.keys_match(self, i: Int, j: Int, k: Int) {
  require @is_valid(), j >= 0, k >= 0, divides(@a, @u(i, j, k) + @b)
  claim @tabled_key(i) == @sought_key(j, k)

  primes.product_is_positive(@outer)
  divisibility.coprime_to_divisor(@a, @b, @t())

  (e, inner, outer) =
    (numbered(@tabled, i, :divisor), numbered(@inner, j, :divisor), numbered(@outer, k, :divisor))
  (g, h) = (numbered(@inner, j, :cofactor), numbered(@outer, k, :cofactor))
  sides_make_the_square(@inner, j)
  sides_make_the_square(@outer, k)
  condition_splits(@a, @s(), @t(), e, inner * outer, g * h)
  residues_meet(@a, @s(), @t(), e, inner, outer)
}

// The pair that the solver makes from u.
spec fn Layout.solution(self, u: Int) -> Solution {
  opaque

  if @a > 0 and u > 0 {
    Solution { x: (u + @b) / @a, y: @b * ((u + @b) / @a) / u }
  } else {
    Solution { x: 0, y: 0 }
  }
}

spec fn Layout.gives_pair(self, u: Int) -> Bool { 0 < u < @b and divides(@a, u + @b) }

proof fn Layout.solution_has_divisor(self, solution: Solution) {
  spec u = @a * solution.x - @b

  require @a > 0, @b > 0, solution.solves(@a, @b)

  claim @gives_pair(u) and divides(u, @b * @b) and @solution(u) == solution

  // This is 1/x + 1/y = a/b, rearranged.
  prove u * (@a * solution.y - @b) == @b * @b
}

proof fn Layout.nearer_is_gentler(self, u: Int, nearer: Int) {
  require @gives_pair(u), @gives_pair(nearer), u <= nearer
  claim @solution(nearer).x <= @solution(nearer).y <= @solution(u).y

  (x, near) = ((u + @b) / @a, @solution(nearer))
  divides_exactly(@a, u + @b)

  scaling_keeps_order(near.x * u, x * nearer, @a)
  big.at_most_quotient(near.y, @b * x, u)
}

// The pair is the one that u gives, or is none if u is 0.
spec fn Layout.made(self, found: Pair?, u: Int) -> Bool {
  if found is some(pair) { @gives_pair(u) and pair.value() == @solution(u) } else { u == 0 }
}

// The u at these indexes, if their keys match and it gives a usable pair, and otherwise 0.
spec fn Layout.offer(self, i: Int, j: Int, k: Int, filter: any PairFilter) -> Int {
  u = @u(i, j, k)
  if @tabled_key(i) == @sought_key(j, k) and @gives_pair(u) and filter.allows(@solution(u)) {
    u
  } else {
    0
  }
}

proof fn Layout.best_offer_is_gentlest(
  self,
  best_u: Int,
  found: Pair?,
  solution: Solution,
  filter: any PairFilter,
) {
  require @is_valid(), @made(found, best_u), solution.solves(@a, @b), filter.allows(solution)
  require every k in 0..count_of(@outer) {
    every j in 0..count_of(@inner) {
      every i in 0..count_of(@tabled) { @offer(i, j, k, filter) <= best_u }
    }
  }

  claim found is some(pair) and pair.larger.value() <= solution.y

  u = @a * solution.x - @b
  @solution_has_divisor(solution)
  (i, j, k) = @indexes_of(u)
  @keys_match(i, j, k)
  prove @offer(i, j, k, filter) == u
  @nearer_is_gentler(u, best_u)
}
