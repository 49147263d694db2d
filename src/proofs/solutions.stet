// Why every solution turns up as just one match between the solver's two lists of keys.
part of pairs

spec fn square_of(factors: [Factor]) -> Int { product_of(factors) * product_of(factors) }

proof fn sides_make_the_square(factors: [Factor], index: Int) {
  require index >= 0
  claim numbered(factors, index, :divisor) * numbered(factors, index, :cofactor)
    == square_of(factors)

  if factors.last() is some(last) {
    (earlier, prime) = (factors[..factors.size - 1], last.prime.value())
    digit = index / count_of(earlier) % (2 * last.exponent + 1)
    sides_make_the_square(earlier, index)
    power_of_sum(prime, digit, 2 * last.exponent - digit)
    square_step(factors)
  }
}

proof fn products_multiply(a: Int, b: Int, ab: Int, c: Int, d: Int, cd: Int) {
  require a * b == ab, c * d == cd
  claim (a * c) * (b * d) == ab * cd
}

proof fn square_step(factors: [Factor]) {
  claim if factors.last() is some(last) {
    square_of(factors)
      == square_of(factors[..factors.size - 1]) * last.prime.value().power(2 * last.exponent)
  }

  if factors.last() is some(last) {
    power_of_sum(last.prime.value(), last.exponent, last.exponent)
  }
}

// Every divisor of the square has an index. This is where the factors have to be primes.
spec fn index_of(factors: [Factor], divisor: Int) -> Int {
  opaque

  require are_prime_powers(factors), divides(divisor, square_of(factors))
  claim 0 <= result < count_of(factors) and numbered(factors, result, :divisor) == divisor

  divides_exactly(divisor, square_of(factors))
  last = factors.last() else return 0
  (earlier, prime) = (factors[..factors.size - 1], last.prime.value())
  square_step(factors)
  primes.product_is_positive(earlier)
  (low, high) =
    divisibility.split_divisor(divisor, square_of(earlier), prime.power(2 * last.exponent))
  (lower, digit) = (index_of(earlier, low), primality.exponent_of(high, prime, 2 * last.exponent))
  higher_digits_are_ignored(earlier, lower, digit)
  index_splits(digit, lower, count_of(earlier))
  scaling_keeps_order(digit, 2 * last.exponent + 1, count_of(earlier))
  lower + digit * count_of(earlier)
}

spec fn index_of_cofactor(factors: [Factor], cofactor: Int) -> Int {
  opaque

  require are_prime_powers(factors), divides(cofactor, square_of(factors))
  claim 0 <= result < count_of(factors) and numbered(factors, result, :cofactor) == cofactor

  primes.product_is_positive(factors)
  divides_exactly(cofactor, square_of(factors))
  divisor = square_of(factors) / cofactor
  divides_multiple(divisor, cofactor, square_of(factors))
  index = index_of(factors, divisor)
  sides_make_the_square(factors, index)
  scaling_keeps_order(numbered(factors, index, :cofactor), cofactor, divisor)
  index
}

proof fn numbered_divides(factors: [Factor], index: Int, side: Side) {
  require are_prime_powers(factors), index >= 0
  claim divides(numbered(factors, index, side), square_of(factors))

  sides_make_the_square(factors, index)
}

proof fn powers_rise(base: Int, j: Int, k: Int) {
  require base >= 2, 0 <= j < k
  claim base.power(j) < base.power(k)
}

// No divisor has two indexes. This is where the primes have to differ.
proof fn index_is_unique(factors: [Factor], i: Int, j: Int, side: Side) {
  require are_prime_powers(factors), 0 <= i < count_of(factors), 0 <= j < count_of(factors)
  require numbered(factors, i, side) == numbered(factors, j, side)
  claim i == j

  last = factors.last() else return
  sides_make_the_square(factors, i)
  sides_make_the_square(factors, j)
  numbered_divides(factors, i, :cofactor)
  prove numbered(factors, i, :divisor) == numbered(factors, j, :divisor)

  (earlier, prime) = (factors[..factors.size - 1], last.prime.value())
  period = count_of(earlier)
  top_digit(factors, i)
  top_digit(factors, j)
  primes.sides_are_coprime(factors, earlier.size)
  divisibility.squares_are_coprime(product_of(earlier), last.value())
  numbered_divides(earlier, i % period, :divisor)
  divisibility.divisor_splits_one_way(
    square_of(earlier),
    last.value() * last.value(),
    numbered(earlier, i % period, :divisor),
    prime.power(i / period),
    numbered(earlier, j % period, :divisor),
    prime.power(j / period),
  )
  index_is_unique(earlier, i % period, j % period, :divisor)
  if i / period < j / period { powers_rise(prime, i / period, j / period) }
  if j / period < i / period { powers_rise(prime, j / period, i / period) }
}

// An index's top digit gives the last prime's power, and the others give the rest of the divisor.
proof fn top_digit(factors: [Factor], index: Int) {
  require are_prime_powers(factors), 0 <= index < count_of(factors)
  claim if factors.last() is some(last) {
    earlier = factors[..factors.size - 1]
    power = last.prime.value().power(index / count_of(earlier))
    numbered(factors, index, :divisor)
        == numbered(earlier, index % count_of(earlier), :divisor) * power
      and divides(power, last.value() * last.value())
  }

  last = factors.last() else return
  (earlier, prime) = (factors[..factors.size - 1], last.prime.value())
  (period, digit) = (count_of(earlier), index / count_of(earlier))
  higher_digits_are_ignored(earlier, index % period, digit)
  power_of_sum(prime, last.exponent, last.exponent)
  power_of_sum(prime, digit, 2 * last.exponent - digit)
}

proof fn product_splits(factors: [Factor], at: Int) {
  require 0 <= at <= factors.size
  claim product_of(factors) == product_of(factors[..at]) * product_of(factors[at..])

  if at < factors.size { product_splits(factors[..factors.size - 1], at) }
}

// The fraction a/b, with b's factors in the solver's three groups.
spec data Layout { a: Int, b: Int, tabled: List<Factor>, inner: List<Factor>, outer: List<Factor> }

spec fn Layout.s(self) -> Int { product_of(@tabled) }
spec fn Layout.t(self) -> Int { product_of(@inner) * product_of(@outer) }

spec fn Layout.is_valid(self) -> Bool {
  are_coprime(@a, @b)
    and @b == @s() * @t()
    and are_prime_powers(@tabled)
    and are_prime_powers(@inner)
    and are_prime_powers(@outer)
    and are_coprime(@s(), @t())
    and are_coprime(product_of(@inner), product_of(@outer))
}

spec fn Layout.u(self, i: Int, j: Int, k: Int) -> Int {
  opaque

  numbered(@tabled, i, :divisor) * numbered(@inner, j, :cofactor) * numbered(@outer, k, :cofactor)
}

spec fn Layout.tabled_key(self, i: Int) -> Int {
  opaque

  if @a > 0 { residue_at(@tabled, i, @t() % @a, @a) % (1 << 64) } else { 0 }
}

spec fn Layout.sought_key(self, j: Int, k: Int) -> Int {
  opaque

  if @a > 0 {
    residue_at(@inner, j, (@a - @s() % @a) * numbered(@outer, k, :divisor) % @a, @a) % (1 << 64)
  } else {
    0
  }
}

spec fn Layout.indexes_of(self, u: Int) -> (Int, Int, Int) {
  opaque

  require @is_valid(), divides(u, @b * @b)
  claim 0 <= result.0 < count_of(@tabled)
    and 0 <= result.1 < count_of(@inner)
    and 0 <= result.2 < count_of(@outer)
  claim @u(result.0, result.1, result.2) == u

  primes.product_is_positive(@tabled)
  primes.product_is_positive(@inner)
  primes.product_is_positive(@outer)
  products_multiply(@s(), @t(), @b, @s(), @t(), @b)
  (e, rest) =
    divisibility.split_divisor(u, square_of(@tabled), square_of(@inner) * square_of(@outer))
  (g, h) = divisibility.split_divisor(rest, square_of(@inner), square_of(@outer))
  (index_of(@tabled, e), index_of_cofactor(@inner, g), index_of_cofactor(@outer, h))
}

// With u = e g and f g = t^2, (u + b) f = t (t e + s f), and t shares no factor with a.
proof fn condition_splits(a: Int, s: Int, t: Int, e: Int, f: Int, g: Int) {
  require are_coprime(a, t), s > 0, e >= 0, f > 0, f * g == t * t, divides(a, e * g + s * t)
  claim divides(a, t * e + s * f)

  divisibility.euclids_lemma(a, t, t * e + s * f)
}

proof fn residues_meet(a: Int, s: Int, t: Int, e: Int, inner: Int, outer: Int) {
  require s > 0, t > 0, e >= 0, inner >= 0, outer >= 0, divides(a, t * e + s * (inner * outer))
  claim t % a * e % a == (a - s % a) * outer % a * inner % a
}

proof fn Layout.keys_match(self, i: Int, j: Int, k: Int) {
  require @is_valid(), j >= 0, k >= 0, divides(@a, @u(i, j, k) + @b)
  claim @tabled_key(i) == @sought_key(j, k)

  divisibility.coprime_to_divisor(@a, @b, @t())

  (e, inner, outer) =
    (numbered(@tabled, i, :divisor), numbered(@inner, j, :divisor), numbered(@outer, k, :divisor))
  (g, h) = (numbered(@inner, j, :cofactor), numbered(@outer, k, :cofactor))
  sides_make_the_square(@inner, j)
  sides_make_the_square(@outer, k)
  condition_splits(@a, @s(), @t(), e, inner * outer, g * h)
  residues_meet(@a, @s(), @t(), e, inner, outer)
}

// The pair that the solver makes from u.
spec fn Layout.solution(self, u: Int) -> Solution {
  opaque

  if @a > 0 and u > 0 {
    Solution { x: (u + @b) / @a, y: @b * ((u + @b) / @a) / u }
  } else {
    Solution { x: 0, y: 0 }
  }
}

spec fn Layout.gives_pair(self, u: Int) -> Bool { 0 < u < @b and divides(@a, u + @b) }

proof fn Layout.solution_has_divisor(self, solution: Solution) {
  spec u = @a * solution.x - @b

  require @a > 0, @b > 0, solution.solves(@a, @b)

  claim @gives_pair(u) and divides(u, @b * @b) and @solution(u) == solution

  // This is 1/x + 1/y = a/b, rearranged.
  prove u * (@a * solution.y - @b) == @b * @b
}

proof fn nearer_is_gentler(far: Solution, near: Solution, a: Int, b: Int) {
  claim if b > 0 and far.solves(a, b) and near.solves(a, b) and far.x <= near.x { near.y <= far.y }

  // Each pair splits b * b into two factors, so as one factor rises, the other falls.
  if b > 0 and far.solves(a, b) and near.solves(a, b) and far.x <= near.x {
    prove (a * far.x - b) * (a * far.y - b) == b * b
    prove (a * near.x - b) * (a * near.y - b) == b * b
    prove a * near.y - b <= a * far.y - b
  }
}

proof fn Layout.pair_is_in_order(self, u: Int) {
  require @gives_pair(u)
  claim @solution(u).x <= @solution(u).y
}

proof fn Layout.divisor_has_solution(self, u: Int) {
  require are_coprime(@a, @b), @gives_pair(u), divides(u, @b * @b)
  claim @solution(u).solves(@a, @b) and @a * @solution(u).x - @b == u

  x = (u + @b) / @a

  // u divides a b x, which is b u + b^2, and it shares no factor with a.
  divisibility.coprime_to_product(@a, @b, @b)
  divisibility.coprime_to_divisor(@a, @b * @b, u)
  divisibility.euclids_lemma(u, @a, @b * x)
}

// The solver's three indexes.
spec data Place { i: Int, j: Int, k: Int }

spec fn Layout.has_place(self, place: Place) -> Bool {
  0 <= place.i < count_of(@tabled)
    and 0 <= place.j < count_of(@inner)
    and 0 <= place.k < count_of(@outer)
}

spec fn Layout.u_at(self, place: Place) -> Int { @u(place.i, place.j, place.k) }

// Where the solver comes to this solution.
spec fn Layout.place_of(self, solution: Solution) -> Place {
  opaque

  require @is_valid(), solution.solves(@a, @b)
  claim @has_place(result) and @tabled_key(result.i) == @sought_key(result.j, result.k)
  claim @gives_pair(@u_at(result)) and @solution(@u_at(result)) == solution

  @solution_has_divisor(solution)
  (i, j, k) = @indexes_of(@a * solution.x - @b)
  @keys_match(i, j, k)
  Place { i, j, k }
}

proof fn divisors_multiply(d: Int, m: Int, e: Int, n: Int) {
  require divides(d, m * m), divides(e, n * n)
  claim divides(d * e, (m * n) * (m * n))
}

// The parts of u that come from the three groups of factors.
spec fn Layout.parts_at(self, place: Place) -> (Int, Int, Int) {
  require @is_valid(), @has_place(place)
  claim @u_at(place) == result.0 * (result.1 * result.2)
  claim divides(result.0, @s() * @s()) and divides(result.1 * result.2, @t() * @t())
  claim divides(result.1, square_of(@inner)) and divides(result.2, square_of(@outer))

  numbered_divides(@tabled, place.i, :divisor)
  numbered_divides(@inner, place.j, :cofactor)
  numbered_divides(@outer, place.k, :cofactor)
  (g, h) = (numbered(@inner, place.j, :cofactor), numbered(@outer, place.k, :cofactor))
  divisors_multiply(g, product_of(@inner), h, product_of(@outer))
  (numbered(@tabled, place.i, :divisor), g, h)
}

proof fn Layout.place_is_unique(self, place: Place, other: Place) {
  require @is_valid(), @has_place(place), @has_place(other), @u_at(place) == @u_at(other)
  claim place == other

  ((e, g, h), (other_e, other_g, other_h)) = (@parts_at(place), @parts_at(other))
  divisibility.squares_are_coprime(@s(), @t())
  divisibility.divisor_splits_one_way(
    @s() * @s(),
    @t() * @t(),
    e,
    g * h,
    other_e,
    other_g * other_h,
  )
  divisibility.divisor_splits_one_way(square_of(@inner), square_of(@outer), g, h, other_g, other_h)
  index_is_unique(@tabled, place.i, other.i, :divisor)
  index_is_unique(@inner, place.j, other.j, :cofactor)
  index_is_unique(@outer, place.k, other.k, :cofactor)
}

// Each pair that the solver makes is a solution, and it's made nowhere else.
proof fn Layout.pair_has_one_place(self, place: Place) {
  spec solution = @solution(@u_at(place))

  require @is_valid(), @has_place(place), @gives_pair(@u_at(place))

  claim solution.solves(@a, @b) and @place_of(solution) == place

  @divisor_has_solution(@u_at(place))
  @place_is_unique(place, @place_of(solution))
}

spec fn Cursor.layout(self) -> Layout {
  Layout { a: @a.value(), b: @b.value(), tabled: @tabled, inner: @inner, outer: @outer }
}

spec fn Cursor.is_before(self, place: Place) -> Bool {
  place.k < @outer_index
    or (place.k == @outer_index
      and (place.j < @inner_index or (place.j == @inner_index and place.i < @link)))
}

spec fn is_table_for(table: ResidueTable, layout: Layout) -> Bool {
  table.is_linked()
    and table.keys.size == count_of(layout.tabled)
    and every i, key in table.keys { key == layout.tabled_key(i) }
}

spec fn is_block_for(block: [u64], layout: Layout, outer_index: Int) -> Bool {
  outer_index < count_of(layout.outer)
    and block.size == count_of(layout.inner)
    and every j, key in block { key == layout.sought_key(j, outer_index) }
}

spec fn Cursor.has_same_ahead(self, earlier: Cursor) -> Bool {
  every solution: Solution { @has_ahead(solution) == earlier.has_ahead(solution) }
}

// Following a link passes just the solution that its match gives, if any.
proof fn Cursor.passes_one_match(self, earlier: Cursor) {
  spec layout = @layout()
  spec place = Place { i: earlier.link - 1, j: @inner_index, k: @outer_index }
  spec pair = layout.solution(layout.u_at(place))

  require earlier.layout() == layout, layout.has_place(place), @link < earlier.link
  require earlier.inner_index == @inner_index, earlier.outer_index == @outer_index
  require every i in @link..place.i { layout.tabled_key(i) != layout.sought_key(place.j, place.k) }

  claim if layout.gives_pair(layout.u_at(place)) {
    pair.x <= pair.y and @has_passed(earlier, pair)
  } else {
    @has_same_ahead(earlier)
  }

  prove every solution: Solution {
    if layout.is_valid() and solution.solves(layout.a, layout.b) {
      @has_ahead(solution) == (earlier.has_ahead(solution) and layout.place_of(solution) != place)
    } else {
      not @has_ahead(solution) and not earlier.has_ahead(solution)
    }
  }

  if layout.gives_pair(layout.u_at(place)) {
    layout.pair_is_in_order(layout.u_at(place))
    if layout.is_valid() { layout.pair_has_one_place(place) }
  }
}
