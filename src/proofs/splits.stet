// Every sum of distinct unit fractions, whether or not the program ever meets it. The search's
// claims are about all of these. Nothing here is compiled.
import ./divisibility { are_coprime, divides, divides_exactly, divides_multiple, divides_product }
import ./primality { is_prime }

// The denominators, in rising order, and any common multiple of them.
pub spec data Split { denominators: List<Int>, common: Int }

// Its unit fractions are distinct, and add up to a/b.
pub spec fn Split.is_of(self, a: Int, b: Int) -> Bool {
  opaque

  claim if result {
    is_rising(@denominators) and every d in @denominators { d > 0 }
  }

  is_rising(@denominators)
    and is_common_multiple(@common, @denominators)
    and parts(@denominators, @common) * b == a * @common
}

pub spec fn Split.of(denominators: List<Int>) -> Split {
  Split { denominators, common: product_of(denominators) }
}

spec fn product_of(denominators: [Int]) -> Int {
  opaque

  claim if every d in denominators { d > 0 } { is_common_multiple(result, denominators) }

  last = denominators.last() else return 1
  earlier = denominators[..denominators.size - 1]
  so_far = product_of(earlier)
  proof if every d in denominators { d > 0 } {
    prove every d in earlier { divides(d, so_far * last) } by { divides_product(d, so_far, last) }
    divides_multiple(last, so_far, so_far * last)
  }

  so_far * last
}

pub spec fn Split.length(self) -> Int { @denominators.size }

pub spec fn Split.largest(self) -> Int { @denominators.last() else 0 }

pub spec fn is_rising(denominators: [Int]) -> Bool {
  every j in 0..denominators.size {
    every i in 0..j { denominators[i] < denominators[j] }
  }
}

pub spec fn is_common_multiple(common: Int, denominators: [Int]) -> Bool {
  common > 0 and every d in denominators { divides(d, common) }
}

// The numerator of the sum, over `common`.
pub spec fn parts(denominators: [Int], common: Int) -> Int {
  denominators.sum(d => part(d, common))
}

pub spec fn part(denominator: Int, common: Int) -> Int {
  opaque

  claim if common > 0 and divides(denominator, common) {
    result > 0 and result * denominator == common
  }

  if denominator > 0 { common / denominator } else { 0 }
}

// Terms with denominators from `low` to `high` are each from 1/high to 1/low.
proof fn parts_are_bounded(denominators: [Int], common: Int, low: Int, high: Int) {
  require is_common_multiple(common, denominators), every d in denominators { low <= d <= high }
  claim parts(denominators, common) >= denominators.size
  claim parts(denominators, common) * low
    <= denominators.size * common
    <= parts(denominators, common) * high

  if denominators.last() is some(last) {
    parts_are_bounded(denominators[..denominators.size - 1], common, low, high)
  }
}

pub proof fn Split.is_bounded(self, a: Int, b: Int, low: Int, high: Int) {
  require @is_of(a, b), b > 0, @denominators.size > 0, every d in @denominators { low <= d <= high }
  claim a > 0 and a * low <= @denominators.size * b <= a * high

  parts_are_bounded(@denominators, @common, low, high)
}

pub proof fn Split.is_of_equal(self, a: Int, b: Int, p: Int, q: Int) {
  require @is_of(a, b), b > 0, p * b == a * q
  claim @is_of(p, q)
}

pub spec fn Split.without(self, at: Int) -> Split {
  require 0 <= at < @denominators.size

  Split { denominators: @denominators.without(at), common: @common }
}

pub proof fn Split.takes_off(self, a: Int, b: Int, at: Int) {
  require @is_of(a, b), 0 <= at < @denominators.size
  claim @without(at).is_of(a * @denominators[at] - b, b * @denominators[at])
}

// Its terms from this index on add up to a/b.
pub spec fn Split.ends_with(self, from: Int, a: Int, b: Int) -> Bool {
  opaque

  0 <= from <= @length() and parts(@denominators[from..], @common) * b == a * @common
}

// The last term is all that's left, and any other is less.
pub proof fn Split.term_leaves_more(self, at: Int, a: Int, b: Int) {
  require is_common_multiple(@common, @denominators), 0 <= at < @length(), b > 0
  claim if at == @length() - 1 { @ends_with(at, a, b) == (b == a * @denominators[at]) }
  claim if at < @length() - 1 and @ends_with(at, a, b) { b < a * @denominators[at] }

  later = parts(@denominators[at + 1..], @common)
  prove parts(@denominators[at..], @common) == part(@denominators[at], @common) + later
}

// Here p/q is a/b without the term at this index.
pub proof fn Split.ending_moves_on(self, at: Int, a: Int, b: Int, p: Int, q: Int) {
  require is_common_multiple(@common, @denominators), 0 <= at < @length(), b > 0, q > 0
  require p * (b * @denominators[at]) == (a * @denominators[at] - b) * q
  claim @ends_with(at, a, b) == @ends_with(at + 1, p, q)

  (own, later) = (part(@denominators[at], @common), parts(@denominators[at + 1..], @common))
  prove p * b * @common == (a * @common - b * own) * q

  // So if either ending misses its fraction, the other misses by as much.
  prove ((own + later) * b - a * @common) * q == (later * q - p * @common) * b
}

// The largest term is less than the whole sum, and more than an equal share of it. Under a cap, it
// also leaves at least 1/cap for each of the others.
pub proof fn Split.bounds_its_least(self, a: Int, b: Int, cap: Int) {
  spec count = @denominators.size

  require @is_of(a, b), a > 0, b > 0, count >= 2, every d in @denominators { d <= cap }

  claim b < a * @denominators[0] < b * count < a * cap
  claim b * cap <= @denominators[0] * (a * cap - b * (count - 1))

  least = @denominators[0]

  // The other terms add up to the rest, and their denominators are from least + 1 to the cap.
  @takes_off(a, b, 0)
  @without(0).is_bounded(a * least - b, b * least, least + 1, cap)
}

pub proof fn Split.short_cases(self, a: Int, b: Int) {
  require @is_of(a, b), a > 0, b > 0
  claim @length() >= 1
  claim if @length() == 1 and are_coprime(a, b) { a == 1 and @largest() == b }

  if @length() == 1 and are_coprime(a, b) { @is_bounded(a, b, @largest(), @largest()) }
}

pub proof fn one_term_is_a_split(d: Int) {
  require d > 0
  claim Split { denominators: [d], common: d }.is_of(1, d)
}

proof fn parts_scale(denominators: [Int], common: Int, other: Int) {
  require is_common_multiple(common, denominators), is_common_multiple(other, denominators)
  claim parts(denominators, common) * other == parts(denominators, other) * common

  if denominators.last() is some(last) {
    parts_scale(denominators[..denominators.size - 1], common, other)
  }
}

// Any other common multiple will do as well.
pub proof fn Split.is_of_over(self, a: Int, b: Int, multiple: Int) {
  require @is_of(a, b), is_common_multiple(multiple, @denominators)
  claim parts(@denominators, multiple) * b == a * multiple

  parts_scale(@denominators, @common, multiple)
}

// Puts in a term of 1/d at this place.
pub spec fn Split.with_term(self, at: Int, d: Int) -> Split {
  require 0 <= at <= @denominators.size

  Split { denominators: @denominators[..at] + [d] + @denominators[at..], common: @common * d }
}

pub proof fn Split.puts_back(self, a: Int, b: Int, at: Int, d: Int) {
  require @is_of(a * d - b, b * d), d > 0, 0 <= at <= @denominators.size
  require every i, other in @denominators {
    if i < at { other < d } else { d < other }
  }

  claim @with_term(at, d).is_of(a, b)

  longer = @with_term(at, d)
  prove is_rising(longer.denominators)

  divides_multiple(d, @common, longer.common)
  parts_scale(@denominators, @common, longer.common)
  prove parts(@denominators, longer.common) == parts(@denominators, @common) * d
}

// In lowest terms, b divides every common multiple of the denominators.
pub proof fn Split.divides_multiples(self, a: Int, b: Int, multiple: Int) {
  require @is_of(a, b), are_coprime(a, b), is_common_multiple(multiple, @denominators)
  claim divides(b, multiple)

  parts_scale(@denominators, @common, multiple)
  divisibility.euclids_lemma(b, a, multiple)
}

spec fn capped_product(denominators: [Int], cap: Int) -> Int {
  opaque

  require every d in denominators { 0 < d <= cap }
  claim is_common_multiple(result, denominators) and result <= cap.power(denominators.size)

  last = denominators.last() else return 1
  earlier = denominators[..denominators.size - 1]
  product = capped_product(earlier, cap)
  prove every d in earlier { divides(d, product * last) } by { divides_product(d, product, last) }
  divides_multiple(last, product, product * last)
  product_grows(product, last, cap.power(earlier.size), cap)
  product * last
}

pub proof fn Split.needs_a_large_product(self, a: Int, b: Int, cap: Int) {
  require @is_of(a, b), are_coprime(a, b), every d in @denominators { d <= cap }
  claim b <= cap.power(@denominators.size)

  @divides_multiples(a, b, capped_product(@denominators, cap))
}

// What's left of d once p is divided out, which takes at most `most` times.
spec fn without_prime(d: Int, p: Int, most: Int) -> Int {
  opaque

  require d > 0, p >= 2, most >= 0, not divides(p.power(most + 1), d)
  decreases most
  claim result > 0 and not divides(p, result) and divides(d, p.power(most) * result)

  if not divides(p, d) {
    divides_multiple(d, p.power(most), p.power(most) * d)
    return d
  }

  divides_exactly(p, d)
  divisibility.divides_scaled(p.power(most), d / p, p)
  rest = without_prime(d / p, p, most - 1)
  divisibility.divides_scaled(d / p, p.power(most - 1) * rest, p)
  rest
}

spec fn product_without_prime(denominators: [Int], p: Int, most: Int) -> Int {
  opaque

  require is_prime(p), most >= 0
  require every d in denominators { d > 0 and not divides(p.power(most + 1), d) }
  claim result > 0
    and not divides(p, result)
    and is_common_multiple(p.power(most) * result, denominators)

  last = denominators.last() else return 1
  earlier = denominators[..denominators.size - 1]
  (product, rest) = (product_without_prime(earlier, p, most), without_prime(last, p, most))
  prove every d in earlier { divides(d, p.power(most) * (product * rest)) } by {
    divides_product(d, p.power(most) * product, rest)
  }

  divides_product(last, p.power(most) * rest, product)
  proof if divides(p, product * rest) { primality.prime_divides_a_factor(p, product, rest) }
  product * rest
}

// Otherwise the denominators would have a common multiple with fewer p's than b has.
pub proof fn Split.has_multiple_of(self, a: Int, b: Int, p: Int, exponent: Int) {
  require @is_of(a, b), are_coprime(a, b), @denominators.size > 0
  require is_prime(p), exponent >= 0, divides(p.power(exponent), b)
  claim any d in @denominators { divides(p.power(exponent), d) }

  if every d in @denominators { not divides(p.power(exponent), d) } {
    lower = p.power(exponent - 1)
    product = product_without_prime(@denominators, p, exponent - 1)
    @divides_multiples(a, b, lower * product)
    divisibility.divides_through(p.power(exponent), b, lower * product)
    divisibility.divides_scaled(p, product, lower)
  }
}
