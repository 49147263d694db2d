// Divisors and greatest common divisors, for claims to use. Nothing here is compiled.

pub spec fn divides(d: Int, n: Int) -> Bool {
  opaque

  claim if result { d > 0 } else { d != 1 }

  d > 0 and n % d == 0
}

pub proof fn divides_multiple(d: Int, times: Int, n: Int) {
  require d > 0, n == d * times
  claim divides(d, n) and n / d == times
}

pub proof fn divides_exactly(d: Int, n: Int) {
  require divides(d, n)
  claim n == d * (n / d)
  claim if n > 0 { d <= n and n / d > 0 }
}

pub proof fn divides_product(d: Int, n: Int, times: Int) {
  require divides(d, n)
  claim divides(d, n * times)
}

pub proof fn divides_combination(d: Int, m: Int, j: Int, n: Int, k: Int) {
  require divides(d, m), divides(d, n)
  claim divides(d, m * j + n * k)
}

pub proof fn divides_through(d: Int, middle: Int, n: Int) {
  require divides(d, middle), divides(middle, n)
  claim divides(d, n)
}

pub proof fn divides_scaled(d: Int, n: Int, k: Int) {
  require k > 0
  claim divides(d * k, n * k) == divides(d, n)
}

pub proof fn multiples_are_apart(d: Int, n: Int) {
  require divides(d, n)
  claim divides(d, n + d)
  claim every near in n - d + 1..n + d { near == n or not divides(d, near) }
}

// Reducing a factor doesn't change a product's remainder.
pub proof fn reducing_keeps_remainder(x: Int, y: Int, m: Int) {
  require x >= 0, y >= 0, m > 0
  claim x % m * y % m == x * y % m
}

pub proof fn powers_multiply(base: Int, j: Int, k: Int, m: Int) {
  require base >= 0, j >= 0, k >= 0, m > 0
  claim base.power(j) % m * (base.power(k) % m) % m == base.power(j + k) % m
}

// Euclid's definition. `gcd_is_greatest` shows that it's the usual one.
pub spec fn gcd(a: Int, b: Int) -> Int {
  decreases b
  claim if a >= 0 and b >= 0 { result >= 0 and (result == 0) == (a == 0 and b == 0) }

  if a < 0 or b <= 0 { a } else { gcd(b, a % b) }
}

pub proof fn gcd_is_greatest(a: Int, b: Int, d: Int) {
  require a >= 0, b >= 0
  decreases b
  claim divides(d, gcd(a, b)) == (divides(d, a) and divides(d, b))

  if b > 0 { gcd_is_greatest(b, a % b, d) }
}

pub proof fn gcd_divides(a: Int, b: Int) {
  require a >= 0, b >= 0, a + b > 0
  claim divides(gcd(a, b), a) and divides(gcd(a, b), b)
}

proof fn gcd_scales(a: Int, b: Int, k: Int) {
  require a >= 0, b >= 0, k > 0
  decreases b
  claim gcd(a * k, b * k) == gcd(a, b) * k

  if b > 0 { gcd_scales(b, a % b, k) }
}

// Both are positive, and they share no factor.
pub spec fn are_coprime(a: Int, b: Int) -> Bool {
  opaque

  claim if result { a > 0 and b > 0 }

  a > 0 and b > 0 and gcd(a, b) == 1
}

pub proof fn only_one_divides_both(a: Int, b: Int, d: Int) {
  require are_coprime(a, b), divides(d, a), divides(d, b)
  claim d == 1

  gcd_is_greatest(a, b, d)
}

pub proof fn coprime_either_way(a: Int, b: Int) {
  require are_coprime(a, b)
  claim are_coprime(b, a)
}

pub proof fn coprime_to_divisor(a: Int, b: Int, d: Int) {
  require are_coprime(a, b), divides(d, b)
  claim are_coprime(a, d) and are_coprime(d, a)

  gcd_divides(a, d)
  only_one_divides_both(a, b, gcd(a, d))
}

pub proof fn euclids_lemma(a: Int, b: Int, c: Int) {
  require are_coprime(a, b), c > 0, divides(a, b * c)
  claim divides(a, c)

  gcd_scales(a, b, c)
  gcd_is_greatest(a * c, b * c, a)
}

pub proof fn coprime_to_product(a: Int, b: Int, c: Int) {
  require are_coprime(a, b), are_coprime(a, c)
  claim are_coprime(a, b * c)

  common = gcd(a, b * c)
  gcd_divides(a, b * c)
  coprime_either_way(a, b)
  coprime_to_divisor(b, a, common)
  euclids_lemma(common, b, c)
  only_one_divides_both(a, c, common)
}

pub proof fn canceling_leaves_coprime(a: Int, b: Int) {
  require a > 0, b > 0
  claim are_coprime(a / gcd(a, b), b / gcd(a, b))
  claim a == gcd(a, b) * (a / gcd(a, b)) and b == gcd(a, b) * (b / gcd(a, b))

  common = gcd(a, b)
  gcd_divides(a, b)
  gcd_scales(a / common, b / common, common)
}

pub proof fn completes_a_multiple(a: Int, b: Int) {
  require a > 0, b > 0
  claim b / gcd(a, b) > 0 and divides(b, a * (b / gcd(a, b)))

  canceling_leaves_coprime(a, b)
}

// Writes a divisor of m n as a divisor of m times a divisor of n.
pub spec fn split_divisor(d: Int, m: Int, n: Int) -> (Int, Int) {
  opaque

  require m > 0, n > 0, divides(d, m * n)
  claim result.0 * result.1 == d and divides(result.0, m) and divides(result.1, n)

  common = gcd(d, m)
  gcd_divides(d, m)
  canceling_leaves_coprime(d, m)
  divides_exactly(d, m * n)
  (rest, times) = (d / common, m * n / d)
  multiply_both_sides(m, common * (m / common), n)
  multiply_both_sides(d, common * rest, times)
  scaling_keeps_order(m / common * n, rest * times, common)
  divides_multiple(rest, times, m / common * n)
  euclids_lemma(rest, m / common, n)
  (common, rest)
}

// If m and n share no factor, there's only one way to do that.
pub proof fn divisor_splits_one_way(
  m: Int,
  n: Int,
  of_m: Int,
  of_n: Int,
  other_m: Int,
  other_n: Int,
) {
  require are_coprime(m, n), of_m * of_n == other_m * other_n
  require divides(of_m, m), divides(of_n, n), divides(other_m, m), divides(other_n, n)
  claim of_m == other_m and of_n == other_n

  part_divides_other(m, n, of_m, of_n, other_m, other_n)
  part_divides_other(m, n, other_m, other_n, of_m, of_n)
}

proof fn part_divides_other(m: Int, n: Int, of_m: Int, of_n: Int, other_m: Int, other_n: Int) {
  require are_coprime(m, n), of_m * of_n == other_m * other_n
  require divides(of_m, m), other_m > 0, divides(other_n, n)
  claim divides(of_m, other_m)

  coprime_to_divisor(m, n, other_n)
  euclids_lemma(of_m, other_n, other_m)
}

pub proof fn squares_are_coprime(a: Int, b: Int) {
  require are_coprime(a, b)
  claim are_coprime(a * a, b * b)

  coprime_to_product(a, b, b)
  coprime_either_way(a, b * b)
  coprime_to_product(b * b, a, a)
}
