// Primes, for claims to use. Nothing here is compiled.
import ./divisibility {
  divides, divides_exactly, divides_multiple, divides_through, euclids_lemma, gcd, gcd_divides,
}

pub spec fn is_prime(n: Int) -> Bool {
  opaque

  claim if result { n >= 2 }

  n >= 2 and every d in 2..n { not divides(d, n) }
}

pub proof fn prime_divides_a_factor(p: Int, a: Int, b: Int) {
  require is_prime(p), a > 0, b > 0, divides(p, a * b)
  claim divides(p, a) or divides(p, b)

  gcd_divides(p, a)
  if gcd(p, a) == 1 { euclids_lemma(p, a, b) }
}

pub proof fn power_has_one_prime(p: Int, q: Int, exponent: Int) {
  require is_prime(p), is_prime(q), exponent >= 0, divides(p, q.power(exponent))
  decreases exponent
  claim p == q

  prime_divides_a_factor(p, q, q.power(exponent - 1))
  if divides(p, q) { divides_exactly(p, q) } else { power_has_one_prime(p, q, exponent - 1) }
}

// A divisor of a prime's power is a lower power of it.
pub spec fn exponent_of(d: Int, p: Int, most: Int) -> Int {
  opaque

  require is_prime(p), most >= 0, divides(d, p.power(most))
  decreases most
  claim 0 <= result <= most and d == p.power(result)

  divides_exactly(d, p.power(most))
  if most == 0 { return 0 }
  (first, rest) = divisibility.split_divisor(d, p, p.power(most - 1))
  divides_exactly(first, p)
  exponent_of(rest, p, most - 1) + if first == 1 { 0 } else { 1 }
}

pub spec fn has_no_prime_below(n: Int, bound: Int) -> Bool {
  opaque

  every p in 2..bound { not (is_prime(p) and divides(p, n)) }
}

proof fn no_prime_means_no_divisor(n: Int, bound: Int, d: Int) {
  require has_no_prime_below(n, bound), 2 <= d < bound
  decreases d
  claim not divides(d, n)

  if divides(d, n) {
    prove every k in 2..d { not divides(k, d) } by {
      no_prime_means_no_divisor(n, bound, k)
      divides_through(k, d, n)
    }
  }
}

// A composite has a prime factor that's no more than its square root.
pub proof fn trial_division_suffices(n: Int, bound: Int) {
  require bound > 0, 2 <= n < bound * bound, has_no_prime_below(n, bound)
  claim is_prime(n)

  prove every d in 2..n { not divides(d, n) } by {
    no_prime_means_no_divisor(n, bound, min(d, n / d))
  }
}

// An integer of any size, where `every n: Int` would cover only 64 bits.
pub spec data Number { value: Int }

// The two published theorems that the prime test relies on. They aren't proved here, so each claim
// that needs them has this as its condition.
pub spec fn theorems_hold() -> Bool {
  opaque

  every n: Number {
    if passes_twelve_bases(n.value) or has_lucas_witnesses(n.value) { is_prime(n.value) }
  }
}

// Sorenson and Webster, "Strong pseudoprimes to twelve prime bases".
pub spec fn passes_twelve_bases(n: Int) -> Bool {
  2 <= n < 1 << 64 and every base in [2, 3, 5, 7, 11, 13, 17, 19, 23, 29, 31, 37] {
    is_strong_probable_prime(n, base)
  }
}

// Lucas's theorem, with a base for each prime as in Brillhart and Selfridge. It only asks that
// base^(n - 1) is 1 modulo n, which the strong test implies.
pub spec fn has_lucas_witnesses(n: Int) -> Bool {
  opaque

  n >= 2 and every f in 2..n {
    if is_prime(f) and divides(f, n - 1) { has_lucas_witness(n, f) }
  }
}

pub spec fn has_lucas_witness(n: Int, f: Int) -> Bool {
  opaque

  any base: Number { is_lucas_witness(n, f, base) }
}

pub spec fn is_lucas_witness(n: Int, f: Int, base: Number) -> Bool {
  opaque

  n >= 2
    and f > 0
    and base.value >= 0
    and is_strong_probable_prime(n, base.value)
    and base.value.power((n - 1) / f) % n != 1
}

pub spec fn is_strong_probable_prime(n: Int, base: Int) -> Bool {
  opaque

  claim if result { n >= 2 }

  any odd: Number {
    any twos: Size { is_strong_with(n, base, odd, twos) }
  }
}

pub spec fn is_strong_with(n: Int, base: Int, odd: Number, twos: Int) -> Bool {
  opaque

  n >= 2
    and odd.value % 2 == 1
    and n - 1 == odd.value * Int(2).power(twos)
    and (base.power(odd.value) % n == 1
      or any k in 0..twos { base.power(odd.value * Int(2).power(k)) % n == n - 1 })
}

pub proof fn strong_by_example(n: Int, base: Int, odd: Number, twos: Size) {
  claim if is_strong_with(n, base, odd, twos) { is_strong_probable_prime(n, base) }
}

pub proof fn prime_by_theorem(n: Number) {
  claim if theorems_hold() and (passes_twelve_bases(n.value) or has_lucas_witnesses(n.value)) {
    is_prime(n.value)
  }
}
