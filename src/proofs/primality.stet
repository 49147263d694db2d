// Primes, for claims to use. Nothing here is compiled.
import ./divisibility {
  divides, divides_exactly, divides_multiple, divides_through, euclids_lemma, gcd, gcd_divides,
}

pub spec fn is_prime(n: Int) -> Bool {
  opaque

  claim if result { n >= 2 }

  n >= 2 and every d in 2..n { not divides(d, n) }
}

pub spec fn has_no_prime_below(n: Int, bound: Int) -> Bool {
  opaque

  every p in 2..bound { not (is_prime(p) and divides(p, n)) }
}

pub proof fn divisor_has_no_new_prime(d: Int, n: Int, bound: Int) {
  require divides(d, n), has_no_prime_below(n, bound)
  claim has_no_prime_below(d, bound)

  prove every p in 2..bound {
    if divides(p, d) { divides(p, n) }
  } by {
    divides_through(p, d, n)
  }
}

proof fn no_prime_means_no_divisor(n: Int, bound: Int, d: Int) {
  require has_no_prime_below(n, bound), 2 <= d < bound
  decreases d
  claim not divides(d, n)

  if divides(d, n) {
    prove every k in 2..d { not divides(k, d) } by {
      no_prime_means_no_divisor(n, bound, k)
      divides_through(k, d, n)
    }

    prove is_prime(d)
  }
}

// A composite has a prime factor that's no more than its square root.
pub proof fn trial_division_suffices(n: Int, bound: Int) {
  require bound > 0, 2 <= n < bound * bound, has_no_prime_below(n, bound)
  claim is_prime(n)

  prove every d in 2..n { not divides(d, n) } by {
    divides_exactly(d, n)
    divides_multiple(n / d, d, n)
    product_grows(bound, bound, d, n / d)
    no_prime_means_no_divisor(n, bound, min(d, n / d))
  }
}
