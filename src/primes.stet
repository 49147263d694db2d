// Factors numbers. A composite that passed for a prime would hide divisors from the search, and a
// length could be ruled out wrongly, so no number here is only "probably" prime.
import ./budget { Budget }
import ./proofs/divisibility { are_coprime, divides, divides_exactly, divides_multiple }
import ./proofs/primality { Number, has_no_prime_below, theorems_hold }
import ./whole { Whole, one }

pub data Factor { prime: Whole, exponent: Size }

pub spec fn Factor.value(self) -> Int { @prime.value().power(@exponent) }

pub spec fn product_of(factors: [Factor]) -> Int {
  last = factors.last() else return 1
  product_of(factors[..factors.size - 1]) * last.value()
}

pub spec fn are_prime(numbers: [Whole]) -> Bool {
  every number in numbers { primality.is_prime(number.value()) }
}

// Each has a different prime.
pub spec fn are_prime_powers(factors: [Factor]) -> Bool {
  every factor in factors { primality.is_prime(factor.prime.value()) }
    and every j in 0..factors.size {
      every i in 0..j { factors[i].prime.value() != factors[j].prime.value() }
    }
}

// These multiply to n. That they're primes rests on the theorems behind `is_prime`.
pub spec fn is_factorization(factors: [Factor], n: Int) -> Bool {
  product_of(factors) == n and if theorems_hold() { are_prime_powers(factors) }
}

pub proof fn product_is_positive(factors: [Factor]) {
  require are_prime_powers(factors)
  claim product_of(factors) > 0
}

pub proof fn factors_divide_product(factors: [Factor]) {
  require are_prime_powers(factors)
  claim every factor in factors { divides(factor.value(), product_of(factors)) }

  if factors.last() is some(last) {
    earlier = factors[..factors.size - 1]
    factors_divide_product(earlier)
  }
}

proof fn no_prime_is_missing(factors: [Factor], p: Int) {
  require are_prime_powers(factors), primality.is_prime(p), divides(p, product_of(factors))
  claim any factor in factors { factor.prime.value() == p }

  (earlier, last) = (factors[..factors.size - 1], factors[factors.size - 1])
  product_is_positive(earlier)
  primality.prime_divides_a_factor(p, product_of(earlier), last.value())
  if divides(p, last.value()) {
    primality.power_has_one_prime(p, last.prime.value(), last.exponent)
  } else {
    no_prime_is_missing(earlier, p)
  }
}

proof fn power_is_coprime(n: Int, p: Int, exponent: Int) {
  require n > 0, primality.is_prime(p), not divides(p, n), exponent >= 0
  decreases exponent
  claim are_coprime(n, p.power(exponent))

  if exponent > 0 {
    divisibility.gcd_divides(n, p)
    power_is_coprime(n, p, exponent - 1)
    divisibility.coprime_to_product(n, p, p.power(exponent - 1))
  }
}

pub proof fn sides_are_coprime(factors: [Factor], at: Int) {
  require are_prime_powers(factors), 0 <= at <= factors.size
  claim are_coprime(product_of(factors[..at]), product_of(factors[at..]))

  product_is_positive(factors[..at])
  if at < factors.size {
    (earlier, last) = (factors[..factors.size - 1], factors[factors.size - 1])
    left = product_of(factors[..at])
    sides_are_coprime(earlier, at)
    if divides(last.prime.value(), left) { no_prime_is_missing(factors[..at], last.prime.value()) }
    power_is_coprime(left, last.prime.value(), last.exponent)
    divisibility.coprime_to_product(left, product_of(earlier[at..]), last.value())
  }
}

// Returns the factorization, with the smallest prime first.
pub fn factorize(number: Whole, edit budget: Budget) -> List<Factor> {
  claim if succeeds { Budget.spend never failed }
  claim if succeeds { is_factorization(result, number.value()) }

  var primes = List<Whole>()
  add_primes(number, edit primes, edit budget)

  var factors = List<Factor>()
  factorize_over(number, edit primes, edit factors, edit budget)
  factors
}

// Sets `factors` to the factorization of a number whose primes are all among `primes`, which may
// have repeats and others, in any order.
pub fn factorize_over(
  number: Whole,
  edit primes: List<Whole>,
  edit factors: List<Factor>,
  edit budget: Budget,
) {
  claim if succeeds { Budget.spend never failed }
  claim if succeeds { product_of(factors) == number.value() }
  claim if are_prime(old primes) { are_prime_powers(factors) }

  primes.sort_with((a, b) => a.is_below(b))
  factors.clear()

  var rest = copy number
  for prime in primes {
    invariant product_of(factors) * rest.value() == number.value()
    invariant if are_prime(primes) { are_prime_powers(factors) }
    invariant every factor in factors { not divides(factor.prime.value(), rest.value()) }

    spec before = rest.value()
    exponent = divide_out(edit rest, prime, edit budget)
    prove every factor in factors { not divides(factor.prime.value(), rest.value()) } by {
      if divides(factor.prime.value(), rest.value()) {
        divisibility.divides_product(
          factor.prime.value(),
          rest.value(),
          prime.value().power(exponent),
        )
      }
    }

    proof if exponent > 0 {
      divides_multiple(prime.value(), rest.value() * prime.value().power(exponent - 1), before)
    }

    if exponent > 0 { factors.push(Factor { prime, exponent }) }
  }

  if rest != one { panic("a prime factor is missing") }
}

// Returns how many times the prime went in.
inline fn divide_out(edit number: Whole, prime: Whole, edit budget: Budget) -> Size {
  claim if succeeds {
    prime.value() > 0
      and number.value() * prime.value().power(result) == (old number).value()
      and not divides(prime.value(), number.value())
  }

  var exponent = 0
  loop {
    invariant exponent >= 0
      and number.value() * prime.value().power(exponent) == (old number).value()

    budget.spend(1, number)
    (quotient, remainder) = number.div_rem(prime)
    if remainder is not :word(0) { return exponent }
    number = quotient
    exponent += 1
  }
}

// A word is a multiple of an odd prime just when its wrapping product with the prime's inverse is
// at most `max_quotient`, which is much quicker to test than a remainder.
data TrialPrime { prime: u64, inverse: u64, max_quotient: u64 }

spec fn TrialPrime.is_right(self) -> Bool {
  primality.is_prime(@prime)
    and @prime *% @inverse == 1
    and @max_quotient == u64.max_value() / @prime
}

proof fn multiples_pass(trial: TrialPrime, n: u64) {
  require trial.is_right()
  claim if divides(trial.prime, n) { n *% trial.inverse <= trial.max_quotient }

  if divides(trial.prime, n) {
    (times, wraps) = (Int(n) / trial.prime, Int(trial.prime) * trial.inverse / (1 << 64))
    multiply_both_sides(Int(trial.prime) * trial.inverse, wraps * (1 << 64) + 1, times)
    quotient_bound(u64.max_value(), trial.prime, times)
  }
}

// The table has each odd prime below the limit, in order.
spec fn lists_odd_primes(trials: [TrialPrime], limit: Int) -> Bool {
  every trial in trials { trial.is_right() and trial.prime < limit }
    and every j in 0..trials.size {
      every i in 0..j { trials[i].prime < trials[j].prime }
    }
    and every p in 3..limit {
      if primality.is_prime(p) {
        any trial in trials { trial.prime == p }
      }
    }
}

// Neither 2 nor any of these divides n.
spec fn survives(n: Int, trials: [TrialPrime]) -> Bool {
  not divides(2, n) and every trial in trials { not divides(trial.prime, n) }
}

proof fn divisor_survives(d: Int, times: Int, n: Int, trials: [TrialPrime]) {
  require survives(n, trials), n == d * times
  claim survives(d, trials)
}

proof fn survivor_has_no_small_prime(n: Int, trials: [TrialPrime], limit: Int, done: Int) {
  require lists_odd_primes(trials, limit), 0 <= done <= trials.size, survives(n, trials[..done])
  claim has_no_prime_below(n, if done < trials.size { Int(trials[done].prime) } else { limit })
}

const trial_limit: u64 = 1024
const trial_primes: List<TrialPrime> = odd_primes_below(trial_limit)

fn odd_primes_below(limit: u64) -> List<TrialPrime> {
  claim lists_odd_primes(result, limit)

  var found = List<TrialPrime>()
  for prime in 3..limit {
    invariant lists_odd_primes(found, prime)

    prove survives(prime, found)
      == (prime % 2 != 0 and every smaller in found { prime % smaller.prime != 0 })
    if prime % 2 == 0 or found.any(smaller => prime % smaller.prime == 0) { continue }
    proof primality.trial_division_suffices(prime, prime)

    // Newton's method doubles the number of right bits each time, starting from three.
    var inverse = prime
    for _ in 0..5 { inverse = inverse *% (2 -% prime *% inverse) }
    if prime *% inverse != 1 { panic("an inverse is wrong") }  // This would stop the build.
    found.push(TrialPrime { prime, inverse, max_quotient: u64.max_value() / prime })
  }

  found
}

// Adds each prime that divides the number, at least once.
pub fn add_primes(number: Whole, edit primes: List<Whole>, edit budget: Budget) {
  require number != whole.zero
  claim if succeeds { Budget.spend never failed }
  claim if theorems_hold() and are_prime(old primes) { are_prime(primes) }

  rest = add_small_primes(number, edit primes, edit budget)
  if rest != one { add_large_primes(rest, edit primes, edit budget) }
}

spec fn is_past_trials(n: Int) -> Bool {
  primality.is_prime(n) or (n >= 2 and has_no_prime_below(n, trial_limit))
}

// Returns what's left after trial division.
inline fn add_small_primes(number: Whole, edit primes: List<Whole>, edit budget: Budget) -> Whole {
  claim if are_prime(old primes) { are_prime(primes) }
  claim if succeeds { result == one or is_past_trials(result.value()) }

  prove primality.is_prime(2) and divides(2, 0)
  prove lists_odd_primes(trial_primes, trial_limit)
  var rest = copy number
  if divide_out(edit rest, :word(2), edit budget) > 0 { primes.push(:word(2)) }

  for at, trial in trial_primes {
    invariant survives(rest.value(), trial_primes[..at])
    invariant if are_prime(old primes) { are_prime(primes) }

    if at % 8 == 0 { budget.spend(1, one) }
    if rest is :word(n) {
      if trial.prime * trial.prime > n {
        proof survivor_has_no_small_prime(n, trial_primes, trial_limit, at)
        proof if n >= 2 { primality.trial_division_suffices(n, trial.prime) }
        return rest
      }

      proof multiples_pass(trial, n)
      if n *% trial.inverse > trial.max_quotient { continue }
    }

    spec before = rest.value()
    exponent = divide_out(edit rest, :word(trial.prime), edit budget)
    proof divisor_survives(
      rest.value(),
      Int(trial.prime).power(exponent),
      before,
      trial_primes[..at],
    )
    if exponent > 0 { primes.push(:word(trial.prime)) }
  }

  proof survivor_has_no_small_prime(rest.value(), trial_primes, trial_limit, trial_primes.size)
  rest
}

// The number is a prime, or else has no factor below the trial limit.
fn add_large_primes(number: Whole, edit primes: List<Whole>, edit budget: Budget) {
  proved require is_past_trials(number.value())
  claim if succeeds { Budget.spend never failed }
  claim if theorems_hold() and are_prime(old primes) { are_prime(primes) }

  proof if number.value() < trial_limit * trial_limit and not primality.is_prime(number.value()) {
    primality.trial_division_suffices(number.value(), trial_limit)
  }

  if number.is_below(:word(trial_limit * trial_limit)) or is_prime(number, edit budget) {
    primes.push(number)
    return
  }

  divisor = find_divisor(number, edit budget)
  proof parts_are_past_trials(number.value(), divisor.value())
  add_large_primes(divisor, edit primes, edit budget)
  add_large_primes(number.div(divisor), edit primes, edit budget)
}

proof fn parts_are_past_trials(n: Int, d: Int) {
  require is_past_trials(n), divides(d, n), d != 1, d != n
  claim is_past_trials(d) and is_past_trials(n / d)
}

// No composite below 2^64 passes the strong test to all of these bases (Sorenson and Webster).
const bases: [u64; 12] = [2, 3, 5, 7, 11, 13, 17, 19, 23, 29, 31, 37]

// The number has no factor below the trial limit.
fn is_prime(number: Whole, edit budget: Budget) -> Bool {
  claim if succeeds { Budget.spend never failed }
  claim if succeeds and result and theorems_hold() { primality.is_prime(number.value()) }

  for done, base in bases {
    invariant every i in 0..done { primality.is_strong_probable_prime(number.value(), bases[i]) }

    if not passes_strong_test(number, :word(base), edit budget) { return false }
  }

  proof primality.prime_by_theorem(Number { value: number.value() })
  number is :word(_) or passes_lucas_test(number, edit budget)
}

// Miller and Rabin's test, which every odd prime passes.
fn passes_strong_test(number: Whole, base: Whole, edit budget: Budget) -> Bool {
  claim if succeeds and result {
    primality.is_strong_probable_prime(number.value(), base.value())
  }

  minus_one = number.sub(one)
  var odd_part = copy minus_one
  twos = divide_out(edit odd_part, :word(2), edit budget)

  budget.spend(64 * number.width(), number)
  var power = base.pow_mod(odd_part, number)
  proof primality.strong_by_example(
    number.value(),
    base.value(),
    Number { value: odd_part.value() },
    twos,
  )
  if power == one { return true }
  for squarings in 0..twos {
    spec exponent = odd_part.value() * Int(2).power(squarings)

    invariant power.value() == base.value().power(exponent) % number.value()

    proof divisibility.powers_multiply(base.value(), exponent, exponent, number.value())
    if power == minus_one { return true }
    power = power.mul_mod(power, number)
  }

  false
}

// A number n is prime if, for each prime f of n - 1, some base has b^(n-1) = 1 and b^((n-1)/f) != 1
// modulo n. The strong test implies the first of those, and some base fails it if n is composite.
fn passes_lucas_test(number: Whole, edit budget: Budget) -> Bool {
  claim if succeeds { Budget.spend never failed }
  claim if succeeds and result and theorems_hold() { primality.has_lucas_witnesses(number.value()) }

  minus_one = number.sub(one)
  factors = factorize(minus_one, edit budget)
  for done, factor in factors {
    invariant every i in 0..done {
      primality.has_lucas_witness(number.value(), factors[i].prime.value())
    }

    var base: Whole = :word(2)
    loop {
      if not passes_strong_test(number, base, edit budget) { return false }
      budget.spend(64 * number.width(), number)
      if base.pow_mod(minus_one.div(factor.prime), number) != one { break }
      base = base.add(one)
    }

    prove primality.is_lucas_witness(number.value(), factor.prime.value(), Number {
      value: base.value(),
    })
  }

  prove every f in 2..number.value() {
    if theorems_hold() and primality.is_prime(f) and divides(f, minus_one.value()) {
      primality.has_lucas_witness(number.value(), f)
    }
  } by {
    no_prime_is_missing(factors, f)
  }

  true
}

// Returns a divisor of a composite, other than 1 and itself.
fn find_divisor(composite: Whole, edit budget: Budget) -> Whole {
  claim if succeeds {
    divides(result.value(), composite.value())
      and result.value() != 1
      and result.value() != composite.value()
  }

  var offset = one
  loop {
    divisor = rho(composite, offset, edit budget)
    proof divisor.equals_by_value(composite)
    if divisor != composite { return divisor }
    offset = offset.add(one)
  }
}

const rho_batch = 32

// Pollard's rho, with Brent's way of finding the cycle of x -> x^2 + offset. It takes one gcd for a
// batch of steps, and returns the composite itself if all its primes turn up in the same batch.
fn rho(composite: Whole, offset: Whole, edit budget: Budget) -> Whole {
  claim if succeeds {
    divides(result.value(), composite.value()) and result.value() != 1
  }

  var walker: Whole = :word(2), batches = 1
  loop {
    anchor = copy walker
    for _ in 0..batches {
      budget.spend(3 * rho_batch, composite)

      var product = one
      for _ in 0..rho_batch {
        walker = walker.mul_mod(walker, composite).add(offset)
        product = product.mul_mod(walker.max(anchor).sub(walker.min(anchor)), composite)
      }

      divisor = product.gcd(composite)
      proof divisibility.gcd_divides(product.value(), composite.value())
      if divisor != one { return divisor }
    }

    batches *= 2
  }
}
