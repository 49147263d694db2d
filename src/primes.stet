// Factors numbers. A composite that passed for a prime would hide divisors from the search, and a
// length could be ruled out wrongly, so no number here is only "probably" prime.
import ./budget { Budget }
import ./whole { Whole, one }

pub data Factor { prime: Whole, exponent: Size }

// Returns the factorization, with the smallest prime first.
pub fn factorize(number: Whole, edit budget: Budget) -> List<Factor> {
  var primes = List<Whole>()
  add_primes(number, edit primes, edit budget)

  var factors = List<Factor>()
  factorize_over(number, edit primes, edit factors, edit budget)
  factors
}

// Sets `factors` to the factorization of a number whose primes are all among `primes`, which may
// have repeats and others, in any order.
pub fn factorize_over(
  number: Whole,
  edit primes: List<Whole>,
  edit factors: List<Factor>,
  edit budget: Budget,
) {
  primes.sort_with((a, b) => a.is_below(b))
  factors.clear()

  var rest = copy number
  for prime in primes {
    exponent = divide_out(edit rest, prime, edit budget)
    if exponent > 0 { factors.push(Factor { prime, exponent }) }
  }

  if rest != one { panic("a prime factor is missing") }
}

// Returns how many times the prime went in.
inline fn divide_out(edit number: Whole, prime: Whole, edit budget: Budget) -> Size {
  var exponent = 0
  loop {
    budget.spend(1, number)
    (quotient, remainder) = number.div_rem(prime)
    if remainder is not :word(0) { return exponent }
    number = quotient
    exponent += 1
  }
}

// A word is a multiple of an odd prime just when its wrapping product with the prime's inverse is
// at most `max_quotient`, which is much quicker to test than a remainder.
data TrialPrime { prime: u64, inverse: u64, max_quotient: u64 }

const trial_limit: u64 = 1024
const trial_primes: List<TrialPrime> = odd_primes_below(trial_limit)

fn odd_primes_below(limit: u64) -> List<TrialPrime> {
  var found = List<TrialPrime>()
  for prime in 3..limit by 2 {
    if found.any(smaller => prime % smaller.prime == 0) { continue }

    // Newton's method doubles the number of right bits each time, starting from three.
    var inverse = prime
    for _ in 0..5 { inverse = inverse *% (2 -% prime *% inverse) }
    found.push(TrialPrime { prime, inverse, max_quotient: u64.max_value() / prime })
  }

  found
}

// Adds each prime that divides the number, at least once.
pub fn add_primes(number: Whole, edit primes: List<Whole>, edit budget: Budget) {
  require number != whole.zero

  var rest = copy number
  if divide_out(edit rest, :word(2), edit budget) > 0 { primes.push(:word(2)) }

  for at, trial in trial_primes {
    if at % 8 == 0 { budget.spend(1, one) }
    if rest is :word(n) {
      if trial.prime * trial.prime > n { break }
      if n *% trial.inverse > trial.max_quotient { continue }
    }

    if divide_out(edit rest, :word(trial.prime), edit budget) > 0 {
      primes.push(:word(trial.prime))
    }
  }

  if rest != one { add_large_primes(rest, edit primes, edit budget) }
}

// The number is a prime, or else has no factor below the trial limit.
fn add_large_primes(number: Whole, edit primes: List<Whole>, edit budget: Budget) {
  if number.is_below(:word(trial_limit * trial_limit)) or is_prime(number, edit budget) {
    primes.push(number)
    return
  }

  divisor = find_divisor(number, edit budget)
  add_large_primes(divisor, edit primes, edit budget)
  add_large_primes(number.div(divisor), edit primes, edit budget)
}

// No composite below 2^64 passes the strong test to all of these bases (Sorenson and Webster).
const bases: [u64; 12] = [2, 3, 5, 7, 11, 13, 17, 19, 23, 29, 31, 37]

// The number has no factor below the trial limit.
fn is_prime(number: Whole, edit budget: Budget) -> Bool {
  for base in bases {
    if not passes_strong_test(number, :word(base), edit budget) { return false }
  }

  number is :word(_) or passes_lucas_test(number, edit budget)
}

// Miller and Rabin's test, which every odd prime passes.
fn passes_strong_test(number: Whole, base: Whole, edit budget: Budget) -> Bool {
  minus_one = number.sub(one)
  var odd_part = copy minus_one
  twos = divide_out(edit odd_part, :word(2), edit budget)

  budget.spend(64 * number.width(), number)
  var power = base.pow_mod(odd_part, number)
  if power == one { return true }
  for _ in 0..twos {
    if power == minus_one { return true }
    power = power.mul_mod(power, number)
  }

  false
}

// A number n is prime if, for each prime f of n - 1, some base has b^(n-1) = 1 and b^((n-1)/f) != 1
// modulo n. The strong test implies the first of those, and some base fails it if n is composite.
fn passes_lucas_test(number: Whole, edit budget: Budget) -> Bool {
  minus_one = number.sub(one)
  for factor in factorize(minus_one, edit budget) {
    var base: Whole = :word(2)
    loop {
      if not passes_strong_test(number, base, edit budget) { return false }
      budget.spend(64 * number.width(), number)
      if base.pow_mod(minus_one.div(factor.prime), number) != one { break }
      base = base.add(one)
    }
  }

  true
}

// Returns a divisor of a composite, other than 1 and itself.
fn find_divisor(composite: Whole, edit budget: Budget) -> Whole {
  var offset = one
  loop {
    divisor = rho(composite, offset, edit budget)
    if divisor != composite { return divisor }
    offset = offset.add(one)
  }
}

const rho_batch = 32

// Pollard's rho, with Brent's way of finding the cycle of x -> x^2 + offset. It takes one gcd for a
// batch of steps, and returns the composite itself if all its primes turn up in the same batch.
fn rho(composite: Whole, offset: Whole, edit budget: Budget) -> Whole {
  var walker: Whole = :word(2), batches = 1
  loop {
    anchor = copy walker
    for _ in 0..batches {
      budget.spend(3 * rho_batch, composite)

      var product = one
      for _ in 0..rho_batch {
        walker = walker.mul_mod(walker, composite).add(offset)
        product = product.mul_mod(walker.max(anchor).sub(walker.min(anchor)), composite)
      }

      divisor = product.gcd(composite)
      if divisor != one { return divisor }
    }

    batches *= 2
  }
}
