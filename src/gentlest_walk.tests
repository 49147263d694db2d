import big { Nat }
import ./budget { OutOfBudget }
import ./expansion { Expansion }
import ./fraction { Fraction }
import ./helpers { ample_budget, nat }
import ./model

// Returns the largest denominator of what the walk finds, after checking that it's an expansion.
fn walked(p: Int, q: Int, length: Int, cap: Int? = none) -> Int? {
  var budget = ample_budget()
  factors = primes.factorize(whole.of(q), edit budget)
  var walk = GentlestWalk(budget)
  walk.run(Rest { a: whole.of(p), b: whole.of(q) }, factors, length, cap.map(n => whole.of(n)))

  found = try walk.best
  expect found.size == length
  target = Fraction { numerator: nat(p), denominator: nat(q) }
  Expansion.of(target, found.map(n => n.to_nat())).largest_denominator().to_integer().to_int()
}

fn agrees_with_model(length: Int, max_denominator: Int) {
  for q in 1..=max_denominator {
    for p in 1..=3 * q {
      if p.gcd(q) != 1 { continue }
      expected = model.least_largest(p, q, length)
      expect (p, q, walked(p, q, length)) == (p, q, expected)

      // A cap excludes just what's above it.
      largest = expected else continue
      expect (p, q, walked(p, q, length, largest)) == (p, q, expected)
      expect (p, q, walked(p, q, length, largest - 1)) == (p, q, none)
    }
  }
}

test "two terms agree with a plain search" { agrees_with_model(2, 60) }
test "three terms agree with a plain search" { agrees_with_model(3, 40) }
test "four terms agree with a plain search" { agrees_with_model(4, 13) }

test "up to seven terms under a cap agree with a plain search" (p: u8, q: u8, cap: u8, length: u8) {
  (above, below) = (Int(p) % 40 + 1, Int(q) % 40 + 1)
  (a, b) = (above / above.gcd(below), below / above.gcd(below))
  (terms, most) = (Int(length) % 6 + 2, 36 - Int(cap) % 20)
  expect walked(a, b, terms, most) == model.least_largest(a, b, terms, most: most)
}

test "a walk that runs out of budget fails" {
  expect walked(5, 121, 3) == 363

  var walk = GentlestWalk(Budget { steps_left: 200 })
  factors = [Factor { prime: whole.of(11), exponent: 2 }]
  expect walk.run(Rest { a: whole.of(5), b: whole.of(121) }, factors, 3, none) fails OutOfBudget {}
}

test "a large prime in the denominator cuts a capped walk short" {
  var walk = GentlestWalk(Budget { steps_left: 100_000 })
  factors = [Factor { prime: whole.of(997), exponent: 1 }]
  walk.run(Rest { a: whole.of(3), b: whole.of(997) }, factors, 5, whole.of(12960))
  expect walk.best is none
}

// Here the walk mixes strides of 1 with prime powers.
test "five and six terms under a cap agree with a plain search" {
  for q in [7, 11, 13, 16, 18, 21, 25, 27, 35] {
    for p in 1..q {
      if p.gcd(q) != 1 { continue }
      expect (p, q, walked(p, q, 5, 70)) == (p, q, model.least_largest(p, q, 5, most: 70))
      expect (p, q, walked(p, q, 6, 42)) == (p, q, model.least_largest(p, q, 6, most: 42))
    }
  }
}

// The sum of these unit fractions, in lowest terms.
fn add_up(planted: [Nat]) -> Fraction {
  var above = nat(0), below = nat(1)
  for n in planted { (above, below) = (above.mul(n).add(below), below.mul(n)) }
  Fraction { numerator: above, denominator: below }.lowest_terms()
}

// Like `walked`, for the sum of the planted terms, whose denominator may be too hard to factor
// whole.
fn walked_to(planted: [Nat], cap: Nat?) -> Nat? {
  target = add_up(planted)
  rest = Rest { a: whole.from_nat(target.numerator), b: whole.from_nat(target.denominator) }

  var budget = ample_budget(), known = List<Whole>(), factors = List<Factor>()
  for n in planted {
    primes.add_primes(whole.from_nat(n), edit known, edit budget)
  }

  primes.factorize_over(rest.b, edit known, edit factors, edit budget)
  var walk = GentlestWalk(budget)
  walk.run(rest, factors, planted.size, cap.map(n => whole.from_nat(n)))

  found = try walk.best
  expect found.size == planted.size
  Expansion.of(target, found.map(n => n.to_nat())).largest_denominator()
}

// Plants terms that are these distances below a cap of 2^bits + 3. No term can be less than 1/cap,
// so none can be much more either, and a plain search only has to try the 20 highest denominators.
fn agrees_near(bits: Size, distances: [Int]) {
  window = List.filled_by(20, i => whole.of(2).pow(bits).sub(whole.of(16)).to_nat().add(nat(i)))
  planted = distances.map(distance => window[19 - distance])
  Fraction { numerator, denominator } = add_up(planted)
  for at in 16..20 {
    expect walked_to(planted, window[at])
      == model.least_largest_among(numerator, denominator, planted.size, window[..=at])
  }

  expect walked_to(planted, window[19]) is not none
}

// At 21 bits the target fits in a word, and the rests outgrow it. At 64, so do the terms.
test "three terms agree with a plain search when the rest outgrows a word" {
  agrees_near(each(21, 22, 32, 63, 64), each([2, 1, 0], [6, 4, 1], [5, 3, 2]))
}

test "four terms agree with a plain search when the rest outgrows a word" {
  agrees_near(each(13, 16, 17, 22), each([3, 2, 1, 0], [6, 4, 3, 1]))
}

// With no cap, the walk begins in order, and may take strides once it has a find.
test "an uncapped walk is as gentle as planted long terms" (first: u8, m: u16, n: u16) {
  scale = nat(Int(m) + 300).pow(3)
  largest = scale.mul(nat(Int(n) + 3).pow(2))
  planted = [nat(Int(first) % 12 + 1), scale.mul(nat(Int(n) + 2)), largest]
  expect walked_to(planted, none) is some(found) and found.compare(largest) <= 0
}

// The target's denominator is a long prime times a small number, so only strides can finish this.
// The terms that aren't the prime's multiples could only add up to 0, so the plain search has none.
test "a stride may be longer than a word" {
  prime = nat(1).shl(64).add(nat(13))
  multiples: List<Int> = each([2, 3, 7], [3, 4, 5, 9], [4, 6, 9, 10, 15])
  planted = multiples.map(n => prime.mul(nat(n)))
  Fraction { numerator, denominator } = add_up(planted)
  for most in 1..=16 {
    allowed = List.filled_by(most, i => prime.mul(nat(i + 1)))
    expect walked_to(planted, prime.mul(nat(most)))
      == model.least_largest_among(numerator, denominator, planted.size, allowed)
  }
}
