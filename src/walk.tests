import ./budget { OutOfBudget }
import ./expansion { Expansion }
import ./fraction { Fraction }
import ./helpers { ample_budget, nat }
import ./model

// Returns the largest denominator of what the walk finds, after checking that it's an expansion.
fn walked(p: Int, q: Int, length: Int, cap: Int? = none) -> Int? {
  var walk = Walk.new(ample_budget())
  factors = primes.factorize(whole.of(q), edit walk.budget)
  walk.run(Rest { a: whole.of(p), b: whole.of(q) }, factors, length, cap.map(n => whole.of(n)))

  found = try walk.best
  expect found.size == length
  target = Fraction { numerator: nat(p), denominator: nat(q) }
  Expansion.of(target, found.map(n => n.to_nat())).largest_denominator().to_integer().to_int()
}

fn agrees_with_model(length: Int, max_denominator: Int) {
  for q in 1..=max_denominator {
    for p in 1..=3 * q {
      if p.gcd(q) != 1 { continue }
      expected = model.least_largest(p, q, length)
      expect (p, q, walked(p, q, length)) == (p, q, expected)

      // A cap excludes just what's above it.
      largest = expected else continue
      expect (p, q, walked(p, q, length, largest)) == (p, q, expected)
      expect (p, q, walked(p, q, length, largest - 1)) == (p, q, none)
    }
  }
}

test "two terms agree with a plain search" { agrees_with_model(2, 60) }
test "three terms agree with a plain search" { agrees_with_model(3, 40) }
test "four terms agree with a plain search" { agrees_with_model(4, 13) }

test "up to seven terms under a cap agree with a plain search" (p: u8, q: u8, cap: u8, length: u8) {
  (above, below) = (Int(p) % 40 + 1, Int(q) % 40 + 1)
  (a, b) = (above / above.gcd(below), below / above.gcd(below))
  (terms, most) = (Int(length) % 6 + 2, 36 - Int(cap) % 20)
  expect walked(a, b, terms, most) == model.least_largest(a, b, terms, most: most)
}

test "a walk that runs out of budget fails" {
  expect walked(5, 121, 3) == 363

  var walk = Walk.new(Budget { steps_left: 200 })
  factors = [Factor { prime: whole.of(11), exponent: 2 }]
  expect walk.run(Rest { a: whole.of(5), b: whole.of(121) }, factors, 3, none) fails OutOfBudget {}
}

test "a large prime in the denominator cuts a capped walk short" {
  var walk = Walk.new(Budget { steps_left: 100_000 })
  factors = [Factor { prime: whole.of(997), exponent: 1 }]
  walk.run(Rest { a: whole.of(3), b: whole.of(997) }, factors, 5, whole.of(12960))
  expect walk.best is none
}

// Here the walk mixes strides of 1 with prime powers.
test "five and six terms under a cap agree with a plain search" {
  for q in [7, 11, 13, 16, 18, 21, 25, 27, 35] {
    for p in 1..q {
      if p.gcd(q) != 1 { continue }
      expect (p, q, walked(p, q, 5, 70)) == (p, q, model.least_largest(p, q, 5, most: 70))
      expect (p, q, walked(p, q, 6, 42)) == (p, q, model.least_largest(p, q, 6, most: 42))
    }
  }
}
