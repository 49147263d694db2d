import big { Nat }
import ./budget { OutOfBudget }
import ./helpers { ample_budget }

// Returns the factorization, as in "2^3 5".
fn factored(number: Str, steps: Int = 1_000_000_000) -> Text {
  var budget = Budget { steps_left: steps }
  factors = factorize(whole.from_nat(Nat.parse_decimal(number) else panic("a typo")), edit budget)
  factors.map(factor => power_text("{factor.prime.to_nat()}", factor.exponent)).join(" ")
}

fn power_text(prime: Str, exponent: Int) -> Text {
  if exponent == 1 { prime } else { "{prime}^{exponent}" }
}

fn plainly_factored(number: Int) -> Text {
  var rest = number, parts = List<Text>(), divisor = 2
  while divisor * divisor <= rest {
    var exponent = 0
    while rest % divisor == 0 {
      rest /= divisor
      exponent += 1
    }

    if exponent > 0 { parts.push(power_text("{divisor}", exponent)) }
    divisor += 1
  }

  if rest > 1 { parts.push("{rest}") }
  parts.join(" ")
}

test "agrees with trial division on small numbers, and around the trial limit's square" {
  for n in 1..2000 { expect factored("{n}") == plainly_factored(n) }
  for n in 1_042_000..1_065_000 by 7 { expect factored("{n}") == plainly_factored(n) }
}

test "agrees with trial division on products" (a: u16, b: u16, c: u16) {
  n = (Int(a) + 1) * (Int(b) + 1) * (Int(c) + 1)
  expect factored("{n}") == plainly_factored(n)
}

test "splits products of primes just above the trial limit" {
  n = each(1021, 1031, 1033, 1039) * each(1031, 1033, 1049) * each(1, 1031, 1051)
  expect factored("{n}") == plainly_factored(n)
}

test "numbers on both sides of 2^64" {
  expect factored("18446744073709551557") == "18446744073709551557"
  expect factored("18446744073709551615") == "3 5 17 257 641 65537 6700417"
  expect factored("18446744073709551616") == "2^64"
  expect factored("18446744073709551617") == "274177 67280421310721"
  expect factored("18446744030759878681") == "4294967291^2"
}

test "a long prime is certified" {
  expect factored("170141183460469231731687303715884105727")
    == "170141183460469231731687303715884105727"
}

test "composites that pass the strong test to many bases aren't taken for primes" {
  expect factored("3825123056546413051") == "149491 747451 34233211"

  // This one passes to all twelve.
  composite = whole.of(399165290221).mul(whole.of(798330580441))
  var budget = ample_budget()
  for base in bases {
    expect passes_strong_test(composite, :word(base), edit budget)
  }

  expect not is_prime(composite, edit budget)
}

test "a number that's too hard uses up the budget" {
  expect factored("1000000000000000012000000000000000027", 100_000) fails OutOfBudget {}
}
