// Arithmetic on long integers, beyond what the library has.
import big { Nat }
import ./euclid
import ./proofs/divisibility { divides }
import ./whole { Whole }

pub const one = Nat.from_u64(1)

// Panics if `smaller` is the larger.
pub fn difference(larger: Nat, smaller: Nat) -> Nat {
  larger.checked_sub(smaller) else panic("a negative difference")
}

// Divides, and rounds down.
pub fn quotient(dividend: Nat, divisor: Nat) -> Nat {
  require not divisor.is_zero()
  claim result.value() == dividend.value() / divisor.value()

  (dividend.div_rem(divisor) else panic("the divisor isn't zero")).quotient
}

// Divides, and rounds up.
pub fn ceiling(dividend: Nat, divisor: Nat) -> Nat {
  claim (result.value() - 1) * divisor.value()
    < dividend.value()
    <= result.value() * divisor.value()

  quotient(difference(dividend.add(divisor), one), divisor)
}

pub fn least_common_multiple(numbers: [Nat]) -> Nat {
  proved require every n in numbers { n.value() > 0 }
  claim result.value() > 0 and every n in numbers { divides(n.value(), result.value()) }

  var common = one
  for done, number in numbers {
    missing = quotient(number, euclid.long_gcd(common, number))
    proof divisibility.completes_a_multiple(common.value(), number.value())
    prove every i in 0..done {
      divides(numbers[i].value(), common.value() * missing.value())
    } by {
      divisibility.divides_product(numbers[i].value(), common.value(), missing.value())
    }

    common = common.mul(missing)
  }

  common
}

// A key works out factorials up to this without spending any budget, since they take well under a
// millisecond. So this sets how far `Restrictions.rule_out` and `harmonic.terms_to_reach` can see
// that a key is impossible, which README.md gives as its limit of 1,000 pieces.
pub const max_factorial = 1000

pub fn factorial(n: Size) -> Whole {
  claim result.value() == product_up_to(n)

  var product = whole.one
  for factor in 1..n + 1 { product = product.mul(whole.of(factor)) }

  product
}

pub spec fn product_up_to(n: Int) -> Int {
  claim result > 0 and every d in 1..=n { divides(d, result) }

  if n <= 0 { return 1 }
  earlier = product_up_to(n - 1)
  prove every d in 1..n { divides(d, earlier * n) } by {
    divisibility.divides_product(d, earlier, n)
  }

  divisibility.divides_multiple(n, earlier, earlier * n)
  earlier * n
}
