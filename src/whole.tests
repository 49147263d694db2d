// Puts generated words on both sides of each boundary between the two forms.
type Shape = small | near_word_limit | long

fn shaped(shape: Shape, n: u64) -> Nat {
  match shape {
    :small => Nat.from_u64(n)
    :near_word_limit => Nat.from_u64(u64.max_value() - n)
    :long => Nat.from_u64(u64.max_value()).add(Nat.from_u64(n).pow(3))
  }
}

test "arithmetic agrees with long integers" (x: (Shape, u64), y: (Shape, u64), z: (Shape, u64)) {
  (a, b, m) = (shaped(x.0, x.1), shaped(y.0, y.1), shaped(z.0, z.1))
  (left, right, modulus) = (from_nat(a), from_nat(b), from_nat(m))

  expect left.to_nat() == a
  expect (left == right) == (a == b)
  expect left.is_below(right) == (a.compare(b) < 0)
  expect left.add(right) == from_nat(a.add(b))
  expect left.add(right).sub(right) == left
  expect left.mul(right) == from_nat(a.mul(b))
  expect left.pow(Int(y.1 % 70)) == from_nat(a.pow(Int(y.1 % 70)))
  expect left.gcd(right) == from_nat(a.gcd(b))

  division = a.div_rem(m) else return
  expect left.div_rem(modulus) == (from_nat(division.quotient), from_nat(division.remainder))
  expect left.ceil_div(modulus) == left.add(modulus).sub(one).div(modulus)
  expect modulus.divides(left) == division.remainder.is_zero()
  expect left.mul_mod(right, modulus).to_nat() == big.mul_mod(a, b, m)
  expect left.pow_mod(right, modulus).to_nat() == big.pow_mod(a, b, m)
}
