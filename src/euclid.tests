// The answers are proved. These show that it ends and doesn't panic.
test "agrees with the library" (a: Nat, b: Nat, common: Nat) {
  expect long_gcd(a, b) == a.gcd(b)
  expect long_gcd(a.mul(common), b.mul(common)) == a.gcd(b).mul(common)
}

test "numbers whose leading bits agree, or whose sizes are far apart" {
  a = Nat.from_u64(3).pow(200)
  b = each(a, a.add(Nat.from_u64(9)), a.shr(each(27, 28, 29, 300)), Nat.zero())
  expect long_gcd(a, b) == a.gcd(b) and long_gcd(b, a) == a.gcd(b)
}
