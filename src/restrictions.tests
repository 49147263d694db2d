test "the divisors are those that trying every number finds" {
  most = each(1, 7, 12, 200)
  for number in 1..=200 {
    expect divisors_up_to(number, most).map(n => Int(n))
      == List.filled_by(most, i => i + 1).filter(n => number % n == 0)
  }
}

expect Restrictions(none, 1_000_000_000).max_terms() == 100
expect Restrictions(24, none).max_terms() == 24
expect Restrictions(none, none).max_terms() is none

test "both restrictions apply together" {
  both = Restrictions(19, 60)
  expect List.filled_by(70, i => i + 1).filter(n => both.accept(whole.of(n)))
    == [1, 2, 3, 4, 5, 6, 10, 12, 15]
  expect both.cap() == whole.of(15) and both.max_terms() == 9
}

test "a step skips what can't divide the parts" {
  expect Restrictions(none, 60).step(whole.of(30), whole.one) == whole.of(60)
  expect Restrictions(none, 60).step(whole.of(12), whole.of(4)) == whole.of(16)
  expect Restrictions(60, none).step(whole.of(30), whole.of(3)) == whole.of(33)
}

test "a denominator is ruled out if the allowed ones can't make it" {
  expect Restrictions(none, 120).rule_out(whole.of(16))
  expect Restrictions(24, none).rule_out(whole.of(29))
  expect not Restrictions(24, 120).rule_out(whole.of(120))
  expect not Restrictions(23, none).rule_out(whole.of(19 * 23))
}
