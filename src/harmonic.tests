fn terms(a: Int, b: Int, most: Size) -> Int { terms_to_reach(whole.of(a), whole.of(b), most) }

test "the terms that reach each whole number are the published ones (OEIS A004080)" {
  expect List.filled_by(7, n => terms(n + 1, 1, 1000)) == [1, 4, 11, 31, 83, 227, 616]
}

expect terms(49, 20, each(6, 9)) == 6
expect terms(each(50, 5000), 20, 6) == 7
