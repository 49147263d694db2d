fn makes(stock: Stock, twelfths: Int, count: Int, least: Int = 1) -> Bool {
  stock.might_make(whole.of(twelfths), whole.of(12), count, whole.of(least))
}

test "a rest has to be between the smallest pieces and the largest" {
  bar = Stock.of(Restrictions(none, 12))
  expect makes(bar, each(3, 18), 2) and not makes(bar, each(2, 19), 2)
  expect makes(bar, 7, 2, least: 3) and not makes(bar, 8, 2, least: 3)
  expect makes(bar, 28, 6) and not makes(bar, 28, 7)
}

test "a piece that's removed no longer counts" {
  var bar = Stock.of(Restrictions(none, 12))
  for denominator in [2, 5, 12] { bar.remove(whole.of(denominator)) }
  expect makes(bar, each(5, 16), 2) and not makes(bar, each(4, 17), 2)
}

expect makes(Stock.of(Restrictions(12, none)), 100, 2)
