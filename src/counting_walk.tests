import ./helpers { ample_budget }
import ./model
import ./restrictions { Bound }

fn counts_as_model(length: Int, max_q: Int, most: Bound?, parts: Bound?) {
  for q in 1..=max_q {
    for p in 1..=2 * q {
      if p.gcd(q) != 1 { continue }

      var budget = ample_budget()
      factors = primes.factorize(whole.of(q), edit budget)
      var walk = CountingWalk(budget, Restrictions(most, parts), Tally(:length, 1 << 30))
      walk.count(Rest { a: whole.of(p), b: whole.of(q) }, factors, length)

      sums = model.every_sum(p, q, length, most else Int.max_value(), parts else 0)
      expect (p, q, walk.tally.ranked())
        == (p, q, model.ranked(sums, :length).map(sum => helpers.sum_of(sum)))
    }
  }
}

test "a tally gets each sum that a plain search finds, once" {
  counts_as_model(2, 40, none, none)
  counts_as_model(3, 16, none, none)
  counts_as_model(4, 4, none, none)
}

test "a tally gets just the sums that meet the restrictions" {
  length = each(2..=7)
  counts_as_model(length, 14, 28, none)
  counts_as_model(length, 14, none, 180)
  counts_as_model(length, 14, 45, 2520)
}
