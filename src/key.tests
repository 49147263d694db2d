import tasks
import ./arithmetic { quotient }
import ./helpers { Small, ample, key_of, nat, sum_of }
import ./model

fn with_budget(budget: Size) -> Settings { Settings { order: :length, max_shown: 3, budget } }

test "the counts for 1 are the published ones (OEIS A006585)" {
  expect key_of("1", 7).rows().map(row => row.outcome.found) == [1, 0, 1, 6, 72, 2320, 245765]
}

test "a key agrees with a plain search, as far as its budget went" (
  p: Small,
  q: Small,
  most: Small,
  dozens: Small?,
  order: Order,
  max_shown: Small,
  steps: u16?,
) {
  parts = dozens.map(n => Bound(12 * n))
  budget = if steps is some(n) { Int(n) % 4000 } else { ample }
  key = key_of("{p}/{q}", 7, most, parts, Settings { order, max_shown, budget })

  var answers = List<List<Int>>()
  for row in key.rows() {
    for length in row.first..=row.last {
      sums = model.every_sum(p, q, length, most, parts else 0)
      expect if row.outcome.is_stopped {
        row.outcome.found <= sums.size
      } else {
        row.outcome.found == sums.size
      }

      answers.append(sums)
    }
  }

  if key.is_stopped() {
    expect steps is not none
  } else {
    first = model.ranked(answers, order).first_items(max_shown).map(sum => sum_of(sum))
    expect key.tally.total == answers.size and key.tally.ranked() == first
  }
}

// All the pieces of such a bar make less than four bars.
test "a bar's key takes steps in proportion to its answers" (share: u16) {
  parts = each(60, 120, 144, 180, 240, 360)
  squares = Int(share) % (4 * parts) + 1
  answers = model.count_by_table(squares, parts)
  settings = with_budget(20_000 + 1500 * answers)
  key = key_of("{squares}/{parts}", 1_000_000_000, parts: parts, settings: settings)
  expect not key.is_stopped() and key.tally.total == answers
}

test "a finished length and a stopped one don't share a row" {
  expect key_of("3/7", 9, settings: with_budget(0)).rows() == [
    Row { first: 1, last: 1, outcome: Count { found: 0, is_stopped: false } },
    Row { first: 2, last: 9, outcome: Count { found: 0, is_stopped: true } },
  ]
}

test "what's shown doesn't change where the budget stops" {
  other = Settings { order: each(Order.all), max_shown: each(0, 5000), budget: 50_000 }
  stopped = key_of("1", 6, settings: with_budget(50_000))
  expect stopped.is_stopped() and key_of("1", 6, settings: other).rows() == stopped.rows()
}

// The denominator is (2^61 - 1)(2^89 - 1), which the default budget can't factor.
test "the restrictions rule out a huge fraction without any budget" {
  target = each("3/1427247692705959880439315947500961989719490561", "9".repeat(500))
  expect not key_of(target, 1_000_000_000, most: 24, settings: with_budget(0)).is_stopped()
  expect not key_of(target, 1_000_000_000, parts: 120, settings: with_budget(0)).is_stopped()
}

test "lengths whose least terms would add up to too much take no budget" {
  key = key_of("1/499999999", 1_000_000_000, most: 1_000_000_000, settings: with_budget(10_000))
  expect not key.is_stopped()
}

type Pieces = Int where 1 <= it <= 1000

test "a fraction just above its largest pieces' sum has a finished, empty key" (count: Pieces) {
  limits: List<(Bound, Bound?, Bound?)> = [
    (count, none, none),
    (count, 1_000_000_000, none),
    (1_000_000_000, count, none),
    (count, none, 735_134_400),
    (1_000_000_000, count, 720_720),
  ]
  (max_terms, most, parts) = each(limits)
  restrictions = Restrictions(most, parts)
  allowed = if parts is none {
    List.filled_by(count, i => Bound(i + 1))
  } else {
    copy restrictions.divisors
  }

  largest = allowed.first_items(count).map(d => nat(d))

  // The excess is the least that keeps to the pieces' common denominator.
  var common = nat(1), above = nat(1)
  for d in largest { common = common.mul(quotient(d, d.gcd(common))) }
  for d in largest { above = above.add(quotient(common, d)) }

  key = key_of("{above}/{common}", max_terms, most, parts, with_budget(100_000))
  expect key.rows()
    == [Row { first: 1, last: max_terms, outcome: Count { found: 0, is_stopped: false } }]
}

// Trying every number would take four million steps for the first term alone.
test "a walk tries only the divisors of the parts" {
  key = key_of("1/1000000", 5, parts: 1_000_000_000, settings: with_budget(1_000_000))
  expect not key.is_stopped() and key.tally.total > 1
}

// The product of 12 primes has (3^12 - 1)/2 pairs, and they all come from one call of the solver.
test "memory doesn't grow with the sums that aren't shown" {
  limits = tasks.Limits { memory: 1 << 20 }
  expect tasks.isolated(limits: limits, () => key_of("1/7420738134810", 2).tally.total) == 265_721
  expect tasks.isolated(limits: limits, () => key_of("1", 7).tally.total) == 248_165
}
