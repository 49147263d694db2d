import ./budget { OutOfBudget }
import ./helpers { ample_budget }
import ./primes

type Wanted = only(Pair) | all_but(List<Pair>)

Wanted is PairFilter {
  spec fn allows(self, solution: Solution) -> Bool {
    match self {
      :only(wanted) => wanted.value() == solution
      :all_but(refused) => every other in refused { other.value() != solution }
    }
  }

  fn accepts(self, offered: Pair) -> Bool {
    match self {
      :only(wanted) => wanted == offered
      :all_but(refused) => not refused.has(offered)
    }
  }
}

fn solve(a: Whole, b: Whole, wanted: Wanted) -> Pair? {
  var budget = ample_budget(), solver = Solver.new(), gentlest: Pair? = none
  solver.find_gentlest(a, b, primes.factorize(b, edit budget), edit budget, edit gentlest, wanted)
  gentlest
}

fn pair(smaller: Int, larger: Int) -> Pair {
  Pair { smaller: whole.of(smaller), larger: whole.of(larger) }
}

// Tries every x, and returns the solutions with the gentlest first.
fn plain_pairs(a: Int, b: Int) -> List<Pair> {
  var found = List<Pair>()
  for x in reverse 1..=2 * b / a {
    rest = a * x - b
    if rest > 0 and b * x % rest == 0 and x < b * x / rest { found.push(pair(x, b * x / rest)) }
  }

  found
}

// Refuses each solution once it has been given, until there are no more.
fn all_pairs(a: Int, b: Int) -> List<Pair> {
  var found = List<Pair>()
  loop {
    next = solve(whole.of(a), whole.of(b), :all_but(found)) else return found
    found.push(next)
  }
}

expect all_pairs(1, 6) == [pair(10, 15), pair(9, 18), pair(8, 24), pair(7, 42)]
expect all_pairs(3, 7) == []
expect all_pairs(2, 1) == []  // 1/1 + 1/1 repeats a denominator.

test "finds every pair of each small fraction, gentlest first" {
  for b in 1..=60 {
    for a in 1..=2 * b {
      if a.gcd(b) == 1 { expect all_pairs(a, b) == plain_pairs(a, b) }
    }
  }
}

test "finds every pair when the denominator has many divisors" {
  for a in [17, 19, 101, 323, 1009, 4999] {
    b = each(5040, 30030, 720720 / 16)
    expect all_pairs(a, b) == plain_pairs(a, b)
  }
}

fn finds_planted(x: Whole, y: Whole) -> Bool {
  common = x.add(y).gcd(x.mul(y))
  planted = Pair { smaller: x.min(y), larger: x.max(y) }
  solve(x.add(y).div(common), x.mul(y).div(common), :only(planted)) == planted
}

test "finds a planted pair, even when a and b are long" (m: u32, n: u32, scale: u16) {
  x = whole.of(Int(m) + 1).pow(2).mul(whole.of(Int(scale) + 1))
  y = whole.of(Int(m) + Int(n) + 2).pow(2).mul(whole.of(Int(scale) + 1))
  expect finds_planted(x, y)
}

test "finds a planted pair when a is on either side of 2^63 and 2^64" {
  expect finds_planted(whole.of(2).pow(each(61, 62, 63, 64)), whole.of(3).pow(each(38, 39, 40)))
}

test "finds a planted pair when the residues take several blocks" {
  first_half = whole.of(2 * 5 * 11 * 17 * 23 * 31 * 41 * 47 * 59 * 67 * 73)
  second_half = whole.of(3 * 7 * 13 * 19 * 29 * 37 * 43 * 53 * 61 * 71 * 79)
  expect finds_planted(first_half.mul(whole.of(83)), second_half)
  expect finds_planted(first_half, second_half.mul(whole.of(83)))
}

// Here u = 1 has u + b = 0 modulo 2^64, but not modulo a.
test "a match in the low word alone isn't a solution" {
  expect solve(whole.of(2).pow(65), :word(u64.max_value()), :all_but([])) is none
}

test "too many divisors use up the budget" {
  var ample = ample_budget(), budget = Budget { steps_left: 100 }, solver = Solver.new()
  b = whole.of(6469693230)
  factors = primes.factorize(b, edit ample)
  var gentlest: Pair? = none
  expect solver.find_gentlest(
    whole.of(1000003),
    b,
    factors,
    edit budget,
    edit gentlest,
    Wanted.all_but([]),
  ) fails OutOfBudget {}
}

test "a cursor gives each pair once" {
  b = each(1, 12, 49, 360, 5040)
  for a in 1..=50 {
    if a.gcd(b) != 1 { continue }

    var budget = ample_budget(), solver = Solver.new(), given = List<Pair>()
    (above, below) = (whole.of(a), whole.of(b))
    factors = primes.factorize(below, edit budget)
    var cursor = solver.start(above, below, factors, edit budget)
    while solver.next_hit(edit cursor, edit budget) is some(hit) { given.push(hit.pair()) }
    expect given.sorted_by(next => next.larger.low_word()) == plain_pairs(a, b)
  }
}
