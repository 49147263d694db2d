// The steps of a depth-first walk through the expansions of one length. Two walks are made of them:
// gentlest_walk.stet finds the gentlest expansion, and counting_walk.stet counts them all.
//
// Each level chooses the least denominator that's still to come among the multiples of a *stride*.
// A stride of 1 goes through the terms in order. But a prime power of the rest's denominator has to
// divide one of them, so it can be the stride too, and under a cap it often has far fewer
// multiples.
//
// At each level, a walk calls `arrive` and then `fork`. It leaves the last two terms to the solver.
// Before those, it calls `consider` on each candidate, and goes down a branch between `choose` and
// `go_back`.
part proofs/pruning

import ./budget { Budget }
import ./pairs { Solution, Solver }
import ./primes { Factor, are_prime_powers, is_factorization }
import ./proofs/divisibility { are_coprime, divides }
import ./proofs/primality { theorems_hold }
import ./proofs/splits { Split }
import ./rest { Rest }
import ./whole { Whole, one }

// No later term may be a multiple of `stride` unless it's above `denominator`. That keeps the
// denominators distinct, and means that the walk reaches each set of them only once.
pub data Choice { denominator: Whole, stride: Whole }

// The multiples of `stride` from `first` to `last`.
pub data Candidates { first: Whole, last: Whole, stride: Whole }

// One of the candidates is the split's least multiple of the stride.
pub spec fn Candidates.lead_to(self, split: Split) -> Bool {
  any d in split.denominators { divides(@stride.value(), d) and d <= @last.value() }
    and every d in split.denominators {
      if divides(@stride.value(), d) { @first.value() <= d }
    }
}

// They start at a multiple of the stride, whose term is less than the rest.
pub spec fn Candidates.fit_in(self, rest: Rest) -> Bool {
  divides(@stride.value(), @first.value()) and rest.b.value() < rest.a.value() * @first.value()
}

spec fn has_multiple(split: Split, stride: Int) -> Bool {
  any d in split.denominators { divides(stride, d) }
}

// The factors of the rest's denominator, and the branches that go on from it.
pub data Fork { factors: List<Factor>, candidates: Candidates }

pub type Walk {
  pub budget: Budget,
  pub cap: Whole? = none,  // No denominator may be above this.
  pub readonly path: List<Choice> = [],
  pub solver: Solver = Solver.new(),
  known_primes: List<Whole> = [],  // This is scratch space.
}

pub spec fn is_under(cap: Whole?, denominator: Int) -> Bool {
  if cap is some(most) { denominator <= most.value() }
}

pub spec fn leaves_open(path: [Choice], denominator: Int) -> Bool {
  every choice in path {
    if divides(choice.stride.value(), denominator) { choice.denominator.value() < denominator }
  }
}

// The split would finish the path, with no denominator above the cap.
pub spec fn completes(
  split: Split,
  rest: Rest,
  terms_left: Int,
  path: [Choice],
  cap: Whole?,
) -> Bool {
  split.is_of(rest.a.value(), rest.b.value())
    and split.denominators.size == terms_left
    and every d in split.denominators { leaves_open(path, d) and is_under(cap, d) }
    and every choice in path { is_under(cap, choice.denominator.value()) }
}

pub fn Walk.new(budget: Budget) -> Walk { Walk { budget } }

// Begins again with an empty path, on what's left of the budget.
pub fn Walk.restart(edit self, cap: Whole?) {
  @cap = cap
  @path.clear()
}

// What it costs to subtract a term and work out the next one's range.
pub const steps_per_term = 12

// Pays for reaching this rest, and returns its candidates with a stride of 1.
pub inline fn Walk.arrive(edit self, rest: Rest, terms_left: Int) -> Candidates? {
  @budget.spend(steps_per_term, rest.b)
  @candidates_in_order(rest, terms_left)
}

// Chooses the stride. It returns none if there's no way to finish the path.
pub inline fn Walk.fork(
  edit self,
  rest: Rest,
  in_order: Candidates,
  earlier_factors: [Factor],
) -> Fork? {
  proved require rest.is_lowest() and in_order.stride == one
  proved require if theorems_hold() { are_prime_powers(earlier_factors) }

  claim @path == old @path and @cap == old @cap
  claim if succeeds { Budget.spend never failed }
  claim if succeeds and result is some(fork) {
    divides(fork.candidates.stride.value(), fork.candidates.first.value())
      and in_order.first.value() <= fork.candidates.first.value()
      and is_factorization(fork.factors, rest.b.value())
  }

  claim if succeeds and theorems_hold() {
    every split: Split {
      if completes(split, rest, split.length(), @path, @cap) and in_order.lead_to(split) {
        result is some(fork) and fork.candidates.lead_to(split)
      }
    }
  }

  factors = @factorize(rest.b, earlier_factors)
  prove every split: Split {
    if theorems_hold() and split.is_of(rest.a.value(), rest.b.value()) and split.length() > 0 {
      every factor in factors { has_multiple(split, factor.value()) }
    }
  } by {
    prime_powers_are_strides(split, rest.a.value(), rest.b.value(), factors)
  }

  candidates = try @fewest_candidates(in_order, factors)
  Fork { factors, candidates }
}

pub inline fn Walk.is_within_cap(self, denominator: Whole) -> Bool {
  claim result == is_under(@cap, denominator.value())

  not (@cap is some(cap) and cap.is_below(denominator))
}

// Pays for a candidate, and returns whether the path leaves it open.
pub inline fn Walk.consider(edit self, denominator: Whole) -> Bool {
  @budget.spend(@path.size + 1, denominator)
  is_open(@path, denominator)
}

pub inline fn Walk.choose(edit self, take choice: Choice) { @path.push(choice) }

pub inline fn Walk.go_back(edit self) { _ = @path.pop() }

pub fn is_open(path: [Choice], denominator: Whole) -> Bool {
  claim result == leaves_open(path, denominator.value())

  path.all(
    choice => choice.denominator.is_below(denominator) or not choice.stride.divides(denominator)
  )
}

// Returns what the least denominator that's still to come could be, or none if nothing.
fn Walk.candidates_in_order(self, rest: Rest, terms_left: Int) -> Candidates? {
  claim if result is some(range) {
    range.stride == one and rest.b.value() < rest.a.value() * range.first.value()
  }

  claim every split: Split {
    if rest.is_lowest() and terms_left >= 2 and completes(split, rest, terms_left, @path, @cap) {
      result is some(range) and range.lead_to(split)
    }
  }

  prove every split: Split {
    if rest.is_lowest() and terms_left >= 2 and completes(split, rest, terms_left, @path, @cap) {
      is_in_bounds(split.denominators[0], rest.a.value(), rest.b.value(), terms_left, @cap)
    }
  } by {
    least_is_in_bounds(split, rest.a.value(), rest.b.value(), @cap)
  }

  Rest { a, b } = rest
  count = whole.of(terms_left)

  // The product of the denominators is a multiple of b. This seldom excludes more than three.
  if @cap is some(cap) and terms_left <= 3 and cap.pow(terms_left).is_below(b) { return none }

  // Its term is less than the whole rest, and more than an equal share of it.
  var first = b.div(a).add(one)
  last = b.mul(count).sub(one).div(a)
  if @path.last_where(choice => choice.stride == one) is some(previous) {
    first = first.max(previous.denominator.add(one))
  }

  if @cap is some(cap) {
    // It has to leave enough for the other terms. Each is at least 1/cap, and they can't all be.
    room = a.mul(cap)
    if not b.mul(count).is_below(room) { return none }
    first = first.max(b.mul(cap).ceil_div(room.sub(b.mul(count.sub(one)))))
  }

  if last.is_below(first) { none } else { Candidates { first, last, stride: one } }
}

// Returns the multiples of b's largest prime power, if there are fewer of those than of `in_order`.
// It returns none if there aren't any.
fn Walk.fewest_candidates(self, in_order: Candidates, factors: [Factor]) -> Candidates? {
  proved require in_order.stride == one
  claim if result is some(range) {
    divides(range.stride.value(), range.first.value())
      and in_order.first.value() <= range.first.value()
  }

  claim every split: Split {
    if in_order.lead_to(split)
        and every d in split.denominators { is_under(@cap, d) }
        and every factor in factors { has_multiple(split, factor.value()) } {
      result is some(range) and range.lead_to(split)
    }
  }

  some(cap) = @cap else return in_order

  var stride = one
  for factor in factors {
    invariant stride.value() == 1 or any other in factors { other.value() == stride.value() }

    stride = stride.max(factor.prime.pow(factor.exponent))
  }

  first = in_order.first.ceil_div(stride).mul(stride)
  proof divisibility.multiples_are_apart(stride.value(), first.value())
  if cap.is_below(first) { return none }

  has_fewer = cap.sub(first).div(stride).is_below(in_order.last.sub(in_order.first))
  if has_fewer { Candidates { first, last: cap, stride } } else { in_order }
}

// Each prime of b comes from the rest before it, or from the term that was taken off that.
fn Walk.factorize(edit self, b: Whole, earlier_factors: [Factor]) -> List<Factor> {
  claim if succeeds and are_prime_powers(earlier_factors) { is_factorization(result, b.value()) }

  @known_primes.clear()
  for factor in earlier_factors { @known_primes.push(factor.prime) }
  if @path.last() is some(latest) {
    primes.add_primes(latest.denominator, edit @known_primes, edit @budget)
  }

  var factors = List<Factor>()
  primes.factorize_over(b, edit @known_primes, edit factors, edit @budget)
  factors
}
