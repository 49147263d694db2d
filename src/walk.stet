// Searches the expansions of one length, depth first, for the one with the least largest
// denominator. Nothing is skipped unless it can't lead to a better expansion, so a walk that ends
// without one has ruled it out. A walk with a tally counts every expansion instead, so its finds
// never lower the cap.
//
// Each level chooses the least denominator that's still to come among the multiples of a *stride*.
// A stride of 1 goes through the terms in order. But a prime power of the rest's denominator has to
// divide one of them, so it can be the stride too, and under a cap it often has far fewer
// multiples.
part proofs/counting, proofs/pruning

import ./budget { Budget }
import ./pairs { Cursor, Pair, PairFilter, Solution, Solver }
import ./primes { Factor, are_prime_powers, is_factorization }
import ./proofs/divisibility { are_coprime, divides }
import ./proofs/primality { theorems_hold }
import ./proofs/splits { Split }
import ./rest as remainder { Rest }
import ./restrictions { Restrictions }
import ./stock { Stock }
import ./tally { Sum, Tally }
import ./whole { Whole, one }

// No later term may be a multiple of `stride` unless it's above `denominator`. That keeps the
// denominators distinct, and means that the walk reaches each set of them only once.
data Choice { denominator: Whole, stride: Whole }

// The multiples of `stride` from `first` to `last`.
data Candidates { first: Whole, last: Whole, stride: Whole }

// One of the candidates is the split's least multiple of the stride.
spec fn Candidates.lead_to(self, split: Split) -> Bool {
  any d in split.denominators { divides(@stride.value(), d) and d <= @last.value() }
    and every d in split.denominators {
      if divides(@stride.value(), d) { @first.value() <= d }
    }
}

spec fn has_multiple(split: Split, stride: Int) -> Bool {
  any d in split.denominators { divides(stride, d) }
}

pub type Walk {
  pub budget: Budget,
  pub readonly best: List<Whole>? = none,  // These are denominators, in no particular order.
  pub readonly tally: Tally? = none,
  pub readonly restrictions: Restrictions = Restrictions(none, none),
  cap: Whole? = none,  // No denominator may be above this.
  path: List<Choice> = [],
  solver: Solver = Solver.new(),
  known_primes: List<Whole> = [],  // This is scratch space.
}

pub spec fn is_under(cap: Whole?, denominator: Int) -> Bool {
  if cap is some(most) { denominator <= most.value() }
}

spec fn leaves_open(path: [Choice], denominator: Int) -> Bool {
  every choice in path {
    if divides(choice.stride.value(), denominator) { choice.denominator.value() < denominator }
  }
}

// The split would finish the path, with no denominator above the cap.
spec fn completes(split: Split, rest: Rest, terms_left: Int, path: [Choice], cap: Whole?) -> Bool {
  split.is_of(rest.a.value(), rest.b.value())
    and split.denominators.size == terms_left
    and every d in split.denominators { leaves_open(path, d) and is_under(cap, d) }
    and every choice in path { is_under(cap, choice.denominator.value()) }
}

// These denominators are those of the path and the others together, in rising order.
spec fn joins(denominators: [Int], path: [Choice], others: [Int]) -> Bool {
  opaque

  splits.is_rising(denominators)
    and every d in denominators {
      others.has(d) or any choice in path { choice.denominator.value() == d }
    }
    and every d in others { denominators.has(d) }
    and every choice in path { denominators.has(choice.denominator.value()) }
}

// The sums in the tally, if there is one.
pub spec fn Walk.counted(self) -> List<Sum> {
  if @tally is some(kept) { kept.counted } else { [] }
}

// The split is allowed, and its sum with the path hasn't been counted.
spec fn is_missing(split: Split, path: [Choice], allowed: Restrictions, counted: [Sum]) -> Bool {
  allowed.allow_all(split.denominators)
    and every sum in counted { not joins(sum.values(), path, split.denominators) }
}

// The walk would be wrong to skip this way of finishing its path.
spec fn Walk.wants(self, split: Split, rest: Rest, terms_left: Int) -> Bool {
  completes(split, rest, terms_left, @path, @cap)
    and is_missing(split, @path, @restrictions, @counted())
}

spec fn Walk.is_exhausted(self, rest: Rest, terms_left: Int) -> Bool {
  every split: Split { not @wants(split, rest, terms_left) }
}

// It has the same settings, and has lost nothing that it had counted.
pub spec fn Walk.continues(self, earlier: Walk) -> Bool {
  @restrictions == earlier.restrictions
    and earlier.counted().is_prefix_of(@counted())
    and if earlier.tally is some(was) {
      @tally is some(now) and now.order == was.order and now.max_kept == was.max_kept
    } else {
      @tally is none
    }
}

// Either nothing was found, or the find was under the earlier cap, and the cap is now just below
// it.
spec fn Walk.follows(self, earlier: Walk, length: Int) -> Bool {
  (@best == earlier.best and @cap == earlier.cap)
    or (@best is some(found)
      and @cap is some(most)
      and found.size == length
      and is_under(earlier.cap, most.value() + 1)
      and every d in found { d.value() <= most.value() + 1 })
}

spec fn Walk.is_path_under_cap(self) -> Bool {
  every choice in @path { is_under(@cap, choice.denominator.value()) }
}

pub fn Walk.new(budget: Budget) -> Walk { Walk { budget } }

// Looks for `length` terms with no denominator above `cap`. `factors` are those of the target's
// denominator. If the budget runs out, this fails, and `best` is the best that it had found.
pub fn Walk.run(edit self, target: Rest, factors: [Factor], length: Int, cap: Whole?) {
  require length >= 2
  proved require @tally is none
    and @restrictions.max_denominator is none
    and @restrictions.parts is none
  proved require @best is none
    and target.is_lowest()
    and is_factorization(factors, target.b.value())
  claim if @best is some(found) {
    found.size == length and every d in found { is_under(cap, d.value()) }
  }

  // If it finishes, and there's any such expansion, it has found one that's at least as gentle.
  claim if succeeds and theorems_hold() {
    every split: Split {
      if split.is_of(target.a.value(), target.b.value())
          and split.length() == length
          and is_under(cap, split.largest()) {
        @best is some(found) and every d in found { d.value() <= split.largest() }
      }
    }
  }

  @cap = cap
  @path.clear()
  @descend(target, factors, length, Stock.of(@restrictions))
}

pub fn Walk.with_tally(budget: Budget, restrictions: Restrictions, take tally: Tally) -> Walk {
  Walk { budget, tally, restrictions }
}

pub fn Walk.into_tally(take self) -> Tally { @tally else panic("this walk has a tally") }

// The split is an allowed expansion of the target, with this many terms.
pub spec fn is_sought(split: Split, target: Rest, length: Int, allowed: Restrictions) -> Bool {
  split.is_of(target.a.value(), target.b.value())
    and split.length() == length
    and allowed.allow_all(split.denominators)
}

// Adds each allowed expansion of `length` terms to the tally. If the budget runs out, this fails,
// and the tally has those that it had found.
pub fn Walk.count(edit self, target: Rest, factors: [Factor], length: Int) {
  spec from = (old self).counted().size

  require length >= 2
  proved require @tally is not none
    and target.is_lowest()
    and is_factorization(factors, target.b.value())
  claim @continues(old self)
  claim if succeeds { Budget.spend never failed }

  // It counts only such expansions, and none twice.
  claim if theorems_hold() {
    are_distinct_from(@counted(), from) and every i in from..@counted().size {
      any split: Split {
        is_sought(split, target, length, @restrictions)
          and split.denominators == @counted()[i].values()
      }
    }
  }

  // If it finishes, it has missed none.
  claim if succeeds and theorems_hold() {
    every split: Split {
      if is_sought(split, target, length, @restrictions) {
        any sum in @counted() { sum.values() == split.denominators }
      }
    }
  }

  @cap = @restrictions.cap()
  @path.clear()
  proof empty_path_adds_nothing(@path)
  @descend(target, factors, length, Stock.of(@restrictions))
}

pub spec fn are_distinct_from(sums: [Sum], from: Int) -> Bool {
  from >= 0 and every j in from..sums.size {
    every i in from..j { sums[i].values() != sums[j].values() }
  }
}

// What it costs to subtract a term and work out the next one's range.
const steps_per_term = 12

fn Walk.descend(edit self, rest: Rest, earlier_factors: [Factor], terms_left: Int, pieces: Stock) {
  spec node = (old self).node(rest, terms_left)
  spec from = (old self).counted().size

  proved require rest.is_lowest() and terms_left >= 2 and @is_path_under_cap() and is_tidy(@path)
  proved require if theorems_hold() { are_prime_powers(earlier_factors) }
  proved require every split: Split {
    if every d in split.denominators { leaves_open(@path, d) and @restrictions.allow(d) } {
      pieces.supplies(split)
    }
  }

  claim @follows(old self, old @path.size + terms_left)
  claim if succeeds { @path == old @path }
  claim if succeeds { Budget.spend never failed }
  claim if succeeds and theorems_hold() { @is_exhausted(rest, terms_left) }
  claim @continues(old self) and (@tally is none or @cap == old @cap)
  claim if theorems_hold() { node.explains(@counted(), from) }

  @budget.spend(steps_per_term, rest.b)
  in_order = @candidates_in_order(rest, terms_left) else return

  // The stock's checks cost no steps, so they can only take a walk further on its budget.
  if not pieces.might_make(rest.a, rest.b, terms_left, in_order.first) { return }

  factors = @factorize(rest.b, earlier_factors)
  prove every split: Split {
    if theorems_hold() and completes(split, rest, terms_left, @path, @cap) {
      every factor in factors { has_multiple(split, factor.value()) }
    }
  } by {
    prime_powers_are_strides(split, rest.a.value(), rest.b.value(), factors)
  }

  Candidates { first, last, stride } = @fewest_candidates(in_order, factors) else return

  if terms_left == 2 {
    if @tally is none { @finish(rest, factors) } else { @count_pairs(rest, factors) }
    return
  }

  var denominator = copy first, untried = copy pieces
  while not last.is_below(denominator) and @can_improve_with(denominator) {
    invariant @path == old @path and @follows(old self, @path.size + terms_left)
    invariant @continues(old self) and (@tally is none or @cap == old @cap)
    invariant divides(stride.value(), denominator.value())
      and rest.b.value() < rest.a.value() * denominator.value()
    invariant every split: Split {
      if theorems_hold() and @wants(split, rest, terms_left) {
        Candidates { first: denominator, last, stride }.lead_to(split)
      }
    }

    invariant if theorems_hold() {
      node.explains(@counted(), from)
        and node.branched_below(@counted(), from, stride.value(), denominator.value())
    }

    invariant every split: Split {
      if pieces.supplies(split) and every d in split.denominators {
        if divides(stride.value(), d) { denominator.value() <= d }
      } {
        untried.supplies(split)
      }
    }

    @budget.spend(@path.size + 1, denominator)
    if can_use(denominator, @path, @restrictions) {
      @path.push(Choice { denominator, stride })
      spec choice = Choice { denominator, stride }
      next = rest.minus_unit(denominator)
      proof stays_tidy(node.path, choice)
      proof if theorems_hold() {
        node.branch_is_new(@node(next, terms_left - 1), choice, @counted(), from)
      }

      untried.remove(denominator)
      @descend(next, factors, terms_left - 1, untried)
      spec below = self
      _ = @path.pop()

      prove every split: Split {
        if theorems_hold() and @wants(split, rest, terms_left) {
          every d in split.denominators { d != denominator.value() }
        }
      } by {
        @branch_covers(below, split, rest, terms_left, choice, next)
      }

      prove every split: Split {
        if theorems_hold() and @wants(split, rest, terms_left) {
          untried.supplies(split) and in_order.lead_to(split)
        }
      }

      if not untried.might_make(rest.a, rest.b, terms_left, in_order.first) { return }
    }

    prove if theorems_hold() {
      node.explains(@counted(), from)
        and node.branched_below(@counted(), from, stride.value(), denominator.value() + 1)
    }

    denominator = @restrictions.step(denominator, stride)
  }
}

// Each find lowers the cap, perhaps to below a denominator that's already on the path.
fn Walk.can_improve_with(self, denominator: Whole) -> Bool {
  claim result == (is_under(@cap, denominator.value()) and @is_path_under_cap())

  some(cap) = @cap else return true
  not cap.is_below(denominator) and not @path.any(choice => cap.is_below(choice.denominator))
}

fn is_open(path: [Choice], denominator: Whole) -> Bool {
  claim result == leaves_open(path, denominator.value())

  path.all(
    choice => choice.denominator.is_below(denominator) or not choice.stride.divides(denominator)
  )
}

// Returns what the least denominator that's still to come could be, or none if nothing.
fn Walk.candidates_in_order(self, rest: Rest, terms_left: Int) -> Candidates? {
  claim if result is some(range) {
    range.stride == one and rest.b.value() < rest.a.value() * range.first.value()
  }

  claim every split: Split {
    if rest.is_lowest() and terms_left >= 2 and completes(split, rest, terms_left, @path, @cap) {
      result is some(range) and range.lead_to(split)
    }
  }

  prove every split: Split {
    if rest.is_lowest() and terms_left >= 2 and completes(split, rest, terms_left, @path, @cap) {
      is_in_bounds(split.denominators[0], rest.a.value(), rest.b.value(), terms_left, @cap)
    }
  } by {
    least_is_in_bounds(split, rest.a.value(), rest.b.value(), @cap)
  }

  Rest { a, b } = rest
  count = whole.of(terms_left)

  // The product of the denominators is a multiple of b. This seldom excludes more than three.
  if @cap is some(cap) and terms_left <= 3 and cap.pow(terms_left).is_below(b) { return none }

  // Its term is less than the whole rest, and more than an equal share of it.
  var first = b.div(a).add(one)
  last = b.mul(count).sub(one).div(a)
  if @path.last_where(choice => choice.stride == one) is some(previous) {
    first = first.max(previous.denominator.add(one))
  }

  if @cap is some(cap) {
    // It has to leave enough for the other terms. Each is at least 1/cap, and they can't all be.
    room = a.mul(cap)
    if not b.mul(count).is_below(room) { return none }
    first = first.max(b.mul(cap).ceil_div(room.sub(b.mul(count.sub(one)))))
  }

  if last.is_below(first) { none } else { Candidates { first, last, stride: one } }
}

// Returns the multiples of b's largest prime power, if there are fewer of those than of `in_order`.
// It returns none if there aren't any.
fn Walk.fewest_candidates(self, in_order: Candidates, factors: [Factor]) -> Candidates? {
  proved require in_order.stride == one
  claim if result is some(range) {
    divides(range.stride.value(), range.first.value())
      and in_order.first.value() <= range.first.value()
  }

  claim every split: Split {
    if in_order.lead_to(split)
        and every d in split.denominators { is_under(@cap, d) }
        and every factor in factors { has_multiple(split, factor.value()) } {
      result is some(range) and range.lead_to(split)
    }
  }

  some(cap) = @cap else return in_order

  var stride = one
  for factor in factors {
    invariant stride.value() == 1 or any other in factors { other.value() == stride.value() }

    stride = stride.max(factor.prime.pow(factor.exponent))
  }

  first = in_order.first.ceil_div(stride).mul(stride)
  proof divisibility.multiples_are_apart(stride.value(), first.value())
  if cap.is_below(first) { return none }

  has_fewer = cap.sub(first).div(stride).is_below(in_order.last.sub(in_order.first))
  if has_fewer { Candidates { first, last: cap, stride } } else { in_order }
}

// Each prime of b comes from the rest before it, or from the term that was taken off that.
fn Walk.factorize(edit self, b: Whole, earlier_factors: [Factor]) -> List<Factor> {
  claim if succeeds and are_prime_powers(earlier_factors) { is_factorization(result, b.value()) }

  @known_primes.clear()
  for factor in earlier_factors { @known_primes.push(factor.prime) }
  if @path.last() is some(latest) {
    primes.add_primes(latest.denominator, edit @known_primes, edit @budget)
  }

  var factors = List<Factor>()
  primes.factorize_over(b, edit @known_primes, edit factors, edit @budget)
  factors
}

// A pair is kept even if the budget runs out before the solver has seen them all.
fn Walk.finish(edit self, rest: Rest, factors: [Factor]) {
  proved require rest.is_lowest()
    and is_factorization(factors, rest.b.value())
    and @is_path_under_cap()
  claim @path == old @path and @follows(old self, @path.size + 2)
  claim if succeeds and theorems_hold() { @is_exhausted(rest, 2) }

  var gentlest: Pair? = none
  room = Room { path: @path, cap: @cap }
  @solver.find_gentlest(rest.a, rest.b, factors, edit @budget, edit gentlest, room) catch stop {
    @keep(gentlest)
    fail stop
  }

  prove every split: Split {
    if theorems_hold() and completes(split, rest, 2, @path, @cap) {
      gentlest is some(pair) and pair.larger.value() <= split.denominators[1]
    }
  } by {
    two_terms_solve(split, rest.a.value(), rest.b.value())
  }

  @keep(gentlest)
}

fn Walk.keep(edit self, found: Pair?) {
  proved require @is_path_under_cap()
  proved require if found is some(pair) {
    pair.smaller.value() <= pair.larger.value() and is_under(@cap, pair.larger.value())
  }

  claim @path == old @path and @follows(old self, @path.size + 2)
  claim if found is some(pair) {
    not (is_under(@cap, pair.larger.value()) and @is_path_under_cap())
  }

  pair = found else return

  var largest = pair.larger
  for done, choice in @path {
    invariant largest.value() == pair.larger.value()
      or any other in @path { other.denominator.value() == largest.value() }
    invariant pair.larger.value() <= largest.value()
      and every i in 0..done { @path[i].denominator.value() <= largest.value() }

    largest = largest.max(choice.denominator)
  }

  @best = @path.map(choice => choice.denominator) + [pair.smaller, pair.larger]
  @cap = largest.sub(one)
}

fn Walk.count_pairs(edit self, rest: Rest, factors: [Factor]) {
  spec node = (old self).node(rest, 2)
  spec from = (old self).counted().size

  proved require rest.is_lowest() and is_factorization(factors, rest.b.value()) and is_tidy(@path)
  claim @continues(old self)
  claim if succeeds { Budget.spend never failed }
  claim if theorems_hold() { node.explains(@counted(), from) }
  claim if succeeds and theorems_hold() { @is_exhausted(rest, 2) }

  edit finds = @tally else panic("this walk has a tally")
  var cursor = @solver.start(rest.a, rest.b, factors, edit @budget)
  spec at_start = cursor
  loop {
    invariant @solver.serves(cursor) and cursor.covers(@budget) and cursor.continues(at_start)
    invariant if theorems_hold() {
      node.has_pairs_between(at_start, cursor, finds.counted, from)
    }

    invariant if theorems_hold() { node.explains(finds.counted, from) }

    spec before = cursor
    hit = @solver.next_hit(edit cursor, edit @budget) else break
    if not can_use(hit.smaller, @path, @restrictions) { continue }
    pair = hit.pair()
    if not can_use(pair.larger, @path, @restrictions) { continue }

    // Each sum costs the same whether or not it's kept, so that --show can't change the counts.
    @budget.spend(steps_per_term * (@path.size + 2), pair.larger)
    sum = sum_with(@path, pair)
    proof if theorems_hold() {
      node.pair_is_new(at_start, before, cursor, finds.counted, from, pair.value(), sum)
    }

    finds.add(sum)
  }

  prove every split: Split {
    if theorems_hold() and node.can_end_with(split) {
      any sum in finds.counted { joins(sum.values(), @path, split.denominators) }
    }
  } by {
    two_terms_solve(split, rest.a.value(), rest.b.value())
    (x, y) = (split.denominators[0], split.denominators[1])
    prove node.has_pair(finds.counted, from, Solution { x, y })
  }
}

inline fn can_use(denominator: Whole, path: [Choice], allowed: Restrictions) -> Bool {
  is_open(path, denominator) and allowed.accept(denominator)
}

fn sum_with(path: [Choice], pair: Pair) -> Sum {
  spec x = pair.smaller.value()
  spec y = pair.larger.value()
  claim if is_tidy(path) and x < y and leaves_open(path, x) and leaves_open(path, y) {
    joins(result.values(), path, [x, y])
  }

  denominators = path.map(choice => choice.denominator) + [pair.smaller, pair.larger]
  prove every i, choice in path { denominators[i] == choice.denominator }

  Sum.of(denominators)
}

// What the path and the cap leave for the last two terms.
data Room { path: [Choice], cap: Whole? }

Room is PairFilter {
  spec fn allows(self, solution: Solution) -> Bool {
    is_under(@cap, solution.y) and leaves_open(@path, solution.x) and leaves_open(@path, solution.y)
  }

  fn accepts(self, pair: Pair) -> Bool {
    not (@cap is some(most) and most.is_below(pair.larger))
      and is_open(@path, pair.smaller)
      and is_open(@path, pair.larger)
  }
}
