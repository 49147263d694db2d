// Searches the expansions of one length for the one with the least largest denominator. Each find
// lowers the cap, and nothing is skipped unless it can't lead to a better expansion. So a walk that
// ends without one has ruled it out.
import ./budget { Budget }
import ./pairs { Pair, PairFilter, Solution }
import ./primes { Factor, are_prime_powers, is_factorization }
import ./proofs/divisibility
import ./proofs/primality { theorems_hold }
import ./proofs/splits { Split }
import ./rest { Rest }
import ./walk { Candidates, Choice, Fork, Walk, completes, is_open, is_under, leaves_open }
import ./whole { Whole, one }

pub type GentlestWalk {
  walk: Walk,
  pub readonly best: List<Whole>? = none,  // These are denominators, in no particular order.
}

// The walk would be wrong to skip this way of finishing its path.
spec fn GentlestWalk.wants(self, split: Split, rest: Rest, terms_left: Int) -> Bool {
  completes(split, rest, terms_left, @walk.path, @walk.cap)
}

spec fn GentlestWalk.is_exhausted(self, rest: Rest, terms_left: Int) -> Bool {
  every split: Split { not @wants(split, rest, terms_left) }
}

// Either nothing was found, or the find was under the earlier cap, and the cap is now just below
// it.
spec fn GentlestWalk.follows(self, earlier: GentlestWalk, length: Int) -> Bool {
  (@best == earlier.best and @walk.cap == earlier.walk.cap)
    or (@best is some(found)
      and @walk.cap is some(most)
      and found.size == length
      and is_under(earlier.walk.cap, most.value() + 1)
      and every d in found { d.value() <= most.value() + 1 })
}

spec fn GentlestWalk.is_path_under_cap(self) -> Bool {
  every choice in @walk.path { is_under(@walk.cap, choice.denominator.value()) }
}

pub fn GentlestWalk.new(budget: Budget) -> GentlestWalk { GentlestWalk { walk: Walk(budget) } }

pub fn GentlestWalk.steps_left(self) -> Int { @walk.budget.steps_left }

// Looks for `length` terms with no denominator above `cap`. `factors` are those of the target's
// denominator. If the budget runs out, this fails, and `best` is the best that it had found.
pub fn GentlestWalk.run(edit self, target: Rest, factors: [Factor], length: Int, cap: Whole?) {
  require length >= 2
  proved require target.is_lowest() and is_factorization(factors, target.b.value())
  claim if @best is some(found) {
    found.size == length and every d in found { is_under(cap, d.value()) }
  }

  // If it finishes, and there's any such expansion, it has found one that's at least as gentle.
  claim if succeeds and theorems_hold() {
    every split: Split {
      if split.is_of(target.a.value(), target.b.value())
          and split.length() == length
          and is_under(cap, split.largest()) {
        @best is some(found) and every d in found { d.value() <= split.largest() }
      }
    }
  }

  @best = none
  @walk.restart(cap)
  @descend(target, factors, length)
}

fn GentlestWalk.descend(edit self, rest: Rest, earlier_factors: [Factor], terms_left: Int) {
  proved require rest.is_lowest() and terms_left >= 2 and @is_path_under_cap()
  proved require if theorems_hold() { are_prime_powers(earlier_factors) }

  claim @follows(old self, old @walk.path.size + terms_left)
  claim if succeeds { @walk.path == old @walk.path }
  claim if succeeds { Budget.spend never failed }
  claim if succeeds and theorems_hold() { @is_exhausted(rest, terms_left) }

  in_order = @walk.arrive(rest, terms_left) else return
  Fork { factors, candidates } = @walk.fork(rest, in_order, earlier_factors) else return
  if terms_left == 2 {
    @finish(rest, factors)
    return
  }

  Candidates { first, last, stride } = candidates
  var denominator = copy first
  while not last.is_below(denominator) and @can_improve_with(denominator) {
    invariant @walk.path == old @walk.path and @follows(old self, @walk.path.size + terms_left)
    invariant Candidates { first: denominator, last, stride }.fit_in(rest)
    invariant every split: Split {
      if theorems_hold() and @wants(split, rest, terms_left) {
        Candidates { first: denominator, last, stride }.lead_to(split)
      }
    }

    if @walk.consider(denominator) {
      spec choice = Choice { denominator, stride }
      @walk.choose(Choice { denominator, stride })
      next = rest.minus_unit(denominator)
      @descend(next, factors, terms_left - 1)
      spec below = self
      @walk.go_back()

      // A split with this denominator would have been found down that branch.
      prove every split: Split {
        if theorems_hold() and @wants(split, rest, terms_left) {
          every d in split.denominators { d != denominator.value() }
        }
      } by {
        if split.denominators.find_where(d => d == denominator.value()) is some(at) {
          @walk.branch_covers(split, at, rest, choice, next)
          prove below.wants(split.without(at), next, terms_left - 1)
        }
      }
    }

    proof divisibility.multiples_are_apart(stride.value(), denominator.value())
    denominator = denominator.add(stride)
  }
}

// Each find lowers the cap, perhaps to below a denominator that's already on the path.
fn GentlestWalk.can_improve_with(self, denominator: Whole) -> Bool {
  claim result == (is_under(@walk.cap, denominator.value()) and @is_path_under_cap())

  some(cap) = @walk.cap else return true
  not cap.is_below(denominator) and not @walk.path.any(choice => cap.is_below(choice.denominator))
}

// A pair is kept even if the budget runs out before the solver has seen them all.
fn GentlestWalk.finish(edit self, rest: Rest, factors: [Factor]) {
  proved require rest.is_lowest()
    and is_factorization(factors, rest.b.value())
    and @is_path_under_cap()
  claim @walk.path == old @walk.path and @follows(old self, @walk.path.size + 2)
  claim if succeeds and theorems_hold() { @is_exhausted(rest, 2) }

  var gentlest: Pair? = none
  room = Room { path: @walk.path, cap: @walk.cap }
  @walk.solver.find_gentlest(
    rest.a,
    rest.b,
    factors,
    edit @walk.budget,
    edit gentlest,
    room,
  ) catch stop {
    @keep(gentlest)
    fail stop
  }

  prove every split: Split {
    if theorems_hold() and completes(split, rest, 2, @walk.path, @walk.cap) {
      gentlest is some(pair) and pair.larger.value() <= split.denominators[1]
    }
  } by {
    walk.two_terms_solve(split, rest.a.value(), rest.b.value())
  }

  @keep(gentlest)
}

fn GentlestWalk.keep(edit self, found: Pair?) {
  proved require @is_path_under_cap()
  proved require if found is some(pair) {
    pair.smaller.value() <= pair.larger.value() and is_under(@walk.cap, pair.larger.value())
  }

  claim @walk.path == old @walk.path and @follows(old self, @walk.path.size + 2)
  claim if found is some(pair) {
    not (is_under(@walk.cap, pair.larger.value()) and @is_path_under_cap())
  }

  pair = found else return

  var largest = pair.larger
  for done, choice in @walk.path {
    invariant largest.value() == pair.larger.value()
      or any other in @walk.path { other.denominator.value() == largest.value() }
    invariant pair.larger.value() <= largest.value()
      and every i in 0..done { @walk.path[i].denominator.value() <= largest.value() }

    largest = largest.max(choice.denominator)
  }

  @best = @walk.path.map(choice => choice.denominator) + [pair.smaller, pair.larger]
  @walk.cap = largest.sub(one)
}

// What the path and the cap leave for the last two terms.
data Room { path: [Choice], cap: Whole? }

Room is PairFilter {
  spec fn allows(self, solution: Solution) -> Bool {
    is_under(@cap, solution.y) and leaves_open(@path, solution.x) and leaves_open(@path, solution.y)
  }

  fn accepts(self, pair: Pair) -> Bool {
    not (@cap is some(most) and most.is_below(pair.larger))
      and is_open(@path, pair.smaller)
      and is_open(@path, pair.larger)
  }
}
