// Counts every expansion of one length that a key's restrictions allow. Its cap comes from those,
// and never falls. With `--parts`, it also skips what the bar's remaining pieces can't make. The
// stock's checks cost no steps, so they can only take it further on its budget.
part proofs/counting

import ./budget { Budget }
import ./pairs { Cursor, Pair, Solution }
import ./primes { Factor, are_prime_powers, is_factorization }
import ./proofs/divisibility { divides }
import ./proofs/primality { theorems_hold }
import ./proofs/splits { Split }
import ./rest { Rest }
import ./restrictions { Restrictions }
import ./stock { Stock }
import ./tally { Sum, Tally }
import ./walk { Candidates, Choice, Fork, Walk, completes, is_open, leaves_open, steps_per_term }
import ./whole { Whole }

pub type CountingWalk {
  walk: Walk,
  pub readonly restrictions: Restrictions,
  pub readonly tally: Tally,
}

// It has the same settings, and has lost nothing that it had counted.
pub spec fn CountingWalk.continues(self, earlier: CountingWalk) -> Bool {
  @restrictions == earlier.restrictions
    and earlier.tally.counted.is_prefix_of(@tally.counted)
    and @tally.order == earlier.tally.order
    and @tally.max_kept == earlier.tally.max_kept
}

pub fn CountingWalk.new(
  budget: Budget,
  restrictions: Restrictions,
  take tally: Tally,
) -> CountingWalk {
  CountingWalk { walk: Walk(budget), restrictions, tally }
}

pub fn CountingWalk.into_tally(take self) -> Tally { @tally }

// The split is an allowed expansion of the target, with this many terms.
pub spec fn is_sought(split: Split, target: Rest, length: Int, allowed: Restrictions) -> Bool {
  split.is_of(target.a.value(), target.b.value())
    and split.length() == length
    and allowed.allow_all(split.denominators)
}

// Adds each allowed expansion of `length` terms to the tally. If the budget runs out, this fails,
// and the tally has those that it had found.
pub fn CountingWalk.count(edit self, target: Rest, factors: [Factor], length: Int) {
  spec from = (old self).tally.counted.size

  require length >= 2
  proved require target.is_lowest() and is_factorization(factors, target.b.value())
  claim @continues(old self)
  claim if succeeds { Budget.spend never failed }

  // It counts only such expansions, and none twice.
  claim if theorems_hold() {
    are_distinct_from(@tally.counted, from) and every i in from..@tally.counted.size {
      any split: Split {
        is_sought(split, target, length, @restrictions)
          and split.denominators == @tally.counted[i].values()
      }
    }
  }

  // If it finishes, it has missed none.
  claim if succeeds and theorems_hold() {
    every split: Split {
      if is_sought(split, target, length, @restrictions) {
        any sum in @tally.counted { sum.values() == split.denominators }
      }
    }
  }

  @walk.restart(@restrictions.cap())
  proof empty_path_adds_nothing(@walk.path)
  @descend(target, factors, length, Stock.of(@restrictions))
}

pub spec fn are_distinct_from(sums: [Sum], from: Int) -> Bool {
  from >= 0 and every j in from..sums.size {
    every i in from..j { sums[i].values() != sums[j].values() }
  }
}

fn CountingWalk.descend(
  edit self,
  rest: Rest,
  earlier_factors: [Factor],
  terms_left: Int,
  pieces: Stock,
) {
  proved require rest.is_lowest() and terms_left >= 2 and @can_go_on_with(pieces)
  proved require if theorems_hold() { are_prime_powers(earlier_factors) }
  claim @counts_only_below(old self, rest, terms_left)
  claim if succeeds {
    @has_finished(old self, rest, terms_left) and Budget.spend never failed
  }

  in_order = @walk.arrive(rest, terms_left) else return
  if not pieces.might_make(rest.a, rest.b, terms_left, in_order.first) { return }

  fork = @walk.fork(rest, in_order, earlier_factors) else return
  if terms_left == 2 {
    @count_pairs(rest, fork.factors)
  } else {
    @count_branches(rest, fork, terms_left, pieces, in_order.first)
  }
}

// Goes down each of the fork's branches, for as long as the pieces that haven't had one might make
// the rest. No denominator that's still to come is below `least`.
inline fn CountingWalk.count_branches(
  edit self,
  rest: Rest,
  fork: Fork,
  terms_left: Int,
  pieces: Stock,
  least: Whole,
) {
  spec node = (old self).node(rest, terms_left)
  spec from = (old self).tally.counted.size

  proved require rest.is_lowest() and terms_left > 2 and @can_go_on_with(pieces)
  proved require fork.candidates.fit_in(rest) and is_factorization(fork.factors, rest.b.value())
  proved require @wants_only(fork.candidates, least, rest, terms_left)

  claim @counts_only_below(old self, rest, terms_left)
  claim if succeeds {
    @has_finished(old self, rest, terms_left) and Budget.spend never failed
  }

  Candidates { first, last, stride } = fork.candidates
  var denominator = copy first, untried = copy pieces
  while not last.is_below(denominator) and @walk.is_within_cap(denominator) {
    invariant @counts_only_below(old self, rest, terms_left) and @walk.path == old @walk.path
    invariant @wants_only(Candidates { first: denominator, last, stride }, least, rest, terms_left)
    invariant keeps_untried(untried, pieces, stride.value(), denominator.value())
    invariant if theorems_hold() {
      node.branched_below(@tally.counted, from, stride.value(), denominator.value())
    }

    if @walk.consider(denominator) and @restrictions.accept(denominator) {
      spec choice = Choice { denominator, stride }
      @walk.choose(Choice { denominator, stride })
      next = rest.minus_unit(denominator)
      proof stays_tidy(node.path, choice)
      proof if theorems_hold() {
        node.branch_is_new(@node(next, terms_left - 1), choice, @tally.counted, from)
      }

      untried.remove(denominator)
      @descend(next, fork.factors, terms_left - 1, untried)
      spec below = self
      @walk.go_back()

      prove every split: Split {
        if theorems_hold() and @wants(split, rest, terms_left) {
          every d in split.denominators { d != denominator.value() }
        }
      } by {
        @branch_covers(below, split, rest, terms_left, choice, next)
      }

      prove every split: Split {
        if theorems_hold() and @wants(split, rest, terms_left) {
          untried.supplies(split) and every d in split.denominators { least.value() <= d }
        }
      }

      if not untried.might_make(rest.a, rest.b, terms_left, least) { return }
    }

    prove if theorems_hold() {
      node.explains(@tally.counted, from)
        and node.branched_below(@tally.counted, from, stride.value(), denominator.value() + 1)
    }

    denominator = @restrictions.step(denominator, stride)
  }
}

fn CountingWalk.count_pairs(edit self, rest: Rest, factors: [Factor]) {
  spec node = (old self).node(rest, 2)
  spec from = (old self).tally.counted.size

  proved require rest.is_lowest()
    and is_factorization(factors, rest.b.value())
    and is_tidy(@walk.path)
  claim @continues(old self)
  claim if succeeds { Budget.spend never failed }
  claim if theorems_hold() { node.explains(@tally.counted, from) }
  claim if succeeds and theorems_hold() { @is_exhausted(rest, 2) }

  var cursor = @walk.solver.start(rest.a, rest.b, factors, edit @walk.budget)
  spec at_start = cursor
  loop {
    invariant if theorems_hold() {
      node.has_pairs_between(at_start, cursor, @tally.counted, from)
    }

    spec before = cursor
    hit = @walk.solver.next_hit(edit cursor, edit @walk.budget) else break
    if not can_use(hit.smaller, @walk.path, @restrictions) { continue }
    pair = hit.pair()
    if not can_use(pair.larger, @walk.path, @restrictions) { continue }

    // Each sum costs the same whether or not it's kept, so that --show can't change the counts.
    @walk.budget.spend(steps_per_term * (@walk.path.size + 2), pair.larger)
    sum = sum_with(@walk.path, pair)
    proof if theorems_hold() {
      node.pair_is_new(at_start, before, cursor, @tally.counted, from, pair.value(), sum)
    }

    @tally.add(sum)
  }

  prove every split: Split {
    if theorems_hold() and node.can_end_with(split) {
      any sum in @tally.counted { joins(sum.values(), @walk.path, split.denominators) }
    }
  } by {
    walk.two_terms_solve(split, rest.a.value(), rest.b.value())
    (x, y) = (split.denominators[0], split.denominators[1])
    prove node.has_pair(@tally.counted, from, Solution { x, y })
  }
}

inline fn can_use(denominator: Whole, path: [Choice], allowed: Restrictions) -> Bool {
  is_open(path, denominator) and allowed.accept(denominator)
}

fn sum_with(path: [Choice], pair: Pair) -> Sum {
  spec x = pair.smaller.value()
  spec y = pair.larger.value()
  claim if is_tidy(path) and x < y and leaves_open(path, x) and leaves_open(path, y) {
    joins(result.values(), path, [x, y])
  }

  denominators = path.map(choice => choice.denominator) + [pair.smaller, pair.larger]
  prove every i, choice in path { denominators[i] == choice.denominator }

  Sum.of(denominators)
}
