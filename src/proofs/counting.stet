// Why the walk counts each expansion once, and nothing else.
part of counting_walk

// These denominators are those of the path and the others together, in rising order.
spec fn joins(denominators: [Int], path: [Choice], others: [Int]) -> Bool {
  opaque

  splits.is_rising(denominators)
    and every d in denominators {
      others.has(d) or any choice in path { choice.denominator.value() == d }
    }
    and every d in others { denominators.has(d) }
    and every choice in path { denominators.has(choice.denominator.value()) }
}

// The split is allowed, and its sum with the path hasn't been counted.
spec fn is_missing(split: Split, path: [Choice], allowed: Restrictions, counted: [Sum]) -> Bool {
  allowed.allow_all(split.denominators)
    and every sum in counted { not joins(sum.values(), path, split.denominators) }
}

// The walk would be wrong to skip this way of finishing its path.
spec fn CountingWalk.wants(self, split: Split, rest: Rest, terms_left: Int) -> Bool {
  completes(split, rest, terms_left, @walk.path, @walk.cap)
    and is_missing(split, @walk.path, @restrictions, @tally.counted)
}

spec fn CountingWalk.is_exhausted(self, rest: Rest, terms_left: Int) -> Bool {
  every split: Split { not @wants(split, rest, terms_left) }
}

// Whatever it still wants goes through one of the candidates, and has no denominator below `least`.
spec fn CountingWalk.wants_only(
  self,
  candidates: Candidates,
  least: Whole,
  rest: Rest,
  terms_left: Int,
) -> Bool {
  every split: Split {
    if theorems_hold() and @wants(split, rest, terms_left) {
      candidates.lead_to(split) and every d in split.denominators { least.value() <= d }
    }
  }
}

// Its path is tidy, and the stock has every piece that the path and the restrictions leave.
spec fn CountingWalk.can_go_on_with(self, pieces: Stock) -> Bool {
  is_tidy(@walk.path) and every split: Split {
    if every d in split.denominators { leaves_open(@walk.path, d) and @restrictions.allow(d) } {
      pieces.supplies(split)
    }
  }
}

// `untried` has all of the pieces, except perhaps for the stride's multiples below the limit.
spec fn keeps_untried(untried: Stock, pieces: Stock, stride: Int, limit: Int) -> Bool {
  every split: Split {
    if pieces.supplies(split) and every d in split.denominators {
      if divides(stride, d) { limit <= d }
    } {
      untried.supplies(split)
    }
  }
}

// Since `earlier`, it has counted only sums that finish that walk's path, and none twice.
spec fn CountingWalk.counts_only_below(
  self,
  earlier: CountingWalk,
  rest: Rest,
  terms_left: Int,
) -> Bool {
  @continues(earlier)
    and @walk.cap == earlier.walk.cap
    and if theorems_hold() {
      earlier.node(rest, terms_left).explains(@tally.counted, earlier.tally.counted.size)
    }
}

// It's back on the earlier path, and has counted every way to finish it.
spec fn CountingWalk.has_finished(
  self,
  earlier: CountingWalk,
  rest: Rest,
  terms_left: Int,
) -> Bool {
  @walk.path == earlier.walk.path and if theorems_hold() { @is_exhausted(rest, terms_left) }
}

// Each choice is a multiple of its stride, and none is made twice.
spec fn is_tidy(path: [Choice]) -> Bool {
  opaque

  every j, choice in path {
    divides(choice.stride.value(), choice.denominator.value())
      and every i in 0..j { path[i].denominator.value() != choice.denominator.value() }
  }
}

proof fn stays_tidy(path: [Choice], choice: Choice) {
  require is_tidy(path), leaves_open(path, choice.denominator.value())
  require divides(choice.stride.value(), choice.denominator.value())
  claim is_tidy(path + [choice])
}

proof fn choice_changes_sides(all: [Int], path: [Choice], choice: Choice, others: [Int], at: Int) {
  require 0 <= at < others.size, others[at] == choice.denominator.value()
  claim if joins(all, path + [choice], others.without(at)) { joins(all, path, others) }
}

// A split that has this choice as its least multiple of the stride was counted down that branch.
proof fn CountingWalk.branch_covers(
  self,
  below: CountingWalk,
  split: Split,
  rest: Rest,
  terms_left: Int,
  choice: Choice,
  next: Rest,
) {
  spec d = choice.denominator.value()

  require @wants(split, rest, terms_left), rest.is_lowest()
  require every other in split.denominators {
    if divides(choice.stride.value(), other) { d <= other }
  }

  require next.a.value() * (rest.b.value() * d)
    == (rest.a.value() * d - rest.b.value()) * next.b.value()
  require below.walk.path == @walk.path + [choice], below.walk.cap == @walk.cap
  require below.restrictions == @restrictions, below.tally.counted == @tally.counted
  require below.is_exhausted(next, terms_left - 1)

  claim every other in split.denominators { other != d }

  if split.denominators.find_where(other => other == d) is some(at) {
    @walk.branch_covers(split, at, rest, choice, next)
    prove every sum in @tally.counted {
      not joins(sum.values(), below.walk.path, split.without(at).denominators)
    } by {
      choice_changes_sides(sum.values(), @walk.path, choice, split.denominators, at)
    }

    prove below.wants(split.without(at), next, terms_left - 1)
  }
}

proof fn empty_path_adds_nothing(path: [Choice]) {
  require path.size == 0
  claim every sum: Sum {
    every split: Split {
      if splits.is_rising(split.denominators) and joins(sum.values(), path, split.denominators) {
        sum.values() == split.denominators
      }
    }
  } by {
    same_members_sorted(sum.values(), split.denominators, (a, b) => a < b)
  }
}

// A point in the walk.
spec data Node { rest: Rest, terms_left: Int, path: List<Choice>, allowed: Restrictions }

spec fn CountingWalk.node(self, rest: Rest, terms_left: Int) -> Node {
  Node { rest, terms_left, path: @walk.path, allowed: @restrictions }
}

spec fn Node.can_use(self, denominator: Int) -> Bool {
  leaves_open(@path, denominator) and @allowed.allow(denominator)
}

spec fn Node.can_end_with(self, split: Split) -> Bool {
  split.is_of(@rest.a.value(), @rest.b.value())
    and split.length() == @terms_left
    and every d in split.denominators { @can_use(d) }
}

// The sum is the path together with an allowed way to finish it.
spec fn Node.leads_to(self, sum: Sum) -> Bool {
  opaque

  any split: Split {
    @can_end_with(split) and joins(sum.values(), @path, split.denominators)
  }
}

// It leads to each of the sums from this index on, and they're all different.
spec fn Node.explains(self, sums: [Sum], from: Int) -> Bool {
  opaque

  claim if from == sums.size { result }

  are_distinct_from(sums, from) and every i in from..sums.size { @leads_to(sums[i]) }
}

// Apart from the path, the sum has a multiple of the stride that's below the limit.
spec fn Node.has_multiple_below(self, sum: Sum, stride: Int, limit: Int) -> Bool {
  any d in sum.values() { leaves_open(@path, d) and divides(stride, d) and d < limit }
}

spec fn Node.branched_below(self, sums: [Sum], from: Int, stride: Int, limit: Int) -> Bool {
  opaque

  claim if from == sums.size { result }

  every i, sum in sums { i < from or @has_multiple_below(sum, stride, limit) }
}

// The child is where this choice leads.
spec fn Node.has_branch(self, child: Node, choice: Choice) -> Bool {
  (a, b, d) = (@rest.a.value(), @rest.b.value(), choice.denominator.value())
  is_tidy(@path)
    and d > 0
    and @can_use(d)
    and divides(choice.stride.value(), d)
    and child.path == @path + [choice]
    and child.terms_left == @terms_left - 1
    and child.allowed == @allowed
    and child.rest.b.value() > 0
    and child.rest.a.value() * (b * d) == (a * d - b) * child.rest.b.value()
}

// A sum that's down a branch has that choice as its least multiple of the stride.
proof fn Node.sum_has_one_branch(self, child: Node, choice: Choice, sum: Sum) {
  spec d = choice.denominator.value()
  spec stride = choice.stride.value()

  require @has_branch(child, choice), child.leads_to(sum)

  claim @leads_to(sum)
  claim @has_multiple_below(sum, stride, d + 1) and not @has_multiple_below(sum, stride, d)

  prove every split: Split {
    if child.can_end_with(split) and joins(sum.values(), child.path, split.denominators) {
      @leads_to(sum) and sum.values().has(d) and not @has_multiple_below(sum, stride, d)
    }
  } by {
    (a, b) = (@rest.a.value(), @rest.b.value())
    prove every other in split.denominators {
      @can_use(other) and (d < other or not divides(stride, other))
    }

    prove not @has_multiple_below(sum, stride, d)
    at = split.denominators.find_where(other => d < other) else split.length()
    split.puts_back(a, b, at, d)
    longer = split.with_term(at, d)
    choice_changes_sides(sum.values(), @path, choice, longer.denominators, at)
    prove @can_end_with(longer)
  }
}

// So whatever the walk goes on to count down a branch, it hasn't counted down an earlier one.
proof fn Node.branch_is_new(self, child: Node, choice: Choice, sums: [Sum], from: Int) {
  spec d = choice.denominator.value()
  spec stride = choice.stride.value()

  require @has_branch(child, choice), from <= sums.size
  require @explains(sums, from), @branched_below(sums, from, stride, d)

  claim every later: Tally {
    if sums.is_prefix_of(later.counted) and child.explains(later.counted, sums.size) {
      @explains(later.counted, from) and @branched_below(later.counted, from, stride, d + 1)
    }
  } by {
    all = later.counted
    prove every i in sums.size..all.size {
      @leads_to(all[i])
        and @has_multiple_below(all[i], stride, d + 1)
        and not @has_multiple_below(all[i], stride, d)
    } by {
      @sum_has_one_branch(child, choice, all[i])
    }
  }
}

// Of the usable pairs that were ahead of `first`, the sums from this index on have just those that
// `cursor` has passed.
spec fn Node.has_pairs_between(
  self,
  first: Cursor,
  cursor: Cursor,
  sums: [Sum],
  from: Int,
) -> Bool {
  every pair: Solution {
    (if cursor.has_ahead(pair) { first.has_ahead(pair) })
      and if first.has_ahead(pair) and @can_use(pair.x) and @can_use(pair.y) {
        cursor.has_ahead(pair) != @has_pair(sums, from, pair)
      }
  }
}

spec fn Node.has_pair(self, sums: [Sum], from: Int, pair: Solution) -> Bool {
  opaque

  claim if from == sums.size { not result }

  any i, sum in sums { i >= from and joins(sum.values(), @path, [pair.x, pair.y]) }
}

proof fn Node.sum_has_one_pair(self, sum: Sum, pair: Solution, other: Solution) {
  require is_tidy(@path), pair.x < pair.y, other.x < other.y, @can_use(other.x), @can_use(other.y)
  require joins(sum.values(), @path, [pair.x, pair.y])
  claim joins(sum.values(), @path, [other.x, other.y]) == (other == pair)
}

proof fn pair_is_a_split(pair: Solution, a: Int, b: Int) {
  require pair.solves(a, b)
  claim Split { denominators: [pair.x, pair.y], common: pair.x * pair.y }.is_of(a, b)
}

proof fn Node.pair_is_new(
  self,
  first: Cursor,
  before: Cursor,
  cursor: Cursor,
  sums: [Sum],
  from: Int,
  pair: Solution,
  sum: Sum,
) {
  require is_tidy(@path), @terms_left == 2, 0 <= from <= sums.size
  require @explains(sums, from), @has_pairs_between(first, before, sums, from)
  require every other: Solution {
    if first.has_ahead(other) { other.solves(@rest.a.value(), @rest.b.value()) }
  }

  require cursor.is_valid(), cursor.has_passed(before, pair), @can_use(pair.x), @can_use(pair.y)
  require if pair.x < pair.y { joins(sum.values(), @path, [pair.x, pair.y]) }

  claim @explains(sums + [sum], from) and @has_pairs_between(first, cursor, sums + [sum], from)

  pair_is_a_split(pair, @rest.a.value(), @rest.b.value())

  // The pair was still ahead of the cursor, so no earlier sum has it.
  prove not @has_pair(sums, from, pair)
  prove every other: Solution {
    if first.has_ahead(other) and @can_use(other.x) and @can_use(other.y) {
      @has_pair(sums + [sum], from, other) == (@has_pair(sums, from, other) or other == pair)
    }
  } by {
    @sum_has_one_pair(sum, pair, other)
  }
}
