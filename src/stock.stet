// The pieces of a bar that a walk can still use. A bar has so few that it pays to add up the
// largest and the smallest, and skip any branch whose rest isn't between those sums.
import ./proofs/divisibility { divides }
import ./proofs/splits { Split }
import ./restrictions { Bound, Restrictions }
import ./whole { Whole }

// Without `parts` there's no bar, and the stock never runs out.
pub type Stock { parts: Bound?, denominators: List<Bound> }
  claim @denominators.sorted((a, b) => a < b)

pub spec fn Stock.supplies(self, split: Split) -> Bool {
  opaque

  if @parts is some(count) {
    every d in split.denominators { divides(d, count) and lists(@denominators, d) }
  }
}

spec fn lists(denominators: [Bound], denominator: Int) -> Bool {
  any listed in denominators { listed == denominator }
}

pub fn Stock.of(allowed: Restrictions) -> Stock {
  claim every split: Split {
    if allowed.allow_all(split.denominators) { result.supplies(split) }
  }

  Stock { parts: allowed.parts, denominators: allowed.divisors }
}

pub inline fn Stock.remove(edit self, denominator: Whole) {
  claim every split: Split {
    if (old self).supplies(split) and every d in split.denominators { d != denominator.value() } {
      @supplies(split)
    }
  }

  at = @count_below(denominator)
  if @denominators.get(at) is some(d) and whole.of(d) == denominator {
    _ = @denominators.remove(at)
  }
}

// Returns false only if no `count` of the pieces, with denominators from `least` up, make a/b.
pub inline fn Stock.might_make(self, a: Whole, b: Whole, count: Int, least: Whole) -> Bool {
  claim every split: Split {
    if split.is_of(a.value(), b.value())
        and split.length() == count
        and @supplies(split)
        and every d in split.denominators { least.value() <= d } {
      result
    }
  } by {
    if @parts is some(parts) {
      split.is_of_over(a.value(), b.value(), parts)
      lies_between(split.denominators, @denominators[@count_below(least)..], parts)
    }
  }

  parts = @parts else return true
  usable = @denominators[@count_below(least)..]
  if usable.size < count { return false }

  most = whole.of(squares(usable[..count], parts))
  fewest = whole.of(squares(usable[usable.size - count..], parts))
  goal = a.mul(whole.of(parts))
  not b.mul(most).is_below(goal) and not goal.is_below(b.mul(fewest))
}

inline fn Stock.count_below(self, limit: Whole) -> Size {
  @denominators.partition_point(d => whole.of(d).is_below(limit))
}

// How many of the bar's squares these pieces cover.
inline fn squares(denominators: [Bound], parts: Bound) -> Int { denominators.sum(d => parts / d) }

// Any choice of pieces covers no more than as many of the largest, and no less than the smallest.
proof fn lies_between(chosen: [Int], usable: [Bound], parts: Bound) {
  require splits.is_rising(chosen), usable.sorted((a, b) => a < b)
  require every d in chosen { lists(usable, d) }

  claim chosen.size <= usable.size
  claim usable[usable.size - chosen.size..].sum(d => parts / d)
    <= splits.parts(chosen, parts)
    <= usable[..chosen.size].sum(d => parts / d)

  each_lies_between(chosen, usable)
  sums_keep_order(usable[..chosen.size], chosen, usable[usable.size - chosen.size..], parts)
}

proof fn each_lies_between(chosen: [Int], usable: [Bound]) {
  require splits.is_rising(chosen), usable.sorted((a, b) => a < b)
  require every d in chosen { lists(usable, d) }
  decreases usable.size

  claim chosen.size <= usable.size
  claim every i, d in chosen { usable[i] <= d <= usable[usable.size - chosen.size + i] }

  last = chosen.last() else return
  earlier = if last == usable[usable.size - 1] { chosen[..chosen.size - 1] } else { chosen }
  each_lies_between(earlier, usable[..usable.size - 1])
}

proof fn sums_keep_order(low: [Bound], chosen: [Int], high: [Bound], parts: Bound) {
  require low.size == chosen.size, high.size == chosen.size
  require every i, d in chosen { low[i] <= d <= high[i] }
  claim high.sum(d => parts / d) <= splits.parts(chosen, parts) <= low.sum(d => parts / d)

  if chosen.size == 0 { return }
  last = chosen.size - 1
  sums_keep_order(low[..last], chosen[..last], high[..last], parts)
  prove parts / high[last] <= splits.part(chosen[last], parts) <= parts / low[last]
}
