// Counts a key's sums by their length, and keeps only those that rank first.
part proofs/ordering

import ./proofs/splits
import ./ranking { Order }
import ./whole { Whole }

// The denominators, in rising order. Unlike an Expansion, it's cheap to make.
pub data Sum { denominators: List<Whole> } where denominators.size > 0

pub spec fn Sum.values(self) -> List<Int> { @denominators.map(d => d.value()) }

// The denominators may be in any order.
pub fn Sum.of(take denominators: List<Whole>) -> Sum {
  claim result.length() == denominators.size
  claim every d in denominators { result.values().has(d.value()) }
  claim every value in result.values() {
    any d in denominators { d.value() == value }
  }

  claim if denominators.all_distinct(d => d.value()) { splits.is_rising(result.values()) }

  denominators.sort_with((a, b) => a.is_below(b))
  Sum { denominators }
}

pub fn Sum.length(self) -> Size { @denominators.size }

fn Sum.largest(self) -> read Whole { @denominators[@denominators.size - 1] }

// The order of a key, for two lists of denominators that are each in rising order.
pub spec fn ranks_before(a: [Int], b: [Int], order: Order) -> Bool {
  opaque

  (a_largest, b_largest) = (a.last() else 0, b.last() else 0)
  if a.size == b.size and a_largest == b_largest { return wins_tie(a, b) }
  match order {
    :length => a.size < b.size or (a.size == b.size and a_largest < b_largest)
    :denominator => a_largest < b_largest or (a_largest == b_largest and a.size < b.size)
  }
}

// Where they first differ, a has the smaller denominator.
spec fn wins_tie(a: [Int], b: [Int]) -> Bool {
  any at in 0..min(a.size, b.size) {
    a[at] < b[at] and every i in 0..at { a[i] == b[i] }
  }
}

fn Sum.comes_before(self, other: Sum, order: Order) -> Bool {
  claim result == ranks_before(@values(), other.values(), order)
  claim never panics
  claim terminates

  proof @largest().equals_by_value(other.largest())
  if order is :length and @length() != other.length() { return @length() < other.length() }
  if @largest() != other.largest() { return @largest().is_below(other.largest()) }
  if @length() != other.length() { return @length() < other.length() }

  for at, denominator in @denominators {
    invariant every i in 0..at { @values()[i] == other.values()[i] }

    proof denominator.equals_by_value(other.denominators[at])
    if denominator != other.denominators[at] { return denominator.is_below(other.denominators[at]) }
  }

  false
}

pub type Tally {
  pub readonly order: Order,
  pub readonly max_kept: Size,
  pub readonly total: Int = 0,
  pub readonly counts: Map<Int, Int> = Map(),  // A length with no sums has no entry.
  kept: Heap<Sum> = Heap(),                    // The one that ranks last is on top.
  pub readonly counted: ProofOnly<List<Sum>> = proof_only([]),
  left_out: ProofOnly<List<Sum>> = proof_only([]),
}
  claim @total == @counted.size
  claim every length: Int {
    (@counts.get(length) else 0) == @counted.count(sum => sum.denominators.size == length)
  }
  claim every _, count in @counts { count > 0 }
  claim @kept.size == min(@max_kept, @total)
  claim are_first(@kept.items(), @left_out, @counted, @order)
  claim is_heap(@kept.items(), (a, b) => b.comes_before(a, @order))

// `kept` and `left_out` make up all that were counted, and none that's left out beats one that's
// kept.
spec fn are_first(kept: [Sum], left_out: [Sum], counted: [Sum], order: Order) -> Bool {
  is_permutation(kept + left_out, counted) and every loser in left_out {
    every sum in kept { not ranks_before(loser.values(), sum.values(), order) }
  }
}

pub fn Tally.new(order: Order, max_kept: Size) -> Tally { Tally { order, max_kept } }

pub fn Tally.add(edit self, take sum: Sum) {
  claim @counted == old @counted + [sum] and @order == old @order and @max_kept == old @max_kept

  @total += 1
  @counts.increment(sum.length())
  @counted = proof_only(@counted + [sum])

  order = @order
  proof ranking_is_an_order(order)
  prove is_strict_weak_order(@kept.items() + [sum], (a, b) => b.comes_before(a, order))
  prove is_strict_weak_order(@kept.items(), (a, b) => b.comes_before(a, order))
  proof heap_root_is_minimum(@kept.items(), (a, b) => b.comes_before(a, order))
  if @kept.size < @max_kept {
    @kept.push(sum, (a, b) => b.comes_before(a, order))
  } else if @kept.peek() is some(last) and sum.comes_before(last, order) {
    @left_out = proof_only(@left_out + [last])
    prove is_strict_weak_order(
      @kept.items().with_item_at(0, sum),
      (a, b) => b.comes_before(a, order),
    )
    @kept.replace_first(sum, (a, b) => b.comes_before(a, order))
  } else {
    @left_out = proof_only(@left_out + [sum])
  }
}

pub fn Tally.count_of_length(self, length: Int) -> Int {
  claim result == @counted.count(sum => sum.denominators.size == length)

  @counts.get(length) else 0
}

// Returns the least length of any sum that was counted, kept or not.
pub fn Tally.fewest_terms(self) -> Int? {
  claim (result is none) == (@counted.size == 0)
  claim if result is some(fewest) {
    any sum in @counted { sum.denominators.size == fewest }
      and every sum in @counted { fewest <= sum.denominators.size }
  }

  prove every sum in @counted { @counts.has(sum.denominators.size) }

  @counts.keys().min()
}

// Returns the sums that were kept, in rank order.
pub fn Tally.ranked(self) -> List<Sum> {
  claim result.size == min(@max_kept, @total)
  claim every sum in result { @counted.has(sum) }
  claim if @counted.all_distinct(sum => sum.values()) {
    every j in 0..result.size {
      every i in 0..j { ranks_before(result[i].values(), result[j].values(), @order) }
    }
  }

  claim every other in @counted {
    any sum in result { sum.values() == other.values() }
      or (result.size == @max_kept
        and every sum in result { ranks_before(sum.values(), other.values(), @order) })
  }

  proof ranking_is_an_order(@order)
  var sums = copy @kept.unordered()
  sums.sort_with((a, b) => a.comes_before(b, @order))
  prove are_first(sums, @left_out, @counted, @order)

  sums
}
