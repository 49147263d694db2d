// Counts a key's sums by their length, and keeps only those that rank first.
import ./ranking { Order }
import ./whole { Whole }

// The denominators, in rising order. Unlike an Expansion, it's cheap to make.
pub data Sum { denominators: List<Whole> } where denominators.size > 0

// The denominators may be in any order.
pub fn Sum.of(take denominators: List<Whole>) -> Sum {
  denominators.sort_with((a, b) => a.is_below(b))
  Sum { denominators }
}

pub fn Sum.length(self) -> Size { @denominators.size }

fn Sum.largest(self) -> read Whole { @denominators[@denominators.size - 1] }

fn Sum.comes_before(self, other: Sum, order: Order) -> Bool {
  if order is :length and @length() != other.length() { return @length() < other.length() }
  if @largest() != other.largest() { return @largest().is_below(other.largest()) }
  if @length() != other.length() { return @length() < other.length() }

  for at, denominator in @denominators {
    if denominator != other.denominators[at] { return denominator.is_below(other.denominators[at]) }
  }

  false
}

pub type Tally {
  pub readonly order: Order,
  pub readonly max_kept: Size,
  pub readonly total: Int = 0,
  pub readonly counts: Map<Int, Int> = Map(),  // A length with no sums has no entry.
  kept: Heap<Sum> = Heap(),                    // The one that ranks last is on top.
}

pub fn Tally.new(order: Order, max_kept: Size) -> Tally { Tally { order, max_kept } }

pub fn Tally.add(edit self, take sum: Sum) {
  @total += 1
  @counts.increment(sum.length())

  order = @order
  if @kept.size < @max_kept {
    @kept.push(sum, (a, b) => b.comes_before(a, order))
  } else if @kept.peek() is some(last) and sum.comes_before(last, order) {
    @kept.replace_first(sum, (a, b) => b.comes_before(a, order))
  }
}

pub fn Tally.count_of_length(self, length: Int) -> Int { @counts.get(length) else 0 }

// Returns the sums that were kept, in rank order.
pub fn Tally.ranked(self) -> List<Sum> {
  var sums = copy @kept.unordered()
  sums.sort_with((a, b) => a.comes_before(b, @order))
  sums
}
