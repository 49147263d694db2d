// Solves the last two terms of an expansion directly.
//
// For a/b in lowest terms, 1/x + 1/y = a/b rearranges to (ax - b)(ay - b) = b^2. So the solutions
// with x < y match the divisors u of b^2 that are below b and have u + b = 0 modulo a.
//
// There can be millions of divisors, so they aren't all tried. The primes of b are split in two,
// as b = st, which makes u = e t^2/f, where e divides s^2 and f divides t^2. The condition is then
// te + sf = 0 modulo a. One side's residues go in a hash table and the other's are looked up, which
// takes about the square root of the work.
part proofs/numbering, proofs/solutions

import big
import ./budget { Budget }
import ./primes { Factor, are_prime_powers, product_of }
import ./proofs/divisibility { are_coprime, divides, divides_exactly, divides_multiple }
import ./proofs/primality
import ./residue_table { ResidueTable }
import ./whole { Whole, one }

pub data Pair { smaller: Whole, larger: Whole }

// Two denominators of any size.
pub spec data Solution { x: Int, y: Int }

pub spec fn Pair.value(self) -> Solution { Solution { x: @smaller.value(), y: @larger.value() } }

// 1/x + 1/y = a/b, and x is the smaller.
pub spec fn Solution.solves(self, a: Int, b: Int) -> Bool {
  opaque

  0 < @x < @y and a * @x * @y == b * (@x + @y)
}

// A solution whose larger denominator, which costs the most to work out, is left until it's needed.
pub type Hit { pub readonly smaller: Whole, u: Whole, b: Whole } where u is not :word(0)

pub spec fn Hit.value(self) -> Solution {
  opaque

  claim result.x == @smaller.value()

  x = @smaller.value()
  Solution { x, y: @b.value() * x / @u.value() }
}

pub inline fn Hit.pair(self) -> Pair {
  claim result.value() == @value()

  Pair { smaller: @smaller, larger: @b.mul(@smaller).div(@u) }
}

// Says which pairs a caller can use. `allows` says the same of those that the solver never builds.
pub trait PairFilter {
  spec allows(self, solution: Solution) -> Bool
  accepts(self, pair: Pair) -> Bool
    claim result == @allows(pair.value())
}

// This limits memory. If there are more residues to look up, they're made a block at a time.
const max_block_size = 1 << 18

// Holds only scratch space, so that solving doesn't allocate.
pub type Solver { table: ResidueTable = ResidueTable.new(), block: List<u64> = [] }

pub fn Solver.new() -> Solver { Solver {} }

// Sets `gentlest` to the gentlest usable solution, or to none. If the budget runs out, it's left as
// the gentlest so far. The fraction a/b has to be in lowest terms, and `factors` are b's.
pub fn Solver.find_gentlest(
  edit self,
  a: Whole,
  b: Whole,
  factors: [Factor],
  edit budget: Budget,
  edit gentlest: Pair?,
  filter: any PairFilter,
) {
  claim if succeeds { Budget.spend never failed }
  claim if gentlest is some(pair) {
    filter.allows(pair.value()) and pair.smaller.value() <= pair.larger.value()
  }

  // It misses no solution.
  claim if succeeds
      and are_coprime(a.value(), b.value())
      and are_prime_powers(factors)
      and product_of(factors) == b.value() {
    every solution: Solution {
      if solution.solves(a.value(), b.value()) and filter.allows(solution) {
        gentlest is some(pair) and pair.larger.value() <= solution.y
      }
    }
  }

  gentlest = none

  var cursor = @start(a, b, factors, edit budget)
  spec at_start = cursor
  loop {
    invariant @serves(cursor) and cursor.covers(budget) and cursor.continues(at_start)
    invariant if gentlest is some(best) {
      filter.allows(best.value())
        and best.smaller.value() <= best.larger.value()
        and if at_start.is_valid() { best.value().solves(a.value(), b.value()) }
    }

    invariant every solution: Solution {
      if cursor.has_ahead(solution) { at_start.has_ahead(solution) }
    }

    invariant every solution: Solution {
      if at_start.has_ahead(solution)
          and not cursor.has_ahead(solution)
          and filter.allows(solution) {
        gentlest is some(best) and best.larger.value() <= solution.y
      }
    }

    hit = @next_hit(edit cursor, edit budget) else return
    proof if gentlest is some(best) {
      nearer_is_gentler(hit.value(), best.value(), a.value(), b.value())
      nearer_is_gentler(best.value(), hit.value(), a.value(), b.value())
    }

    if gentlest is some(best) and not best.smaller.is_below(hit.smaller) { continue }

    pair = hit.pair()
    if filter.accepts(pair) { gentlest = pair }
  }
}

// How far a solver has come through the solutions for a/b. Each index counts down, so it begins
// with the largest f, where u is below b, and finds something even if the budget stops it early.
pub type Cursor {
  a: read Whole,
  b: read Whole,
  tabled: [Factor],
  inner: [Factor],
  outer: [Factor],
  minus_s: Whole,
  outer_index: Index,     // The solver holds this block.
  inner_index: Size = 0,  // This key of the block is being looked up.
  link: Size = 0,         // This leads to its next match in the table.
}

// It was started with a fraction in lowest terms, and with that denominator's factors.
pub spec fn Cursor.is_valid(self) -> Bool {
  opaque

  @layout().is_valid()
}

// This solution is still to come.
pub spec fn Cursor.has_ahead(self, solution: Solution) -> Bool {
  opaque

  claim if result { @is_valid() }

  @layout().is_valid()
    and solution.solves(@a.value(), @b.value())
    and @is_before(@layout().place_of(solution))
}

pub spec fn Cursor.is_countable(self) -> Bool { count_of(@outer) <= Int.max_value() }

// If the count of blocks had to stop at the largest Int, the budget runs out first.
pub spec fn Cursor.covers(self, budget: Budget) -> Bool {
  @is_countable() or budget.steps_left < @outer_index
}

pub spec fn Cursor.continues(self, earlier: Cursor) -> Bool {
  @is_valid() == earlier.is_valid() and @is_countable() == earlier.is_countable()
}

// Since `earlier`, it has passed this solution and no other.
pub spec fn Cursor.has_passed(self, earlier: Cursor, passed: Solution) -> Bool {
  (if @is_valid() { earlier.has_ahead(passed) }) and every solution: Solution {
    @has_ahead(solution) == (earlier.has_ahead(solution) and solution != passed)
  }
}

// Its scratch space holds this cursor's table, and any block that the cursor is partway through.
pub spec fn Solver.serves(self, cursor: Cursor) -> Bool {
  opaque

  is_table_for(@table, cursor.layout())
    and cursor.a.value() > 0
    and cursor.minus_s.value() == cursor.a.value() - cursor.layout().s() % cursor.a.value()
    and cursor.outer_index <= count_of(cursor.outer)
    and cursor.link <= count_of(cursor.tabled)
    and cursor.inner_index + min(cursor.link, 1) <= count_of(cursor.inner)
    and if cursor.inner_index > 0 or cursor.link > 0 {
      is_block_for(@block, cursor.layout(), cursor.outer_index)
        and (cursor.link == 0 or @table.keys[cursor.link - 1] == @block[cursor.inner_index])
    }
}

// The fraction a/b has to be in lowest terms, and `factors` are b's.
pub inline fn Solver.start(
  edit self,
  a: Whole,
  b: Whole,
  factors: [Factor],
  edit budget: Budget,
) -> Cursor {
  spec is_valid = are_coprime(a.value(), b.value())
    and are_prime_powers(factors)
    and product_of(factors) == b.value()
  claim if succeeds { Budget.spend never failed }
  claim if succeeds { @serves(result) and result.covers(budget) }
  claim if succeeds and is_valid { result.is_valid() }
  claim if succeeds {
    every solution: Solution {
      if result.has_ahead(solution) {
        b.value() > 0 and solution.solves(a.value(), b.value())
      } else {
        not (is_valid and result.is_countable() and solution.solves(a.value(), b.value()))
      }
    }
  }

  (tabled, sought) = cut(factors, balanced_split(factors))
  (inner, outer) = cut(sought, fitting_in_block(sought))
  budget.spend(2 * factors.size + 4, b)
  (s, t) = (product(tabled), product(sought))
  spec layout = Layout { a: a.value(), b: b.value(), tabled, inner, outer }

  // Each of the two cuts leaves sides that multiply to the whole, and share no prime.
  proof {
    product_splits(factors, tabled.size)
    product_splits(sought, inner.size)
    prove if is_valid { layout.is_valid() } by {
      primes.sides_are_coprime(factors, tabled.size)
      primes.sides_are_coprime(sought, inner.size)
    }
  }

  list_residues(tabled, t.rem(a), a, edit @table.keys, edit budget)
  @table.link_keys()
  prove every i, key in @table.keys { key == layout.tabled_key(i) }
  Cursor { a, b, tabled, inner, outer, minus_s: a.sub(s.rem(a)), outer_index: divisor_count(outer) }
}

// Returns each solution once, in no particular order, and then none.
pub inline fn Solver.next_hit(edit self, edit cursor: Cursor, edit budget: Budget) -> Hit? {
  proved require @serves(cursor) and cursor.covers(budget)
  claim if succeeds { Budget.spend never failed }
  claim if succeeds {
    @serves(cursor) and cursor.covers(budget) and cursor.continues(old cursor)
  }

  claim if succeeds {
    if result is some(hit) {
      hit.value().x <= hit.value().y and cursor.has_passed(old cursor, hit.value())
    } else {
      cursor.is_countable() and every solution: Solution { not (old cursor).has_ahead(solution) }
    }
  }

  loop {
    invariant @serves(cursor) and cursor.covers(budget) and cursor.continues(old cursor)
    invariant cursor.has_same_ahead(old cursor)

    if cursor.link != 0 {
      if @take_match(edit cursor, edit budget) is some(hit) { return hit }
    } else if cursor.inner_index > 0 {
      @seek_match(edit cursor)
    } else if cursor.outer_index > 0 {
      @next_block(edit cursor, edit budget)
    } else {
      return none
    }
  }
}

// Moves to the block's next key that's in the table, or else to the end of the block.
inline fn Solver.seek_match(self, edit cursor: Cursor) {
  proved require @serves(cursor) and cursor.link == 0
  claim @serves(cursor) and cursor.continues(old cursor) and cursor.has_same_ahead(old cursor)
  claim cursor.outer_index == old cursor.outer_index

  var at = cursor.inner_index, link: Size = 0
  while link == 0 and at > 0 {
    at -= 1
    link = @table.last_link_to(@block[at])
  }

  (cursor.inner_index, cursor.link) = (at, link)
}

inline fn Solver.next_block(edit self, edit cursor: Cursor, edit budget: Budget) {
  proved require @serves(cursor) and cursor.covers(budget)
  proved require cursor.link == 0 and cursor.inner_index == 0
  claim if succeeds { @serves(cursor) and cursor.covers(budget) }
  claim if succeeds {
    cursor.continues(old cursor) and cursor.has_same_ahead(old cursor)
  }

  cursor.outer_index -= 1
  budget.spend(2 * cursor.outer.size, cursor.b)
  first = cursor.minus_s.mul(divisor_at(cursor.outer, cursor.outer_index)).rem(cursor.a)
  list_residues(cursor.inner, first, cursor.a, edit @block, edit budget)
  prove every j, key in @block { key == cursor.layout().sought_key(j, cursor.outer_index) }
  cursor.inner_index = @block.size
}

// Moves past the match that the link leads to, and returns the solution that it gives, if any.
inline fn Solver.take_match(self, edit cursor: Cursor, edit budget: Budget) -> Hit? {
  proved require @serves(cursor) and cursor.covers(budget) and cursor.link != 0
  claim if succeeds {
    @serves(cursor) and cursor.covers(budget) and cursor.continues(old cursor)
  }

  claim if succeeds {
    if result is some(hit) {
      hit.value().x <= hit.value().y and cursor.has_passed(old cursor, hit.value())
    } else {
      cursor.has_same_ahead(old cursor)
    }
  }

  tabled_index = cursor.link - 1
  cursor.link = @table.link_before(tabled_index)
  proof cursor.passes_one_match(old cursor)

  budget.spend(2 * (cursor.tabled.size + cursor.inner.size + cursor.outer.size) + 4, cursor.b)
  cursor.hit_at(tabled_index)
}

inline fn Cursor.hit_at(self, tabled_index: Index) -> Hit? {
  spec divisor = @layout().u(tabled_index, @inner_index, @outer_index)
  claim (result is not none) == @layout().gives_pair(divisor)
  claim if result is some(hit) { hit.value() == @layout().solution(divisor) }

  u = divisor_at(@tabled, tabled_index)
    .mul(cofactor_at(@inner, @inner_index))
    .mul(cofactor_at(@outer, @outer_index))
  if not u.is_below(@b) { return none }

  // A key is only the low word of a long residue, so it can match by chance.
  (x, :word(0)) = u.add(@b).div_rem(@a) else return none
  Hit { smaller: x, u, b: @b }
}

inline fn cut(factors: [Factor], at: Size) -> ([Factor], [Factor]) {
  (factors[..at], factors[at..])
}

// How many different powers of the prime divide b^2.
inline fn radix(factor: Factor) -> Int { 2 * factor.exponent + 1 }

// How many divisors the factors' square has. No budget can pay for as many as the largest Int, so
// the count may stop there.
inline fn divisor_count(factors: [Factor]) -> Int {
  claim result == min(count_of(factors), Int.max_value())

  var count = 1
  for done, factor in factors {
    invariant count == min(count_of(factors[..done]), Int.max_value())

    count = count.saturating_mul(radix(factor))
  }

  count
}

// Returns how many of the first factors fit in a block.
fn fitting_in_block(factors: [Factor]) -> Size {
  var count = 1
  for at, factor in factors {
    count *= radix(factor)
    if count > max_block_size { return at }
  }

  factors.size
}

// Returns how many of the factors go in the table, so that the two sides are about the same size.
fn balanced_split(factors: [Factor]) -> Size {
  var low = 0, high = factors.size, low_count = 1, high_count = 1
  while low < high {
    if low_count <= high_count and low_count * radix(factors[low]) <= max_block_size {
      low_count *= radix(factors[low])
      low += 1
    } else {
      high -= 1
      high_count = high_count.saturating_mul(radix(factors[high]))
    }
  }

  low
}

inline fn product(factors: [Factor]) -> Whole {
  claim result.value() == product_of(factors)

  var total = one
  for factor in factors { total = total.mul(factor.prime.pow(factor.exponent)) }

  total
}

// The divisors of the factors' square are numbered by their exponents, which are the digits of the
// index. The first factor's is the lowest. They're never all stored, so an index can be above any
// Size.
type Index = Int where it >= 0

inline fn divisor_at(factors: [Factor], index: Index) -> Whole {
  product_by_digits(factors, index, :divisor)
}

// The factors' square, divided by the divisor with this index.
inline fn cofactor_at(factors: [Factor], index: Index) -> Whole {
  product_by_digits(factors, index, :cofactor)
}

type Side = divisor | cofactor

inline fn product_by_digits(factors: [Factor], index: Index, side: Side) -> Whole {
  claim result.value() == numbered(factors, index, side)

  var total = one, rest = index
  for done, factor in factors {
    invariant rest == index / count_of(factors[..done])

    proof big.division_by_product(index, count_of(factors[..done]), radix(factor))
    digit = rest % radix(factor)
    total = total.mul(
      factor.prime.pow(if side is :divisor { digit } else { 2 * factor.exponent - digit })
    )
    rest /= radix(factor)
  }

  total
}

// Sets `keys` to the low word of `start` times each divisor of the factors' square, modulo
// `modulus`, in order of index. Each is a prime times the one that's a `period` before it.
fn list_residues(
  factors: [Factor],
  start: Whole,
  modulus: Whole,
  edit keys: List<u64>,
  edit budget: Budget,
) {
  spec first = start.value()
  proved require first < modulus.value()
  claim if succeeds { are_keys(keys, factors, first, modulus.value()) }
  claim if succeeds { budget.steps_left < old budget.steps_left }

  count = divisor_count(factors)
  budget.spend(count, modulus)
  keys.clear()

  if modulus is :word(m) and m < 1 << 63 {
    keys.grow_to(count, start.low_word())

    var period = 1
    for done, factor in factors {
      invariant period == count_of(factors[..done]) and period <= keys.size and keys.size == count
      invariant every at in 0..period { keys[at] == residue_at(factors[..done], at, first, m) }

      multiplier = factor.prime.rem(modulus).low_word()
      multiply_onward(edit keys[..period * radix(factor)], period, multiplier, m)
      prove period * radix(factor) == count_of(factors[..done + 1])
      prove every at in 0..period * radix(factor) {
        keys[at] == residue_at(factors[..done + 1], at, first, m)
      } by {
        next_period(factors, done, at, first, m)
        if at >= period {
          divisibility.reducing_keeps_remainder(factor.prime.value(), keys[at - period], m)
        }
      }

      period *= radix(factor)
    }

    return
  }

  var residues: List<Whole> = [start]
  for done, factor in factors {
    invariant residues.size == count_of(factors[..done])
    invariant every i, residue in residues {
      residue.value() == residue_at(factors[..done], i, first, modulus.value())
    }

    period = residues.size
    prove period <= period * radix(factor) == count_of(factors[..done + 1])
    prove every i in 0..period {
      residues[i].value() == residue_at(factors[..done + 1], i, first, modulus.value())
    } by {
      next_period(factors, done, i, first, modulus.value())
    }

    for at in period..period * radix(factor) {
      invariant residues.size == at
      invariant every i, residue in residues {
        residue.value() == residue_at(factors[..done + 1], i, first, modulus.value())
      }

      proof next_period(factors, done, at, first, modulus.value())
      residues.push(residues[at - period].mul_mod(factor.prime, modulus))
    }
  }

  for residue in residues { keys.push(residue.low_word()) }
}

spec fn are_keys(keys: [u64], factors: [Factor], start: Int, modulus: Int) -> Bool {
  keys.size == count_of(factors)
    and every at, key in keys { key == residue_at(factors, at, start, modulus) % (1 << 64) }
}

// Shoup's multiplication: one division up front gives each quotient, to within 1.
inline fn multiply_onward(edit residues: [u64], period: Size, multiplier: u64, modulus: u64) {
  require multiplier < modulus < 1 << 63, 0 < period <= residues.size
  claim every i in 0..period { residues[i] == (old residues)[i] }
  claim every i in period..residues.size {
    residues[i] == Int(multiplier) * residues[i - period] % modulus
  }

  (scaled, _) = multiplier.div_wide(0, modulus)
  for at in period..residues.size {
    residues[at] = shoup_product(residues[at - period], multiplier, scaled, modulus)
  }
}

inline fn shoup_product(residue: u64, multiplier: u64, scaled: u64, modulus: u64) -> u64 {
  spec error = Int(multiplier) * (1 << 64) - Int(scaled) * modulus
  proved require 0 <= error < modulus < 1 << 63
  claim result == Int(multiplier) * residue % modulus

  quotient = residue.mul_high(scaled)
  rough = residue *% multiplier -% quotient *% modulus
  spec exact = Int(residue) * multiplier - Int(quotient) * modulus
  proof {
    low = Int(residue) * scaled - Int(quotient) * (1 << 64)
    product_grows(error, residue, modulus, (1 << 64) - 1)
    product_grows(low, modulus, (1 << 64) - 1, modulus)

    // The quotient is at most 1 too small, so the wrapping loses nothing.
    prove 0 <= exact < 2 * Int(modulus)
    if exact < modulus {
      division_is_unique(Int(multiplier) * residue, modulus, quotient, exact)
    } else {
      division_is_unique(Int(multiplier) * residue, modulus, Int(quotient) + 1, exact - modulus)
    }
  }

  min(rough, rough -% modulus)
}
