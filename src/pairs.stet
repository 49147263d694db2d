// Solves the last two terms of an expansion directly.
//
// For a/b in lowest terms, 1/x + 1/y = a/b rearranges to (ax - b)(ay - b) = b^2. So the solutions
// with x < y match the divisors u of b^2 that are below b and have u + b = 0 modulo a.
//
// There can be millions of divisors, so they aren't all tried. The primes of b are split in two,
// as b = st, which makes u = e t^2/f, where e divides s^2 and f divides t^2. The condition is then
// te + sf = 0 modulo a. One side's residues go in a hash table and the other's are looked up, which
// takes about the square root of the work.
import ./budget { Budget }
import ./primes { Factor }
import ./whole { Whole, one }

pub data Pair { smaller: Whole, larger: Whole }

// This limits memory. Past it, the other side just has more residues to look up.
const max_table_size = 1 << 18

// Holds only scratch space, so that solving doesn't allocate.
pub type Solver { table: Table = Table {}, odometer: Odometer = Odometer {} }

pub fn Solver.new() -> Solver { Solver {} }

// Returns the solution with the least `larger`, among those that `is_usable` accepts. The fraction
// a/b has to be in lowest terms, and `factors` are b's.
pub fn Solver.gentlest_pair(
  edit self,
  a: Whole,
  b: Whole,
  factors: [Factor],
  edit budget: Budget,
  is_usable: fn(Pair) -> Bool,
) -> Pair? {
  (split, table_size) = balanced_split(factors)
  (tabled, streamed) = (factors[..split], factors[split..])
  budget.spend(factors.size, b)
  (s, t) = (product(tabled), product(streamed))

  budget.spend(table_size, a)
  @table.reset(table_size)
  @odometer.each_residue(tabled, t.rem(a), a, (_, residue) => @table.add(residue))

  // The nearer u is to b, the gentler the pair.
  var best: Pair? = none, best_u = whole.zero
  minus_s = a.sub(s.rem(a)).rem(a)
  @odometer.each_residue(streamed, minus_s, a, (f_index, residue) => {
    budget.spend(1, a)
    @table.each_index_of(residue, e_index => {
      budget.spend(2 * factors.size + 1, b)
      u = divisor_at(tabled, e_index).mul(cofactor_at(streamed, f_index))
      if not best_u.is_below(u) or not u.is_below(b) { return }

      x = u.add(b).div(a)
      pair = Pair { smaller: x, larger: b.mul(x).div(u) }
      if is_usable(pair) { (best, best_u) = (pair, u) }
    })
  })

  best
}

// How many different powers of the prime divide b^2.
inline fn radix(factor: Factor) -> Int { 2 * factor.exponent + 1 }

// Returns how many of the factors go in the table, and how many divisors their square has.
fn balanced_split(factors: [Factor]) -> (Size, Size) {
  var low = 0, high = factors.size, low_count = 1, high_count = 1
  while low < high {
    if low_count <= high_count and low_count * radix(factors[low]) <= max_table_size {
      low_count *= radix(factors[low])
      low += 1
    } else {
      high -= 1
      high_count = min(high_count * radix(factors[high]), max_table_size)
    }
  }

  (low, low_count)
}

inline fn product(factors: [Factor]) -> Whole {
  var total = one
  for factor in factors { total = total.mul(factor.prime.pow(factor.exponent)) }
  total
}

// The divisors of the factors' square are numbered by their exponents, which are the digits of the
// index. The first factor's is the lowest.
inline fn divisor_at(factors: [Factor], index: Size) -> Whole {
  product_by_digits(factors, index, (_, digit) => digit)
}

// The factors' square, divided by the divisor with this index.
inline fn cofactor_at(factors: [Factor], index: Size) -> Whole {
  product_by_digits(factors, index, (factor, digit) => 2 * factor.exponent - digit)
}

inline fn product_by_digits(
  factors: [Factor],
  index: Size,
  exponent: fn(Factor, Int) -> Int,
) -> Whole {
  var total = one, rest = index
  for factor in factors {
    total = total.mul(factor.prime.pow(exponent(factor, rest % radix(factor))))
    rest /= radix(factor)
  }

  total
}

// A wheel's residue is that of the current divisor, leaving out the primes of the wheels below it.
data Wheel { turns_left: Int, residue: Whole }
type Odometer { wheels: List<Wheel> = [] }

// Visits each divisor of the factors' square in order of index, and passes on its product with
// `start`, modulo `modulus`. That takes one multiplication for each.
inline fn Odometer.each_residue<E>(
  edit self,
  factors: [Factor],
  start: Whole,
  modulus: Whole,
  visit: fn(Size, Whole) fails E,
) {
  @wheels.clear()
  for factor in factors {
    @wheels.push(Wheel { turns_left: 2 * factor.exponent, residue: start })
  }

  var index = 0, residue = copy start
  loop {
    visit(index, residue)
    index += 1

    at = @wheels.find_where(wheel => wheel.turns_left > 0) else return
    residue = @wheels[at].residue.mul_mod(factors[at].prime, modulus)
    @wheels[at] = Wheel { turns_left: @wheels[at].turns_left - 1, residue }
    for below in 0..at {
      @wheels[below] = Wheel { turns_left: 2 * factors[below].exponent, residue }
    }
  }
}

// A hash table from residues to the order in which they were added. A link is one more than an
// index into `slots`, and 0 ends a chain.
type Table { heads: List<u32> = [], slots: List<Slot> = [], hash_bits: Int = 1 }
data Slot { residue: Whole, next: u32 }

fn Table.reset(edit self, size: Size) {
  @hash_bits = u64(size).bit_width() + 2
  @heads.clear()
  @heads.grow_to(1 << @hash_bits, 0)
  @slots.clear()
}

inline fn Table.bucket(self, residue: Whole) -> Size {
  Int((residue.low_word() *% 0x9e37_79b9_7f4a_7c15) >> (64 - @hash_bits))
}

inline fn Table.add(edit self, residue: Whole) {
  bucket = @bucket(residue)
  @slots.push(Slot { residue, next: @heads[bucket] })
  @heads[bucket] = u32(@slots.size)
}

inline fn Table.each_index_of<E>(self, residue: Whole, visit: fn(Size) fails E) {
  var link = @heads[@bucket(residue)]
  while link != 0 {
    slot = @slots[link - 1]
    if slot.residue == residue { visit(link - 1) }
    link = slot.next
  }
}
