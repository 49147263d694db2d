// Which denominators a key may use.
import ./whole { Whole, one }

pub type Bound = Int where 1 <= it <= 1_000_000_000

pub type Restrictions {
  pub readonly max_denominator: Bound?,
  pub readonly parts: Bound?,
  divisors: List<Bound>,  // These are the allowed divisors of `parts`, in order, if it's given.
}

pub inline fn Restrictions.new(max_denominator: Bound?, parts: Bound?) -> Restrictions {
  some(count) = parts else return Restrictions { max_denominator, parts, divisors: [] }
  Restrictions {
    max_denominator,
    parts,
    divisors: divisors_up_to(count, max_denominator else count),
  }
}

fn divisors_up_to(number: Bound, most: Bound) -> List<Bound> {
  var found = List<Bound>()
  for small in 1..number.isqrt() + 1 {
    if number % small != 0 { continue }
    large = number / small
    if small <= most { found.push(small) }
    if small < large <= most { found.push(large) }
  }

  found.sort()
  found
}

pub inline fn Restrictions.accept(self, denominator: Whole) -> Bool {
  if @max_denominator is some(most) and whole.of(most).is_below(denominator) { return false }
  if @parts is some(count) { denominator.divides(whole.of(count)) } else { true }
}

// The largest denominator that's allowed, or none if there's no limit.
pub fn Restrictions.cap(self) -> Whole? {
  (@divisors.last() else @max_denominator).map(most => whole.of(most))
}

// How many denominators are allowed, or none if there's no limit.
pub fn Restrictions.max_terms(self) -> Int? {
  if @parts is none { @max_denominator } else { @divisors.size }
}

// From one multiple of the stride, returns the next that might be allowed.
pub inline fn Restrictions.step(self, denominator: Whole, stride: Whole) -> Whole {
  at = @divisors.partition_point(divisor => not denominator.is_below(whole.of(divisor)))
  next = @divisors.get(at) else return denominator.add(stride)
  whole.of(next).ceil_div(stride).mul(stride)
}

// A factorial up to this takes well under a millisecond, so it needs no budget.
const max_factorial = 1000

// Whether it's plain, without factoring b, that no allowed sum has it as its denominator in lowest
// terms. That would divide every common multiple of the allowed denominators.
pub fn Restrictions.rule_out(self, b: Whole) -> Bool {
  (@parts is some(count) and not b.divides(whole.of(count)))
    or (@max_denominator is some(most) and most <= max_factorial and not b.divides(factorial(most)))
}

fn factorial(n: Bound) -> Whole {
  var product = one
  for factor in 1..n + 1 { product = product.mul(whole.of(factor)) }

  product
}
