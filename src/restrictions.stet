// Which denominators a key may use.
import ./arithmetic { factorial, max_factorial, product_up_to }
import ./proofs/divisibility { are_coprime, divides }
import ./proofs/splits { Split }
import ./whole { Whole }

pub type Bound = Int where 1 <= it <= 1_000_000_000

pub type Restrictions {
  pub readonly max_denominator: Bound?,
  pub readonly parts: Bound?,
  // These are the allowed divisors of `parts`, in order, if it's given.
  pub readonly divisors: List<Bound>,
}
  claim if @parts is some(count) {
    lists_divisors(@divisors, count, @max_denominator else count)
  } else {
    @divisors.size == 0
  }

spec fn lists_divisors(divisors: [Bound], number: Int, most: Int) -> Bool {
  divisors.sorted((a, b) => a < b) and every d in 1..=most {
    if divides(d, number) {
      any listed in divisors { listed == d }
    }
  }
}

pub spec fn Restrictions.allow(self, denominator: Int) -> Bool {
  (if @max_denominator is some(most) { denominator <= most })
    and if @parts is some(count) { divides(denominator, count) }
}

pub spec fn Restrictions.allow_all(self, denominators: [Int]) -> Bool {
  every d in denominators { @allow(d) }
}

pub inline fn Restrictions.new(max_denominator: Bound?, parts: Bound?) -> Restrictions {
  some(count) = parts else return Restrictions { max_denominator, parts, divisors: [] }
  Restrictions {
    max_denominator,
    parts,
    divisors: divisors_up_to(count, max_denominator else count),
  }
}

fn divisors_up_to(number: Bound, most: Bound) -> List<Bound> {
  claim lists_divisors(result, number, most)

  var found = List<Bound>()
  for small in 1..number.isqrt() + 1 {
    invariant every d in 1..small {
      if divides(d, number) {
        (d > most or any listed in found { listed == d })
          and (number / d > most or any listed in found { listed == number / d })
      }
    }

    if number % small != 0 { continue }
    large = number / small
    if small <= most { found.push(small) }
    if small < large <= most { found.push(large) }
  }

  prove every d in 1..=most {
    if divides(d, number) {
      any listed in found { listed == d }
    }
  } by {
    divisibility.divides_multiple(number / d, d, number)
  }

  found.sort()
  found
}

pub fn Restrictions.allow_everything(self) -> Bool { @max_denominator is none and @parts is none }

pub inline fn Restrictions.accept(self, denominator: Whole) -> Bool {
  claim result == @allow(denominator.value())

  if @max_denominator is some(most) and whole.of(most).is_below(denominator) { return false }
  if @parts is some(count) { denominator.divides(whole.of(count)) } else { true }
}

// The largest denominator that's allowed, or none if there's no limit.
pub fn Restrictions.cap(self) -> Whole? {
  claim every split: Split {
    every d in split.denominators {
      if @allow(d) and result is some(most) { d <= most.value() }
    }
  }

  (@divisors.last() else @max_denominator).map(most => whole.of(most))
}

// How many denominators are allowed, or none if there's no limit.
pub fn Restrictions.max_terms(self) -> Int? {
  claim every split: Split {
    if splits.is_rising(split.denominators)
        and every d in split.denominators { d > 0 and @allow(d) }
        and result is some(most) {
      split.length() <= most
    }
  } by {
    if @parts is none {
      pigeonhole_in_range(split.denominators, d => d, 1, (result else 0) + 1)
    } else {
      keys = @divisors.map(listed => Int(listed))
      pigeonhole(split.denominators, d => d, keys)
    }
  }

  if @parts is none { @max_denominator } else { @divisors.size }
}

// From one multiple of the stride, returns the next that might be allowed.
pub inline fn Restrictions.step(self, denominator: Whole, stride: Whole) -> Whole {
  proved require divides(stride.value(), denominator.value())
  claim divides(stride.value(), result.value()) and denominator.value() < result.value()
  claim every d in denominator.value() + 1..result.value() {
    not (divides(stride.value(), d) and @allow(d))
  }

  at = @divisors.partition_point(divisor => not denominator.is_below(whole.of(divisor)))
  next = @divisors.get(at) else return denominator.add(stride)
  whole.of(next).ceil_div(stride).mul(stride)
}

// Whether it's plain, without factoring b, that no allowed sum has it as its denominator in lowest
// terms. That would divide every common multiple of the allowed denominators.
pub fn Restrictions.rule_out(self, b: Whole) -> Bool {
  claim every a: Whole {
    every split: Split {
      if split.is_of(a.value(), b.value())
          and are_coprime(a.value(), b.value())
          and @allow_all(split.denominators) {
        not result
      }
    }
  } by {
    if @parts is some(count) { split.divides_multiples(a.value(), b.value(), count) }
    if @max_denominator is some(most) {
      split.divides_multiples(a.value(), b.value(), product_up_to(most))
    }
  }

  (@parts is some(count) and not b.divides(whole.of(count)))
    or (@max_denominator is some(most) and most <= max_factorial and not b.divides(factorial(most)))
}
