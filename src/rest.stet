// What's left of a fraction as unit fractions are taken off it.
import ./fraction { Fraction }
import ./proofs/divisibility { are_coprime, gcd }
import ./proofs/splits { Split }
import ./whole { Whole, one }

// The fraction a/b, in lowest terms.
pub data Rest { a: Whole, b: Whole }

pub spec fn Rest.is_lowest(self) -> Bool { are_coprime(@a.value(), @b.value()) }

pub fn Rest.of(target: Fraction) -> Rest {
  claim result.is_lowest()
  claim every split: Split {
    target.has_split(split) == split.is_of(result.a.value(), result.b.value())
  }

  lowest = target.lowest_terms()
  Rest { a: whole.from_nat(lowest.numerator), b: whole.from_nat(lowest.denominator) }
}

// Only a divisor of what the two denominators share can cancel (Knuth, section 4.5.1).
pub inline fn Rest.minus_unit(self, denominator: Whole) -> Rest {
  spec d = denominator.value()
  claim if @is_lowest() and @b.value() < @a.value() * d {
    result.is_lowest()
      and result.a.value() * (@b.value() * d) == (@a.value() * d - @b.value()) * result.b.value()
  }

  proof if @is_lowest() and @b.value() < @a.value() * d {
    difference_is_lowest(@a.value(), @b.value(), d)
  }

  shared_part = denominator.gcd(@b.rem(denominator))
  if shared_part == one {
    return Rest { a: @a.mul(denominator).sub(@b), b: @b.mul(denominator) }
  }

  own_part = @b.div(shared_part)
  numerator = @a.mul(denominator.div(shared_part)).sub(own_part)
  canceled = shared_part.gcd(numerator.rem(shared_part))
  Rest { a: numerator.div(canceled), b: own_part.mul(denominator.div(canceled)) }
}

// The sums that `minus_unit` does, which come to the same thing if b and d share nothing.
proof fn difference_is_lowest(a: Int, b: Int, d: Int) {
  spec shared_part = gcd(b, d)
  spec numerator = a * (d / shared_part) - b / shared_part
  spec canceled = gcd(numerator, shared_part)
  spec below = b / shared_part * (d / canceled)

  require are_coprime(a, b), d > 0, b < a * d

  claim numerator > 0
    and are_coprime(numerator / canceled, below)
    and numerator / canceled * (b * d) == (a * d - b) * below

  (own_b, own_d) = (b / shared_part, d / shared_part)
  divisibility.canceling_leaves_coprime(b, d)
  divisibility.coprime_to_divisor(a, b, own_b)
  own_parts_do_not_cancel(a, own_b, own_d)

  (above, kept) = (numerator / canceled, shared_part / canceled)
  divisibility.canceling_leaves_coprime(numerator, shared_part)
  divisibility.divides_multiple(above, canceled, numerator)
  divisibility.coprime_to_product(above, own_b * own_d, kept)
  divisibility.divides_multiple(canceled, kept * own_d, d)

  // The new numerator shares nothing with any of these three.
  prove below == own_b * own_d * kept
}

proof fn own_parts_do_not_cancel(a: Int, b: Int, d: Int) {
  spec numerator = a * d - b

  require are_coprime(a, b), are_coprime(b, d), numerator > 0

  claim are_coprime(b * d, numerator)

  with_b = gcd(numerator, b)
  divisibility.coprime_either_way(a, b)
  divisibility.only_one_divides_both(b, a * d, with_b)

  with_d = gcd(numerator, d)
  divisibility.gcd_divides(numerator, d)
  divisibility.only_one_divides_both(b, d, with_d)

  divisibility.coprime_to_product(numerator, b, d)
}
