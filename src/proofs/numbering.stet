// The solver's numbering of the divisors of a square.
part of pairs

spec fn count_of(factors: [Factor]) -> Int {
  claim result >= 1

  last = factors.last() else return 1
  count_of(factors[..factors.size - 1]) * (2 * last.exponent + 1)
}

spec fn numbered(factors: [Factor], index: Int, side: Side) -> Int {
  claim result >= 0

  last = factors.last() else return 1
  earlier = factors[..factors.size - 1]
  digit = index / count_of(earlier) % (2 * last.exponent + 1)
  exponent = if side is :divisor { digit } else { 2 * last.exponent - digit }
  proof power_grows_with_base(0, last.prime.value(), exponent)
  numbered(earlier, index, side) * last.prime.value().power(exponent)
}

proof fn higher_digits_are_ignored(factors: [Factor], index: Int, higher: Int) {
  require index >= 0, higher >= 0
  claim numbered(factors, index + higher * count_of(factors), :divisor)
    == numbered(factors, index, :divisor)

  if factors.last() is some(last) {
    earlier = factors[..factors.size - 1]
    (period, base) = (count_of(earlier), 2 * last.exponent + 1)
    higher_digits_are_ignored(earlier, index, higher * base)
    division_is_unique(
      index + higher * count_of(factors),
      period,
      index / period + higher * base,
      index % period,
    )
  }
}

// How `list_residues` extends its list with the factor at `done`.
proof fn next_period(factors: [Factor], done: Int, at: Int, start: Int, modulus: Int) {
  require 0 <= done < factors.size, 0 <= at < count_of(factors[..done + 1]), start >= 0, modulus > 0
  claim residue_at(factors[..done + 1], at, start, modulus)
    == if at < count_of(factors[..done]) {
      residue_at(factors[..done], at, start, modulus)
    } else {
      residue_at(factors[..done + 1], at - count_of(factors[..done]), start, modulus)
        * factors[done].prime.value() % modulus
    }

  (earlier, so_far, prime) = (factors[..done], factors[..done + 1], factors[done].prime.value())
  (period, base) = (count_of(earlier), 2 * factors[done].exponent + 1)
  quotient_bound(at, period, base)
  prove numbered(so_far, at, :divisor) == numbered(earlier, at, :divisor) * prime.power(at / period)
  if at >= period {
    higher_digits_are_ignored(earlier, at - period, 1)
    division_is_unique(at - period, period, at / period - 1, at % period)
    before = numbered(so_far, at - period, :divisor)
    prove before == numbered(earlier, at, :divisor) * prime.power(at / period - 1)
  }
}

spec fn residue_at(factors: [Factor], index: Int, start: Int, modulus: Int) -> Int {
  opaque

  claim if start >= 0 and modulus > 0 { 0 <= result < modulus }

  if modulus > 0 { start * numbered(factors, index, :divisor) % modulus } else { 0 }
}
