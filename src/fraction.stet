// The fraction that is to be expanded.
import big { Nat }
import system
import ./arithmetic { one, quotient }
import ./euclid
import ./proofs/divisibility { are_coprime, canceling_leaves_coprime }
import ./proofs/splits { Split }

// A fraction above zero, as it was written, so it needn't be in lowest terms.
pub data Fraction { numerator: Nat, denominator: Nat }
  where not numerator.is_zero() and not denominator.is_zero()

pub spec fn Fraction.has_split(self, split: Split) -> Bool {
  split.is_of(@numerator.value(), @denominator.value())
}

pub Fraction is Shown {
  fn text(self) -> Text { "{@numerator}/{@denominator}" }
}

pub table ParseError | message: LogLine {
  malformed          | "write the fraction as two whole numbers above zero, as in 5/121"
  zero_numerator     | "zero isn't a sum of unit fractions"
  zero_denominator   | "the denominator can't be zero"
}

// Reads "5/121", or a whole number such as "2".
pub fn parse(text: Str) -> Fraction {
  spec sides = text.cut('/')
  claim if succeeds {
    result.numerator.value() == value_of_digits(sides.0.trim(), 10)
      and result.denominator.value()
        == if sides.1 is some(digits) { value_of_digits(digits.trim(), 10) } else { 1 }
  }

  (above, below) = text.cut('/')
  numerator = parse_number(above)
  denominator = parse_number(below else "1")
  if denominator.is_zero() { fail ParseError.zero_denominator }
  if numerator.is_zero() { fail ParseError.zero_numerator }
  Fraction { numerator, denominator }
}

fn parse_number(text: Str) -> Nat {
  Nat.parse_decimal(text.trim(), system.no_limit) else fail ParseError.malformed
}

pub fn Fraction.is_proper(self) -> Bool {
  claim result == (@numerator.value() < @denominator.value())

  @numerator.compare(@denominator) < 0
}

pub fn Fraction.lowest_terms(self) -> Fraction {
  claim result.numerator.value() * @denominator.value()
    == @numerator.value() * result.denominator.value()
  claim are_coprime(result.numerator.value(), result.denominator.value())

  proof canceling_leaves_coprime(@numerator.value(), @denominator.value())
  common = euclid.long_gcd(@numerator, @denominator)
  Fraction { numerator: quotient(@numerator, common), denominator: quotient(@denominator, common) }
}

// Adds up unit fractions by halves, so that few of the numbers are long.
pub fn add_up_units(denominators: [Nat]) -> Fraction {
  require denominators.size > 0

  if denominators is [denominator] { return Fraction { numerator: one, denominator } }

  half = denominators.size / 2
  (first, second) = (add_up_units(denominators[..half]), add_up_units(denominators[half..]))
  common = first.denominator.gcd(second.denominator)
  first_scale = quotient(second.denominator, common)
  second_scale = quotient(first.denominator, common)
  Fraction {
    numerator: first.numerator.mul(first_scale).add(second.numerator.mul(second_scale)),
    denominator: first.denominator.mul(first_scale),
  }
}
