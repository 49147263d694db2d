// An expansion and its working. The methods and the search only propose denominators, and nothing
// that they propose can be printed until it has passed the check here.
import big { Nat }
import ./fraction { Fraction, quotient }
import ./proofs/divisibility
import ./proofs/splits { Split }

// The unit fraction 1/denominator, which is `parts` over the expansion's common denominator.
pub data Term { denominator: Nat, parts: Nat }

pub type Expansion {
  pub readonly target: Fraction,
  pub readonly common_denominator: Nat,
  pub readonly terms: List<Term>,
}
  claim @terms.size > 0
  claim is_rewritten_exactly(@terms, @common_denominator)
  claim adds_up(@terms, @common_denominator, @target)
  claim is_rising(@terms)

// Each 1/denominator equals parts/common.
spec fn is_rewritten_exactly(terms: [Term], common: Nat) -> Bool {
  common.value() > 0 and every term in terms {
    term.parts.value() * term.denominator.value() == common.value()
  }
}

// The total of the parts, over the common denominator, equals the target.
spec fn adds_up(terms: [Term], common: Nat, target: Fraction) -> Bool {
  terms.sum(term => term.parts.value()) * target.denominator.value()
    == target.numerator.value() * common.value()
}

spec fn is_rising(terms: [Term]) -> Bool {
  every i in 1..terms.size {
    terms[i - 1].denominator.value() < terms[i].denominator.value()
  }
}

pub proof fn no_denominator_repeats(expansion: Expansion, i: Int, j: Int) {
  require 0 <= i < j < expansion.terms.size
  claim expansion.terms[i].denominator.value() < expansion.terms[j].denominator.value()
}

pub spec fn Expansion.split(self) -> Split {
  Split {
    denominators: @terms.map(term => term.denominator.value()),
    common: @common_denominator.value(),
  }
}

// So what's proved of every split is true of every expansion that passes the check.
pub proof fn every_expansion_is_a_split(expansion: Expansion) {
  claim expansion.target.has_split(expansion.split())

  common = expansion.common_denominator.value()
  prove every term in expansion.terms {
    divisibility.divides(term.denominator.value(), common)
      and splits.part(term.denominator.value(), common) == term.parts.value()
  } by {
    divisibility.divides_multiple(term.denominator.value(), term.parts.value(), common)
  }
}

// Returns the expansion with these denominators, in any order. It panics if they aren't one, which
// would be a bug in whatever proposed them.
pub fn Expansion.of(target: Fraction, take denominators: List<Nat>) -> Expansion {
  claim result.target == target and result.length() == denominators.size
  claim any denominator in denominators { denominator.value() == result.largest() }

  denominators.sort_with((a, b) => a.compare(b) < 0)

  var common = Nat.from_u64(1)
  for denominator in denominators {
    common = common.mul(quotient(denominator, common.gcd(denominator)))
  }

  terms =
    denominators.map(denominator => { Term { denominator, parts: quotient(common, denominator) } })

  check(target, common, terms) else panic("a wrong expansion of {target} was proposed")
}

fn check(target: Fraction, common: Nat, take terms: List<Term>) -> Expansion? {
  claim (result is not none)
    == (terms.size > 0
      and is_rewritten_exactly(terms, common)
      and adds_up(terms, common, target)
      and is_rising(terms))
  claim if result is some(checked) { checked.target == target and checked.terms == terms }

  if terms.is_empty() or common.is_zero() { return none }
  for i, term in terms {
    if term.parts.mul(term.denominator).compare(common) != 0 { return none }
    if i > 0 and terms[i - 1].denominator.compare(term.denominator) >= 0 { return none }
  }

  total = add_parts(terms)
  if total.mul(target.denominator).compare(target.numerator.mul(common)) != 0 { return none }
  Expansion { target, common_denominator: common, terms }
}

fn add_parts(terms: [Term]) -> Nat {
  claim result.value() == terms.sum(term => term.parts.value())

  var total = Nat.zero()
  for term in terms { total = total.add(term.parts) }
  total
}

// The numerator of the sum, over the common denominator.
pub fn Expansion.total_parts(self) -> Nat {
  claim result.value() * @target.denominator.value()
    == @target.numerator.value() * @common_denominator.value()

  add_parts(@terms)
}

pub fn Expansion.length(self) -> Size { @terms.size }

pub spec fn Expansion.largest(self) -> Int { @terms[@terms.size - 1].denominator.value() }

pub fn Expansion.largest_denominator(self) -> Nat {
  claim result.value() == @largest()
  claim every term in @terms { term.denominator.value() <= result.value() }
  claim any term in @terms { term.denominator == result }

  @terms[@terms.size - 1].denominator
}
