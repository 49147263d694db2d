// An expansion and its working. The methods and the search only propose denominators, and nothing
// that they propose can be printed until it has passed the check here.
import big { Nat }
import ./fraction { Fraction, quotient }
import ./proofs/divisibility { divides }
import ./proofs/splits { Split, part }

// The working isn't stored, since it can be thousands of times as long as the sum.
pub type Expansion {
  pub readonly target: Fraction,
  pub readonly common_denominator: Nat,
  pub readonly denominators: List<Nat>,
}
  claim @denominators.size > 0
  claim is_common_multiple(@common_denominator, @denominators)
  claim adds_up(@denominators, @common_denominator, @target)
  claim is_rising(@denominators)

spec fn is_common_multiple(common: Nat, denominators: [Nat]) -> Bool {
  common.value() > 0 and every d in denominators { divides(d.value(), common.value()) }
}

// The numerator of the sum, over the common denominator.
spec fn sum_over(common: Nat, denominators: [Nat]) -> Int {
  denominators.sum(d => part(d.value(), common.value()))
}

spec fn adds_up(denominators: [Nat], common: Nat, target: Fraction) -> Bool {
  sum_over(common, denominators) * target.denominator.value()
    == target.numerator.value() * common.value()
}

pub spec fn is_rising(denominators: [Nat]) -> Bool {
  every i in 1..denominators.size { denominators[i - 1].value() < denominators[i].value() }
}

pub proof fn no_denominator_repeats(expansion: Expansion, i: Int, j: Int) {
  require 0 <= i < j < expansion.denominators.size
  claim expansion.denominators[i].value() < expansion.denominators[j].value()
}

pub spec fn Expansion.split(self) -> Split {
  Split { denominators: @denominators.map(d => d.value()), common: @common_denominator.value() }
}

// So what's proved of every split is true of every expansion that passes the check.
pub proof fn every_expansion_is_a_split(expansion: Expansion) {
  claim expansion.target.has_split(expansion.split())
}

// Returns the expansion with these denominators, in any order. It panics if they aren't one, which
// would be a bug in whatever proposed them.
pub fn Expansion.of(target: Fraction, take denominators: List<Nat>) -> Expansion {
  claim result.target == target and result.length() == denominators.size
  claim any denominator in denominators { denominator.value() == result.largest() }
  claim if is_rising(denominators) { result.denominators == denominators }

  denominators.sort_with((a, b) => a.compare(b) < 0)

  var common = Nat.from_u64(1)
  for denominator in denominators {
    common = common.mul(quotient(denominator, common.gcd(denominator)))
  }

  check(target, common, denominators) else panic("a wrong expansion of {target} was proposed")
}

fn check(target: Fraction, common: Nat, take denominators: List<Nat>) -> Expansion? {
  claim (result is not none)
    == (denominators.size > 0
      and is_common_multiple(common, denominators)
      and adds_up(denominators, common, target)
      and is_rising(denominators))
  claim if result is some(checked) {
    checked.target == target and checked.denominators == denominators
  }

  if denominators.is_empty() or common.is_zero() { return none }

  var total = Nat.zero()
  for i, denominator in denominators {
    invariant total.value() == sum_over(common, denominators[..i])

    if i > 0 and denominators[i - 1].compare(denominator) >= 0 { return none }
    division = try common.div_rem(denominator)
    if not division.remainder.is_zero() { return none }
    total = total.add(division.quotient)
  }

  if total.mul(target.denominator).compare(target.numerator.mul(common)) != 0 { return none }
  Expansion { target, common_denominator: common, denominators }
}

// The numerators of the terms and of their sum, over the common denominator.
pub data Working { parts: List<Nat>, total: Nat }

pub fn Expansion.working(self) -> Working {
  spec common = @common_denominator.value()
  claim result.parts.size == @length()
  claim every i, parts in result.parts { parts.value() * @denominators[i].value() == common }
  claim result.total.value() == result.parts.sum(parts => parts.value())
  claim result.total.value() * @target.denominator.value() == @target.numerator.value() * common

  var parts = List<Nat>(), total = Nat.zero()
  for denominator in @denominators {
    share = quotient(@common_denominator, denominator)
    total = total.add(share)
    parts.push(share)
  }

  Working { parts, total }
}

pub fn Expansion.length(self) -> Size { @denominators.size }

pub spec fn Expansion.largest(self) -> Int { @denominators[@denominators.size - 1].value() }

pub fn Expansion.largest_denominator(self) -> Nat {
  claim result.value() == @largest()
  claim every d in @denominators { d.value() <= result.value() }
  claim any d in @denominators { d == result }

  @denominators[@denominators.size - 1]
}
