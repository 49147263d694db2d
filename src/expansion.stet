// An expansion and its working. The methods and the search only propose denominators, and nothing
// that they propose can be printed until it has passed the check here.
import big { Nat }
import ./arithmetic { least_common_multiple, quotient }
import ./fraction { Fraction }
import ./proofs/splits { Split }
import ./rest { Rest }
import ./whole

// Distinct unit fractions that add up to the target, by their denominators in rising order.
pub type Expansion { pub readonly target: Fraction, pub readonly denominators: List<Nat> }
  claim @denominators.size > 0
  claim @target.has_split(split_of(@denominators))
  claim is_rising(@denominators)

spec fn split_of(denominators: [Nat]) -> Split { Split.of(denominators.map(d => d.value())) }

pub spec fn is_rising(denominators: [Nat]) -> Bool {
  every i in 1..denominators.size { denominators[i - 1].value() < denominators[i].value() }
}

pub proof fn no_denominator_repeats(expansion: Expansion, i: Int, j: Int) {
  require 0 <= i < j < expansion.denominators.size
  claim expansion.denominators[i].value() < expansion.denominators[j].value()
}

pub spec fn Expansion.split(self) -> Split { split_of(@denominators) }

// Returns the expansion with these denominators, in any order. It panics if they aren't one, which
// would be a bug in whatever proposed them.
pub fn Expansion.of(target: Fraction, take denominators: List<Nat>) -> Expansion {
  claim result.target == target and result.length() == denominators.size
  claim any denominator in denominators { denominator.value() == result.largest() }
  claim if is_rising(denominators) { result.denominators == denominators }

  denominators.sort_with((a, b) => a.compare(b) < 0)
  check(target, denominators) else panic("a wrong expansion of {target} was proposed")
}

// Takes each term off in turn. In lowest terms, what's left stays about as long as one term.
fn check(target: Fraction, take denominators: List<Nat>) -> Expansion? {
  spec split = split_of(old denominators)

  claim (result is not none)
    == (denominators.size > 0 and target.has_split(split) and is_rising(denominators))
  claim if result is some(checked) {
    checked.target == target and checked.denominators == denominators
  }

  last = whole.from_nat(copy (try denominators.last()))
  if denominators[0].is_zero() { return none }
  for i in 1..denominators.size {
    if denominators[i - 1].compare(denominators[i]) >= 0 { return none }
  }

  prove splits.is_rising(split.denominators)

  var rest = Rest.of(target)
  for i in 0..denominators.size - 1 {
    invariant target.has_split(split) == split.ends_with(i, rest.a.value(), rest.b.value())

    denominator = whole.from_nat(copy denominators[i])
    proof split.term_leaves_more(i, rest.a.value(), rest.b.value())
    if not rest.b.is_below(rest.a.mul(denominator)) { return none }
    next = rest.minus_unit(denominator)
    proof split.ending_moves_on(i, rest.a.value(), rest.b.value(), next.a.value(), next.b.value())
    rest = next
  }

  proof split.term_leaves_more(denominators.size - 1, rest.a.value(), rest.b.value())
  proof rest.b.equals_by_value(rest.a.mul(last))
  if rest.a.mul(last) != rest.b { return none }
  Expansion { target, denominators }
}

// The numerators of the terms and of their sum, over the common denominator.
pub data Working { common: Nat, parts: List<Nat>, total: Nat }

// An expansion doesn't store this, since it can be thousands of times as long as the sum. Even its
// common denominator can take minutes.
pub fn Expansion.working(self) -> Working {
  claim result.common.value() > 0
  claim result.parts.size == @length()
  claim every i, parts in result.parts {
    parts.value() * @denominators[i].value() == result.common.value()
  }

  claim result.total.value() == result.parts.sum(parts => parts.value())
  claim result.total.value() * @target.denominator.value()
    == @target.numerator.value() * result.common.value()

  common = least_common_multiple(@denominators)
  var parts = List<Nat>(), total = Nat.zero()
  for done, denominator in @denominators {
    invariant total.value() == splits.parts(@split().denominators[..done], common.value())

    share = quotient(common, denominator)
    total = total.add(share)
    parts.push(share)
  }

  proof @split().is_of_over(@target.numerator.value(), @target.denominator.value(), common.value())
  Working { common, parts, total }
}

pub fn Expansion.length(self) -> Size { @denominators.size }

pub spec fn Expansion.largest(self) -> Int { @denominators[@denominators.size - 1].value() }

pub fn Expansion.largest_denominator(self) -> Nat {
  claim result.value() == @largest()
  claim every d in @denominators { d.value() <= result.value() }
  claim any d in @denominators { d == result }

  @denominators[@denominators.size - 1]
}
