// The methods that write a fraction down directly, with no search.
import big { Nat }
import ./arithmetic { ceiling, difference, one, quotient }
import ./expansion { Expansion, is_rising }
import ./fraction { Fraction, add_up_units }
import ./harmonic { leading_term }
import ./proofs/divisibility { divides, divides_multiple }

pub type Method = greedy | odd_greedy | engel | binary | golomb

// What the method is called for this fraction. From one of 1 or more, the last three expand only
// what `make_proper` leaves.
pub fn Method.title(self, target: Fraction) -> Text {
  claim result.ends_with(" on the rest")
    == (self is :engel | :binary | :golomb and not target.is_proper())

  suffix = if target.is_proper() { "" } else { " on the rest" }
  match self {
    :greedy => "greedy"
    :odd_greedy => "odd greedy"
    :engel => "Engel{suffix}"
    :binary => "binary{suffix}"
    :golomb => "Golomb{suffix}"
  }
}

// Why a method gave no expansion.
pub type Refusal = too_many_digits | too_many_terms | even_denominator

// A method needs limits, since a greedy denominator can have twice the digits of the one before it,
// and Golomb's method takes q - 1 terms for (q - 1)/q. The digits are those of all the
// denominators.
pub data Limits { digits: Size, terms: Size }

fn Limits.spend(edit self, denominator: Nat) {
  @terms = Size.of(@terms - 1) else fail Refusal.too_many_terms
  @digits = Size.of(@digits - denominator.decimal().size) else fail Refusal.too_many_digits
}

pub fn expand(method: Method, target: Fraction, limits: Limits) -> Expansion {
  claim if succeeds { result.target == target }
  claim if succeeds and method == :engel and target.is_proper() {
    is_engel_series(result.denominators)
  }

  lowest = target.lowest_terms()
  prove lowest.is_proper() == target.is_proper()
  var draft = Draft { above: lowest.numerator, below: lowest.denominator, left: limits }
  match method {
    :greedy => draft.greedy()
    :odd_greedy => draft.odd_greedy()
    :engel => draft.engel()
    :binary => draft.binary()
    :golomb => draft.golomb()
  }

  Expansion.of(target, draft.denominators)
}

// The denominators that have been written, and the fraction above/below that a method works on.
type Draft { above: Nat, below: Nat, left: Limits, denominators: List<Nat> = [] }

fn Draft.write(edit self, take denominator: Nat) {
  @left.spend(denominator)
  @denominators.push(denominator)
}

// Writes 1/denominator, and subtracts it. Reducing the rest would cost more than it saves.
fn Draft.take_off(edit self, denominator: Nat) {
  @write(denominator)
  @above = difference(@above.mul(denominator), @below)
  @below = @below.mul(denominator)
}

// Begins the sum with those of 1/1, 1/(1 + step) and so on that surely fit, and leaves a close call
// to the caller. Taking each off in turn would make the rest longer every time, so it counts them
// first, and only adds them up if they're within the limits.
fn Draft.take_leading(edit self, step: Int) {
  claim if (old @above).value() < (old @below).value() { succeeds and self == old self }

  if @above.compare(@below) < 0 { return }

  count = harmonic.terms_that_fit(@above, @below, step, next => @left.spend(next))
  @denominators = List.filled_by(count, at => leading_term(at, step))
  taken = add_up_units(@denominators)
  @above = difference(@above.mul(taken.denominator), taken.numerator.mul(@below))
  @below = @below.mul(taken.denominator)
}

// The least denominator above those written so far whose unit fraction fits in what's left.
fn Draft.first_fit(self) -> Nat {
  fitting = ceiling(@below, @above)
  unused = if @denominators.last() is some(last) { last.add(one) } else { one }
  if fitting.compare(unused) > 0 { fitting } else { unused }
}

// Always takes the largest unit fraction that fits.
fn Draft.greedy(edit self) {
  @take_leading(step: 1)
  while not @above.is_zero() { @take_off(@first_fit()) }
}

// The same, with odd denominators only. Their sum always has an odd denominator too.
fn Draft.odd_greedy(edit self) {
  if not @below.is_odd() { fail Refusal.even_denominator }

  @take_leading(step: 2)
  while not @above.is_zero() {
    fit = @first_fit()
    @take_off(if fit.is_odd() { fit } else { fit.add(one) })
  }
}

// The methods below need a fraction under 1. From any other, this takes 1/1, 1/2 and so on while
// they fit. What's left is smaller than each of those, so its terms can't repeat one.
fn Draft.make_proper(edit self) {
  if @above.compare(@below) < 0 { return }

  @take_leading(step: 1)

  var next = leading_term(@denominators.size, step: 1)
  while @above.mul(next).compare(@below) >= 0 {
    @take_off(next)
    next = next.add(one)
  }

  common = @above.gcd(@below)
  (@above, @below) = (quotient(@above, common), quotient(@below, common))
}

// Engel's definition: the denominators are a, a b, a b c and so on, where a <= b <= c <= ...
pub spec fn is_engel_series(denominators: [Nat]) -> Bool {
  is_rising(denominators) and every i in 1..denominators.size {
    divides(denominators[i - 1].value(), denominators[i].value())
      and factor_at(denominators, i - 1) <= factor_at(denominators, i)
  }
}

spec fn factor_at(denominators: [Nat], i: Int) -> Int {
  denominators[i].value() / if i == 0 { 1 } else { denominators[i - 1].value() }
}

// Greedy, where each denominator has to be a multiple of the one before.
fn Draft.engel(edit self) {
  spec starts_proper =
    (old @denominators).is_empty() and (old @above).value() < (old @below).value()
  claim if succeeds and starts_proper { is_engel_series(@denominators) }

  @make_proper()

  var denominator = one
  while not @above.is_zero() {
    invariant if starts_proper {
      denominator.value() == (@denominators.last() else one).value()
    }

    invariant if starts_proper {
      @above.value() < @below.value() and denominator.value() > 0 and is_engel_series(@denominators)
    }

    // The next factor can't be smaller than the last.
    invariant if starts_proper and @denominators.size > 0 {
      (factor_at(@denominators, @denominators.size - 1) - 1) * @above.value() < @below.value()
    }

    factor = ceiling(@below, @above)
    proof if starts_proper {
      divides_multiple(denominator.value(), factor.value(), denominator.value() * factor.value())
    }

    denominator = denominator.mul(factor)
    @write(denominator)
    @above = difference(@above.mul(factor), @below)
  }
}

// Writes p/q as s/2^k + r/(q 2^k), where r < q <= 2^k, and splits s and r into powers of two.
// Every denominator is below 2 q^2.
fn Draft.binary(edit self) {
  @make_proper()

  places = difference(@below, one).bit_length()
  split = @above.shl(places).div_rem(@below) else panic("a denominator isn't zero")
  for bit in 0..places {
    if split.quotient.has_bit(bit) { @write(one.shl(places - bit)) }
    if split.remainder.has_bit(bit) { @write(@below.shl(places - bit)) }
  }
}

// Closes in on p/q from both sides, down the Stern-Brocot tree. Two successive lower bounds, with
// denominators m and n, differ by exactly 1/(m n). Every denominator is below q^2.
fn Draft.golomb(edit self) {
  @make_proper()

  // These are the bounds' denominators. Each bound's distance from p/q, times q and its own
  // denominator, is kept in @above for the lower one and in `gap` for the upper one.
  var lower = one, upper = Nat.zero(), gap = @below
  while not @above.is_zero() {
    moves = quotient(difference(gap, one), @above)
    upper = upper.add(moves.mul(lower))
    gap = difference(gap, moves.mul(@above))

    next = lower.add(upper)
    @write(lower.mul(next))
    lower = next
    @above = difference(@above, gap)
  }
}
