// The search's numbers. Most fit in a machine word, where arithmetic needs no allocation. The rest
// move to a long integer, so that the search never has to skip a branch because of an overflow.
import big { Nat }
import ./euclid
import ./proofs/divisibility

// A whole number, 0 or more. Each has just one form, so `==` compares values.
pub type Whole = word(u64) | long(Frozen<Long>)

pub data Long { nat: Nat } where nat.limbs.size > 1

pub const zero: Whole = :word(0)
pub const one: Whole = :word(1)

pub spec fn Whole.value(self) -> Int {
  claim result >= 0
  claim (self is :word(_)) == (result < 1 << 64)

  proof if self is :long(n) { top_limb_counts(n.nat.limbs[1..]) }

  match self {
    :word(n) => n
    :long(n) => n.nat.value()
  }
}

proof fn top_limb_counts(limbs: [u64]) {
  require limbs.size > 0, limbs[limbs.size - 1] != 0
  claim big.limbs_value(limbs) > 0
}

pub proof fn Whole.equals_by_value(self, other: Whole) {
  claim (self == other) == (@value() == other.value())

  if self is :long(a) and other is :long(b) { a.nat.equals_by_value(b.nat) }
}

pub inline fn of(n: Int) -> Whole {
  require n >= 0

  :word(u64(n))
}

pub fn from_nat(take nat: Nat) -> Whole {
  claim result.value() == (old nat).value()

  if nat.to_u64() is some(n) { :word(n) } else { :long(Frozen.of(Long { nat })) }
}

pub fn Whole.to_nat(self) -> Nat {
  claim result.value() == @value()

  match self {
    :word(n) => Nat.from_u64(n)
    :long(n) => n.nat
  }
}

// How many machine words the number takes.
pub inline fn Whole.width(self) -> Size {
  if self is :long(n) { n.nat.limbs.size } else { 1 }
}

pub inline fn Whole.low_word(self) -> u64 {
  claim result == @value() % (1 << 64)

  match self {
    :word(n) => n
    :long(n) => n.nat.limbs[0]
  }
}

// Calls `f` on the two numbers as long integers, and copies neither if it's one already.
fn widened<R: Owned>(a: Whole, b: Whole, f: fn(Nat, Nat) -> R) -> R {
  match a {
    :long(x) => if b is :long(y) { f(x.nat, y.nat) } else { f(x.nat, b.to_nat()) }
    :word(_) => if b is :long(y) { f(a.to_nat(), y.nat) } else { f(a.to_nat(), b.to_nat()) }
  }
}

pub inline fn Whole.is_below(self, other: Whole) -> Bool {
  claim result == (@value() < other.value())

  if self is :word(a) and other is :word(b) { return a < b }
  widened(self, other, (a, b) => a.compare(b) < 0)
}

pub inline fn Whole.min(self, other: Whole) -> Whole {
  claim result.value() == min(@value(), other.value())

  if other.is_below(self) { other } else { self }
}

pub inline fn Whole.max(self, other: Whole) -> Whole {
  claim result.value() == max(@value(), other.value())

  if @is_below(other) { other } else { self }
}

pub inline fn Whole.add(self, other: Whole) -> Whole {
  claim result.value() == @value() + other.value()

  if self is :word(a) and other is :word(b) and a.checked_add(b) is some(sum) { return :word(sum) }
  widened(self, other, (a, b) => from_nat(a.add(b)))
}

// Panics if `other` is the larger.
pub inline fn Whole.sub(self, other: Whole) -> Whole {
  claim result.value() == @value() - other.value()

  if self is :word(a) and other is :word(b) { return :word(a - b) }
  widened(self, other, (a, b) => from_nat(a.checked_sub(b) else panic("a negative difference")))
}

pub inline fn Whole.mul(self, other: Whole) -> Whole {
  claim result.value() == @value() * other.value()

  if self is :word(a) and other is :word(b) and a.checked_mul(b) is some(n) { return :word(n) }
  widened(self, other, (a, b) => from_nat(a.mul(b)))
}

// Returns the quotient and the remainder. Panics if the divisor is zero.
pub inline fn Whole.div_rem(self, divisor: Whole) -> (Whole, Whole) {
  claim divisor.value() > 0
    and result.0.value() == @value() / divisor.value()
    and result.1.value() == @value() % divisor.value()

  if self is :word(a) and divisor is :word(b) { return (:word(a / b), :word(a % b)) }
  division = widened(self, divisor, (a, b) => a.div_rem(b) else panic("a division by zero"))
  (from_nat(division.quotient), from_nat(division.remainder))
}

pub inline fn Whole.div(self, divisor: Whole) -> Whole { @div_rem(divisor).0 }
pub inline fn Whole.rem(self, divisor: Whole) -> Whole { @div_rem(divisor).1 }

pub inline fn Whole.divides(self, multiple: Whole) -> Bool {
  claim result == divisibility.divides(@value(), multiple.value())

  multiple.rem(self) is :word(0)
}

pub inline fn Whole.ceil_div(self, divisor: Whole) -> Whole {
  claim divisor.value() > 0 and result.value() == @value().ceil_div(divisor.value())
  claim (result.value() - 1) * divisor.value() < @value() <= result.value() * divisor.value()

  (quotient, remainder) = @div_rem(divisor)
  if remainder is :word(0) { quotient } else { quotient.add(one) }
}

pub inline fn Whole.mul_mod(self, other: Whole, modulus: Whole) -> Whole {
  claim modulus.value() > 0 and result.value() == @value() * other.value() % modulus.value()

  if self is :word(a) and other is :word(b) and modulus is :word(m) and a.mul_high(b) < m {
    return :word(a.mul_high(b).div_wide(a *% b, m).1)
  }

  @mul(other).rem(modulus)
}

pub inline fn Whole.pow(self, exponent: Size) -> Whole {
  claim result.value() == @value().power(exponent)

  proof powers_agree(@value(), exponent)
  if self is :word(n) and n.checked_pow(exponent) is some(power) { return :word(power) }
  from_nat(@to_nat().pow(exponent))
}

proof fn powers_agree(base: Int, exponent: Int) {
  claim big.power(base, exponent) == base.power(exponent)
}

pub fn Whole.pow_mod(self, exponent: Whole, modulus: Whole) -> Whole {
  claim modulus.value() > 0 and result.value() == @value().power(exponent.value()) % modulus.value()

  proof powers_agree(@value(), exponent.value())
  :word(bits) = exponent else return from_nat(
    big.pow_mod(@to_nat(), exponent.to_nat(), modulus.to_nat()) else panic("no modulus")
  )

  var power = one.rem(modulus), square = @rem(modulus)
  for bit in 0..bits.bit_width() {
    invariant square.value() == @value().power(1 << bit) % modulus.value()
    invariant power.value() == @value().power(Int(bits) % (1 << bit)) % modulus.value()

    proof {
      next_bit(bits, bit)
      divisibility.powers_multiply(@value(), Int(bits) % (1 << bit), 1 << bit, modulus.value())
      divisibility.powers_multiply(@value(), 1 << bit, 1 << bit, modulus.value())
    }

    if (bits >> bit) & 1 == 1 { power = power.mul_mod(square, modulus) }
    square = square.mul_mod(square, modulus)
  }

  power
}

proof fn next_bit(bits: u64, bit: Int) {
  require 0 <= bit < 64
  claim Int(bits) % (1 << (bit + 1))
    == Int(bits) % (1 << bit) + if (bits >> bit) & 1 == 1 { 1 << bit } else { 0 }
}

pub fn Whole.gcd(self, other: Whole) -> Whole {
  claim result.value() == divisibility.gcd(@value(), other.value())

  if self is :word(a) and other is :word(b) { return :word(euclid.word_gcd(a, b)) }
  widened(self, other, (a, b) => from_nat(euclid.long_gcd(a, b)))
}
