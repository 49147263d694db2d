// Greatest common divisors. The search is only complete for a fraction in lowest terms, and the
// libraries' own gcds aren't proved, so these stand in for them.
import big { Nat }
import ./proofs/divisibility {
  divides, divides_combination, divides_exactly, gcd, gcd_divides, gcd_is_greatest,
}

pub inline fn word_gcd(a: u64, b: u64) -> u64 {
  claim result == gcd(a, b)

  var x = a, y = b
  while y != 0 { (x, y) = (y, x % y) }

  x
}

// Lehmer's method, which takes many of Euclid's steps at once.
pub fn long_gcd(a: Nat, b: Nat) -> Nat {
  claim result.value() == gcd(a.value(), b.value())

  var x = copy a, y = copy b
  loop {
    invariant gcd(x.value(), y.value()) == gcd(a.value(), b.value())

    if x.to_u64() is some(m) and y.to_u64() is some(n) { return Nat.from_u64(word_gcd(m, n)) }

    if guess_steps(x, y) is some((first, second)) {
      proof steps_keep_gcd(x.value(), y.value(), first, second)
      (x, y) = (first.apply(x, y), second.apply(x, y))
    } else {
      division = x.div_rem(y) else return x
      (x, y) = (y, division.remainder)
    }
  }
}

// A remainder in Euclid's algorithm, as a sum of multiples of the two numbers that it began with.
data Combination { of_x: Int, of_y: Int }

spec fn Combination.value(self, x: Int, y: Int) -> Int { x * @of_x + y * @of_y }

fn Combination.apply(self, x: Nat, y: Nat) -> Nat {
  claim result.value() == @value(x.value(), y.value()).abs()

  (copy x).to_integer().mul_int(@of_x).add((copy y).to_integer().mul_int(@of_y)).magnitude
}

spec fn determinant(first: Combination, second: Combination) -> Int {
  first.of_x * second.of_y - first.of_y * second.of_x
}

// Runs Euclid's algorithm on the leading 62 bits, until about half of them are gone. The lower bits
// can then move the second result by less than 2^31 in that place, so it's still below y.
fn guess_steps(x: Nat, y: Nat) -> (Combination, Combination)? {
  claim if result is some((first, second)) { determinant(first, second).abs() == 1 }

  dropped = max(x.bit_length(), y.bit_length()) - 62
  var m = leading_bits(x, dropped), n = leading_bits(y, dropped)
  if n < 1 << 34 { return none }

  var first = Combination { of_x: 1, of_y: 0 }, second = Combination { of_x: 0, of_y: 1 }
  while n >= 1 << 32 {
    // Each step only changes the determinant's sign.
    invariant determinant(first, second).abs() == 1

    times = m / n
    next = Combination {
      of_x: first.of_x - times * second.of_x,
      of_y: first.of_y - times * second.of_y,
    }

    (m, n, first, second) = (n, m % n, second, next)
  }

  (first, second)
}

fn leading_bits(number: Nat, dropped: Size) -> Int {
  number.shr(dropped).to_integer().to_int() else panic("at most 62 bits are left")
}

// The steps can be undone, so they keep the common divisors even if a quotient was guessed wrong.
proof fn steps_keep_gcd(x: Int, y: Int, first: Combination, second: Combination) {
  require x >= 0, y >= 0, determinant(first, second).abs() == 1
  claim gcd(first.value(x, y).abs(), second.value(x, y).abs()) == gcd(x, y)

  if x + y == 0 { return }
  (m, n, sign) = (first.value(x, y), second.value(x, y), determinant(first, second))
  prove m * second.of_y - n * first.of_y == sign * x
  prove n * first.of_x - m * second.of_x == sign * y
  (was, now) = (gcd(x, y), gcd(m.abs(), n.abs()))

  gcd_divides(x, y)
  divides_combination(was, x, first.of_x, y, first.of_y)
  divides_combination(was, x, second.of_x, y, second.of_y)
  gcd_is_greatest(m.abs(), n.abs(), was)
  divides_exactly(was, now)

  gcd_divides(m.abs(), n.abs())
  divides_combination(now, m, second.of_y, n, -first.of_y)
  divides_combination(now, n, first.of_x, m, -second.of_x)
  gcd_is_greatest(x, y, now)
  divides_exactly(now, was)
}
