// Short ways for tests to write numbers, expansions and keys.
import big { Nat }
import ./budget { Budget }
import ./expansion { Expansion }
import ./fraction
import ./key { Key, Question, Settings }
import ./restrictions { Bound, Restrictions }
import ./tally { Sum }
import ./whole

// A plain search can keep up with numbers like these.
pub type Small = Int where 1 <= it <= 24

// No test uses up this many steps.
pub const ample = 1 << 50

pub fn nat(n: Int) -> Nat { Nat.from_u64(u64(n)) }

pub fn expansion_of(target: Str, denominators: [Int]) -> Expansion {
  Expansion.of(fraction.parse(target), denominators.map(n => nat(n)))
}

// Returns the denominators, as in "2 3 12".
pub fn spelled(expansion: Expansion) -> Text { expansion.denominators.map(n => "{n}").join(" ") }

pub fn ample_budget() -> Budget { Budget { steps_left: Int.max_value() } }

pub fn sum_of(denominators: [Int]) -> Sum {
  Sum { denominators: denominators.map(n => whole.of(n)) }
}

pub fn key_of(
  target: Str,
  max_terms: Bound,
  most: Bound? = none,
  parts: Bound? = none,
  settings: Settings = Settings { order: :length, max_shown: 3, budget: ample },
) -> Key {
  restrictions = Restrictions(most, parts)
  Key.of(Question { target: fraction.parse(target), max_terms, restrictions }, settings)
}
