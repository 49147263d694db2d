// Short ways for tests to write numbers and expansions.
import big { Nat }
import ./budget { Budget }
import ./expansion { Expansion }
import ./fraction
import ./tally { Sum }
import ./whole

pub fn nat(n: Int) -> Nat { Nat.from_u64(u64(n)) }

pub fn expansion_of(target: Str, denominators: [Int]) -> Expansion {
  Expansion.of(fraction.parse(target), denominators.map(n => nat(n)))
}

// Returns the denominators, as in "2 3 12".
pub fn spelled(expansion: Expansion) -> Text { expansion.denominators.map(n => "{n}").join(" ") }

pub fn ample_budget() -> Budget { Budget { steps_left: Int.max_value() } }

pub fn sum_of(denominators: [Int]) -> Sum {
  Sum { denominators: denominators.map(n => whole.of(n)) }
}
