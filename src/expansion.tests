import ./helpers { expansion_of, nat, spelled }
import ./fraction

test "the working is over the least common denominator" {
  expansion = expansion_of("22/24", [12, 2, 3])
  expect spelled(expansion) == "2 3 12"
  expect expansion.working()
    == Working { common: nat(12), parts: [nat(6), nat(4), nat(1)], total: nat(11) }
  expect expansion.largest_denominator() == nat(12)
}

fn passes(target: Str, denominators: [Int]) -> Bool {
  check(fraction.parse(target), denominators.map(n => nat(n))) is not none
}

test "the check refuses each kind of wrong expansion" {
  expect passes("2/3", [2, 6])
  expect not passes("2/3", [3, 3])              // A denominator repeats.
  expect not passes("2/3", [2, each(3, 5, 7)])  // The sum is wrong.
  expect not passes("2/3", [2, 6, 7])           // Nothing is left for the last term.
  expect not passes("2/3", [1, 2])              // A term is more than what's left.
  expect not passes("2/3", [0, 2, 6])
  expect not passes("2/3", [])
}
