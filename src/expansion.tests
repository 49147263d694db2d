import ./helpers { expansion_of, nat, spelled }
import ./fraction

test "the working is over the least common denominator" {
  expansion = expansion_of("22/24", [12, 2, 3])
  expect spelled(expansion) == "2 3 12"
  expect expansion.common_denominator == nat(12)
  expect expansion.working() == Working { parts: [nat(6), nat(4), nat(1)], total: nat(11) }
  expect expansion.largest_denominator() == nat(12)
}

fn passes(target: Str, common: Int, denominators: [Int]) -> Bool {
  check(fraction.parse(target), nat(common), denominators.map(n => nat(n))) is not none
}

test "the check refuses each kind of wrong expansion" {
  expect passes("2/3", 6, [2, 6])
  expect not passes("2/3", 6, [3, 3])  // A denominator repeats.
  expect not passes("2/3", 6, [2, 3])  // The sum is wrong.
  expect not passes("2/3", 6, [2, 5])  // The working would round 6/5 down.
  expect not passes("2/3", 0, [2, 5])  // Zeros would balance any sum.
  expect not passes("2/3", 6, [0, 2, 6])
  expect not passes("2/3", 6, [])
}
