import ./helpers { expansion_of, nat, spelled }
import ./fraction

test "the working is over the least common denominator" {
  expansion = expansion_of("22/24", [12, 2, 3])
  expect spelled(expansion) == "2 3 12"
  expect expansion.common_denominator == nat(12)
  expect expansion.terms.map(term => term.parts) == [nat(6), nat(4), nat(1)]
  expect expansion.total_parts() == nat(11)
  expect expansion.largest_denominator() == nat(12)
}

// Each term is a denominator and its parts.
fn passes(target: Str, common: Int, terms: [(Int, Int)]) -> Bool {
  written = terms.map(((below, parts)) => Term { denominator: nat(below), parts: nat(parts) })
  check(fraction.parse(target), nat(common), written) is not none
}

test "the check refuses each kind of wrong expansion" {
  expect passes("2/3", 6, [(2, 3), (6, 1)])
  expect not passes("2/3", 6, [(3, 2), (3, 2)])  // A denominator repeats.
  expect not passes("2/3", 6, [(2, 3), (3, 2)])  // The sum is wrong.
  expect not passes("2/3", 6, [(2, 3), (5, 1)])  // The working is wrong.
  expect not passes("2/3", 0, [(2, 0), (5, 0)])  // Zeros would balance any sum.
  expect not passes("2/3", 6, [])
}
