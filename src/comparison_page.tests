import tasks
import ./fraction

// The sums alone, with no search, and limits that let Golomb's method finish.
fn sums(target: Fraction) -> Text {
  limits = Limits { digits: 1_000_000, terms: 1_000_000 }
  compare(target, Settings { order: :length, limits, budget: 0, extra_terms: 0 }, false).text
}

fn sums_within(memory: Size, target: Fraction) -> Text {
  tasks.isolated(limits: tasks.Limits { memory }, () => sums(target))
}

// The working for this sum would take 70 MB.
test "a long sum fits in little memory if its working is left out" {
  expect sums_within(16 << 20, fraction.parse("19999/20000")).contains("Golomb: 19,999 terms")
}

type Small = Int where 1 <= it <= 6
type Large = Int where 6000 <= it <= 9000

// A fraction just below a simple one has thousands of short terms by Golomb's method, and their
// common denominator is long.
test "memory is in proportion to what's printed" (a: Small, b: Small, n: Large) {
  set_time_limit(120s)
  target = fraction.parse("{min(a, b) * n - 1}/{max(a, b) * n}")
  printed = sums(target)
  expect sums_within((1 << 20) + 40 * printed.size, target) == printed
}
