import ./fraction
import ./helpers { nat, spelled }
import ./methods { Method }
import ./model

const billion = 1_000_000_000

fn finds(target: Str, extra_terms: Size = 0) -> List<Text> {
  findings = search(fraction.parse(target), billion, extra_terms)
  expect findings.stopped == []
  findings.finds.map(find => spelled(find))
}

test "well-known shortest expansions" {
  expect finds("5/121") == ["33 121 363"]
  expect finds("22/24") == ["2 4 6"]
  expect finds("3/21", 5) == ["7"]
  expect finds("2") == ["1 2 3 6"]
}

// These are from OEIS A097048 and A097049.
test "the first fractions that need 2, 3, 4, 5 and 6 terms" {
  for at, target in ["2/3", "4/5", "8/11", "16/17", "77/79"] {
    expect search(fraction.parse(target), billion, 0).finds.map(find => find.length()) == [at + 2]
  }
}

test "more terms are reported only if they're gentler" {
  expect finds("4/5", 0) == ["2 5 10"]
  expect finds("4/5", 3) == ["2 5 10"]
  expect finds("3/7", 0) == ["4 7 28"]
  expect finds("3/7", 1) == ["4 7 28", "6 7 14 21"]
}

test "a denominator that can't be factored rules out only one term" {
  findings = search(fraction.parse("2/1000000000000000012000000000000000027"), 10_000, 2)
  expect not findings.is_factored and findings.finds.is_empty()
  expect findings.is_finished(1) and not findings.is_finished(2)
}

test "a fraction that's too large for any length ends with the budget" {
  findings = search(fraction.parse("1000000000000"), 10_000, 2)
  expect findings.finds.is_empty() and findings.stopped.has(findings.lengths_tried)
}

// This asks the model about the labels themselves, wherever the budget happens to run out.
test "no label is ever false, whatever the budget" (p: u8, q: u8, steps: u16, extra_terms: u8) {
  below = Int(q) % 16 + 1
  above = Int(p) % below + 1
  target = Fraction { numerator: nat(above), denominator: nat(below) }
  findings = search(target, Int(steps) % 4000, Int(extra_terms) % 3)

  var candidates = copy findings.finds
  for method in [Method.greedy, :engel, :binary, :golomb] {
    candidates.push(methods.expand(method, target, methods.Limits { digits: 1000, terms: 100 }))
  }

  for expansion in candidates {
    if findings.is_shortest(expansion) {
      for length in 1..expansion.length() {
        expect model.least_largest(above, below, length) is none
      }
    }

    if findings.gentlest_up_to(expansion) is some(most) {
      largest = expansion.largest_denominator().to_integer().to_int() else panic("too large")
      for length in 1..=most {
        expect model.least_largest(above, below, length, most: largest - 1) is none
      }
    }
  }
}

test "with enough budget, the first find is called shortest and the last gentlest" {
  for q in 2..=16 {
    for p in 2..q {
      if p.gcd(q) != 1 { continue }
      findings = search(Fraction { numerator: nat(p), denominator: nat(q) }, billion, 2)
      (first, last) = (findings.finds[0], findings.finds[findings.finds.size - 1])
      expect findings.is_shortest(first)
      expect findings.gentlest_up_to(last) == first.length() + 2
    }
  }
}

// The denominator is the product of the first 20 primes, and has millions of pairs.
test "a pair is kept when the budget runs out among the divisors" {
  findings = search(fraction.parse("73/557940830126698960967415390"), 3_000_000, 0)
  expect findings.stopped == [2] and findings.finds.map(find => find.length()) == [2]
  expect findings.is_shortest(findings.finds[0])
}

// The square of the product of the primes below 300 has 3^62 divisors. Below 400, even the solver's
// blocks of them are too many to count in an Int.
test "a denominator with very many primes is stopped by the budget" {
  var below = nat(1)
  for n in 2..each(300, 400) {
    if below.gcd(nat(n)) == nat(1) { below = below.mul(nat(n)) }
  }

  findings = search(Fraction { numerator: nat(3001), denominator: below }, 1_500_000, 0)
  expect findings.stopped.has(2)
}
