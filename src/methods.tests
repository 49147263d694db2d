import ./fraction
import ./helpers { nat, spelled }

const roomy = Limits { digits: 100_000, terms: 1000 }

fn written(method: Method, target: Str, digits: Size = 10_000, terms: Size = 1000) -> Text {
  spelled(expand(method, fraction.parse(target), Limits { digits, terms }))
}

test "well-known expansions" {
  expect written(:greedy, "7/15") == "3 8 120"
  expect written(:greedy, "5/121") == "25 757 763309 873960180913 1527612795642093418846225"
  expect written(:odd_greedy, "4/23") == "7 33 1329 2353659"
  expect written(:engel, "47/40") == "1 6 120"
  expect written(:binary, "18/23") == "2 4 32 736"
  expect written(:golomb, "5/13") == "3 24 104"
  expect written(:golomb, "4/5") == "2 6 12 20"
}

test "a unit fraction is its own expansion" {
  expect written(each(:greedy, :odd_greedy, :engel, :golomb), "3/21") == "7"
  expect written(:binary, "1/8") == "8"
  expect written(each(Method.all), "1") == "1"
}

test "a fraction above 1 starts with 1/1" {
  expect written(each(:greedy, :engel, :golomb), "2") == "1 2 3 6"
  expect written(:binary, "2") == "1 2 3 8 24"
  expect written(:odd_greedy, "4/3") == "1 3"
}

fn titles(target: Str) -> Text {
  Method.all.map(method => method.title(fraction.parse(target))).join(", ")
}

test "the names change at exactly 1" {
  power = "1" + "0".repeat(40)
  expect titles("{"9".repeat(40)}/{power}") == "greedy, odd greedy, Engel, binary, Golomb"
  expect titles("{power}/{power}")
    == "greedy, odd greedy, Engel on the rest, binary on the rest, Golomb on the rest"
}

test "odd greedy goes by the denominator in lowest terms" {
  expect written(:odd_greedy, "3/4") fails :even_denominator
  expect written(:odd_greedy, "4/6") == "3 5 9 45"
}

test "the limit on digits is exact" {
  expect written(:greedy, "7/15", 5) == "3 8 120"
  expect written(:greedy, "7/15", 4) fails :too_many_digits
  expect written(each(Method.all), "1000000", 500) fails :too_many_digits
}

test "the limit on terms is exact" {
  expect written(:golomb, "4/5", terms: 4) == "2 6 12 20"
  expect written(:golomb, "4/5", terms: 3) fails :too_many_terms
}

// These two would run out of time if the work grew with the square of the terms.
test "a sum of thousands of long terms is checked in seconds" {
  set_time_limit(60s)
  limits = Limits { digits: 10_000_000, terms: 20_000 }
  expect expand(:golomb, fraction.parse("8"), limits).length() == 18_280
}

test "a million leading terms reach their limit in seconds" {
  set_time_limit(60s)
  expect written(:odd_greedy, "9", 10_000_000, 1_000_000) fails :too_many_terms
}

test "greedy takes 31/311 to a denominator of over 500 digits" {
  expansion = expand(:greedy, fraction.parse("31/311"), roomy)
  expect expansion.length() == 10
  expect expansion.largest_denominator().decimal().size > 500
}

// `expand` panics on a wrong sum or a repeat, so each call here tests those too.
test "each method keeps its promise on every small fraction" {
  for q in 2..=40 {
    for p in 1..q {
      target = Fraction { numerator: nat(p), denominator: nat(q) }
      expect expand(:greedy, target, roomy).length() <= p
      expect expand(:binary, target, roomy).largest_denominator().compare(nat(2 * q * q)) < 0
      expect expand(:golomb, target, roomy).largest_denominator().compare(nat(q * q)) < 0

      chain = expand(:engel, target, roomy).denominators
      for i in 1..chain.size { expect chain[i].gcd(chain[i - 1]) == chain[i - 1] }

      if q % 2 == 1 and q < 20 {
        expect expand(:odd_greedy, target, roomy).denominators.all(n => n.is_odd())
      }
    }
  }
}

test "any fraction gets a checked expansion or a refusal" (method: Method, target: Fraction) {
  _ = expand(method, target, Limits { ..roomy, digits: 1000 }) catch e {
    expect e == :too_many_digits or method == :odd_greedy
  }
}
