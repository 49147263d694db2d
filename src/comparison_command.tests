// Whole commands that print a comparison.
import server/scenarios { run_command }
import ./commands { expect_output, lines_under, with_tool }

// Returns the line above each expansion.
fn headings(arguments: Str) -> List<Text> {
  output = run_command(arguments).stdout
  output.lines().filter(line => line.contains(", largest denominator")).map(line => "{line}")
}

// The list and its working.

test "the expansions are printed in order, with their working" with scenarios {
  expected = """
    Expansions of 22/24 = 11/12, ranked by length

    1. search: 3 terms, largest denominator 6 [shortest, gentlest of up to 5 terms]
       22/24 = 1/2 + 1/4 + 1/6
             = (6 + 3 + 2)/12
             = 11/12
             = 22/24

    2. greedy: 3 terms, largest denominator 12 [shortest]
       22/24 = 1/2 + 1/3 + 1/12
             = (6 + 4 + 1)/12
             = 11/12
             = 22/24

    3. Engel, binary: 4 terms, largest denominator 24
       22/24 = 1/2 + 1/4 + 1/8 + 1/24
             = (12 + 6 + 3 + 1)/24
             = 22/24

    No expansion from:
      odd greedy: it needs an odd denominator
      Golomb: stopped after 10 digits (--max-digits)

    Search:
      1 to 2 terms: ruled out
      3 terms: found one with largest denominator 6
      4 to 5 terms: nothing gentler

    """
  expect_output("22/24 --max-digits 10", expected)
}

test "--rank chooses the order" with scenarios {
  with_tool(() => {
    expect headings("5/31 --budget 0 --rank length") == [
      "1. Engel: 3 terms, largest denominator 1736",
      "2. binary: 4 terms, largest denominator 992",
      "3. Golomb: 5 terms, largest denominator 775",
      "4. greedy, odd greedy: 5 terms, largest denominator of 16 digits",
    ]
    expect headings("5/31 --budget 0 --rank denominator") == [
      "1. Golomb: 5 terms, largest denominator 775",
      "2. binary: 4 terms, largest denominator 992",
      "3. Engel: 3 terms, largest denominator 1736",
      "4. greedy, odd greedy: 5 terms, largest denominator of 16 digits",
    ]
  })
}

test "--no-working prints only the sums" with scenarios {
  with_tool(() => {
    output = run_command("11/12 --no-working").stdout
    expect output.contains("   11/12 = 1/2 + 1/3 + 1/12\n\n")
    expect not output.contains("= (")
  })
}

test "the working ends with the fraction as it was written, once" with scenarios {
  expected = """
    Expansions of 4/6 = 2/3, ranked by length

    1. greedy, Engel, binary, Golomb, search: 2 terms, largest denominator 6 [shortest, gentlest of up to 4 terms]
       4/6 = 1/2 + 1/6
           = (3 + 1)/6
           = 4/6

    2. odd greedy: 4 terms, largest denominator 45
       4/6 = 1/3 + 1/5 + 1/9 + 1/45
           = (15 + 9 + 5 + 1)/45
           = 30/45
           = 4/6

    Search:
      1 term: ruled out
      2 terms: found one with largest denominator 6
      3 to 4 terms: nothing gentler

    """
  expect_output("4/6", expected)
}

// The search.

test "--extra-terms says how far to look for something gentler" with scenarios {
  with_tool(() => {
    expect lines_under("Search:", "3/7 --extra-terms 0")
      == ["1 to 2 terms: ruled out", "3 terms: found one with largest denominator 28"]
    expect headings("3/7 --extra-terms 1 --rank denominator")[..2] == [
      "1. search: 4 terms, largest denominator 21 [gentlest of up to 4 terms]",
      "2. search: 3 terms, largest denominator 28 [shortest, gentlest of up to 3 terms]",
    ]
    expect lines_under("Search:", "1/7") == ["1 term: found one with largest denominator 7"]
  })
}

test "a gentler sum can outrank the shortest" with scenarios {
  expected = """
    Expansions of 3/7, ranked by largest denominator

    1. search: 4 terms, largest denominator 21 [gentlest of up to 4 terms]
       3/7 = 1/6 + 1/7 + 1/14 + 1/21

    2. search: 3 terms, largest denominator 28 [shortest, gentlest of up to 3 terms]
       3/7 = 1/4 + 1/7 + 1/28

    3. Golomb: 3 terms, largest denominator 35 [shortest]
       3/7 = 1/3 + 1/15 + 1/35

    4. binary: 4 terms, largest denominator 56
       3/7 = 1/4 + 1/8 + 1/28 + 1/56

    5. Engel: 3 terms, largest denominator 84 [shortest]
       3/7 = 1/3 + 1/12 + 1/84

    6. greedy, odd greedy: 3 terms, largest denominator 231 [shortest]
       3/7 = 1/3 + 1/11 + 1/231

    Search:
      1 to 2 terms: ruled out
      3 terms: found one with largest denominator 28
      4 terms: found one with largest denominator 21

    """
  expect_output("3/7 --extra-terms 1 --rank denominator --no-working", expected)
}

test "a unit fraction isn't split by the search" with scenarios {
  expected = """
    Expansions of 1/2, ranked by length

    1. greedy, Engel, binary, Golomb, search: 1 term, largest denominator 2 [shortest]
       1/2 = 1/2

    No expansion from:
      odd greedy: it needs an odd denominator

    Search:
      1 term: found one with largest denominator 2

    """
  expect_output("1/2", expected)
}

test "a stopped search says so, and nothing longer is called shortest" with scenarios {
  with_tool(() => {
    summary = lines_under("Search:", "732/733 --budget 30000")
    expect summary.has("6 terms: stopped by its budget (--budget), so not ruled out")
    expect not run_command("732/733 --budget 30000").stdout.contains("shortest")

    expect lines_under("Search:", "5/121 --budget 0") == [
      "1 term: ruled out",
      "2 terms: stopped by its budget (--budget) while factoring the denominator, so not ruled out",
    ]
  })
}

test "with no budget, the methods' sums are listed without labels" with scenarios {
  expected = """
    Expansions of 5/31, ranked by largest denominator

    1. Golomb: 5 terms, largest denominator 775
       5/31 = 1/7 + 1/91 + 1/247 + 1/475 + 1/775

    2. binary: 4 terms, largest denominator 992
       5/31 = 1/8 + 1/32 + 1/248 + 1/992

    3. Engel: 3 terms, largest denominator 1736
       5/31 = 1/7 + 1/56 + 1/1736

    4. greedy, odd greedy: 5 terms, largest denominator of 16 digits
       5/31 = 1/7 + 1/55 + 1/3979 + 1/23744683 + 1/1127619917796295

    Search:
      1 term: ruled out
      2 terms: stopped by its budget (--budget) while factoring the denominator, so not ruled out

    """
  expect_output("5/31 --budget 0 --rank denominator --no-working", expected)
}

test "a find that came before the stop is shortest, but not gentlest" with scenarios {
  with_tool(() => {
    expect lines_under("Search:", "31/311 --budget 30000")[1]
      .ends_with(", then stopped by its budget (--budget)")
    expect headings("31/311 --budget 30000")[0].ends_with(" [shortest]")
  })
}

// The limits on the methods.

test "a method with too many terms says so, until the limit is raised" with scenarios {
  with_tool(() => {
    expect run_command("119/120").stdout.contains("Golomb: stopped after 100 terms (--max-terms)")
    expect run_command("119/120 --max-terms 119").stdout.contains("Golomb: 119 terms")
  })
}

test "limits that leave no expansion give exit code 1" with scenarios {
  with_tool(() => {
    outcome = run_command("5/121 --max-digits 1 --budget 0")
    expect outcome.exit_code == 1 and outcome.stderr == "unitsum: no expansion within the limits\n"
    expect outcome.stdout.contains("greedy: stopped after 1 digit (--max-digits)")
  })
}

// The methods' names.

test "a sum isn't called Engel's if only its rest is" with scenarios {
  expected = """
    Expansions of 17/10, ranked by length

    1. greedy, Engel on the rest, Golomb on the rest, search: 3 terms, largest denominator 5 [shortest, gentlest of up to 5 terms]
       17/10 = 1/1 + 1/2 + 1/5
             = (10 + 5 + 2)/10
             = 17/10

    2. binary on the rest: 5 terms, largest denominator 40
       17/10 = 1/1 + 1/2 + 1/8 + 1/20 + 1/40
             = (40 + 20 + 5 + 2 + 1)/40
             = 68/40
             = 17/10

    No expansion from:
      odd greedy: it needs an odd denominator

    Search:
      1 to 2 terms: ruled out
      3 terms: found one with largest denominator 5
      4 to 5 terms: nothing gentler

    """
  expect_output("17/10", expected)
}

test "a fraction under 1 keeps the plain names" with scenarios {
  expected = """
    Expansions of 7/10, ranked by length

    1. greedy, search: 2 terms, largest denominator 5 [shortest, gentlest of up to 4 terms]
       7/10 = 1/2 + 1/5

    2. Engel, Golomb: 3 terms, largest denominator 30
       7/10 = 1/2 + 1/6 + 1/30

    3. binary: 4 terms, largest denominator 80
       7/10 = 1/2 + 1/8 + 1/16 + 1/80

    No expansion from:
      odd greedy: it needs an odd denominator

    Search:
      1 term: ruled out
      2 terms: found one with largest denominator 5
      3 to 4 terms: nothing gentler

    """
  expect_output("7/10 --no-working", expected)
}

test "exactly 1 has the names of a larger fraction" with scenarios {
  expected = """
    Expansions of 6/6 = 1/1, ranked by length

    1. greedy, odd greedy, Engel on the rest, binary on the rest, Golomb on the rest, search: 1 term, largest denominator 1 [shortest]
       6/6 = 1/1

    Search:
      1 term: found one with largest denominator 1

    """
  expect_output("6/6", expected)
}

test "a method is on the rest even if nothing is left" with scenarios {
  expected = """
    Expansions of 3/2, ranked by length

    1. greedy, Engel on the rest, binary on the rest, Golomb on the rest, search: 2 terms, largest denominator 2 [shortest, gentlest of up to 4 terms]
       3/2 = 1/1 + 1/2

    No expansion from:
      odd greedy: it needs an odd denominator

    Search:
      1 term: ruled out
      2 terms: found one with largest denominator 2
      3 to 4 terms: nothing gentler

    """
  expect_output("3/2 --no-working", expected)
}

test "a stopped method is on the rest too" with scenarios {
  expected = """
    Expansions of 17/10, ranked by length

    1. greedy, Engel on the rest, Golomb on the rest, search: 3 terms, largest denominator 5 [shortest, gentlest of up to 5 terms]
       17/10 = 1/1 + 1/2 + 1/5

    No expansion from:
      odd greedy: it needs an odd denominator
      binary on the rest: stopped after 4 terms (--max-terms)

    Search:
      1 to 2 terms: ruled out
      3 terms: found one with largest denominator 5
      4 to 5 terms: nothing gentler

    """
  expect_output("17/10 --max-terms 4 --no-working", expected)
}

test "a method that's stopped among the leading terms is on the rest" with scenarios {
  expected = """
    Expansions of 2/1, ranked by length

    1. search: 4 terms, largest denominator 6 [shortest, gentlest of up to 6 terms]
       2/1 = 1/1 + 1/2 + 1/3 + 1/6

    No expansion from:
      greedy: stopped after 2 digits (--max-digits)
      odd greedy: stopped after 2 digits (--max-digits)
      Engel on the rest: stopped after 2 digits (--max-digits)
      binary on the rest: stopped after 2 digits (--max-digits)
      Golomb on the rest: stopped after 2 digits (--max-digits)

    Search:
      1 to 3 terms: ruled out
      4 terms: found one with largest denominator 6
      5 to 6 terms: nothing gentler

    """
  expect_output("2 --max-digits 2 --no-working", expected)
}

test "each method on the rest has its own sum" with scenarios {
  expected = """
    Expansions of 10/7, ranked by largest denominator

    1. search: 5 terms, largest denominator 21 [gentlest of up to 6 terms]
       10/7 = 1/1 + 1/6 + 1/7 + 1/14 + 1/21

    2. search: 4 terms, largest denominator 28 [shortest, gentlest of up to 4 terms]
       10/7 = 1/1 + 1/4 + 1/7 + 1/28

    3. Golomb on the rest: 4 terms, largest denominator 35 [shortest]
       10/7 = 1/1 + 1/3 + 1/15 + 1/35

    4. binary on the rest: 5 terms, largest denominator 56
       10/7 = 1/1 + 1/4 + 1/8 + 1/28 + 1/56

    5. Engel on the rest: 4 terms, largest denominator 84 [shortest]
       10/7 = 1/1 + 1/3 + 1/12 + 1/84

    6. greedy, odd greedy: 4 terms, largest denominator 231 [shortest]
       10/7 = 1/1 + 1/3 + 1/11 + 1/231

    Search:
      1 to 3 terms: ruled out
      4 terms: found one with largest denominator 28
      5 terms: found one with largest denominator 21
      6 terms: nothing gentler

    """
  expect_output("10/7 --rank denominator --no-working", expected)
}
