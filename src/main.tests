// These tests run the real main on a simulated machine.
import server/scenarios { CommandResult, run_command }

fn with_tool(scene: fn()) { scenarios.run(main, autostart: false, scene) }

test "the expansions are printed in order, with their working" with scenarios {
  expected = """
    Expansions of 22/24 = 11/12, ranked by length

    1. search: 3 terms, largest denominator 6 [shortest, gentlest of up to 5 terms]
       22/24 = 1/2 + 1/4 + 1/6
             = (6 + 3 + 2)/12
             = 11/12
             = 22/24

    2. greedy: 3 terms, largest denominator 12 [shortest]
       22/24 = 1/2 + 1/3 + 1/12
             = (6 + 4 + 1)/12
             = 11/12
             = 22/24

    3. Engel, binary: 4 terms, largest denominator 24
       22/24 = 1/2 + 1/4 + 1/8 + 1/24
             = (12 + 6 + 3 + 1)/24
             = 22/24

    No expansion from:
      odd greedy: it needs an odd denominator
      Golomb: stopped after 10 digits (--max-digits)

    Search:
      1 to 2 terms: ruled out
      3 terms: found one with largest denominator 6
      4 to 5 terms: nothing gentler

    """
  with_tool(() => {
    expect run_command("22/24 --max-digits 10") == CommandResult { stdout: expected }
  })
}

// Returns the line above each expansion.
fn headings(arguments: Str) -> List<Text> {
  output = run_command(arguments).stdout
  output.lines().filter(line => line.contains(", largest denominator")).map(line => "{line}")
}

test "--rank chooses the order" with scenarios {
  with_tool(() => {
    expect headings("5/31 --budget 0 --rank length") == [
      "1. Engel: 3 terms, largest denominator 1736",
      "2. binary: 4 terms, largest denominator 992",
      "3. Golomb: 5 terms, largest denominator 775",
      "4. greedy, odd greedy: 5 terms, largest denominator of 16 digits",
    ]
    expect headings("5/31 --budget 0 --rank denominator") == [
      "1. Golomb: 5 terms, largest denominator 775",
      "2. binary: 4 terms, largest denominator 992",
      "3. Engel: 3 terms, largest denominator 1736",
      "4. greedy, odd greedy: 5 terms, largest denominator of 16 digits",
    ]
  })
}

fn search_summary(arguments: Str) -> List<Text> {
  output = run_command(arguments).stdout
  (output.cut_text("\nSearch:\n").1 else "").lines().map(line => "{line.trim()}")
}

test "--extra-terms says how far to look for something gentler" with scenarios {
  with_tool(() => {
    expect search_summary("3/7 --extra-terms 0")
      == ["1 to 2 terms: ruled out", "3 terms: found one with largest denominator 28"]
    expect headings("3/7 --extra-terms 1 --rank denominator")[..2] == [
      "1. search: 4 terms, largest denominator 21 [gentlest of up to 4 terms]",
      "2. search: 3 terms, largest denominator 28 [shortest, gentlest of up to 3 terms]",
    ]
    expect search_summary("1/7") == ["1 term: found one with largest denominator 7"]
  })
}

test "a stopped search says so, and nothing longer is called shortest" with scenarios {
  with_tool(() => {
    summary = search_summary("732/733 --budget 30000")
    expect summary.has("6 terms: stopped by its budget (--budget), so not ruled out")
    expect not run_command("732/733 --budget 30000").stdout.contains("shortest")

    expect search_summary("5/121 --budget 0") == [
      "1 term: ruled out",
      "2 terms: stopped by its budget (--budget) while factoring the denominator, so not ruled out",
    ]
  })
}

test "a find that came before the stop is shortest, but not gentlest" with scenarios {
  with_tool(() => {
    expect search_summary("31/311 --budget 30000")[1]
      .ends_with(", then stopped by its budget (--budget)")
    expect headings("31/311 --budget 30000")[0].ends_with(" [shortest]")
  })
}

test "--no-working prints only the sums" with scenarios {
  with_tool(() => {
    output = run_command("11/12 --no-working").stdout
    expect output.contains("   11/12 = 1/2 + 1/3 + 1/12\n\n")
    expect not output.contains("= (")
  })
}

test "a method with too many terms says so, until the limit is raised" with scenarios {
  with_tool(() => {
    expect run_command("119/120").stdout.contains("Golomb: stopped after 100 terms (--max-terms)")
    expect run_command("119/120 --max-terms 119").stdout.contains("Golomb: 119 terms")
  })
}

test "limits that leave no expansion give exit code 1" with scenarios {
  with_tool(() => {
    outcome = run_command("5/121 --max-digits 1 --budget 0")
    expect outcome.exit_code == 1 and outcome.stderr == "unitsum: no expansion within the limits\n"
    expect outcome.stdout.contains("greedy: stopped after 1 digit (--max-digits)")
  })
}

fn expect_output(arguments: Str, stdout: Str) {
  with_tool(() => { expect run_command(arguments) == CommandResult { stdout } })
}

test "a sum isn't called Engel's if only its rest is" with scenarios {
  expected = """
    Expansions of 17/10, ranked by length

    1. greedy, Engel on the rest, Golomb on the rest, search: 3 terms, largest denominator 5 [shortest, gentlest of up to 5 terms]
       17/10 = 1/1 + 1/2 + 1/5
             = (10 + 5 + 2)/10
             = 17/10

    2. binary on the rest: 5 terms, largest denominator 40
       17/10 = 1/1 + 1/2 + 1/8 + 1/20 + 1/40
             = (40 + 20 + 5 + 2 + 1)/40
             = 68/40
             = 17/10

    No expansion from:
      odd greedy: it needs an odd denominator

    Search:
      1 to 2 terms: ruled out
      3 terms: found one with largest denominator 5
      4 to 5 terms: nothing gentler

    """
  expect_output("17/10", expected)
}

test "a fraction under 1 keeps the plain names" with scenarios {
  expected = """
    Expansions of 7/10, ranked by length

    1. greedy, search: 2 terms, largest denominator 5 [shortest, gentlest of up to 4 terms]
       7/10 = 1/2 + 1/5

    2. Engel, Golomb: 3 terms, largest denominator 30
       7/10 = 1/2 + 1/6 + 1/30

    3. binary: 4 terms, largest denominator 80
       7/10 = 1/2 + 1/8 + 1/16 + 1/80

    No expansion from:
      odd greedy: it needs an odd denominator

    Search:
      1 term: ruled out
      2 terms: found one with largest denominator 5
      3 to 4 terms: nothing gentler

    """
  expect_output("7/10 --no-working", expected)
}

test "exactly 1 has the names of a larger fraction" with scenarios {
  expected = """
    Expansions of 6/6 = 1/1, ranked by length

    1. greedy, odd greedy, Engel on the rest, binary on the rest, Golomb on the rest, search: 1 term, largest denominator 1 [shortest]
       6/6 = 1/1

    Search:
      1 term: found one with largest denominator 1

    """
  expect_output("6/6", expected)
}

test "a method is on the rest even if nothing is left" with scenarios {
  expected = """
    Expansions of 3/2, ranked by length

    1. greedy, Engel on the rest, binary on the rest, Golomb on the rest, search: 2 terms, largest denominator 2 [shortest, gentlest of up to 4 terms]
       3/2 = 1/1 + 1/2

    No expansion from:
      odd greedy: it needs an odd denominator

    Search:
      1 term: ruled out
      2 terms: found one with largest denominator 2
      3 to 4 terms: nothing gentler

    """
  expect_output("3/2 --no-working", expected)
}

test "a stopped method is on the rest too" with scenarios {
  expected = """
    Expansions of 17/10, ranked by length

    1. greedy, Engel on the rest, Golomb on the rest, search: 3 terms, largest denominator 5 [shortest, gentlest of up to 5 terms]
       17/10 = 1/1 + 1/2 + 1/5

    No expansion from:
      odd greedy: it needs an odd denominator
      binary on the rest: stopped after 4 terms (--max-terms)

    Search:
      1 to 2 terms: ruled out
      3 terms: found one with largest denominator 5
      4 to 5 terms: nothing gentler

    """
  expect_output("17/10 --max-terms 4 --no-working", expected)
}

test "a method that's stopped among the leading terms is on the rest" with scenarios {
  expected = """
    Expansions of 2/1, ranked by length

    1. search: 4 terms, largest denominator 6 [shortest, gentlest of up to 6 terms]
       2/1 = 1/1 + 1/2 + 1/3 + 1/6

    No expansion from:
      greedy: stopped after 2 digits (--max-digits)
      odd greedy: stopped after 2 digits (--max-digits)
      Engel on the rest: stopped after 2 digits (--max-digits)
      binary on the rest: stopped after 2 digits (--max-digits)
      Golomb on the rest: stopped after 2 digits (--max-digits)

    Search:
      1 to 3 terms: ruled out
      4 terms: found one with largest denominator 6
      5 to 6 terms: nothing gentler

    """
  expect_output("2 --max-digits 2 --no-working", expected)
}

test "each method on the rest has its own sum" with scenarios {
  expected = """
    Expansions of 10/7, ranked by largest denominator

    1. search: 5 terms, largest denominator 21 [gentlest of up to 6 terms]
       10/7 = 1/1 + 1/6 + 1/7 + 1/14 + 1/21

    2. search: 4 terms, largest denominator 28 [shortest, gentlest of up to 4 terms]
       10/7 = 1/1 + 1/4 + 1/7 + 1/28

    3. Golomb on the rest: 4 terms, largest denominator 35 [shortest]
       10/7 = 1/1 + 1/3 + 1/15 + 1/35

    4. binary on the rest: 5 terms, largest denominator 56
       10/7 = 1/1 + 1/4 + 1/8 + 1/28 + 1/56

    5. Engel on the rest: 4 terms, largest denominator 84 [shortest]
       10/7 = 1/1 + 1/3 + 1/12 + 1/84

    6. greedy, odd greedy: 4 terms, largest denominator 231 [shortest]
       10/7 = 1/1 + 1/3 + 1/11 + 1/231

    Search:
      1 to 3 terms: ruled out
      4 terms: found one with largest denominator 28
      5 terms: found one with largest denominator 21
      6 terms: nothing gentler

    """
  expect_output("10/7 --rank denominator --no-working", expected)
}

test "a unit fraction isn't split by the search" with scenarios {
  expected = """
    Expansions of 1/2, ranked by length

    1. greedy, Engel, binary, Golomb, search: 1 term, largest denominator 2 [shortest]
       1/2 = 1/2

    No expansion from:
      odd greedy: it needs an odd denominator

    Search:
      1 term: found one with largest denominator 2

    """
  expect_output("1/2", expected)
}

test "the working ends with the fraction as it was written, once" with scenarios {
  expected = """
    Expansions of 4/6 = 2/3, ranked by length

    1. greedy, Engel, binary, Golomb, search: 2 terms, largest denominator 6 [shortest, gentlest of up to 4 terms]
       4/6 = 1/2 + 1/6
           = (3 + 1)/6
           = 4/6

    2. odd greedy: 4 terms, largest denominator 45
       4/6 = 1/3 + 1/5 + 1/9 + 1/45
           = (15 + 9 + 5 + 1)/45
           = 30/45
           = 4/6

    Search:
      1 term: ruled out
      2 terms: found one with largest denominator 6
      3 to 4 terms: nothing gentler

    """
  expect_output("4/6", expected)
}

fn refusal(message: Str) -> CommandResult {
  CommandResult { exit_code: 2, stderr: "unitsum: {message}\n" }
}

test "a bad fraction is refused" with scenarios {
  with_tool(() => {
    expect run_command("0/3") == refusal("zero isn't a sum of unit fractions")
    expect run_command("3/0") == refusal("the denominator can't be zero")
    expect run_command("-1/3")
      == refusal("write the fraction as two whole numbers above zero, as in 5/121")
    expect run_command("").exit_code == 2
  })
}

test "a key lists every answer, with its working" with scenarios {
  expected = """
    Answer key for 3/4: up to 3 terms, denominators up to 12, ranked by length

    1. 2 terms, largest denominator 4 [shortest]
       3/4 = 1/2 + 1/4
           = (2 + 1)/4
           = 3/4

    2. 3 terms, largest denominator 6
       3/4 = 1/3 + 1/4 + 1/6
           = (4 + 3 + 2)/12
           = 9/12
           = 3/4

    3. 3 terms, largest denominator 12
       3/4 = 1/2 + 1/6 + 1/12
           = (6 + 2 + 1)/12
           = 9/12
           = 3/4

    Count:
      1 term: none
      2 terms: 1
      3 terms: 2
      Total: 3

    """
  expect_output("3/4 --all 3 --max-denominator 12", expected)
}

test "a key splits a unit fraction" with scenarios {
  expected = """
    Answer key for 1/6: up to 2 terms, ranked by length

    1. 1 term, largest denominator 6 [shortest]
       1/6 = 1/6

    2. 2 terms, largest denominator 15
       1/6 = 1/10 + 1/15

    3. 2 terms, largest denominator 18
       1/6 = 1/9 + 1/18

    4. 2 terms, largest denominator 24
       1/6 = 1/8 + 1/24

    5. 2 terms, largest denominator 42
       1/6 = 1/7 + 1/42

    Count:
      1 term: 1
      2 terms: 4
      Total: 5

    """
  expect_output("1/6 --all 2 --no-working", expected)
}

test "a key takes both restrictions, and breaks ties by the first denominators" with scenarios {
  expected = """
    Answer key for 18/20 = 9/10: up to 8 terms, denominators up to 20, denominators dividing 60, ranked by largest denominator

    1. 3 terms, largest denominator 15 [shortest]
       18/20 = 1/2 + 1/3 + 1/15

    2. 4 terms, largest denominator 15
       18/20 = 1/2 + 1/4 + 1/12 + 1/15

    3. 5 terms, largest denominator 15
       18/20 = 1/3 + 1/4 + 1/6 + 1/12 + 1/15

    4. 4 terms, largest denominator 20
       18/20 = 1/2 + 1/4 + 1/10 + 1/20

    5. 5 terms, largest denominator 20
       18/20 = 1/2 + 1/5 + 1/12 + 1/15 + 1/20

    6. 5 terms, largest denominator 20
       18/20 = 1/2 + 1/6 + 1/10 + 1/12 + 1/20

    7. 5 terms, largest denominator 20
       18/20 = 1/3 + 1/4 + 1/5 + 1/15 + 1/20

    8. 5 terms, largest denominator 20
       18/20 = 1/3 + 1/4 + 1/6 + 1/10 + 1/20

    9. 6 terms, largest denominator 20
       18/20 = 1/3 + 1/5 + 1/6 + 1/12 + 1/15 + 1/20

    Count:
      1 to 2 terms: none
      3 terms: 1
      4 terms: 2
      5 terms: 5
      6 terms: 1
      7 to 8 terms: none
      Total: 9

    """
  expect_output(
    "18/20 --all 8 --parts 60 --max-denominator 20 --rank denominator --no-working",
    expected,
  )
}

test "--show leaves sums out, but counts them" with scenarios {
  expected = """
    Answer key for 1/1: up to 6 terms, ranked by largest denominator

    1. 1 term, largest denominator 1 [shortest]
       1/1 = 1/1

    2. 3 terms, largest denominator 6
       1/1 = 1/2 + 1/3 + 1/6

    3. 4 terms, largest denominator 12
       1/1 = 1/2 + 1/4 + 1/6 + 1/12

    Count:
      1 term: 1
      2 terms: none
      3 terms: 1
      4 terms: 6
      5 terms: 72
      6 terms: 2,320
      Total: 2,400 (3 shown)

    """
  expect_output("1 --all 6 --show 3 --rank denominator --no-working", expected)
}

test "a key with no answer gives exit code 1" with scenarios {
  expected = """
    Answer key for 3/7: up to 3 terms, denominators up to 27, ranked by length

    Count:
      1 to 3 terms: none
      Total: 0

    """
  stderr = "unitsum: no expansion within the limits\n"
  with_tool(() => {
    expect run_command("3/7 --all 3 --max-denominator 27")
      == CommandResult { exit_code: 1, stdout: expected, stderr }
  })
}

test "a key may have a billion lengths, and show nothing" with scenarios {
  expected = """
    Answer key for 1/1: up to 1,000,000,000 terms, denominators up to 24, ranked by length

    Count:
      1 term: 1
      2 terms: none
      3 terms: 1
      4 terms: 5
      5 terms: 5
      6 terms: 12
      7 terms: 7
      8 terms: 7
      9 terms: 2
      10 terms: 1
      11 to 1,000,000,000 terms: none
      Total: 41 (0 shown)

    """
  expect_output("1 --all 1000000000 --max-denominator 24 --show 0", expected)
}

fn count_rows(arguments: Str) -> List<Text> {
  output = run_command(arguments).stdout
  (output.cut_text("\nCount:\n").1 else "").lines().map(line => "{line.trim()}")
}

test "a stopped key says so, in its rows and its total" with scenarios {
  with_tool(() => {
    expect count_rows("1 --all 8 --budget 3000 --show 2")[3..] == [
      "4 terms: 6",
      "5 terms: stopped by its budget (--budget) after finding 27",
      "6 to 8 terms: stopped by its budget (--budget) after finding 0",
      "Total: at least 35 (2 shown)",
    ]
    expect count_rows("3/4 --all 2 --budget 0").last() == "Total: at least 0"
    expect run_command("3/4 --all 2 --budget 0").exit_code == 1
  })
}

test "the default budget finishes a key for the degrees of a circle" with scenarios {
  with_tool(() => {
    expect count_rows("1 --all 24 --parts 360 --show 3")[17..]
      == ["18 terms: 4", "19 terms: 1", "20 to 24 terms: none", "Total: 22,209 (3 shown)"]
  })
}

test "a plainly impossible key doesn't blame the budget" with scenarios {
  (options, most) = each(("--all 100 --max-denominator 100", 100), ("--all 200", 200))
  with_tool(() => {
    expect count_rows("6 {options}") == ["1 to {most} terms: none", "Total: 0"]
    expect run_command("6 {options}").exit_code == 1
  })
}

test "a key's only answer may need every allowed piece" with scenarios {
  expected = """
    Answer key for 49/20: up to 9 terms, denominators up to 6, ranked by length

    1. 6 terms, largest denominator 6 [shortest]
       49/20 = 1/1 + 1/2 + 1/3 + 1/4 + 1/5 + 1/6

    Count:
      1 to 5 terms: none
      6 terms: 1
      7 to 9 terms: none
      Total: 1

    """
  expect_output("49/20 --all 9 --max-denominator 6 --no-working", expected)
}

test "a key shows 100 sums by default" with scenarios {
  with_tool(() => {
    expect count_rows("1 --all 6").last() == "Total: 2,400 (100 shown)"
  })
}

test "a key labels its shortest answer, wherever it ranks" with scenarios {
  expected = """
    Answer key for 2/7: up to 3 terms, ranked by largest denominator

    1. 3 terms, largest denominator 21
       2/7 = 1/6 + 1/14 + 1/21

    2. 2 terms, largest denominator 28 [shortest]
       2/7 = 1/4 + 1/28

    Count:
      1 term: none
      2 terms: 1
      3 terms: 14
      Total: 15 (2 shown)

    """
  expect_output("2/7 --all 3 --rank denominator --show 2 --no-working", expected)
}

test "a shortest answer that isn't shown passes its label to no other" with scenarios {
  expected = """
    Answer key for 2/7: up to 3 terms, ranked by largest denominator

    1. 3 terms, largest denominator 21
       2/7 = 1/6 + 1/14 + 1/21

    Count:
      1 term: none
      2 terms: 1
      3 terms: 14
      Total: 15 (1 shown)

    """
  expect_output("2/7 --all 3 --rank denominator --show 1 --no-working", expected)
}

test "answers that tie for the fewest terms all get the label" with scenarios {
  expected = """
    Answer key for 2/15: up to 2 terms, ranked by length

    1. 2 terms, largest denominator 20 [shortest]
       2/15 = 1/12 + 1/20

    2. 2 terms, largest denominator 30 [shortest]
       2/15 = 1/10 + 1/30

    3. 2 terms, largest denominator 45 [shortest]
       2/15 = 1/9 + 1/45

    4. 2 terms, largest denominator 120 [shortest]
       2/15 = 1/8 + 1/120

    Count:
      1 term: none
      2 terms: 4
      Total: 4

    """
  expect_output("2/15 --all 2 --no-working", expected)
}

test "a longer answer gets no label" with scenarios {
  expected = """
    Answer key for 2/1: up to 5 terms, ranked by length

    1. 4 terms, largest denominator 6 [shortest]
       2/1 = 1/1 + 1/2 + 1/3 + 1/6

    2. 5 terms, largest denominator 12
       2/1 = 1/1 + 1/2 + 1/4 + 1/6 + 1/12

    Count:
      1 to 3 terms: none
      4 terms: 1
      5 terms: 6
      Total: 7 (2 shown)

    """
  expect_output("2 --all 5 --show 2 --no-working", expected)
}

test "a single term gets the label without any budget" with scenarios {
  expected = """
    Answer key for 3/6 = 1/2: up to 2 terms, ranked by length

    1. 1 term, largest denominator 2 [shortest]
       3/6 = 1/2

    Count:
      1 term: 1
      2 terms: stopped by its budget (--budget) after finding 0
      Total: at least 1

    """
  expect_output("3/6 --all 2 --budget 0", expected)
}

test "the label doesn't depend on how a key is shown" with scenarios {
  view = "--rank {each("length", "denominator")} --show {each(2, 100)}{each("", " --no-working")}"
  with_tool(() => {
    lines = run_command("2/7 --all 3 --parts 84 {view}").stdout.lines()
    labelled = lines.filter(line => line.contains("["))
    expect labelled.size == 1
      and labelled[0].ends_with("2 terms, largest denominator 28 [shortest]")
  })
}

test "a restricted key has the label if no sum at all is shorter" with scenarios {
  expected = """
    Answer key for 4/5: up to 4 terms, denominators dividing 20, ranked by length

    1. 3 terms, largest denominator 10 [shortest]
       4/5 = 1/2 + 1/5 + 1/10
           = (5 + 2 + 1)/10
           = 8/10
           = 4/5

    2. 3 terms, largest denominator 20 [shortest]
       4/5 = 1/2 + 1/4 + 1/20
           = (10 + 5 + 1)/20
           = 16/20
           = 4/5

    Count:
      1 to 2 terms: none
      3 terms: 2
      4 terms: none
      Total: 2

    """
  expect_output("4/5 --all 4 --parts 20", expected)
}

test "a key's title writes D and P without commas" with scenarios {
  expected = """
    Answer key for 3/4: up to 2 terms, denominators up to 1000, denominators dividing 1200, ranked by length

    1. 2 terms, largest denominator 4 [shortest]
       3/4 = 1/2 + 1/4
           = (2 + 1)/4
           = 3/4

    Count:
      1 term: none
      2 terms: 1
      Total: 1

    """
  expect_output("3/4 --all 2 --max-denominator 1000 --parts 1200", expected)
}

test "an answer isn't called shortest if the restrictions hide a shorter sum" with scenarios {
  expected = """
    Answer key for 2/7: up to 3 terms, denominators up to 21, ranked by length

    1. 3 terms, largest denominator 21
       2/7 = 1/6 + 1/14 + 1/21

    Count:
      1 to 2 terms: none
      3 terms: 1
      Total: 1

    """
  with_tool(() => {
    expect run_command("2/7 --all 3 --max-denominator 21 --no-working")
      == CommandResult { stdout: expected, stderr: forbidden("2/7 = 1/4 + 1/28") }
  })
}

fn forbidden(sum: Str) -> Text {
  "unitsum: no answer is labelled shortest, as your restrictions forbid a shorter sum: {sum}\n"
}

test "a key names the shorter sum, however it's shown" with scenarios {
  view = "--rank {each("length", "denominator")} --show {each(0, 100)}{each("", " --no-working")}"
  target = each("11/20", "22/40")
  with_tool(() => {
    outcome = run_command("{target} --all 6 --max-denominator 12 {view}")
    expect outcome.exit_code == 0 and not outcome.stdout.contains("[")
    expect outcome.stderr == forbidden("{target} = 1/2 + 1/20")
  })
}

test "a stopped search for a shorter sum gives no label, and says so" with scenarios {
  expected = """
    Answer key for 29/10: up to 12 terms, denominators dividing 120, ranked by length

    1. 12 terms, largest denominator 30
       29/10 = 1/1 + 1/2 + 1/3 + 1/4 + 1/5 + 1/6 + 1/8 + 1/10 + 1/12 + 1/15 + 1/24 + 1/30

    2. 12 terms, largest denominator 40
       29/10 = 1/1 + 1/2 + 1/3 + 1/4 + 1/5 + 1/6 + 1/8 + 1/10 + 1/12 + 1/15 + 1/20 + 1/40

    Count:
      1 to 11 terms: none
      12 terms: 2
      Total: 2

    """
  stderr = "unitsum: no answer is labelled shortest, as the search for a shorter sum was stopped by its budget (--budget)\n"
  with_tool(() => {
    expect run_command("29/10 --all 12 --parts 120 --budget 5000 --no-working")
      == CommandResult { stdout: expected, stderr }
  })
}

fn expect_mistake(arguments: Str, message: Str) {
  with_tool(() => {
    outcome = run_command(arguments)
    expect outcome.exit_code == 2 and outcome.stdout == "" and outcome.stderr.contains(message)
  })
}

test "a key's options need --all" with scenarios {
  option = each("--max-denominator", "--parts", "--show")
  expect_mistake("3/4 {option} {each(12, 100)}", "{option} needs --all")
}

test "the comparison's options are refused with --all, even at their defaults" with scenarios {
  (option, value) = each(("--extra-terms", 2), ("--max-terms", 100), ("--max-digits", 10000))
  expect_mistake("3/4 --all 3 {option} {value}", "{option} can't be used with --all")
}

test "a key's numbers have to be in range" with scenarios {
  (option, least) = each(("--all", 1), ("--max-denominator", 1), ("--parts", 1), ("--show", 0))
  expect_mistake("3/4 --all 3 {option} {each(least - 1, 1_000_000_001)}", option)
}
