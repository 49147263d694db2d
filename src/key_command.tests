// Whole commands that print an answer key. label_command.tests has those about its label.
import server/scenarios { CommandResult, run_command }
import ./commands { expect_output, lines_under, with_tool }

fn expect_no_answer(arguments: Str, stdout: Str) {
  stderr = "unitsum: no expansion within the limits\n"
  with_tool(() => {
    expect run_command(arguments) == CommandResult { exit_code: 1, stdout, stderr }
  })
}

// The answers.

test "a key lists every answer, with its working" with scenarios {
  expected = """
    Answer key for 3/4: up to 3 terms, denominators up to 12, ranked by length

    1. 2 terms, largest denominator 4 [shortest]
       3/4 = 1/2 + 1/4
           = (2 + 1)/4
           = 3/4

    2. 3 terms, largest denominator 6
       3/4 = 1/3 + 1/4 + 1/6
           = (4 + 3 + 2)/12
           = 9/12
           = 3/4

    3. 3 terms, largest denominator 12
       3/4 = 1/2 + 1/6 + 1/12
           = (6 + 2 + 1)/12
           = 9/12
           = 3/4

    Count:
      1 term: none
      2 terms: 1
      3 terms: 2
      Total: 3

    """
  expect_output("3/4 --all 3 --max-denominator 12", expected)
}

test "a key splits a unit fraction" with scenarios {
  expected = """
    Answer key for 1/6: up to 2 terms, ranked by length

    1. 1 term, largest denominator 6 [shortest]
       1/6 = 1/6

    2. 2 terms, largest denominator 15
       1/6 = 1/10 + 1/15

    3. 2 terms, largest denominator 18
       1/6 = 1/9 + 1/18

    4. 2 terms, largest denominator 24
       1/6 = 1/8 + 1/24

    5. 2 terms, largest denominator 42
       1/6 = 1/7 + 1/42

    Count:
      1 term: 1
      2 terms: 4
      Total: 5

    """
  expect_output("1/6 --all 2 --no-working", expected)
}

test "a key takes both restrictions, and breaks ties by the first denominators" with scenarios {
  expected = """
    Answer key for 18/20 = 9/10: up to 8 terms, denominators up to 20, denominators dividing 60, ranked by largest denominator

    1. 3 terms, largest denominator 15 [shortest]
       18/20 = 1/2 + 1/3 + 1/15

    2. 4 terms, largest denominator 15
       18/20 = 1/2 + 1/4 + 1/12 + 1/15

    3. 5 terms, largest denominator 15
       18/20 = 1/3 + 1/4 + 1/6 + 1/12 + 1/15

    4. 4 terms, largest denominator 20
       18/20 = 1/2 + 1/4 + 1/10 + 1/20

    5. 5 terms, largest denominator 20
       18/20 = 1/2 + 1/5 + 1/12 + 1/15 + 1/20

    6. 5 terms, largest denominator 20
       18/20 = 1/2 + 1/6 + 1/10 + 1/12 + 1/20

    7. 5 terms, largest denominator 20
       18/20 = 1/3 + 1/4 + 1/5 + 1/15 + 1/20

    8. 5 terms, largest denominator 20
       18/20 = 1/3 + 1/4 + 1/6 + 1/10 + 1/20

    9. 6 terms, largest denominator 20
       18/20 = 1/3 + 1/5 + 1/6 + 1/12 + 1/15 + 1/20

    Count:
      1 to 2 terms: none
      3 terms: 1
      4 terms: 2
      5 terms: 5
      6 terms: 1
      7 to 8 terms: none
      Total: 9

    """
  expect_output(
    "18/20 --all 8 --parts 60 --max-denominator 20 --rank denominator --no-working",
    expected,
  )
}

test "a key's title writes D and P without commas" with scenarios {
  expected = """
    Answer key for 3/4: up to 2 terms, denominators up to 1000, denominators dividing 1200, ranked by length

    1. 2 terms, largest denominator 4 [shortest]
       3/4 = 1/2 + 1/4
           = (2 + 1)/4
           = 3/4

    Count:
      1 term: none
      2 terms: 1
      Total: 1

    """
  expect_output("3/4 --all 2 --max-denominator 1000 --parts 1200", expected)
}

test "a key's only answer may need every allowed piece" with scenarios {
  expected = """
    Answer key for 49/20: up to 9 terms, denominators up to 6, ranked by length

    1. 6 terms, largest denominator 6 [shortest]
       49/20 = 1/1 + 1/2 + 1/3 + 1/4 + 1/5 + 1/6

    Count:
      1 to 5 terms: none
      6 terms: 1
      7 to 9 terms: none
      Total: 1

    """
  expect_output("49/20 --all 9 --max-denominator 6 --no-working", expected)
}

test "a key's heading gives only the size of a long denominator" with scenarios {
  expected = """
    Answer key for 1/1000000000000000003: up to 2 terms, ranked by length

    1. 1 term, largest denominator of 19 digits [shortest]
       1/1000000000000000003 = 1/1000000000000000003

    2. 2 terms, largest denominator of 37 digits
       1/1000000000000000003 = 1/1000000000000000004 + 1/1000000000000000007000000000000000012

    Count:
      1 term: 1
      2 terms: 1
      Total: 2

    """
  expect_output("1/1000000000000000003 --all 2 --no-working", expected)
}

test "a key with no answer gives exit code 1" with scenarios {
  expected = """
    Answer key for 3/7: up to 3 terms, denominators up to 27, ranked by length

    Count:
      1 to 3 terms: none
      Total: 0

    """
  expect_no_answer("3/7 --all 3 --max-denominator 27", expected)
}

// How many are shown.

test "--show leaves sums out, but counts them" with scenarios {
  expected = """
    Answer key for 1/1: up to 6 terms, ranked by largest denominator

    1. 1 term, largest denominator 1 [shortest]
       1/1 = 1/1

    2. 3 terms, largest denominator 6
       1/1 = 1/2 + 1/3 + 1/6

    3. 4 terms, largest denominator 12
       1/1 = 1/2 + 1/4 + 1/6 + 1/12

    Count:
      1 term: 1
      2 terms: none
      3 terms: 1
      4 terms: 6
      5 terms: 72
      6 terms: 2,320
      Total: 2,400 (3 shown)

    """
  expect_output("1 --all 6 --show 3 --rank denominator --no-working", expected)
}

test "a key shows 100 sums by default" with scenarios {
  with_tool(() => {
    expect lines_under("Count:", "1 --all 6").last() == "Total: 2,400 (100 shown)"
  })
}

test "a key may have a billion lengths, and show nothing" with scenarios {
  expected = """
    Answer key for 1/1: up to 1,000,000,000 terms, denominators up to 24, ranked by length

    Count:
      1 term: 1
      2 terms: none
      3 terms: 1
      4 terms: 5
      5 terms: 5
      6 terms: 12
      7 terms: 7
      8 terms: 7
      9 terms: 2
      10 terms: 1
      11 to 1,000,000,000 terms: none
      Total: 41 (0 shown)

    """
  expect_output("1 --all 1000000000 --max-denominator 24 --show 0", expected)
}

// The budget.

test "a stopped key says so, in its rows and its total" with scenarios {
  with_tool(() => {
    expect lines_under("Count:", "1 --all 8 --budget 3000 --show 2")[3..] == [
      "4 terms: 6",
      "5 terms: stopped by its budget (--budget) after finding 27",
      "6 to 8 terms: stopped by its budget (--budget) after finding 0",
      "Total: at least 35 (2 shown)",
    ]
    expect lines_under("Count:", "3/4 --all 2 --budget 0").last() == "Total: at least 0"
    expect run_command("3/4 --all 2 --budget 0").exit_code == 1
  })
}

test "a stopped key still shows and labels what it found" with scenarios {
  expected = """
    Answer key for 1/1: up to 8 terms, ranked by length

    1. 1 term, largest denominator 1 [shortest]
       1/1 = 1/1

    2. 3 terms, largest denominator 6
       1/1 = 1/2 + 1/3 + 1/6

    Count:
      1 term: 1
      2 terms: none
      3 terms: 1
      4 terms: 6
      5 terms: stopped by its budget (--budget) after finding 27
      6 to 8 terms: stopped by its budget (--budget) after finding 0
      Total: at least 35 (2 shown)

    """
  expect_output("1 --all 8 --budget 3000 --show 2 --no-working", expected)
}

test "the default budget finishes a key for the degrees of a circle" with scenarios {
  with_tool(() => {
    expect lines_under("Count:", "1 --all 24 --parts 360 --show 3")[17..]
      == ["18 terms: 4", "19 terms: 1", "20 to 24 terms: none", "Total: 22,209 (3 shown)"]
  })
}

test "a plainly impossible key doesn't blame the budget" with scenarios {
  (options, most) = each(("--all 100 --max-denominator 100", 100), ("--all 200", 200))
  with_tool(() => {
    expect lines_under("Count:", "6 {options}") == ["1 to {most} terms: none", "Total: 0"]
    expect run_command("6 {options}").exit_code == 1
  })
}

test "only up to 1,000 pieces are ruled out without any budget" with scenarios {
  expected = """
    Answer key for 8/1: up to 1,500 terms, ranked by length

    Count:
      1 to 1,000 terms: none
      1,001 to 1,500 terms: stopped by its budget (--budget) after finding 0
      Total: at least 0

    """
  expect_no_answer("8 --all 1500 --budget 0", expected)
}
