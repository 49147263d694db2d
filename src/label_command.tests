// Whole commands that show which of a key's answers are labelled shortest.
import server/scenarios { run_command }
import ./commands { expect_output, with_tool }

fn forbidden(sum: Str) -> Text {
  "unitsum: no answer is labelled shortest, as your restrictions forbid a shorter sum: {sum}\n"
}

// Keys that have the label.

test "a key labels its shortest answer, wherever it ranks" with scenarios {
  expected = """
    Answer key for 2/7: up to 3 terms, ranked by largest denominator

    1. 3 terms, largest denominator 21
       2/7 = 1/6 + 1/14 + 1/21

    2. 2 terms, largest denominator 28 [shortest]
       2/7 = 1/4 + 1/28

    Count:
      1 term: none
      2 terms: 1
      3 terms: 14
      Total: 15 (2 shown)

    """
  expect_output("2/7 --all 3 --rank denominator --show 2 --no-working", expected)
}

test "a shortest answer that isn't shown passes its label to no other" with scenarios {
  expected = """
    Answer key for 2/7: up to 3 terms, ranked by largest denominator

    1. 3 terms, largest denominator 21
       2/7 = 1/6 + 1/14 + 1/21

    Count:
      1 term: none
      2 terms: 1
      3 terms: 14
      Total: 15 (1 shown)

    """
  expect_output("2/7 --all 3 --rank denominator --show 1 --no-working", expected)
}

test "answers that tie for the fewest terms all get the label" with scenarios {
  expected = """
    Answer key for 2/15: up to 2 terms, ranked by length

    1. 2 terms, largest denominator 20 [shortest]
       2/15 = 1/12 + 1/20

    2. 2 terms, largest denominator 30 [shortest]
       2/15 = 1/10 + 1/30

    3. 2 terms, largest denominator 45 [shortest]
       2/15 = 1/9 + 1/45

    4. 2 terms, largest denominator 120 [shortest]
       2/15 = 1/8 + 1/120

    Count:
      1 term: none
      2 terms: 4
      Total: 4

    """
  expect_output("2/15 --all 2 --no-working", expected)
}

test "a longer answer gets no label" with scenarios {
  expected = """
    Answer key for 2/1: up to 5 terms, ranked by length

    1. 4 terms, largest denominator 6 [shortest]
       2/1 = 1/1 + 1/2 + 1/3 + 1/6

    2. 5 terms, largest denominator 12
       2/1 = 1/1 + 1/2 + 1/4 + 1/6 + 1/12

    Count:
      1 to 3 terms: none
      4 terms: 1
      5 terms: 6
      Total: 7 (2 shown)

    """
  expect_output("2 --all 5 --show 2 --no-working", expected)
}

test "a single term gets the label without any budget" with scenarios {
  expected = """
    Answer key for 3/6 = 1/2: up to 2 terms, ranked by length

    1. 1 term, largest denominator 2 [shortest]
       3/6 = 1/2

    Count:
      1 term: 1
      2 terms: stopped by its budget (--budget) after finding 0
      Total: at least 1

    """
  expect_output("3/6 --all 2 --budget 0", expected)
}

test "the label doesn't depend on how a key is shown" with scenarios {
  view = "--rank {each("length", "denominator")} --show {each(2, 100)}{each("", " --no-working")}"
  with_tool(() => {
    lines = run_command("2/7 --all 3 --parts 84 {view}").stdout.lines()
    labelled = lines.filter(line => line.contains("["))
    expect labelled.size == 1
      and labelled[0].ends_with("2 terms, largest denominator 28 [shortest]")
  })
}

test "a restricted key has the label if no sum at all is shorter" with scenarios {
  expected = """
    Answer key for 4/5: up to 4 terms, denominators dividing 20, ranked by length

    1. 3 terms, largest denominator 10 [shortest]
       4/5 = 1/2 + 1/5 + 1/10
           = (5 + 2 + 1)/10
           = 8/10
           = 4/5

    2. 3 terms, largest denominator 20 [shortest]
       4/5 = 1/2 + 1/4 + 1/20
           = (10 + 5 + 1)/20
           = 16/20
           = 4/5

    Count:
      1 to 2 terms: none
      3 terms: 2
      4 terms: none
      Total: 2

    """
  expect_output("4/5 --all 4 --parts 20", expected)
}

// Keys that lose it.

test "an answer isn't called shortest if the restrictions hide a shorter sum" with scenarios {
  expected = """
    Answer key for 2/7: up to 3 terms, denominators up to 21, ranked by length

    1. 3 terms, largest denominator 21
       2/7 = 1/6 + 1/14 + 1/21

    Count:
      1 to 2 terms: none
      3 terms: 1
      Total: 1

    """
  expect_output(
    "2/7 --all 3 --max-denominator 21 --no-working",
    expected,
    stderr: forbidden("2/7 = 1/4 + 1/28"),
  )
}

test "a key names the shorter sum, however it's shown" with scenarios {
  view = "--rank {each("length", "denominator")} --show {each(0, 100)}{each("", " --no-working")}"
  target = each("11/20", "22/40")
  with_tool(() => {
    outcome = run_command("{target} --all 6 --max-denominator 12 {view}")
    expect outcome.exit_code == 0 and not outcome.stdout.contains("[")
    expect outcome.stderr == forbidden("{target} = 1/2 + 1/20")
  })
}

test "a stopped search for a shorter sum gives no label, and says so" with scenarios {
  expected = """
    Answer key for 29/10: up to 12 terms, denominators dividing 120, ranked by length

    1. 12 terms, largest denominator 30
       29/10 = 1/1 + 1/2 + 1/3 + 1/4 + 1/5 + 1/6 + 1/8 + 1/10 + 1/12 + 1/15 + 1/24 + 1/30

    2. 12 terms, largest denominator 40
       29/10 = 1/1 + 1/2 + 1/3 + 1/4 + 1/5 + 1/6 + 1/8 + 1/10 + 1/12 + 1/15 + 1/20 + 1/40

    Count:
      1 to 11 terms: none
      12 terms: 2
      Total: 2

    """
  stderr = "unitsum: no answer is labelled shortest, as the search for a shorter sum was stopped by its budget (--budget)\n"
  expect_output("29/10 --all 12 --parts 120 --budget 5000 --no-working", expected, stderr)
}
