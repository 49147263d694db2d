// These tests run the real main on a simulated machine.
import server/scenarios { CommandResult, run_command }

fn with_tool(scene: fn()) { scenarios.run(main, autostart: false, scene) }

test "the expansions are printed in order, with their working" with scenarios {
  expected = """
    Expansions of 22/24 = 11/12, ranked by length

    1. greedy: 3 terms, largest denominator 12
       22/24 = 1/2 + 1/3 + 1/12
             = (6 + 4 + 1)/12
             = 11/12

    2. Engel, binary: 4 terms, largest denominator 24
       22/24 = 1/2 + 1/4 + 1/8 + 1/24
             = (12 + 6 + 3 + 1)/24
             = 22/24

    No expansion from:
      odd greedy: it needs an odd denominator
      Golomb: stopped after 10 digits (--max-digits)

    """
  with_tool(() => {
    expect run_command("22/24 --max-digits 10") == CommandResult { stdout: expected }
  })
}

// Returns the line above each expansion.
fn headings(arguments: Str) -> List<Text> {
  output = run_command(arguments).stdout
  output.lines().filter(line => line.contains(", largest denominator")).map(line => "{line}")
}

test "--rank chooses the order" with scenarios {
  with_tool(() => {
    expect headings("5/31 --rank length") == [
      "1. Engel: 3 terms, largest denominator 1736",
      "2. binary: 4 terms, largest denominator 992",
      "3. Golomb: 5 terms, largest denominator 775",
      "4. greedy, odd greedy: 5 terms, largest denominator of 16 digits",
    ]
    expect headings("5/31 --rank denominator") == [
      "1. Golomb: 5 terms, largest denominator 775",
      "2. binary: 4 terms, largest denominator 992",
      "3. Engel: 3 terms, largest denominator 1736",
      "4. greedy, odd greedy: 5 terms, largest denominator of 16 digits",
    ]
  })
}

test "--no-working prints only the sums" with scenarios {
  with_tool(() => {
    output = run_command("11/12 --no-working").stdout
    expect output.contains("   11/12 = 1/2 + 1/3 + 1/12\n\n")
    expect not output.contains("= (")
  })
}

test "limits that leave no expansion give exit code 1" with scenarios {
  with_tool(() => {
    outcome = run_command("5/121 --max-digits 1")
    expect outcome.exit_code == 1 and outcome.stderr == "unitsum: no expansion within the limits\n"
    expect outcome.stdout.contains("greedy: stopped after 1 digit (--max-digits)")
  })
}

fn refusal(message: Str) -> CommandResult {
  CommandResult { exit_code: 2, stderr: "unitsum: {message}\n" }
}

test "a bad fraction is refused" with scenarios {
  with_tool(() => {
    expect run_command("0/3") == refusal("zero isn't a sum of unit fractions")
    expect run_command("3/0") == refusal("the denominator can't be zero")
    expect run_command("-1/3")
      == refusal("write the fraction as two whole numbers above zero, as in 5/121")
    expect run_command("").exit_code == 2
  })
}
