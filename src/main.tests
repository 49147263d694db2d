// The help, and command lines that are refused. The files *_command.tests have those with a page.
import server/scenarios { CommandResult, run_command }
import ./commands { with_tool }

fn refusal(message: Str) -> CommandResult {
  CommandResult { exit_code: 2, stderr: "unitsum: {message}\n" }
}

fn expect_mistake(arguments: Str, message: Str) {
  with_tool(() => {
    outcome = run_command(arguments)
    expect outcome.exit_code == 2 and outcome.stdout == "" and outcome.stderr.contains(message)
  })
}

test "the help gives the defaults that are used" with scenarios {
  (option, value) = each(
    ("--extra-terms", default_extra_terms),
    ("--max-terms", default_max_terms),
    ("--max-digits", default_max_digits),
    ("--show", default_show),
  )
  with_tool(() => {
    help = run_command("--help").stdout
    expect help.lines()
      .any(line => line.starts_with("  {option} ") and line.contains("({value} by default)"))
  })
}

test "a bad fraction is refused" with scenarios {
  with_tool(() => {
    expect run_command("0/3") == refusal("zero isn't a sum of unit fractions")
    expect run_command("3/0") == refusal("the denominator can't be zero")
    expect run_command(each("-1/3", "'1 1/2'"))
      == refusal("write the fraction as two whole numbers above zero, as in 5/121")
    expect run_command("").exit_code == 2
  })
}

test "a key's options need --all" with scenarios {
  option = each("--max-denominator", "--parts", "--show")
  expect_mistake("3/4 {option} {each(12, 100)}", "{option} needs --all")
}

test "the comparison's options are refused with --all, even at their defaults" with scenarios {
  (option, value) = each(("--extra-terms", 2), ("--max-terms", 100), ("--max-digits", 10000))
  expect_mistake("3/4 --all 3 {option} {value}", "{option} can't be used with --all")
}

test "a key's numbers have to be in range" with scenarios {
  (option, least) = each(("--all", 1), ("--max-denominator", 1), ("--parts", 1), ("--show", 0))
  expect_mistake("3/4 --all 3 {option} {each(least - 1, 1_000_000_001)}", option)
}
