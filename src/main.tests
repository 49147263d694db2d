// These tests run the real main on a simulated machine.
import server/scenarios { CommandResult, run_command }

fn with_tool(scene: fn()) { scenarios.run(main, autostart: false, scene) }

test "a fraction is put in lowest terms" with scenarios {
  with_tool(() => {
    expect run_command("10/242") == CommandResult { stdout: "5/121\n" }
  })
}

fn refusal(message: Str) -> CommandResult {
  CommandResult { exit_code: 2, stderr: "unitsum: {message}\n" }
}

test "a bad fraction is refused" with scenarios {
  with_tool(() => {
    expect run_command("0/3") == refusal("zero isn't a sum of unit fractions")
    expect run_command("3/0") == refusal("the denominator can't be zero")
    expect run_command("-1/3")
      == refusal("write the fraction as two whole numbers above zero, as in 5/121")
    expect run_command("").exit_code == 2
  })
}
