// Runs the real main on a simulated machine, for the tests of whole commands.
import server/scenarios { CommandResult, run_command }
import ./main

pub fn with_tool(scene: fn()) { scenarios.run(main.main, autostart: false, scene) }

// The command has to exit with 0, and print just this.
pub fn expect_output(arguments: Str, stdout: Str, stderr: Str = "") {
  with_tool(() => {
    expect run_command(arguments) == CommandResult { stdout, stderr }
  })
}

// Returns the lines below a page's last heading, which is "Search:" or "Count:".
pub fn lines_under(heading: Str, arguments: Str) -> List<Text> {
  output = run_command(arguments).stdout
  (output.cut_text("\n{heading}\n").1 else "").lines().map(line => "{line.trim()}")
}
