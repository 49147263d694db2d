// unitsum FRACTION
import cli
import io
import ./fraction

// Writes a fraction as a sum of distinct unit fractions.
data Options {
  fraction: Text,  // the fraction to expand, such as 5/121
}

Options is cli.Cli { fraction as "FRACTION" }

fn main() -> u8 {
  options = cli.read<Options>("unitsum") catch e { return cli.report(e) }
  target = fraction.parse(options.fraction) catch e { return io.report(2, "unitsum: {e.message}") }
  Console.print("{target.lowest_terms()}")
  0
}
