// unitsum FRACTION [OPTIONS]
//
// Exits with 0 if it printed an expansion, 1 if its limits left it with none, and 2 for a mistake
// in the command line.
import cli
import io
import ./comparison
import ./fraction
import ./methods
import ./ranking { Order }
import ./report

// Writes a fraction as a sum of distinct unit fractions, in several ways, and ranks them.
data Options {
  fraction: Text,  // the fraction to expand, such as 5/121
  rank: Order = :length,  // what to rank the expansions by
  no_working: Bool,  // leave out the working over a common denominator
  extra_terms: Size = 2,  // how many terms beyond its first find the search may use to be gentler
  budget: Size = 300_000_000,  // the steps that the search may take
  max_terms: Size = 100,  // stop a direct method once it has more terms
  max_digits: Size = 10_000,  // stop a direct method once its denominators total more digits
}

Options is cli.Cli { fraction as "FRACTION", rank as "--rank" }

fn main() -> u8 {
  // It compares the fraction that was typed, in the order that was asked for, and prints that.
  claim before report.compare(target, settings, _) {
    any cli.read<Options>(_, _, _, _, _) returned options {
      settings.order == options.rank and fraction.parse(options.fraction) == target
    }
  }

  claim before Console.print(text) { last report.compare returned output and text == output.text }
  claim after report.compare(_, _, _) returned output { Console.print(output.text) called }

  options = cli.read<Options>("unitsum") catch e { return cli.report(e) }
  target = fraction.parse(options.fraction) catch e { return io.report(2, "unitsum: {e.message}") }
  settings = comparison.Settings {
    order: options.rank,
    limits: methods.Limits { digits: options.max_digits, terms: options.max_terms },
    budget: options.budget,
    extra_terms: options.extra_terms,
  }

  output = report.compare(target, settings, not options.no_working)
  Console.print(output.text)
  if output.has_expansion { 0 } else { io.report(1, "unitsum: no expansion within the limits") }
}
