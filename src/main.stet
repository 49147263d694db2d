// unitsum FRACTION [OPTIONS]
//
// Exits with 0 if it found an expansion, 1 if its limits left it with none, and 2 for a mistake
// in the command line.
import cli
import io
import ./comparison
import ./comparison_page
import ./fraction { Fraction }
import ./key { Key, Question }
import ./key_page
import ./methods
import ./ranking { Order }
import ./restrictions { Bound, Restrictions }
import ./shortest

// These options are optional below, so that one that's given in the wrong place can be refused. So
// the help can't show their defaults by itself, and main.tests checks that its words match these.
const default_extra_terms = 2
const default_max_terms = 100
const default_max_digits = 10_000
const default_show = 100

type ShowCount = Int where 0 <= it <= 1_000_000_000

// Writes a fraction as a sum of distinct unit fractions, in several ways, and ranks them.
data Options {
  fraction: Text,         // the fraction to expand, such as 5/121
  rank: Order = :length,  // what to rank the expansions by
  no_working: Bool,       // leave out the working over a common denominator
  // how many terms beyond its first find the search may use to be gentler (2 by default)
  extra_terms: Size?,
  budget: Size = 300_000_000,  // the steps that the search may take
  max_terms: Size?,            // stop a direct method once it has more terms (100 by default)
  // stop a direct method once its denominators total more digits (10000 by default)
  max_digits: Size?,
  all: Bound?,  // print an answer key instead, with every expansion of 1 to N terms
  max_denominator: Bound?,  // with --all, allow only denominators up to D
  parts: Bound?,  // with --all, allow only denominators that divide P
  show: ShowCount?,  // with --all, print only the first K, but count them all (100 by default)
}
  where all is not none or max_denominator is none, "--max-denominator needs --all",
    all is not none or parts is none, "--parts needs --all",
    all is not none or show is none, "--show needs --all",
    all is none or extra_terms is none, "--extra-terms can't be used with --all",
    all is none or max_terms is none, "--max-terms can't be used with --all",
    all is none or max_digits is none, "--max-digits can't be used with --all"

Options is cli.Cli {
  fraction as "FRACTION",
  rank as "--rank",
  max_denominator as "--max-denominator D",
  parts as "--parts P",
  show as "--show K"
}

fn main() -> u8 {
  // It does the job that the command line asks for, on the fraction that was typed.
  claim before print_comparison(target, options) {
    was_typed(target, options) and options.all is none
  }

  claim before print_key(target, max_terms, options) {
    was_typed(target, options) and options.all == max_terms
  }

  // Nothing else makes a page, and nothing else is printed but the help.
  claim never uses comparison_page.compare except [print_comparison]
  claim never uses Key.of except [print_key]
  claim never uses Console.print except [print_comparison, print_key, cli.read, cli.report]

  options = cli.read<Options>("unitsum") catch e { return cli.report(e) }
  target = fraction.parse(options.fraction) catch e { return io.report(2, "unitsum: {e.message}") }
  has_expansion = if options.all is some(max_terms) {
    print_key(target, max_terms, options)
  } else {
    print_comparison(target, options)
  }

  if has_expansion { 0 } else { io.report(1, "unitsum: no expansion within the limits") }
}

spec fn was_typed(target: Fraction, options: Options) -> Bool {
  any cli.read<Options>(_, _, _, _, _) returned typed {
    typed == options and fraction.parse(typed.fraction) == target
  }
}

// Returns whether there was any expansion.
fn print_comparison(target: Fraction, options: Options) -> Bool {
  // It compares this fraction, in the order that was asked for, and prints just that.
  claim before comparison_page.compare(compared, settings, _) {
    compared == target and settings.order == options.rank
  }

  claim before Console.print(text) {
    last comparison_page.compare returned page and text == page.text
  }

  claim after comparison_page.compare(_, _, _) returned page { Console.print(page.text) called }

  settings = comparison.Settings {
    order: options.rank,
    limits: methods.Limits {
      digits: options.max_digits else default_max_digits,
      terms: options.max_terms else default_max_terms,
    },
    budget: options.budget,
    extra_terms: options.extra_terms else default_extra_terms,
  }

  page = comparison_page.compare(target, settings, not options.no_working)
  Console.print(page.text)
  page.has_expansion
}

// Returns whether it found any expansion, even if none was shown.
fn print_key(target: Fraction, max_terms: Bound, options: Options) -> Bool {
  // It answers the question that was asked.
  claim before Key.of(question, settings) {
    question.target == target
      and question.max_terms == max_terms
      and question.restrictions.max_denominator == options.max_denominator
      and question.restrictions.parts == options.parts
      and settings.order == options.rank
      and settings.max_shown == (options.show else 100)
  }

  // It prints that key, with the label that was decided for it.
  claim before key_page.print(printed, labelled, _) {
    last Key.of returned made
      and identical(printed, made)
      and last shortest.decide(judged, _) returned decided
      and identical(printed, judged)
      and identical(labelled, decided)
  }

  claim after Key.of(_, _) returned _ { key_page.print called }
  claim never uses Console.print except [key_page.print]

  // A key that has an answer never loses its label without a word.
  claim after shortest.decide(_, _) returned verdict {
    verdict is :length(_) | :no_answer or io.print_error called
  }

  restrictions = Restrictions(options.max_denominator, options.parts)
  settings = key.Settings {
    order: options.rank,
    max_shown: options.show else default_show,
    budget: options.budget,
  }

  answers = Key.of(Question { target, max_terms, restrictions }, settings)
  labelled = shortest.decide(answers, options.budget)
  key_page.print(answers, labelled, not options.no_working)
  if key_page.why_unlabelled(labelled) is some(reason) {
    // The reason may hold a sum of any length, and `io.report` would cut that short.
    io.print_error("unitsum: no answer is labelled shortest, as {reason}")
  }

  answers.tally.total > 0
}
