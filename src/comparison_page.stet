// Words the comparison of a fraction's expansions.
import ./budget { Budget }
import ./comparison { Comparison, Settings }
import ./expansion { Expansion }
import ./findings { Findings, Outcome }
import ./fraction { Fraction }
import ./methods { Limits, Refusal }
import ./ranking { Entry, Order }
import ./rows { Row }
import ./wording { brief, budget_stop, size_of, terms, with_lowest_terms, write_out }

pub data Page { text: Text, has_expansion: Bool }

pub fn compare(target: Fraction, settings: Settings, shows_working: Bool) -> Page {
  // It describes each entry of this fraction's ranking in turn, and nothing else.
  claim last Comparison.of returned made and describe.calls.size == made.entries.size
  claim before describe(rank, entry, findings, _) {
    last Comparison.of returned made
      and made.target == target
      and made.order == settings.order
      and rank == describe.calls.size + 1
      and made.entries.get(rank - 1) == entry
      and made.findings == findings
  }

  // If the search runs out of budget anywhere, the text says so.
  claim if Budget.spend failed _ { result.text.contains("stopped by its budget") }

  compared = Comparison.of(target, settings)
  var paragraphs: List<Text> = [heading(target, settings.order)]
  for at, entry in compared.entries {
    paragraphs.push(describe(at + 1, entry, compared.findings, shows_working))
  }

  refusals = compared.refusals.map(
    refused => "  {refused.method.title(target)}: {explain(refused.reason, settings.limits)}"
  )
  if not refusals.is_empty() { paragraphs.push("No expansion from:\n{refusals.join("\n")}") }

  paragraphs.push(summarize(compared.findings))

  Page { text: paragraphs.join("\n\n"), has_expansion: not compared.entries.is_empty() }
}

fn heading(target: Fraction, order: Order) -> Text {
  "Expansions of {with_lowest_terms(target)}, ranked by {order.title}"
}

fn explain(refusal: Refusal, limits: Limits) -> Text {
  match refusal {
    :even_denominator => "it needs an odd denominator"
    :too_many_terms => "stopped after {terms(limits.terms)} (--max-terms)"
    :too_many_digits => "stopped after {limits.digits.with_noun("digit", "digits")} (--max-digits)"
  }
}

fn describe(rank: Int, entry: Entry, findings: Findings, shows_working: Bool) -> Text {
  expansion = entry.expansion
  title = "{rank}. {entry.sources.join(", ")}: {size_of(expansion)}{labels(expansion, findings)}"
  var lines = write_out(expansion, shows_working)
  lines.insert(0, title)
  lines.join("\n")
}

fn labels(expansion: Expansion, findings: Findings) -> Text {
  claim result.starts_with(" [shortest") == findings.is_shortest(expansion)
  claim if findings.gentlest_up_to(expansion) is some(most) and most > 1 {
    result.ends_with("gentlest of up to {terms(most)}]")
  } else {
    result == "" or result == " [shortest]"
  }

  var earned = List<Text>()
  if findings.is_shortest(expansion) { earned.push("shortest") }
  if findings.gentlest_up_to(expansion) is some(most) and most > 1 {
    earned.push("gentlest of up to {terms(most)}")
  }

  if earned.is_empty() { "" } else { " [{earned.join(", ")}]" }
}

fn summarize(findings: Findings) -> Text {
  claim if findings.has_stop() { result.contains("stopped by its budget") }

  lines = findings.summary().map(row => summary_line(row, findings.is_factored))
  "Search:\n{lines.join("\n")}"
}

fn summary_line(row: Row<Outcome>, is_factored: Bool) -> Text {
  claim if row.outcome.is_stopped() { result.contains("stopped by its budget") }

  wording.row_line(row.first, row.last, verdict(row.outcome, is_factored))
}

fn verdict(outcome: Outcome, is_factored: Bool) -> Text {
  claim (result == "ruled out") == (outcome is :ruled_out)
  claim (result == "nothing gentler") == (outcome is :nothing_gentler)
  claim if outcome is :stopped { result.starts_with("stopped by its budget") }
  claim if outcome is :found_then_stopped(_) {
    result.ends_with("stopped by its budget (--budget)")
  }

  found = "found one with largest denominator"
  activity = if is_factored { "" } else { " while factoring the denominator" }
  match outcome {
    :ruled_out => "ruled out"
    :nothing_gentler => "nothing gentler"
    :found(largest) => "{found} {brief(largest)}"
    :found_then_stopped(largest) => "{found} {brief(largest)}, then {budget_stop}"
    :stopped => "{budget_stop}{activity}, so not ruled out"
  }
}
