// Runs each method and the search on a fraction, and ranks what they give.
import big { Nat }
import ./budget { Budget }
import ./expansion { Expansion }
import ./findings { Findings }
import ./fraction { Fraction }
import ./methods { Limits, Method, Refusal }
import ./proofs/primality { theorems_hold }
import ./proofs/splits { Split }
import ./ranking { Entry, Order }
import ./search

pub data Settings { order: Order, limits: Limits, budget: Size, extra_terms: Size }

// A method that gave no expansion.
pub data Refused { method: Method, reason: Refusal }

pub type Comparison {
  pub readonly target: Fraction,
  pub readonly order: Order,
  pub readonly entries: List<Entry>,
  pub readonly refusals: List<Refused>,
  pub readonly findings: Findings,
}
  claim ranking.all_expand(@entries, @target)
  claim ranking.is_ranked(@entries, @order)
  claim ranking.has_no_repeats(@entries)
  claim every find in @findings.finds { ranking.lists(@entries, find.denominators, "search") }
  claim if theorems_hold() { @findings.misses_nothing(@target) }
  // Whatever is called Engel's is Engel's, from its first term to its last.
  claim every denominators: List<Nat> {
    if ranking.lists(@entries, denominators, "Engel") { methods.is_engel_series(denominators) }
  }

// No sum of distinct unit fractions, of any size, beats a label.
pub proof fn labels_are_true(compared: Comparison, expansion: Expansion, rival: Split) {
  spec findings = compared.findings

  require theorems_hold(), compared.target.has_split(rival)

  claim if findings.is_shortest(expansion) { expansion.length() <= rival.length() }
  claim if findings.gentlest_up_to(expansion) is some(most) and rival.length() <= most {
    expansion.largest() <= rival.largest()
  }

  compared.explains(rival)
}

// Nor does one have a length that's "ruled out", or beat the finds where there's "nothing gentler".
pub proof fn summary_is_true(compared: Comparison, rival: Split) {
  spec findings = compared.findings

  require theorems_hold(), compared.target.has_split(rival)

  claim every row in findings.summary() {
    if row.first <= rival.length() <= row.last {
      match row.outcome {
        :ruled_out => false
        :nothing_gentler => any find in findings.finds {
          find.length() < rival.length() and find.largest() <= rival.largest()
        }
        :found(_) | :found_then_stopped(_) | :stopped => true
      }
    }
  }

  compared.explains(rival)
}

proof fn Comparison.explains(self, rival: Split) {
  spec length = rival.length()

  require theorems_hold(), @target.has_split(rival)

  claim length >= 1
  claim if length <= @findings.lengths_tried and @findings.is_finished(length) {
    any find in @findings.finds {
      find.length() <= length and find.largest() <= rival.largest()
    }
  }
}

pub fn Comparison.of(target: Fraction, settings: Settings) -> Comparison {
  claim result.target == target and result.order == settings.order
  claim result.findings == search.search(target, settings.budget, settings.extra_terms)
  claim if Budget.spend failed _ { result.findings.has_stop() }
  claim every method in Method.all {
    reports(result.entries, result.refusals, method, target, settings.limits)
  }

  claim credits_only_makers(result.entries, target, settings.limits)

  var entries = List<Entry>(), refusals = List<Refused>()
  for done, method in Method.all {
    invariant every i in 0..done {
      reports(entries, refusals, Method.all[i], target, settings.limits)
    }

    expansion = methods.expand(method, target, settings.limits) catch reason {
      refusals.push(Refused { method, reason })
      continue
    }

    ranking.add(edit entries, settings.order, expansion, method.title(target))
  }

  findings = search.search(target, settings.budget, settings.extra_terms)
  for find in findings.finds { ranking.add(edit entries, settings.order, find, "search") }

  Comparison { target, order: settings.order, entries, refusals, findings }
}

// Apart from "search", each name on a sum is that of a method that gave it.
spec fn credits_only_makers(entries: [Entry], target: Fraction, limits: Limits) -> Bool {
  every denominators: List<Nat> {
    every name: Text {
      if ranking.lists(entries, denominators, name) and name != "search" {
        any method in Method.all {
          name == method.title(target)
            and methods.expand(method, target, limits) returns expansion
            and expansion.denominators == denominators
        }
      }
    }
  }
}

// The method's expansion is listed under its name, or else the reason that it had none is kept.
spec fn reports(
  entries: [Entry],
  refusals: [Refused],
  method: Method,
  target: Fraction,
  limits: Limits,
) -> Bool {
  (if methods.expand(method, target, limits) returns expansion {
    ranking.lists(entries, expansion.denominators, method.title(target))
  })
    and if methods.expand(method, target, limits) fails reason {
      refusals.has(Refused { method, reason })
    }
}
