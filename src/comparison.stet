// Runs each method and the search on a fraction, and ranks what they give.
import ./findings { Findings }
import ./fraction { Fraction }
import ./methods { Limits, Method, Refusal }
import ./ranking { Entry, Order }
import ./search

pub data Settings { order: Order, limits: Limits, budget: Size, extra_terms: Size }

// A method that gave no expansion.
pub data Refused { method: Method, reason: Refusal }

pub type Comparison {
  pub readonly target: Fraction,
  pub readonly order: Order,
  pub readonly entries: List<Entry>,
  pub readonly refusals: List<Refused>,
  pub readonly findings: Findings,
}
  claim ranking.all_expand(@entries, @target)
  claim ranking.is_ranked(@entries, @order)
  claim ranking.has_no_repeats(@entries)
  claim every find in @findings.finds { ranking.lists(@entries, find.terms, "search") }

pub fn Comparison.of(target: Fraction, settings: Settings) -> Comparison {
  claim result.target == target and result.order == settings.order
  claim every method in Method.all {
    reports(result.entries, result.refusals, method, target, settings.limits)
  }

  var entries = List<Entry>(), refusals = List<Refused>()
  for done, method in Method.all {
    invariant is_tidy(entries, target, settings.order)
    invariant every i in 0..done {
      reports(entries, refusals, Method.all[i], target, settings.limits)
    }

    expansion = methods.expand(method, target, settings.limits) catch reason {
      refusals.push(Refused { method, reason })
      continue
    }

    ranking.add(edit entries, settings.order, expansion, method.title)
  }

  findings = search.search(target, settings.budget, settings.extra_terms)
  for done, find in findings.finds {
    invariant is_tidy(entries, target, settings.order)
    invariant every method in Method.all {
      reports(entries, refusals, method, target, settings.limits)
    }

    invariant every i in 0..done { ranking.lists(entries, findings.finds[i].terms, "search") }

    ranking.add(edit entries, settings.order, find, "search")
  }

  Comparison { target, order: settings.order, entries, refusals, findings }
}

spec fn is_tidy(entries: [Entry], target: Fraction, order: Order) -> Bool {
  ranking.all_expand(entries, target)
    and ranking.is_ranked(entries, order)
    and ranking.has_no_repeats(entries)
}

// The method's expansion is listed under its name, or else the reason that it had none is kept.
spec fn reports(
  entries: [Entry],
  refusals: [Refused],
  method: Method,
  target: Fraction,
  limits: Limits,
) -> Bool {
  (if methods.expand(method, target, limits) returns expansion {
    ranking.lists(entries, expansion.terms, method.title)
  })
    and if methods.expand(method, target, limits) fails reason {
      refusals.has(Refused { method, reason })
    }
}
