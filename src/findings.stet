// What the search established, and which expansions that lets us call shortest or gentlest.
import ./expansion { Expansion }

// The search tries each length in turn, and looks for an expansion that's gentler than any that it
// has already found. So a length that it finished with no find has none of those.
pub data Findings {
  lengths_tried: Size = 0,   // The lengths from 1 to this were tried.
  stopped: List<Size> = [],  // These lengths ran out of budget.
  finds: List<Expansion> = [],
  is_factored: Bool = true,  // If not, the budget ran out on factoring the denominator.
}

pub fn Findings.is_finished(self, length: Int) -> Bool {
  claim result == (1 <= length <= @lengths_tried and every other in @stopped { other != length })

  1 <= length <= @lengths_tried and not @stopped.has(length)
}

// Returns how many lengths were finished before the first that wasn't.
fn Findings.finished_run(self) -> Int {
  claim 0 <= result <= @lengths_tried
  claim every length in 1..=result { @is_finished(length) }
  claim not @is_finished(result + 1)

  var run = @lengths_tried
  for length in @stopped {
    if length >= 1 { run = min(run, length - 1) }
  }

  run
}

pub fn Findings.is_shortest(self, expansion: Expansion) -> Bool {
  claim result
    == (every length in 1..expansion.length() { @is_finished(length) }
      and every find in @finds { find.length() >= expansion.length() })

  expansion.length() - 1 <= @finished_run()
    and @finds.all(find => find.length() >= expansion.length())
}

// Whether the record shows every length up to `most` finished, with nothing gentler found.
spec fn Findings.shows_gentlest(self, expansion: Expansion, most: Int) -> Bool {
  expansion.length() <= most
    and every length in 1..=most { @is_finished(length) }
    and every find in @finds {
      if find.length() <= most { find.largest() >= expansion.largest() }
    }
}

// Returns the greatest n for which the expansion is known to have the least largest denominator of
// all those with up to n terms, if it has no more terms than that itself.
pub fn Findings.gentlest_up_to(self, expansion: Expansion) -> Int? {
  claim if result is some(most) { @shows_gentlest(expansion, most) }
  claim every n: Int {
    if @shows_gentlest(expansion, n) { result is some(most) and n <= most }
  }

  var most = @finished_run()
  for find in @finds {
    if is_gentler(find, expansion) { most = min(most, find.length() - 1) }
  }

  if expansion.length() <= most { most } else { none }
}

fn is_gentler(a: Expansion, b: Expansion) -> Bool {
  claim result == (a.largest() < b.largest())

  a.largest_denominator().compare(b.largest_denominator()) < 0
}
