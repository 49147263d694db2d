// What the search established, and which expansions that lets us call shortest or gentlest.
import big { Nat }
import ./expansion { Expansion }
import ./fraction { Fraction }
import ./proofs/splits { Split }
import ./rows { Row, covers }

// The search tries each length in turn, and looks for an expansion that's gentler than any that it
// has already found. So a length that it finished with no find has none of those.
pub data Findings {
  lengths_tried: Size = 0,   // The lengths from 1 to this were tried.
  stopped: List<Size> = [],  // These lengths ran out of budget.
  finds: List<Expansion> = [],
  is_factored: Bool = true,  // If not, the budget ran out on factoring the denominator.
}

pub fn Findings.is_finished(self, length: Int) -> Bool {
  claim result == (1 <= length <= @lengths_tried and every other in @stopped { other != length })

  1 <= length <= @lengths_tried and not @stopped.has(length)
}

// One of the lengths in the summary ran out of budget.
pub spec fn Findings.has_stop(self) -> Bool {
  any length in @stopped { 1 <= length <= @lengths_tried }
}

// Whatever sum has a finished length, some find is at least as short and at least as gentle.
pub spec fn Findings.misses_nothing(self, target: Fraction) -> Bool {
  every split: Split {
    if target.has_split(split) { @accounts_for(split) }
  }
}

pub spec fn Findings.accounts_for(self, split: Split) -> Bool {
  split.length() > @lengths_tried
    or any length in @stopped { length == split.length() }
    or any find in @finds {
      find.length() <= split.length() and find.largest() <= split.largest()
    }
}

// Returns how many lengths were finished before the first that wasn't.
fn Findings.finished_run(self) -> Int {
  claim 0 <= result <= @lengths_tried
  claim every length in 1..=result { @is_finished(length) }
  claim not @is_finished(result + 1)

  var run = @lengths_tried
  for length in @stopped {
    if length >= 1 { run = min(run, length - 1) }
  }

  run
}

pub fn Findings.is_shortest(self, expansion: Expansion) -> Bool {
  claim result
    == (every length in 1..expansion.length() { @is_finished(length) }
      and every find in @finds { find.length() >= expansion.length() })

  expansion.length() - 1 <= @finished_run()
    and @finds.all(find => find.length() >= expansion.length())
}

// Whether the record shows every length up to `most` finished, with nothing gentler found.
spec fn Findings.shows_gentlest(self, expansion: Expansion, most: Int) -> Bool {
  expansion.length() <= most
    and every length in 1..=most { @is_finished(length) }
    and every find in @finds {
      if find.length() <= most { find.largest() >= expansion.largest() }
    }
}

// Returns the greatest n for which the expansion is known to have the least largest denominator of
// all those with up to n terms, if it has no more terms than that itself.
pub fn Findings.gentlest_up_to(self, expansion: Expansion) -> Int? {
  claim if result is some(most) { @shows_gentlest(expansion, most) }
  claim every n: Int {
    if @shows_gentlest(expansion, n) { result is some(most) and n <= most }
  }

  var most = @finished_run()
  for find in @finds {
    if is_gentler(find, expansion) { most = min(most, find.length() - 1) }
  }

  if expansion.length() <= most { most } else { none }
}

fn is_gentler(a: Expansion, b: Expansion) -> Bool {
  claim result == (a.largest() < b.largest())

  a.largest_denominator().compare(b.largest_denominator()) < 0
}

// What the summary says of a length. A find is given by its largest denominator.
pub type Outcome = ruled_out | nothing_gentler | found(Nat) | found_then_stopped(Nat) | stopped

pub fn Findings.outcome(self, length: Int) -> Outcome {
  claim (result is :stopped | :found_then_stopped(_)) == not @is_finished(length)
  claim (result is :ruled_out)
    == (@is_finished(length) and every find in @finds { find.length() > length })
  claim if result is :found(largest) | :found_then_stopped(largest) {
    any find in @finds {
      find.length() == length and find.largest() == largest.value()
    }
  } else {
    every find in @finds { find.length() != length }
  }

  if @finds.first_where(find => find.length() == length) is some(find) {
    largest = find.largest_denominator()
    return if @is_finished(length) { :found(largest) } else { :found_then_stopped(largest) }
  }

  if not @is_finished(length) { return :stopped }
  if @finds.any(find => find.length() < length) { :nothing_gentler } else { :ruled_out }
}

pub proof fn shortest_matches_the_summary(findings: Findings, expansion: Expansion) {
  claim findings.is_shortest(expansion)
    == every length in 1..expansion.length() { findings.outcome(length) is :ruled_out }
}

pub spec fn Outcome.is_stopped(self) -> Bool { self is :stopped | :found_then_stopped(_) }

// Each length that had a find or was stopped gets a row, and so does each run of the others.
pub fn Findings.summary(self) -> List<Row<Outcome>> {
  claim covers(result, 1, @lengths_tried)
  claim every row in result {
    every length in row.first..=row.last { @outcome(length) == row.outcome }
  }

  claim if @has_stop() {
    any row in result { row.outcome.is_stopped() }
  }

  alone = @stopped.map(length => Int(length)) + @finds.map(find => Int(find.length()))
  rows.group(1, @lengths_tried, alone, length => @outcome(length))
}
