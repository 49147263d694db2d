// Decides which of a key's answers may be called shortest. As in the comparison, that takes ruling
// out every shorter sum, even one that the key's restrictions forbid.
import ./budget { Budget }
import ./expansion { Expansion }
import ./findings { Findings }
import ./fraction { Fraction }
import ./key { Key }
import ./proofs/primality { theorems_hold }
import ./proofs/splits { Split }
import ./search { Search }

pub type Shortest =
  | length(Int)  // No sum has fewer terms, so the answers of this length get the label.
  | no_answer
  | beaten(Expansion)  // The restrictions forbid this sum, which is shorter than every answer.
  | stopped            // The search for such a sum ran out of budget.

// The search has `steps` of its own, so it takes none from the key's counts.
pub fn decide(key: Key, steps: Size) -> Shortest {
  spec counted = key.tally.counted
  spec target = key.question.target

  // It's the fewest terms of all the answers that were counted.
  claim if result is :length(terms) {
    any sum in counted { sum.denominators.size == terms }
      and every sum in counted { terms <= sum.denominators.size }
  }

  // No sum of distinct unit fractions beats the label, whatever its denominators.
  claim every rival: Split {
    if theorems_hold() and target.has_split(rival) and result is :length(terms) {
      terms <= rival.length()
    }
  }

  // The label is withheld only for these reasons.
  claim (result is :no_answer) == (counted.size == 0)
  claim if result is :beaten(shorter) {
    shorter.target == target
      and target.has_split(shorter.split())
      and every sum in counted { shorter.length() < sum.denominators.size }
  }

  claim if theorems_hold() and result is :beaten(shorter) {
    not key.question.restrictions.allow_all(shorter.split().denominators)
  }

  claim if result is :beaten(_) | :stopped {
    key.question.restrictions.max_denominator is not none
      or key.question.restrictions.parts is not none
  }

  claim if Budget.spend failed _ { result is :beaten(_) | :stopped }

  fewest = key.tally.fewest_terms() else return :no_answer

  // Even a stopped key has finished each length before the last that it tried.
  if fewest == 1 or key.question.restrictions.allow_everything() { return :length(fewest) }

  findings = search_up_to(key.question.target, steps, fewest - 1)
  if findings.finds.first() is some(shorter) { return :beaten(shorter) }

  if findings.stopped.is_empty() { :length(fewest) } else { :stopped }
}

// Runs the comparison's search as far as its first find, but not beyond `most` terms.
fn search_up_to(target: Fraction, steps: Size, most: Int) -> Findings {
  require most >= 1
  claim every find in result.finds { find.target == target and find.length() <= most }
  claim if theorems_hold() { result.misses_nothing(target) }
  claim result.lengths_tried == most or result.finds.size > 0 or result.stopped.size > 0
  claim if Budget.spend failed _ { result.has_stop() }

  var progress = Search(target, steps)
  while progress.can_go_on()
      and progress.findings.finds.is_empty()
      and progress.findings.lengths_tried < most {
    progress.try_next_length()
  }

  progress.findings
}
