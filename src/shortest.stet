// Decides which of a key's answers may be called shortest. As in the comparison, that takes ruling
// out every shorter sum, even one that the key's restrictions forbid.
import ./key { Key }
import ./search

pub type Shortest =
  | length(Int)  // No sum has fewer terms, so the answers of this length get the label.
  | no_answer
  | beaten   // The restrictions forbid a sum that's shorter than every answer.
  | stopped  // The search for such a sum ran out of budget.

// The search has `steps` of its own, so it takes none from the key's counts.
pub fn decide(key: Key, steps: Size) -> Shortest {
  fewest = key.tally.fewest_terms() else return :no_answer

  // Even a stopped key has finished each length before the last that it tried.
  if fewest == 1 or key.question.restrictions.allow_everything() { return :length(fewest) }

  findings = search.search(key.question.target, steps, extra_terms: 0, max_length: fewest - 1)
  if not findings.finds.is_empty() { return :beaten }
  if findings.stopped.is_empty() { :length(fewest) } else { :stopped }
}
