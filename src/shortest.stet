// Decides which of a key's answers may be called shortest.
import ./key { Key }

pub type Shortest =
  | length(Int)  // No sum has fewer terms, so the answers of this length get the label.
  | no_answer
  | not_ruled_out  // The key's restrictions may have hidden a shorter sum.

pub fn decide(key: Key) -> Shortest {
  fewest = key.tally.fewest_terms() else return :no_answer

  // Even a stopped key has finished each length before the last that it tried.
  if key.question.restrictions.allow_everything() { :length(fewest) } else { :not_ruled_out }
}
