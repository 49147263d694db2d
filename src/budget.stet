// Limits the search's work. It counts steps and not time, so that a run gives the same answer on
// every machine. A step is about one modular multiplication of machine words.
import ./whole { Whole }

pub data Budget { steps_left: Int } where steps_left >= 0
pub data OutOfBudget {}

// Pays for some operations on numbers as wide as `operand`. Call it before doing them.
pub inline fn Budget.spend(edit self, operations: Size, operand: Whole) {
  claim if succeeds { @steps_left <= old @steps_left - operations } else { @steps_left == 0 }

  width = operand.width()
  steps_each = if width == 1 { 1 } else { 20 + i128(width) * width / 2 }
  if operations * steps_each > @steps_left {
    @steps_left = 0
    fail OutOfBudget {}
  }

  @steps_left -= Int(operations * steps_each)
}
