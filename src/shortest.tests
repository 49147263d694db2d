import ./fraction
import ./key { Question, Settings }
import ./ranking { Order }
import ./restrictions { Bound, Restrictions }

const ample = 1 << 50

fn key_of(target: Str, most: Bound? = none, parts: Bound? = none, budget: Size = ample) -> Key {
  restrictions = Restrictions(most, parts)
  question = Question { target: fraction.parse(target), max_terms: 4, restrictions }
  Key.of(question, Settings { order: each(Order.all), max_shown: each(0, 1, 100), budget })
}

test "the fewest terms are shortest, whatever is shown" {
  expect decide(key_of("3/6")) == :length(1)
  expect decide(key_of("2/7")) == :length(2)
}

test "a key with no answer has no shortest" { expect decide(key_of("3")) == :no_answer }

test "a length that was stopped can still be the shortest" {
  key = key_of("5/121", budget: 300)
  expect key.lengths_finished == 2 and decide(key) == :length(3)
}
