import ./helpers { Small, ample, expansion_of, key_of }
import ./key { Settings }
import ./model
import ./ranking { Order }
import ./restrictions { Bound }

// The label mustn't depend on how a key is shown, so each test runs for all of these.
fn each_view(budget: Size = ample) -> Settings {
  Settings { order: each(Order.all), max_shown: each(0, 1, 100), budget }
}

test "the fewest terms are shortest, whatever is shown" {
  expect decide(key_of("3/6", 4, settings: each_view()), 0) == :length(1)
  expect decide(key_of("2/7", 4, settings: each_view()), 0) == :length(2)
}

test "a key with no answer has no shortest" {
  expect decide(key_of("3", 4, settings: each_view()), ample) == :no_answer
}

test "a length that was stopped can still be the shortest" {
  key = key_of("5/121", 4, settings: each_view(300))
  expect key.lengths_finished == 2 and decide(key, 0) == :length(3)
}

test "a shorter sum that the restrictions forbid still beats the answers" {
  shorter = expansion_of("2/7", [4, 28])
  expect decide(key_of("2/7", 4, most: 27, settings: each_view()), ample) == :beaten(shorter)
  expect decide(key_of("2/7", 4, parts: 42, settings: each_view()), ample) == :beaten(shorter)
  expect decide(key_of("2/7", 4, most: 28, settings: each_view()), ample) == :length(2)
  expect decide(key_of("2/7", 4, parts: 84, settings: each_view()), ample) == :length(2)
}

test "a restricted key needs a budget only to rule out two terms or more" {
  expect decide(key_of("1/2", 4, parts: 12, settings: each_view()), 0) == :length(1)
  expect decide(key_of("3/4", 4, parts: 12, settings: each_view()), 0) == :length(2)
  expect decide(key_of("4/5", 4, parts: 20, settings: each_view()), 0) == :stopped
  expect decide(key_of("4/5", 4, parts: 20, settings: each_view()), ample) == :length(3)
}

test "the search goes no further than its greatest length" {
  target = fraction.parse("8/11")
  expect search_up_to(target, 0, 1) == Findings { lengths_tried: 1 }
  expect search_up_to(target, ample, 3) == Findings { lengths_tried: 3 }
  expect search_up_to(target, ample, each(4, 9)) == search.search(target, ample, 0)
}

test "the label agrees with a plain search, whatever the budget" (
  p: Small,
  q: Small,
  most: Small?,
  dozens: Small?,
  key_steps: u16?,
  steps: u8?,
) {
  agrees_with_model(p, q, most, dozens, key_steps, steps)
}

// Few of the generated keys are beaten.
test "the label agrees with a plain search where a shorter sum is often forbidden" {
  agrees_with_model(each(2, 3, 6, 11), each(7, 20), each(12, 24), none, none, each(none, 60))
}

fn agrees_with_model(
  p: Small,
  q: Small,
  most: Small?,
  dozens: Small?,
  key_steps: u16?,
  steps: u8?,
) {
  budget = if key_steps is some(n) { Int(n) % 1000 } else { ample }
  parts = dozens.map(n => Bound(12 * n))
  key = key_of("{p}/{q}", 4, most.map(n => Bound(n)), parts, each_view(budget))
  verdict = decide(key, steps.map(n => Int(n)) else ample)

  if key.rows().first_where(row => row.outcome.found > 0) is some(row) {
    is_beaten = [1, 2, 3].any(n => n < row.first and model.least_largest(p, q, n) is not none)
    if verdict == :stopped {
      expect steps is not none and (most is not none or dozens is not none)
    } else if is_beaten {
      expect verdict is :beaten(shorter) and shorter.length() < row.first
    } else {
      expect verdict == :length(row.first)
    }
  } else {
    expect verdict == :no_answer
  }
}
