import ./helpers { expansion_of, nat }

fn three_terms() -> Expansion { expansion_of("8/15", [3, 6, 30]) }
fn two_terms() -> Expansion { expansion_of("8/15", [2, 30]) }
fn gentle() -> Expansion { expansion_of("8/15", [5, 6, 10, 15]) }

test "shortest needs every shorter length to be finished with no find" {
  expect Findings { lengths_tried: 2 }.is_shortest(three_terms())
  expect Findings { lengths_tried: 3, stopped: [3] }.is_shortest(three_terms())
  expect not Findings { lengths_tried: 1 }.is_shortest(three_terms())
  expect not Findings { lengths_tried: 3, stopped: [2] }.is_shortest(three_terms())
  expect not Findings { lengths_tried: 3, finds: [two_terms()] }.is_shortest(three_terms())
}

test "gentlest reaches as far as the first stop or gentler find" {
  findings = Findings { lengths_tried: 6, stopped: [6], finds: [two_terms(), gentle()] }
  expect findings.gentlest_up_to(two_terms()) == 3
  expect findings.gentlest_up_to(three_terms()) == 3  // A tie is as gentle.
  expect findings.gentlest_up_to(gentle()) == 5
  expect Findings { ..findings, stopped: [4] }.gentlest_up_to(gentle()) is none
}

test "the summary joins only the lengths that were finished with no find" {
  findings = Findings { lengths_tried: 9, stopped: [4, 5, 6], finds: [three_terms(), gentle()] }
  expect findings.summary() == [
    Row { first: 1, last: 2, outcome: :ruled_out },
    Row { first: 3, last: 3, outcome: :found(nat(30)) },
    Row { first: 4, last: 4, outcome: :found_then_stopped(nat(15)) },
    Row { first: 5, last: 5, outcome: :stopped },
    Row { first: 6, last: 6, outcome: :stopped },
    Row { first: 7, last: 9, outcome: :nothing_gentler },
  ]
}
