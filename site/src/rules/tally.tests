import ../testing/sketch { states_of }

test "a period's seconds are each counted once, and those outside the data are unknown" {
  states = states_of("UUUUDDMMM?UD")
  expect count(states, Span { from: 1, to: 16 })
    == Tally { up: 4, down: 3, maintenance: 3, unknown: 5 }
  expect count(states, Span { from: 5, to: 6 }) == Tally { down: 1 }
  expect count(states, Span { from: -9, to: 0 }) == Tally { unknown: 9 }
}

test "unknown time and maintenance earn neither availability nor budget" {
  tally = Tally { up: 1997, down: 3, maintenance: 5000, unknown: 2000 }
  expect tally.availability() == 99_850
  expect tally.worst_case() == 49_925
  expect tally.allowance(99_900) == 2
  expect tally.budget_left(99_900) == -1
}

expect Tally { maintenance: 5, unknown: 5 }.availability() is none
expect Tally { up: 31_535_999, down: 1 }.availability() == 99_999
