import ./rules/tally { Tally }
import ./rules/timeline { judge }
import ./testing/dates { during }

test "the sample has an overrun, a blackout and a lone failure" {
  states = judge(year(), 2, 10 * minute).states

  // The migration's fault ends at 04:25, and its window at 03:00.
  expect tally.count(states, during("2026-03-15", "2026-03-16"))
    == Tally { up: day - 205 * minute, down: 85 * minute, maintenance: 2 * hour }

  // The last check before the blackout is at 17:58, and speaks until 18:08.
  expect tally.count(states, during("2026-05-01", "2026-06-01")).unknown == 63 * hour - 8 * minute
  expect tally.count(states, during("2026-02-19", "2026-02-21")) == Tally { up: 2 * day }
}
