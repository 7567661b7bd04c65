// Services together never look better than any one of them.
part of report

proof fn seconds_are_no_better(parts: [Timeline], own: Timeline, from: Int, to: Int) {
  require parts.has(own)
  decreases to - from
  claim if together(parts) returns all {
    seconds_in(all.states, :up, from, to) <= seconds_in(own.states, :up, from, to)
      and seconds_in(all.states, :down, from, to) >= seconds_in(own.states, :down, from, to)
      and seconds_in(all.states, :down, from, to) + seconds_marked(all.unconfirmed, from, to)
        >= seconds_in(own.states, :down, from, to) + seconds_marked(own.unconfirmed, from, to)
  }

  if from < to { seconds_are_no_better(parts, own, from, to - 1) }
}

spec fn has_no_better_totals(combined: Report, alone: Report) -> Bool {
  combined.tally.up <= alone.tally.up
    and combined.tally.down >= alone.tally.down
    and combined.tally.down + combined.unconfirmed >= alone.tally.down + alone.unconfirmed
}

spec fn has_no_higher_availability(combined: Report, alone: Report) -> Bool {
  if combined.tally.availability() returns some(share)
      and alone.tally.availability() returns some(own) {
    share <= own
  }
}

spec fn hides_no_miss(combined: Report, alone: Report) -> Bool {
  if combined.standing() returns some(found) and alone.standing() returns some(own) {
    found != :meets or own == :meets
  }
}

proof fn enough_for_a_lower_target(up: Size, down: Int, target: Share, lower: Share) {
  require down >= 0 and lower <= target and is_enough(up, down, target)
  claim is_enough(up, down, lower)
}

proof fn figures_follow_totals(combined: Report, alone: Report) {
  require has_no_better_totals(combined, alone)
  claim has_no_higher_availability(combined, alone)
  claim if alone.target <= combined.target { hides_no_miss(combined, alone) }

  (up, failed) = (combined.tally.up, combined.tally.down + combined.unconfirmed)
  if alone.target <= combined.target and is_enough(up, failed, combined.target) {
    enough_for_a_lower_target(up, failed, combined.target, alone.target)
  }
}

// Only a stricter own target can be missed while they meet theirs. `conclusion.decide` covers that.
pub proof fn together_never_looks_better(
  parts: [Timeline],
  own: Timeline,
  max_gap: Size,
  period: Span,
  target: Share,
  own_target: Share,
) {
  require parts.has(own)
  claim if together(parts) returns all {
    if Ledger(all, max_gap) returns shared and Ledger(own, max_gap) returns single {
      if Report(shared, period, target) returns combined
          and Report(single, period, own_target) returns alone {
        has_no_better_totals(combined, alone)
          and has_no_higher_availability(combined, alone)
          and (own_target > target or hides_no_miss(combined, alone))
      }
    }
  }

  seconds_are_no_better(parts, own, period.from, period.to)
  if together(parts) returns all {
    if Ledger(all, max_gap) returns shared and Ledger(own, max_gap) returns single {
      if Report(shared, period, target) returns combined
          and Report(single, period, own_target) returns alone {
        figures_follow_totals(combined, alone)
      }
    }
  }
}
