// What must never be reported, followed all the way from the checks to the figures.
part of report

// A period that no check speaks for has no measured seconds, and so no availability or budget.
pub proof fn unchecked_time_earns_nothing(
  checks: History,
  quorum: Quorum,
  lifetime: Size,
  max_gap: Size,
  period: Span,
  target: Share,
) {
  require every location in checks.locations {
    every probe in location.probes { probe.at + lifetime <= period.from or period.to <= probe.at }
  }

  claim if judge(checks, quorum, lifetime) returns judged {
    if Ledger(judged, max_gap) returns source {
      if Report(source, period, target) returns found {
        found.tally.up == 0 and found.tally.down == 0
      }
    }
  }

  if judge(checks, quorum, lifetime) returns judged {
    tally.count_over_run(judged.states, :up, period.from, period.from, period.to, false)
    tally.count_over_run(judged.states, :down, period.from, period.from, period.to, false)
  }
}

// Even one second of downtime shows, both in the availability and as an incident.
pub proof fn downtime_is_never_hidden(found: Report, second: Int) {
  require found.period.from <= second < found.period.to and found.states.at(second) == :down
  claim found.tally.availability() is some(share) and share < 100_000
  claim found.longest() is not none

  tally.count_grows_slowly(found.states, :down, found.period.from, found.period.from, second)
  tally.count_grows_slowly(found.states, :down, found.period.from, second + 1, found.period.to)
}

// Nobody can improve the availability or the budget by changing how flickers are joined.
pub proof fn joining_changes_no_total(
  judged: Timeline,
  gap: Size,
  other_gap: Size,
  period: Span,
  target: Share,
) {
  claim if Ledger(judged, gap) returns one and Ledger(judged, other_gap) returns other {
    if Report(one, period, target) returns first and Report(other, period, target) returns second {
      first.tally == second.tally
    }
  }
}
