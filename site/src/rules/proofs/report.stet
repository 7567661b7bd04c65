// What must never be reported, followed all the way from the checks to the figures.
part of report

// A period that no check speaks for has no measured seconds, and so no availability or budget.
pub proof fn unchecked_time_earns_nothing(
  checks: History,
  quorum: Quorum,
  lifetime: Size,
  max_gap: Size,
  period: Span,
  target: Share,
) {
  require every location in checks.locations {
    every probe in location.probes { probe.at + lifetime <= period.from or period.to <= probe.at }
  }

  claim if judge(checks, quorum, lifetime) returns judged {
    if Ledger(judged, max_gap) returns source {
      if Report(source, period, target) returns found {
        found.tally.up == 0 and found.tally.down == 0
      }
    }
  }

  if judge(checks, quorum, lifetime) returns judged {
    tally.count_over_run(judged.states, :up, period.from, period.from, period.to, false)
    tally.count_over_run(judged.states, :down, period.from, period.from, period.to, false)
  }
}

// Even one second of downtime shows, both in the availability and as an incident.
pub proof fn downtime_is_never_hidden(found: Report, second: Int) {
  require found.period.from <= second < found.period.to and found.states.at(second) == :down
  claim found.tally.availability() is some(share) and share < 100_000
  claim found.longest() is not none

  tally.count_grows_slowly(found.states, :down, found.period.from, found.period.from, second)
  tally.count_grows_slowly(found.states, :down, found.period.from, second + 1, found.period.to)
}

// The seconds that a customer could call down: those outside every window in which there's an
// outage, or a failure that no pass contradicts.
spec fn failed_seconds(checks: History, quorum: Int, lifetime: Int, from: Int, to: Int) -> Int {
  decreases to - from

  if to <= from { return 0 }
  failing = timeline.saying(checks.locations, :failing, to - 1, lifetime)
  passing = timeline.saying(checks.locations, :passing, to - 1, lifetime)
  has_failed = failing >= quorum or (failing > 0 and passing == 0)
  failed_seconds(checks, quorum, lifetime, from, to - 1)
    + Int(has_failed and not timeline.is_in_window(checks, to - 1))
}

proof fn failed_is_down_or_unconfirmed(
  checks: History,
  quorum: Quorum,
  lifetime: Size,
  from: Int,
  to: Int,
) {
  decreases to - from
  claim if judge(checks, quorum, lifetime) returns judged {
    failed_seconds(checks, quorum, lifetime, from, to)
      == seconds_in(judged.states, :down, from, to) + seconds_marked(judged.unconfirmed, from, to)
  }

  if from < to {
    failed_is_down_or_unconfirmed(checks, quorum, lifetime, from, to - 1)
  }
}

// A period is never said to meet a target that its failed checks would make it miss.
pub proof fn failures_never_pass_for_clean(
  checks: History,
  quorum: Quorum,
  lifetime: Size,
  max_gap: Size,
  period: Span,
  target: Share,
) {
  spec failed = failed_seconds(checks, quorum, lifetime, period.from, period.to)
  claim if judge(checks, quorum, lifetime) returns judged {
    if Ledger(judged, max_gap) returns source {
      if Report(source, period, target) returns found and found.standing() returns some(:meets) {
        found.tally.up * 100_000 >= target * (found.tally.up + failed)
      }
    }
  }

  failed_is_down_or_unconfirmed(checks, quorum, lifetime, period.from, period.to)
}

// Nobody can improve the availability or the budget by changing how flickers are joined.
pub proof fn joining_changes_no_total(
  judged: Timeline,
  gap: Size,
  other_gap: Size,
  period: Span,
  target: Share,
) {
  claim if Ledger(judged, gap) returns one and Ledger(judged, other_gap) returns other {
    if Report(one, period, target) returns first and Report(other, period, target) returns second {
      first.tally == second.tally
    }
  }
}

// A target changes only the badge and the budget.
pub proof fn target_changes_no_measurement(source: Ledger, period: Span, one: Share, other: Share) {
  claim if Report(source, period, one) returns first
      and Report(source, period, other) returns second {
    first.tally == second.tally
      and first.tally.availability() == second.tally.availability()
      and first.unconfirmed == second.unconfirmed
      and first.charges == second.charges
  }
}

proof fn no_outage_is_unknown(source: Ledger, incident: Incident, from: Int, to: Int) {
  require every second: Int {
    not incident.is_failing_at(second) or source.states.at(second) != :unknown
  }

  decreases to - from
  claim source.seconds_of(incident, :unknown, from, to) == 0

  if from < to { no_outage_is_unknown(source, incident, from, to - 1) }
}

// A service's own outages are never in its unknown time, so alone it's excused only maintenance.
pub proof fn alone_only_maintenance_is_excused(
  checks: History,
  quorum: Quorum,
  lifetime: Size,
  max_gap: Size,
  period: Span,
  target: Share,
) {
  claim if judge(checks, quorum, lifetime) returns judged {
    if Ledger(judged, max_gap) returns source {
      if Report(source, period, target) returns found {
        every charge in found.charges {
          charge.excused == source.seconds_of(charge.incident, :maintenance, period.from, period.to)
        }
      }
    }
  }

  if judge(checks, quorum, lifetime) returns judged {
    if Ledger(judged, max_gap) returns source {
      prove every incident in source.incidents {
        source.seconds_of(incident, :unknown, period.from, period.to) == 0
      } by {
        no_outage_is_unknown(source, incident, period.from, period.to)
      }
    }
  }
}
