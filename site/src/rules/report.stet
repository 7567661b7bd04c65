// Everything that's reported about one period.
import ./incidents { Incident }
import ./span { Span }
import ./tally { Share, Tally }
import ./timeline { State }
import ./track { Track }

// An incident's seconds of outage inside a period. Those in a maintenance window are `excused`.
pub data Charge { incident: Incident, down: Int, excused: Int }

// A corner of the line that shows the budget being used up.
pub data Balance { at: Int, left: Int }

pub data Report {
  period: Span,
  target: Share,
  tally: Tally,
  charges: List<Charge>,
  balances: List<Balance>,
}

pub fn Report.new(
  states: Track<State>,
  incidents: [Incident],
  period: Span,
  target: Share,
) -> Report {
  seconds = tally.count(states, period)
  Report {
    period,
    target,
    tally: seconds,
    charges: incidents.filter_map(incident => charge(states, incident, period)),
    balances: spend(seconds.allowance(target), states.spans_of(:down, period), period),
  }
}

// Returns none if none of the incident's outages reaches into the period.
fn charge(states: Track<State>, incident: Incident, period: Span) -> Charge? {
  inside = try incident.span.overlap(period)
  failing = incident.outages.sum(outage => outage.overlap(period)?.length() else 0)
  if failing == 0 { return none }
  down = tally.count(states, inside).down
  Charge { incident, down, excused: failing - down }
}

fn spend(allowance: Int, downtime: [Span], period: Span) -> List<Balance> {
  var left = allowance
  var balances: List<Balance> = [Balance { at: period.from, left }]
  for span in downtime {
    balances.push(Balance { at: span.from, left })
    left -= span.length()
    balances.push(Balance { at: span.to, left })
  }

  balances.push(Balance { at: period.to, left })
  balances
}

// The incident with the most downtime in the period. The earliest wins a tie.
pub fn Report.longest(self) -> Charge? {
  claim (result is none) == every other in @charges { other.down <= 0 }
  claim if result is some(longest) {
    @charges.has(longest) and every other in @charges { other.down <= longest.down }
  }

  claim if result is some(longest) {
    @charges.first_where(other => other.down == longest.down) == longest
  }

  longest = try @charges.max_by(other => other.down)
  if longest.down > 0 { longest } else { none }
}

pub fn Report.allowance(self) -> Int { @tally.allowance(@target) }

pub fn Report.budget_left(self) -> Int { @tally.budget_left(@target) }

// The first second of downtime that the budget didn't cover.
pub fn Report.overspent_at(self) -> Int? {
  overdrawn = try @balances.first_where(balance => balance.left < 0)
  overdrawn.at + overdrawn.left
}
