// Charges a period's downtime to the incidents that caused it.
import ./incidents { Incident, are_apart, join_flickers }
import ./span { Span, are_in_order }
import ./tally { seconds_in }
import ./timeline { State, Timeline, agrees_with_outage, is_part_of_unknown }
import ./track { Track }

part proofs/ledger

// The state of each second, with the incidents that were found in the same timeline.
pub type Ledger {
  pub readonly states: Track<State>,
  pub readonly unconfirmed: Track<Bool>,
  pub readonly incidents: List<Incident>,
}
  claim is_part_of_unknown(@unconfirmed, @states)
  claim are_apart(@incidents)
  claim every second: Int {
    agrees_with_outage(@states.at(second), any incident in @incidents {
      incident.is_failing_at(second)
    })
  }

// An incident's seconds of outage inside a period. Those that aren't down are `excused`, since
// each service that was failing then was in a maintenance window.
pub data Charge { incident: Incident, down: Int, excused: Int }

pub fn Ledger.new(judged: Timeline, max_gap: Size) -> Ledger {
  claim identical(result.states, judged.states)
    and identical(result.unconfirmed, judged.unconfirmed)
  claim result.incidents == join_flickers(judged.outages, max_gap)
  claim every second: Int {
    (any incident in result.incidents { incident.is_failing_at(second) })
      == judged.has_outage_at(second)
  }

  Ledger {
    states: judged.states,
    unconfirmed: judged.unconfirmed,
    incidents: join_flickers(judged.outages, max_gap),
  }
}

// Counts the seconds of an incident's outages that are in a state, one at a time.
pub spec fn Ledger.seconds_of(self, incident: Incident, state: State, from: Int, to: Int) -> Int {
  decreases to - from
  claim result >= 0

  if to <= from { return 0 }
  @seconds_of(incident, state, from, to - 1)
    + if incident.is_failing_at(to - 1) and @states.at(to - 1) == state { 1 } else { 0 }
}

pub spec fn Ledger.is_fair(self, charge: Charge, period: Span) -> Bool {
  charge.down == @seconds_of(charge.incident, :down, period.from, period.to)
    and charge.excused
      == @seconds_of(charge.incident, :maintenance, period.from, period.to)
        + @seconds_of(charge.incident, :unknown, period.from, period.to)
}

pub fn Ledger.charges(self, period: Span) -> List<Charge> {
  claim result.map(charge => charge.incident)
    == @incidents.filter(incident => incident.reaches(period))
  claim every charge in result { @is_fair(charge, period) }

  // No second of downtime goes uncharged, and none is charged twice.
  claim result.sum(charge => charge.down) == seconds_in(@states, :down, period.from, period.to)

  var charges = List<Charge>()
  for done, incident in @incidents {
    invariant charges.sum(charge => charge.down)
      == @incidents[..done].sum(other => @seconds_of(other, :down, period.from, period.to))

    if @charge(incident, period) is some(charge) { charges.push(charge) }
  }

  proof downtime_is_shared_out(self, period.from, period.to)
  charges
}

fn Ledger.charge(self, incident: Incident, period: Span) -> Charge? {
  proved require @incidents.has(incident)
  claim (result is not none) == incident.reaches(period)
  claim if result is some(charge) {
    charge.incident == incident and @is_fair(charge, period)
  } else {
    @seconds_of(incident, :down, period.from, period.to) == 0
  }

  proof downtime_inside_is_its_own(self, incident, period.from, period.to)
  proof outages_are_down_or_excused(self, incident, period.from, period.to)
  inside = try incident.span.overlap(period)
  failing = seconds_inside(incident.outages, period)
  if failing == 0 { return none }
  down = tally.count(@states, inside).down
  Charge { incident, down, excused: failing - down }
}

fn seconds_inside(spans: [Span], period: Span) -> Int {
  claim result == total_overlap(spans, period.from, period.to)
  claim (result != 0) == any span in spans { span.from < period.to and period.from < span.to }

  spans.sum(span => span.overlap(period)?.length() else 0)
}
