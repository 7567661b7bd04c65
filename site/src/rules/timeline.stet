// Decides how a service stood at every second, and how several stood together.
import ./history { History, Location, Reading }
import ./span { Span, are_in_order }
import ./track { Track }

pub table State | label: Str {
  up            | "Up"
  down          | "Down"
  maintenance   | "Maintenance"
  unknown       | "Unknown"
}

// How many locations have to be failing at once for an outage.
pub type Quorum = Int where it >= 1

// `readings` has a track for each location. `observed` is what they add up to, and `states` is that
// with the maintenance windows laid over it. `outages` are the spans in which `observed` is down.
// `unconfirmed` marks the unknown seconds in which a location is failing. Several services together
// have no `readings`, and an outage that one's window excuses may be in another's unknown time.
pub type Timeline {
  pub readonly readings: List<Track<Reading>>,
  pub readonly observed: Track<State>,
  pub readonly states: Track<State>,
  pub readonly unconfirmed: Track<Bool>,
  pub readonly outages: List<Span>,
}
  claim are_in_order(@outages)
  claim every second: Int {
    (@observed.at(second) == :down) == any outage in @outages { outage.has(second) }
  }

  claim every second: Int {
    agrees_with_outage(@states.at(second), @observed.at(second) == :down)
  }
  claim is_part_of_unknown(@unconfirmed, @states)

// Each second that's down is in an outage, and none that's up is.
pub spec fn agrees_with_outage(state: State, is_in_outage: Bool) -> Bool {
  if is_in_outage { state != :up } else { state != :down }
}

pub spec fn Timeline.has_outage_at(self, second: Int) -> Bool {
  any outage in @outages { outage.has(second) }
}

pub spec fn is_part_of_unknown(marks: Track<Bool>, states: Track<State>) -> Bool {
  every second: Int { not marks.at(second) or states.at(second) == :unknown }
}

data Votes { passing: Int = 0, failing: Int = 0 }

fn Votes.plus(self, reading: Reading) -> Votes {
  match reading {
    :passing => Votes { ..self, passing: @passing + 1 }
    :failing => Votes { ..self, failing: @failing + 1 }
    :silent => self
  }
}

// Too few failures for an outage don't make a second up. That takes a check that passed.
fn Votes.state(self, quorum: Quorum) -> State {
  if @failing >= quorum { :down } else if @passing > 0 { :up } else { :unknown }
}

pub spec fn saying(locations: [Location], reading: Reading, second: Int, lifetime: Int) -> Int {
  locations.count(location => location.reading_at(second, lifetime) == reading)
}

spec fn observed_at(history: History, second: Int, quorum: Int, lifetime: Int) -> State {
  if saying(history.locations, :failing, second, lifetime) >= quorum { return :down }
  if saying(history.locations, :passing, second, lifetime) > 0 { :up } else { :unknown }
}

pub spec fn is_in_window(history: History, second: Int) -> Bool {
  any window in history.windows { window.span.from <= second < window.span.to }
}

pub fn judge(history: History, quorum: Quorum, lifetime: Size) -> Timeline {
  claim every second: Int {
    result.observed.at(second) == observed_at(history, second, quorum, lifetime)
  }

  claim every second: Int {
    result.states.at(second)
      == if is_in_window(history, second) { :maintenance } else { result.observed.at(second) }
  }

  claim every second: Int {
    result.unconfirmed.at(second)
      == (result.states.at(second) == :unknown
        and saying(history.locations, :failing, second, lifetime) > 0)
  }

  claim every i in 1..result.outages.size { result.outages[i - 1].to < result.outages[i].from }
  claim every second: Int {
    (any outage in result.outages { outage.has(second) })
      == (saying(history.locations, :failing, second, lifetime) >= quorum)
  }

  claim result.readings.size == history.locations.size
  claim every i, location in history.locations {
    every second: Int {
      result.readings[i].at(second) == location.reading_at(second, lifetime)
    }
  }

  var readings = List<Track<Reading>>(), votes = track.constant(Votes {})
  for done, location in history.locations {
    invariant every second: Int {
      votes.at(second).passing == saying(history.locations[..done], :passing, second, lifetime)
        and votes.at(second).failing
          == saying(history.locations[..done], :failing, second, lifetime)
    }

    own = location.readings(lifetime)
    votes = track.combine(votes, own, (so_far, reading) => so_far.plus(reading))
    readings.push(own)
  }

  observed = track.combine(votes, track.constant(quorum), (all, needed) => all.state(needed))
  planned = track.covered_by(history.windows.map(window => window.span))
  states = track.combine(observed, planned, (state, is_planned) => {
    if is_planned { State.maintenance } else { state }
  })

  unconfirmed = track.combine(states, votes, (state, all) => state == :unknown and all.failing > 0)
  outages = match spoken_for(history, lifetime) {
    some(span) => observed.spans_of(:down, span)
    none => List<Span>()
  }

  Timeline { readings, observed, states, unconfirmed, outages }
}

// The last check still speaks for a while, so an outage can end after it.
fn spoken_for(history: History, lifetime: Size) -> Span? {
  claim every second: Int {
    if saying(history.locations, :failing, second, lifetime) > 0 {
      result is some(span) and span.has(second)
    }
  }

  checked = try history.checked_span()
  Span { ..checked, to: checked.to + lifetime }
}

table worse(one: State, other: State) -> State {
  :down    | _        => :down
  _        | :down    => :down
  :unknown | _        => :unknown
  _        | :unknown => :unknown
  :up      | :up      => :up
  _        | _        => :maintenance
}

pub spec fn state_together(parts: [Timeline], second: Int) -> State {
  if any part in parts { part.states.at(second) == :down } { return :down }
  if any part in parts { part.states.at(second) == :unknown } { return :unknown }
  if any part in parts { part.states.at(second) == :maintenance } { :maintenance } else { :up }
}

// Makes one timeline of those of several services.
pub fn together(parts: [Timeline]) -> Timeline {
  require parts.size > 0
  claim if parts.size == 1 { identical(result, parts[0]) }
  claim every second: Int { result.states.at(second) == state_together(parts, second) }
  claim every second: Int {
    result.unconfirmed.at(second)
      == (result.states.at(second) == :unknown
        and any part in parts { part.unconfirmed.at(second) })
  }

  claim every second: Int {
    result.has_outage_at(second) == any part in parts { part.has_outage_at(second) }
  }

  claim if parts.size > 1 {
    every i in 1..result.outages.size { result.outages[i - 1].to < result.outages[i].from }
  }

  if parts.size == 1 { return parts[0] }

  var observed = track.constant(State.up), states = track.constant(State.up)
  var doubted = track.constant(false)
  for done, part in parts {
    invariant every second: Int {
      (observed.at(second) == :down)
        == any other in parts[..done] { other.observed.at(second) == :down }
    }

    invariant every second: Int { states.at(second) == state_together(parts[..done], second) }
    invariant every second: Int {
      doubted.at(second) == any other in parts[..done] { other.unconfirmed.at(second) }
    }

    observed = track.combine(observed, part.observed, (all, own) => worse(all, own))
    states = track.combine(states, part.states, (all, own) => worse(all, own))
    doubted = track.combine(doubted, part.unconfirmed, (all, own) => all or own)
  }

  unconfirmed =
    track.combine(states, doubted, (state, is_doubted) => state == :unknown and is_doubted)
  Timeline { readings: [], observed, states, unconfirmed, outages: outages_together(parts) }
}

fn outages_together(parts: [Timeline]) -> List<Span> {
  claim are_in_order(result) and every i in 1..result.size { result[i - 1].to < result[i].from }
  claim every second: Int {
    (any outage in result { outage.has(second) })
      == any part in parts { part.observed.at(second) == :down }
  }

  track.merged(parts.flat_map(part => part.outages))
}

// Time without checks never counts as up: behind each second that's up is a recent check that
// passed.
pub proof fn up_needs_evidence(history: History, quorum: Quorum, lifetime: Size, second: Int) {
  claim if judge(history, quorum, lifetime).states.at(second) == :up {
    any location in history.locations {
      any probe in location.probes {
        not probe.has_failed and probe.at <= second < probe.at + lifetime
      }
    }
  }
}

// A window excuses its own seconds and no others, so an outage that outlasts one is charged.
pub proof fn overrun_is_charged(history: History, quorum: Quorum, lifetime: Size, second: Int) {
  claim (judge(history, quorum, lifetime).states.at(second) == :down)
    == (saying(history.locations, :failing, second, lifetime) >= quorum
      and not is_in_window(history, second))
}
