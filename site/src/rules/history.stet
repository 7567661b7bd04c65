// The evidence: what each location's checks found, and when maintenance was planned.
import ./span { Span }
import ./track { Track }

// One check.
pub data Probe { at: Int, has_failed: Bool }

// Of two checks in the same second the failure comes last, and so it's the one that stands.
spec fn may_precede(earlier: Probe, later: Probe) -> Bool {
  earlier.at < later.at or (earlier.at == later.at and (later.has_failed or not earlier.has_failed))
}

spec fn are_sorted(probes: [Probe]) -> Bool {
  every later in 0..probes.size {
    every earlier in 0..later { may_precede(probes[earlier], probes[later]) }
  }
}

pub type Location { pub readonly name: Text, pub readonly probes: List<Probe> }
  claim are_sorted(@probes)

// A window that names no service is for all of them.
pub data Maintenance { span: Span, note: Text = "", service: Text? = none }

pub data History { locations: List<Location>, windows: List<Maintenance> = [] }

// If the checks don't say which service they're for, there's one, and it has no name.
pub data Service { name: Text?, history: History }

// What one location has to say about one second.
pub type Reading = passing | failing | silent

pub fn Location.new(name: Str, take probes: List<Probe>) -> Location {
  claim result.name == name and is_permutation(result.probes, old probes)

  probes.sort_by(probe => (probe.at, probe.has_failed))
  Location { name, probes }
}

// A check speaks for its location until the next one, but for no more than `lifetime` seconds.
pub spec fn Location.reading_at(self, second: Int, lifetime: Int) -> Reading {
  latest_reading(@probes, second, lifetime)
}

spec fn latest_reading(probes: [Probe], second: Int, lifetime: Int) -> Reading {
  claim result == :silent or any probe in probes {
    probe.at <= second < probe.at + lifetime and probe.has_failed == (result == :failing)
  }

  probe = probes.last() else return :silent
  if probe.at > second {
    return latest_reading(probes[..probes.size - 1], second, lifetime)
  }

  if second >= probe.at + lifetime {
    :silent
  } else if probe.has_failed {
    :failing
  } else {
    :passing
  }
}

pub fn Location.readings(self, lifetime: Size) -> Track<Reading> {
  claim every second: Int { result.at(second) == @reading_at(second, lifetime) }

  var readings = track.constant(Reading.silent)
  for probe in @probes {
    readings.set_from(probe.at, if probe.has_failed { :failing } else { :passing })
    readings.set_from(probe.at + lifetime, :silent)
  }

  readings
}

// The newest check speaks until it's too old, and a failure stands against a pass in its second.
// This is about the checks as they were given, in any order.
pub proof fn newest_check_stands(
  name: Str,
  given: List<Probe>,
  newest: Probe,
  lifetime: Size,
  second: Int,
) {
  require given.has(newest) and newest.at <= second
  require every other in given { other.at <= newest.at or other.at > second }
  claim Location(name, given).readings(lifetime).at(second)
    == reading_from(given, newest.at, second, lifetime)

  newest_is_found(Location(name, given).probes, newest, lifetime, second)
}

// What the checks that were made in the second `checked` have to say about a later one.
spec fn reading_from(probes: [Probe], checked: Int, second: Int, lifetime: Int) -> Reading {
  if second >= checked + lifetime { return :silent }
  if any probe in probes { probe.at == checked and probe.has_failed } { :failing } else { :passing }
}

proof fn newest_is_found(probes: [Probe], newest: Probe, lifetime: Size, second: Int) {
  require are_sorted(probes) and probes.has(newest) and newest.at <= second
  require every other in probes { other.at <= newest.at or other.at > second }
  claim latest_reading(probes, second, lifetime)
    == reading_from(probes, newest.at, second, lifetime)

  if probes[probes.size - 1].at > second {
    newest_is_found(probes[..probes.size - 1], newest, lifetime, second)
  }
}

pub fn Location.probes_in(self, span: Span) -> [Probe] {
  claim every probe: Probe {
    result.has(probe) == (@probes.has(probe) and span.has(probe.at))
  }

  @probes[@count_before(span.from)..@count_before(span.to)]
}

// The last check that was made by this second, however long before.
pub fn Location.latest_probe(self, second: Int) -> Probe? {
  claim result == @probes.last_where(probe => probe.at <= second)

  @probes[..@count_before(second + 1)].last()
}

// The median time between checks. Those in the same second count as one.
pub fn Location.usual_interval(self) -> Int? {
  if @probes.size < 2 { return none }
  gaps = List
    .filled_by(@probes.size - 1, i => @probes[i + 1].at - @probes[i].at)
    .filter(gap => gap > 0)
    .sorted()
  gaps.get(gaps.size / 2)
}

fn Location.count_before(self, second: Int) -> Int {
  claim 0 <= result <= @probes.size
  claim every i, probe in @probes { (i < result) == (probe.at < second) }

  @probes.partition_point(probe => probe.at < second)
}

pub fn History.probe_count(self) -> Int { @locations.sum(location => location.probes.size) }

spec fn History.has_check_at(self, second: Int) -> Bool {
  any location in @locations {
    any probe in location.probes { probe.at == second }
  }
}

// From the first check to the last, or none if there are no checks.
pub fn History.checked_span(self) -> Span? {
  claim every location in @locations {
    every probe in location.probes { result is some(span) and span.has(probe.at) }
  }

  claim if result is some(span) { @has_check_at(span.from) and @has_check_at(span.to - 1) }

  first = try @locations.filter_map(location => location.probes.first()?.at).min()
  last = try @locations.filter_map(location => location.probes.last()?.at).max()
  Span.between(first, last + 1)
}

// Gives the service those of the windows that excuse it.
pub fn Service.with_windows(self, all: [Maintenance]) -> Service {
  claim result.name == @name and result.history.locations == @history.locations
  claim every window: Maintenance {
    result.history.windows.has(window)
      == (all.has(window) and (window.service is none or window.service == @name))
  }

  windows = all.filter(window => window.service is none or window.service == @name)
  Service { ..self, history: History { ..@history, windows } }
}

// From the first check of any of the services to the last.
pub fn checked_span_of(services: [Service]) -> Span? {
  claim every service in services {
    every second: Int {
      if service.history.has_check_at(second) { result is some(span) and span.has(second) }
    }
  }

  claim if result is some(span) {
    (any service in services { service.history.has_check_at(span.from) })
      and any service in services { service.history.has_check_at(span.to - 1) }
  }

  Span.around(services.filter_map(service => service.history.checked_span()))
}
