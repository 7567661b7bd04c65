// The evidence: what each location's checks found, and when maintenance was planned.
import ./span { Span }
import ./track { Track }

// One check. Of two in the same second the failure sorts last, and so it's the one that stands.
pub data Probe { at: Int, has_failed: Bool }

pub type Location { pub readonly name: Text, pub readonly probes: List<Probe> }
  claim every later in 0..@probes.size {
    every earlier in 0..later { @probes[earlier].at <= @probes[later].at }
  }

pub data Maintenance { span: Span, note: Text = "" }

pub data History { locations: List<Location>, windows: List<Maintenance> = [] }

// What one location has to say about one second.
pub type Reading = passing | failing | silent

pub fn Location.new(name: Str, take probes: List<Probe>) -> Location {
  claim result.name == name and is_permutation(result.probes, old probes)

  probes.sort_by(probe => (probe.at, probe.has_failed))
  Location { name, probes }
}

// A check speaks for its location until the next one, but for no more than `lifetime` seconds.
pub spec fn Location.reading_at(self, second: Int, lifetime: Int) -> Reading {
  latest_reading(@probes, second, lifetime)
}

spec fn latest_reading(probes: [Probe], second: Int, lifetime: Int) -> Reading {
  claim result == :silent or any probe in probes {
    probe.at <= second < probe.at + lifetime and probe.has_failed == (result == :failing)
  }

  probe = probes.last() else return :silent
  if probe.at > second {
    return latest_reading(probes[..probes.size - 1], second, lifetime)
  }

  if second >= probe.at + lifetime {
    :silent
  } else if probe.has_failed {
    :failing
  } else {
    :passing
  }
}

pub fn Location.readings(self, lifetime: Size) -> Track<Reading> {
  claim every second: Int { result.at(second) == @reading_at(second, lifetime) }

  var readings = track.constant(Reading.silent)
  for probe in @probes {
    readings.set_from(probe.at, if probe.has_failed { :failing } else { :passing })
    readings.set_from(probe.at + lifetime, :silent)
  }

  readings
}

pub fn Location.probes_in(self, span: Span) -> [Probe] {
  @probes[@count_before(span.from)..@count_before(span.to)]
}

// The last check that was made by this second, however long before.
pub fn Location.latest_probe(self, second: Int) -> Probe? {
  @probes[..@count_before(second + 1)].last()
}

// The median time between checks.
pub fn Location.usual_interval(self) -> Int? {
  if @probes.size < 2 { return none }
  gaps = List.filled_by(@probes.size - 1, i => @probes[i + 1].at - @probes[i].at).sorted()
  gaps[gaps.size / 2]
}

fn Location.count_before(self, second: Int) -> Int {
  @probes.partition_point(probe => probe.at < second)
}

pub fn History.probe_count(self) -> Int { @locations.sum(location => location.probes.size) }

// From the first check to the last, or none if there are no checks.
pub fn History.checked_span(self) -> Span? {
  first = try @locations.filter_map(location => location.probes.first()?.at).min()
  last = try @locations.filter_map(location => location.probes.last()?.at).max()
  Span.between(first, last + 1)
}
