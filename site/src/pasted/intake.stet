// Gathers the checks that have been read, by service and then by location.
import ../rules/history { History, Location, Probe, Service }
import ./names { Names, are_among, are_same }
import ./unseen { as_it_looks }

// More than this usually means that the wrong column is being read as the location.
const most_locations = 50
const most_services = 20

// One line's check, with its names as they're written. A name that it leaves off is empty.
pub data Check { service: Str, location: Str, probe: Probe }

// One service's checks, by location.
type Roster { locations: Names = Names(), probes: List<List<Probe>> = [] }
  claim @locations.listed.size == @probes.size

// All the checks so far, with a roster for each service. `services` is none unless a column has
// their names, and then all the checks are of one service.
pub type Intake {
  pub readonly services: Names?,
  pub readonly locations: Names = Names(),
  rosters: List<Roster> = [],
}
  claim if @services is some(named) {
    named.listed.size == @rosters.size <= 20
  } else {
    @rosters.size <= 1
  }

  claim @locations.listed.size <= 50
  claim every roster in @rosters { are_among(roster.locations.listed, @locations.listed) }

pub fn Intake.new(names_services: Bool) -> Intake {
  Intake { services: if names_services { Names() } else { none } }
}

pub spec fn Intake.check_count(self) -> Int {
  @rosters.sum(roster => roster.probes.sum(own => own.size))
}

pub fn Intake.add(edit self, check: Check) {
  // An unreadable line adds no service or location, which could change a quorum or fill a limit.
  claim if fails { identical(self, old self) } else { @check_count() == old @check_count() + 1 }

  if @services is some(named) { named.check(check.service, "service", most_services) }
  @locations.check(check.location, "location", most_locations)

  _ = @locations.enroll(check.location)
  position = if edit @services is some(named) { named.enroll(check.service) } else { 0 }
  if position == @rosters.size { @rosters.push(Roster {}) }
  @rosters[position].add(check.location, check.probe)
}

// If there are several, each has a name, and no two are the same.
pub spec fn are_named_apart(services: [Service]) -> Bool {
  every later in 0..services.size {
    every earlier in 0..later {
      services[earlier].name is some(one)
        and services[later].name is some(other)
        and not are_same(one, other)
    }
  }
}

pub fn Intake.all_services(self) -> List<Service> {
  claim result.size == @rosters.size and are_named_apart(result)
  claim every i, service in result { service.name == @services?.listed[i] }
  claim every i, service in result {
    service.history.locations.map(location => location.name) == @rosters[i].locations.listed
  }

  claim result.sum(service => service.history.locations.sum(location => location.probes.size))
    == @check_count()

  var services = List<Service>()
  for i, roster in @rosters {
    services.push(Service { name: @services?.listed[i], history: roster.history() })
  }

  services
}

fn Roster.add(edit self, location: Str, probe: Probe) {
  claim @probes.sum(own => own.size) == (old @probes).sum(own => own.size) + 1
  claim every name in @locations.listed {
    (old @locations).listed.has(name) or name == as_it_looks(location)
  }

  // "Oslo" and "oslo" are one location, or it could make a quorum with itself.
  position = @locations.enroll(location)
  if position == @probes.size { @probes.push([]) }
  @probes[position].push(probe)
}

fn Roster.history(self) -> History {
  claim result.locations.map(location => location.name) == @locations.listed
  claim result.locations.sum(location => location.probes.size) == @probes.sum(own => own.size)

  History {
    locations: List.filled_by(@probes.size, i => Location(@locations.listed[i], @probes[i])),
  }
}
