// Sums up what the reader makes of some checks, for tests that need no page.
import ../pasted/checks { Checks }
import ../pasted/names { Names }
import ../rules/history { Location, Probe }

pub fn locations_in(found: Checks) -> List<Location> {
  found.services.flat_map(service => service.history.locations)
}

pub fn check_count(found: Checks) -> Int {
  locations_in(found).sum(location => location.probes.size)
}

// Each location, and the second of each of its checks, with + for a pass and x for a failure.
pub fn outline(text: Str) -> Text {
  found = checks.read(text)
  expect found.problems.is_empty()
  locations_in(found)
    .map(location => {
      marks = location.probes.map(it => "{it.at}{if it.has_failed { "x" } else { "+" }}")
      "{location.name} {marks.join(" ")}"
    })
    .join("; ")
}

// The service and the location of each check.
pub fn checks_in(found: Checks) -> List<(Text?, Text, Probe)> {
  found.services.flat_map(service => {
    service.history.locations.flat_map(location => {
      location.probes.map(probe => (service.name, location.name, probe))
    })
  })
}

// Each service, with how many checks it has from each location.
pub fn services_in(found: Checks) -> List<Text> {
  found.services.map(service => {
    counts = service.history.locations.map(it => "{it.name} {it.probes.size}")
    "{service.name else "no name"}: {counts.join(", ")}"
  })
}

// What the reader of windows is told about checks of these services.
pub fn services_called(names: [Str]) -> Names? {
  lines = names.map(name => "1970-01-01,{name},Oslo,up")
  checks.read("time,service,site,state\n{lines.join("\n")}").service_names
}
