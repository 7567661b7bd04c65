import ../rules/history { History, Maintenance }
import ../testing/reading { locations_in, services_in }
import ../timestamps
import ./checks { Checks }
import ./problems { Problem }
import ./windows

table App  | spelling: Str | owner: Str {
  api      | "api"         | "api"
  loud_api | "API"         | "api"
  web      | "web"         | "web"
  db       | "db"          | "db"
  unnamed  | ""            | ""
}

table Site   | spelling: Str {
  oslo       | "Oslo"
  small_oslo | "oslo"
  lima       | "Lima"
  missing    | ""
}

// A service in a paste of several is read just as if the team had split the paste by hand.
test "each service has the history that its own lines would give" (
  made: List<(u8, App, Site, Bool)>,
  planned: List<(u8, App)>,
) {
  check_lines = made.map(((at, app, site, is_up)) => {
    (app, "{timestamps.write(at)},{site.spelling},{is_up}")
  })

  window_lines = planned.map(((at, app)) => {
    (app, "{timestamps.write(at)},{timestamps.write(Int(at) + 9)}")
  })

  found = checks.read(under("time,location,result,service", check_lines))
  all = windows.read(under("start,end,service", window_lines), services: found.service_names)
  for owner in ["api", "web", "db"] {
    own_checks = check_lines.filter(it => it.0.owner == owner).map(it => it.1).join("\n")
    own_windows =
      window_lines.filter(it => it.0.owner == owner or it.0 == :unnamed).map(it => it.1).join("\n")
    by_hand = checks.read(own_checks).services
      .map(it => History { ..it.history, windows: windows.read(own_windows).windows })
    expect by_hand == found.services
      .filter(it => it.name?.lower_ascii() == owner)
      .map(it => without_names(it.with_windows(all.windows).history))
  }
}

fn under(header: Str, lines: [(App, Text)]) -> Text {
  "{header}\n" + lines.map(((app, line)) => "{line},{app.spelling}").join("\n")
}

fn without_names(own: History) -> History {
  History { ..own, windows: own.windows.map(window => Maintenance { ..window, service: none }) }
}

test "the fifty-first location is refused" {
  found = checks.read(List.filled_by(51, i => "2026-01-01,Site {i},up").join("\n"))
  expect locations_in(found).size == 50 and found.problems.map(it => it.line) == [51]
}

fn read_pairs(pairs: [Text]) -> Checks {
  checks.read(
    "service,location,time,result\n" + pairs.map(pair => "{pair},2026-01-01,up").join("\n")
  )
}

test "the twenty-first service is refused, and its location isn't counted" {
  found = read_pairs(List.filled_by(21, i => "App {i},Site {i}") + ["APP 19,Site 0"])
  expect found.problems == [Problem { line: 22, reason: "There can be at most 20 services." }]
  expect found.services.size == 20 and found.location_names.size == 20
  expect services_in(found)[19] == "App 19: Site 19 1, Site 0 1"
}

test "the limit on locations covers the whole paste, and a line that it refuses adds no service" {
  found = read_pairs(List.filled_by(51, i => "App {i / 25},Site {i}") + ["App 0,SITE 49"])
  expect found.problems == [Problem { line: 52, reason: "There can be at most 50 locations." }]
  expect found.services.map(it => it.history.locations.size) == [26, 25]
}
