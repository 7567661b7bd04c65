// A service in a paste of several is read just as if the team had split the paste by hand.
import ../rules/history { History, Maintenance }
import ../timestamps
import ./checks
import ./windows

table App  | spelling: Str | owner: Str {
  api      | "api"         | "api"
  loud_api | "API"         | "api"
  web      | "web"         | "web"
  db       | "db"          | "db"
  unnamed  | ""            | ""
}

table Site   | spelling: Str {
  oslo       | "Oslo"
  small_oslo | "oslo"
  lima       | "Lima"
  missing    | ""
}

test "each service has the history that its own lines would give" (
  made: List<(u8, App, Site, Bool)>,
  planned: List<(u8, App)>,
) {
  check_lines = made.map(((at, app, site, is_up)) => {
    (app, "{timestamps.write(at)},{site.spelling},{is_up}")
  })

  window_lines = planned.map(((at, app)) => {
    (app, "{timestamps.write(at)},{timestamps.write(Int(at) + 9)}")
  })

  found = checks.read(under("time,location,result,service", check_lines))
  all = windows.read(under("start,end,service", window_lines), services: found.service_names)
  for owner in ["api", "web", "db"] {
    own_checks = check_lines.filter(it => it.0.owner == owner).map(it => it.1).join("\n")
    own_windows =
      window_lines.filter(it => it.0.owner == owner or it.0 == :unnamed).map(it => it.1).join("\n")
    by_hand = checks.read(own_checks).services
      .map(it => History { ..it.history, windows: windows.read(own_windows).windows })
    expect by_hand == found.services
      .filter(it => it.name.lower_ascii() == owner)
      .map(it => without_names(it.with_windows(all.windows).history))
  }
}

fn under(header: Str, lines: [(App, Text)]) -> Text {
  "{header}\n" + lines.map(((app, line)) => "{line},{app.spelling}").join("\n")
}

fn without_names(own: History) -> History {
  History { ..own, windows: own.windows.map(window => Maintenance { ..window, service: none }) }
}
