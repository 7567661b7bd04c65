import test_tabs { open_tab }
import ./rules/ledger { Ledger }
import ./rules/span { Span }
import ./rules/tally { Share }
import ./rules/timeline { Timeline, judge, together }
import ./testing/examples { with_staging }
import ./testing/measuring { copied_report }
import ./testing/sketch { history_of }
import ./testing/steps { open_hour, select }

fn report_on(judged: Timeline, target: Share) -> Report {
  Report(Ledger(judged, 1), Span { from: 0, to: 4 }, target)
}

// api has 100%, or 75% if its lone failure was down. web has 75%. Together that's 66% or 50%.
fn warnings(shared: Share, for_api: Share, for_web: Share) -> List<Text> {
  api = judge(history_of(["+++x", "+++ "]), 2, 1)
  web = judge(history_of(["x+++"]), 1, 1)
  services = [
    ServiceReport { name: "api", location_count: 2, quorum: 2, report: report_on(api, for_api) },
    ServiceReport { name: "web", location_count: 1, quorum: 1, report: report_on(web, for_web) },
  ]
  combined = report_on(together([api, web]), shared)
  text = write(combined, services, Policy { target: shared }, Skipped { checks: 0, windows: 0 })
  text.lines().filter(line => line.starts_with("Warning")).map(line => "{line}")
}

test "a report that meets its target warns of each service that falls short of its own" {
  expect warnings(50_000, 75_000, 75_000).is_empty()
  expect warnings(50_000, 75_001, 90_000) == [
    "Warning: api may miss its own target of 75.001%",
    "Warning: web misses its own target of 90%",
  ]
}

test "a report that doesn't meet its target needs no such warning" {
  expect warnings(60_000, 90_000, 90_000) == ["Warning: May miss 60%"]
  expect warnings(70_000, 90_000, 90_000).is_empty()
}

test "the copied report has the figures, and the rules behind them" with test_tabs {
  tab = open_tab("/")
  tab.type("Period", "March 2026")
  tab.click("Copy the report")
  expect tab.copied() == """
    Availability report for March 2026 (UTC)

    Availability: 99.809% (target 99.9%)
    If all unknown time was down: 99.809%
    Downtime budget: 40m 29s over (44m 31s allowed)
    Longest incident: 15 Mar 2026, 01:21–04:25, 1h 25m down and 1h 39m in maintenance

    Up: 30d 20h 35m
    Down: 1h 25m
    Maintenance: 2h
    Unknown: 0s

    Incidents: 1
    - 15 Mar 2026, 01:21–04:25, 1h 25m down and 1h 39m in maintenance

    An outage takes 2 of 4 locations. A check counts for up to 10m. Outages up to 15m apart are one incident.
    """
}

test "the copied report has the chosen services together and then alone, and no others"
    with test_tabs {
  set_time_limit(3m)
  tab = open_hour(with_staging)
  tab.click("staging")
  expect copied_report(tab) == """
    Availability report for 9 Mar 2026, 14:00–15:00 (UTC)
    Services together: api, web

    Availability: 54.545% (target 99.9%)
    If all unknown time was down: 50.000%
    Downtime budget: 24m 57s over (3s allowed)
    Longest incident: 9 Mar 2026, 14:10–14:35, 25m down

    Up: 30m
    Down: 25m
    Maintenance: 0s
    Unknown: 5m

    Incidents: 1
    - 9 Mar 2026, 14:10–14:35, 25m down

    Each service alone:
    - api: 66.666%, Misses 99.9%, 20m down. An outage takes 2 of 2 locations.
    - web: 81.818%, Misses 99.9%, 10m down. An outage takes 1 of 1 location.

    Together they're down if any is down, and up only if all are up. A check counts for up to 10m. Outages up to 15m apart are one incident.
    """

  for service in ["staging", "api"] { tab.click(service) }
  select(tab, "2026-03-09 14:00", "2026-03-09 14:20")
  expect copied_report(tab).lines().filter(line => line.starts_with("- ")) == [
    "- web: 100%, Meets 99.9%, 0s down. An outage takes 1 of 1 location.",
    "- staging: not measured, 0s down. An outage takes 1 of 1 location.",
  ]
}
