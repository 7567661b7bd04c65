import ./rules/ledger { Ledger }
import ./rules/span { Span }
import ./rules/tally { Share }
import ./rules/timeline { Timeline, judge, together }
import ./testing/sketch { history_of }

fn report_on(judged: Timeline, target: Share) -> Report {
  Report(Ledger(judged, 1), Span { from: 0, to: 4 }, target)
}

// api has 100%, or 75% if its lone failure was down. web has 75%. Together that's 66% or 50%.
fn warnings(shared: Share, for_api: Share, for_web: Share) -> List<Text> {
  api = judge(history_of(["+++x", "+++ "]), 2, 1)
  web = judge(history_of(["x+++"]), 1, 1)
  services = [
    ServiceReport { name: "api", location_count: 2, quorum: 2, report: report_on(api, for_api) },
    ServiceReport { name: "web", location_count: 1, quorum: 1, report: report_on(web, for_web) },
  ]
  combined = report_on(together([api, web]), shared)
  text = write(combined, services, Policy { target: shared }, Skipped { checks: 0, windows: 0 })
  text.lines().filter(line => line.starts_with("Warning")).map(line => "{line}")
}

test "a report that meets its target warns of each service that falls short of its own" {
  expect warnings(50_000, 75_000, 75_000).is_empty()
  expect warnings(50_000, 75_001, 90_000) == [
    "Warning: api may miss its own target of 75.001%",
    "Warning: web misses its own target of 90%",
  ]
}

test "a report that doesn't meet its target needs no such warning" {
  expect warnings(60_000, 90_000, 90_000) == ["Warning: May miss 60%"]
  expect warnings(70_000, 90_000, 90_000).is_empty()
}
