// Several services on the page, alone and together.
import test_tabs { BrowserTab, css }
import ./views/measuring { drawn, look_at, select }
import ./views/opening { api_and_web, open_with }

with test_tabs

fn open_hour(checks: Str, windows: Str = "") -> BrowserTab {
  tab = open_with(checks, windows: windows)
  select(tab, "2026-03-09 14:00", "2026-03-09 15:00")
  tab
}

fn shown(tab: BrowserTab, selector: Str) -> Text { tab.texts(css(selector)).join(" | ") }

fn headlines(tab: BrowserTab) -> Text { shown(tab, "#availability dd > *, #budget strong") }

// Up, down, maintenance and unknown.
fn totals(tab: BrowserTab) -> Text { shown(tab, "#breakdown div:not(.total) dd") }

fn incidents(tab: BrowserTab) -> Text { shown(tab, ".incidents tbody :is(td, th)") }

fn row_names(tab: BrowserTab) -> Text { shown(tab, ".names .lane-row[title]") }

test "one service's pass doesn't cancel another's failure" {
  set_time_limit(2m)
  tab = open_hour(api_and_web)
  expect shown(tab, "#source") == "Your results: 18 checks from 2 locations, for 2 services"
  expect totals(tab) == "30m | 25m | 0s | 5m"
  expect headlines(tab) == "54.545% | Misses 99.9% | 24m 57s over"
  expect incidents(tab) == "9 Mar 2026, 14:10 | 25m | 1 | 25m | – | api, web"
  expect tab.texts(css(".incidents thead th")).last() == "Services"
}

test "each service has a row on the ruler, and a line in the explanation of a second" {
  set_time_limit(2m)
  tab = open_with(api_and_web)
  look_at(tab, "2026-03-09 14:00", "2026-03-09 15:00")
  expect row_names(tab) == "api | web" and tab.count(css(".location")) == 0
  expect drawn(tab, ":nth-child(1 of .service) .is-down", 60.0) == (10.0, 30.0)
  expect drawn(tab, ":nth-child(2 of .service) .is-down", 60.0) == (25.0, 35.0)
  expect drawn(tab, ".service .is-unknown", 60.0) == (45.0, 50.0)

  tab.press_in("Explain its first second", "enter")
  for (time, explanation) in [
    ("14:00", "Up | Every chosen service is up. | api | Up | web | Up"),
    ("14:10", "Down | At least one service is down. | api | Down | web | Up"),
    (
      "14:45",
      "Unknown | No service is down, but at least one is unknown. | api | Up | web | Unknown",
    ),
  ] {
    select(tab, "2026-03-09 {time}", "2026-03-09 15:00")
    expect shown(tab, "#explanation :is(p > *, .note)") == "9 Mar 2026, {time} | {explanation}"
  }
}

test "outages of different services join into incidents as usual" {
  set_time_limit(2m)
  tab = open_hour("{api_and_web}\n2026-03-09 14:45,web,Oslo,down")
  expect totals(tab) == "30m | 30m | 0s | 0s"
  expect incidents(tab) == "9 Mar 2026, 14:10 | 40m | 2 | 30m | – | api, web"

  tab.type("Minutes between flickers to join", "9")
  tab.press("enter")
  expect totals(tab) == "30m | 30m | 0s | 0s"
  expect incidents(tab)
    == "9 Mar 2026, 14:10 | 25m | 1 | 25m | – | api, web | "
      + "9 Mar 2026, 14:45 | 5m | 1 | 5m | – | web"
}
