// Several services on the page, alone and together.
import test_tabs { BrowserTab, css }
import ./views/measuring { drawn, look_at, select }
import ./views/opening { api_and_web, open_with }

with test_tabs

fn open_hour(checks: Str, windows: Str = "") -> BrowserTab {
  tab = open_with(checks, windows: windows)
  select(tab, "2026-03-09 14:00", "2026-03-09 15:00")
  tab
}

fn shown(tab: BrowserTab, selector: Str) -> Text { tab.texts(css(selector)).join(" | ") }

fn headlines(tab: BrowserTab) -> Text { shown(tab, "#availability dd > *, #budget strong") }

// Up, down, maintenance and unknown.
fn totals(tab: BrowserTab) -> Text { shown(tab, "#breakdown div:not(.total) dd") }

fn incidents(tab: BrowserTab) -> Text { shown(tab, ".incidents tbody :is(td, th)") }

fn row_names(tab: BrowserTab) -> Text { shown(tab, ".names .lane-row[title]") }

test "one service's pass doesn't cancel another's failure" {
  set_time_limit(2m)
  tab = open_hour(api_and_web)
  expect shown(tab, "#source") == "Your results: 18 checks from 2 locations, for 2 services"
  expect totals(tab) == "30m | 25m | 0s | 5m"
  expect headlines(tab) == "54.545% | Misses 99.9% | 24m 57s over"
  expect incidents(tab) == "9 Mar 2026, 14:10 | 25m | 1 | 25m | – | api, web"
  expect tab.texts(css(".incidents thead th")).last() == "Services"
}

test "each service has a row on the ruler, and a line in the explanation of a second" {
  set_time_limit(2m)
  tab = open_with(api_and_web)
  look_at(tab, "2026-03-09 14:00", "2026-03-09 15:00")
  expect row_names(tab) == "api | web" and tab.count(css(".location")) == 0
  expect drawn(tab, ":nth-child(1 of .service) .is-down", 60.0) == (10.0, 30.0)
  expect drawn(tab, ":nth-child(2 of .service) .is-down", 60.0) == (25.0, 35.0)
  expect drawn(tab, ".service .is-unknown", 60.0) == (45.0, 50.0)

  tab.press_in("Explain its first second", "enter")
  for (time, explanation) in [
    ("14:00", "Up | Every chosen service is up. | api | Up | web | Up"),
    ("14:10", "Down | At least one service is down. | api | Down | web | Up"),
    (
      "14:45",
      "Unknown | No service is down, but at least one is unknown. | api | Up | web | Unknown",
    ),
  ] {
    select(tab, "2026-03-09 {time}", "2026-03-09 15:00")
    expect shown(tab, "#explanation :is(p > *, .note)") == "9 Mar 2026, {time} | {explanation}"
  }
}

test "outages of different services join into incidents as usual" {
  set_time_limit(2m)
  tab = open_hour("{api_and_web}\n2026-03-09 14:45,web,Oslo,down")
  expect totals(tab) == "30m | 30m | 0s | 0s"
  expect incidents(tab) == "9 Mar 2026, 14:10 | 40m | 2 | 30m | – | api, web"

  tab.type("Minutes between flickers to join", "9")
  tab.press("enter")
  expect totals(tab) == "30m | 30m | 0s | 0s"
  expect incidents(tab)
    == "9 Mar 2026, 14:10 | 25m | 1 | 25m | – | api, web | "
      + "9 Mar 2026, 14:45 | 5m | 1 | 5m | – | web"
}

fn window_for(service: Str, from: Str, to: Str) -> Text {
  "start,end,service,note\n2026-03-09 {from},2026-03-09 {to},{service},Deploy"
}

test "a window excuses only the service that it names" {
  set_time_limit(2m)
  tab = open_hour(api_and_web, windows: window_for("API", "14:05", "14:30"))
  expect totals(tab) == "25m | 10m | 20m | 5m" and shown(tab, ".headline strong") == "71.428%"
  expect incidents(tab) == "9 Mar 2026, 14:10 | 25m | 1 | 10m | 15m | api, web"
  expect shown(tab, ".window") == "api: Deploy"
}

test "a window that names no service excuses all, and one for an unchecked service is unreadable" {
  set_time_limit(2m)
  tab = open_hour(api_and_web, windows: window_for("", "14:05", "14:30"))
  expect totals(tab) == "25m | 5m | 25m | 5m" and shown(tab, ".headline strong") == "83.333%"
  expect shown(tab, ".window") == "Deploy"

  tab.click("Open your results")
  tab.type("Maintenance windows", window_for("apu", "14:05", "14:30"))
  expect shown(tab, ".problems li") == "Line 2: There are no checks of “apu”."
  expect tab.is_visible("Skip 1 line and load")

  tab.type("Checks", "{api_and_web}\n2026-03-09 14:00,apu,Oslo,up")
  expect shown(tab, ".found") == "19 checks from 2 locations, for 3 services | 1 window"
}

test "one service's window doesn't hide another's unconfirmed failures" {
  set_time_limit(2m)
  checks = api_and_web.lines().filter(line => not line.ends_with("Lima,down")).join("\n")
  tab = open_with(checks, windows: window_for("web", "14:10", "14:20"))
  select(tab, "2026-03-09 14:00", "2026-03-09 14:20")
  expect totals(tab) == "10m | 0s | 0s | 10m" and shown(tab, ".headline .badge") == "May miss 99.9%"
  expect shown(tab, ".unconfirmed")
    == "10m of the unknown time had only failing checks: 50.000% if that was down"
}
