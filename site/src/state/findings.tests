import test_tabs { css }
import ../testing/examples {
  api_and_web, late_api_window, open_unconfirmed, uneven_services, window_for,
}
import ../testing/measuring {
  availability, figures, headlines, incidents, listed, problems, shown, totals,
}
import ../testing/steps { enter, gap_field, open_hour, open_with, select_hour, target_field }

with test_tabs

test "the whole history is in whole minutes up to a week, and in whole days after that" {
  set_time_limit(2m)
  (last, whole) = each(
    ("2026-03-09 10:00:29", "2 Mar 2026, 10:00 – 9 Mar 2026, 10:01"),
    ("2026-03-09 10:00:30", "2 Mar 2026 – 9 Mar 2026"),
  )
  tab = open_with("{last}, Lima, up\n2026-03-02 10:00:30, Oslo, up")
  expect tab.texts(css("#period")) == [whole]
}

// The last check speaks until 14:30, which is six minutes after the window ends.
test "an outage that outlasts both a window and the last check is charged until it's stale" {
  set_time_limit(2m)
  tab = open_with(
    "2026-03-09 14:00\tOslo\tup\n2026-03-09 14:20\tOslo\tdown",
    windows: "2026-03-09 14:15\t2026-03-09 14:24\tdb, cache, queue, web",
  )
  select_hour(tab)
  expect tab.texts(css(".window")) == ["db, cache, queue, web"]
  expect tab.texts(css("#outcome")) == ["It ran out on 9 Mar 2026, 14:24."]
  tab.click("Copy the report")
  expect tab.copied() == """
    Availability report for 9 Mar 2026, 14:00–15:00 (UTC)

    Availability: 62.500% (target 99.9%)
    If all unknown time was down: 19.607%
    Downtime budget: 6m over (0s allowed)
    Longest incident: 9 Mar 2026, 14:20–14:30, 6m down and 4m in maintenance

    Up: 10m
    Down: 6m
    Maintenance: 9m
    Unknown: 35m

    Incidents: 1
    - 9 Mar 2026, 14:20–14:30, 6m down and 4m in maintenance

    An outage takes 1 of 1 location. A check counts for up to 10m. Outages up to 15m apart are one incident.
    """
}

test "a target that's met exactly isn't missed, and its budget isn't overspent" {
  set_time_limit(2m)
  tab = open_with("2026-03-09 14:00, Oslo, up\n2026-03-09 14:09, Oslo, down")
  enter(tab, target_field, "90")
  expect availability(tab) == "90.000% | Meets 90%"
  expect tab.texts(css("#budget strong:not(.over)")) == ["0s left"]
  expect tab.texts(css("#outcome:not(.danger)")) == ["100% of it was used."]

  enter(tab, target_field, "90.001")
  expect availability(tab) == "90.000% | Misses 90.001%"
  expect tab.texts(css("#budget strong.over")) == ["1s over"]
  expect tab.texts(css("#outcome.danger")) == ["It ran out on 9 Mar 2026, 14:09:59."]
}

test "outages fifteen minutes apart are joined, and those a second further apart aren't" {
  set_time_limit(2m)
  tab = open_with("""
    2026-03-09 14:00:00, Oslo, down
    2026-03-09 14:01:00, Oslo, up
    2026-03-09 14:16:00, Oslo, down
    2026-03-09 14:17:00, Oslo, up
    2026-03-09 14:32:01, Oslo, down
    2026-03-09 14:34:01, Oslo, up
    """)
  expect tab.texts(css(".incidents .charged")) == ["2m", "2m"]
  expect tab.texts(css("#longest dd")) == ["2m down", "9 Mar 2026, 14:00–14:17"]
}

test "a service that never fails has none of the other's downtime or maintenance" {
  set_time_limit(2m)
  tab = open_with(uneven_services, windows: late_api_window)
  expect figures(tab) == "15m | 5m | 5m | 20m | 75.000% | Misses 99.9%"
  expect shown(tab, ".window") == "api"

  tab.click("Only web")
  expect figures(tab) == "31m | 0s | 0s | 14m | 100% | Meets 99.9%"
  expect shown(tab, "#outcome") == "None of it was used."
  expect tab.is_visible("No outage was declared in this period.")
}

test "one service's pass doesn't cancel another's failure" {
  set_time_limit(2m)
  tab = open_hour(api_and_web)
  expect shown(tab, "#source") == "Your results: 18 checks from 2 locations, for 2 services"
  expect totals(tab) == "30m | 25m | 0s | 5m"
  expect headlines(tab) == "54.545% | Misses 99.9% | 24m 57s over"
  expect incidents(tab) == "9 Mar 2026, 14:10 | 25m | 1 | 25m | – | api, web"
  expect tab.texts(css(".incidents thead th")).last() == "Services"
  expect shown(tab, "#subject") == "Services together: api, web"
  expect shown(tab, ".services label") == "api | web"
  expect listed(tab, 1) == "66.666% | Misses 99.9% | 20m | 19m 57s over"
  expect listed(tab, 2) == "81.818% | Misses 99.9% | 10m | 9m 57s over"
}

test "outages of different services join into incidents as usual" {
  set_time_limit(2m)
  tab = open_hour("{api_and_web}\n2026-03-09 14:45,web,Oslo,down")
  expect totals(tab) == "30m | 30m | 0s | 0s"
  expect incidents(tab) == "9 Mar 2026, 14:10 | 40m | 2 | 30m | – | api, web"

  enter(tab, gap_field, "9")
  expect totals(tab) == "30m | 30m | 0s | 0s"
  expect incidents(tab)
    == "9 Mar 2026, 14:10 | 25m | 1 | 25m | – | api, web | "
      + "9 Mar 2026, 14:45 | 5m | 1 | 5m | – | web"
}

test "a window excuses only the service that it names" {
  set_time_limit(2m)
  tab = open_hour(api_and_web, windows: window_for("API", "14:05", "14:30"))
  expect totals(tab) == "25m | 10m | 20m | 5m" and shown(tab, ".headline strong") == "71.428%"
  expect incidents(tab) == "9 Mar 2026, 14:10 | 25m | 1 | 10m | 15m | api, web"
  expect shown(tab, ".window") == "api: Deploy"
  expect listed(tab, 1) == "100% | Meets 99.9% | 0s | 2s left"
  expect listed(tab, 2) == "81.818% | Misses 99.9% | 10m | 9m 57s over"

  tab.click("Only api")
  expect totals(tab) == "35m | 0s | 25m | 0s" and tab.count(css(".window")) == 1
  tab.click("Only web")
  expect totals(tab) == "45m | 10m | 0s | 5m" and tab.count(css(".window")) == 0
}

test "a window that names no service excuses all, and one for an unchecked service is unreadable" {
  set_time_limit(2m)
  tab = open_hour(api_and_web, windows: window_for("", "14:05", "14:30"))
  expect totals(tab) == "25m | 5m | 25m | 5m" and shown(tab, ".headline strong") == "83.333%"
  expect shown(tab, ".window") == "Deploy"

  tab.click("Open your results")
  tab.type("Maintenance windows", window_for("apu", "14:05", "14:30"))
  expect problems(tab) == "Line 2: There are no checks of “apu”."
  expect tab.is_visible("Skip 1 line and load")

  tab.type("Checks", "{api_and_web}\n2026-03-09 14:00,apu,Oslo,up")
  expect shown(tab, ".found") == "19 checks from 2 locations, for 3 services | 1 window"
}

test "one service's window doesn't hide another's unconfirmed failures" {
  set_time_limit(2m)
  tab = open_unconfirmed(windows: window_for("web", "14:10", "14:20"))
  expect totals(tab) == "10m | 0s | 0s | 10m" and shown(tab, ".headline .badge") == "May miss 99.9%"
  expect shown(tab, ".unconfirmed")
    == "10m of the unknown time had only failing checks: 50.000% if that was down"
  expect shown(tab, ".services .badge") == "May miss 99.9% | Meets 99.9%"
}

test "a team with one location still has outages" {
  set_time_limit(2m)
  tab = open_with("2026-01-01 10:00, Oslo, down\n2026-01-01 10:04, Oslo, up")
  expect tab.texts(css("#longest strong")) == ["4m down"]
}
