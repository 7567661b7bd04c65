import test_tabs { css }
import ../testing/examples { late_api_window, uneven_services }
import ../testing/measuring { availability, figures, shown }
import ../testing/steps { enter, open_with, select_hour, target_field }

with test_tabs

test "the whole history is in whole minutes up to a week, and in whole days after that" {
  set_time_limit(2m)
  (last, whole) = each(
    ("2026-03-09 10:00:29", "2 Mar 2026, 10:00 – 9 Mar 2026, 10:01"),
    ("2026-03-09 10:00:30", "2 Mar 2026 – 9 Mar 2026"),
  )
  tab = open_with("{last}, Lima, up\n2026-03-02 10:00:30, Oslo, up")
  expect tab.texts(css("#period")) == [whole]
}

// The last check speaks until 14:30, which is six minutes after the window ends.
test "an outage that outlasts both a window and the last check is charged until it's stale" {
  set_time_limit(2m)
  tab = open_with(
    "2026-03-09 14:00\tOslo\tup\n2026-03-09 14:20\tOslo\tdown",
    windows: "2026-03-09 14:15\t2026-03-09 14:24\tdb, cache, queue, web",
  )
  select_hour(tab)
  expect tab.texts(css(".window")) == ["db, cache, queue, web"]
  expect tab.texts(css("#outcome")) == ["It ran out on 9 Mar 2026, 14:24."]
  tab.click("Copy the report")
  expect tab.copied() == """
    Availability report for 9 Mar 2026, 14:00–15:00 (UTC)

    Availability: 62.500% (target 99.9%)
    If all unknown time was down: 19.607%
    Downtime budget: 6m over (0s allowed)
    Longest incident: 9 Mar 2026, 14:20–14:30, 6m down and 4m in maintenance

    Up: 10m
    Down: 6m
    Maintenance: 9m
    Unknown: 35m

    Incidents: 1
    - 9 Mar 2026, 14:20–14:30, 6m down and 4m in maintenance

    An outage takes 1 of 1 location. A check counts for up to 10m. Outages up to 15m apart are one incident.
    """
}

test "a target that's met exactly isn't missed, and its budget isn't overspent" {
  set_time_limit(2m)
  tab = open_with("2026-03-09 14:00, Oslo, up\n2026-03-09 14:09, Oslo, down")
  enter(tab, target_field, "90")
  expect availability(tab) == "90.000% | Meets 90%"
  expect tab.texts(css("#budget strong:not(.over)")) == ["0s left"]
  expect tab.texts(css("#outcome:not(.danger)")) == ["100% of it was used."]

  enter(tab, target_field, "90.001")
  expect availability(tab) == "90.000% | Misses 90.001%"
  expect tab.texts(css("#budget strong.over")) == ["1s over"]
  expect tab.texts(css("#outcome.danger")) == ["It ran out on 9 Mar 2026, 14:09:59."]
}

test "outages fifteen minutes apart are joined, and those a second further apart aren't" {
  set_time_limit(2m)
  tab = open_with("""
    2026-03-09 14:00:00, Oslo, down
    2026-03-09 14:01:00, Oslo, up
    2026-03-09 14:16:00, Oslo, down
    2026-03-09 14:17:00, Oslo, up
    2026-03-09 14:32:01, Oslo, down
    2026-03-09 14:34:01, Oslo, up
    """)
  expect tab.texts(css(".incidents .charged")) == ["2m", "2m"]
  expect tab.texts(css("#longest dd")) == ["2m down", "9 Mar 2026, 14:00–14:17"]
}

test "a service that never fails has none of the other's downtime or maintenance" {
  set_time_limit(2m)
  tab = open_with(uneven_services, windows: late_api_window)
  expect figures(tab) == "15m | 5m | 5m | 20m | 75.000% | Misses 99.9%"
  expect shown(tab, ".window") == "api"

  tab.click("Only web")
  expect figures(tab) == "31m | 0s | 0s | 14m | 100% | Meets 99.9%"
  expect shown(tab, "#outcome") == "None of it was used."
  expect tab.is_visible("No outage was declared in this period.")
}
