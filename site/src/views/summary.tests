import test_tabs { css, open_tab }
import ../testing/examples { lone_failures }
import ../testing/measuring { availability, copied_report, every_second, totals }
import ../testing/steps {
  enter, lifetime_field, open_with, quorum_field, select, select_hour, target_field,
}

with test_tabs

// March has 744 hours. Two are planned, and the migration overruns them by 85 minutes.
test "a month's figures charge an overrun for its part outside the window" {
  tab = open_tab("/")
  tab.type("Period", "March 2026")
  expect availability(tab) == "99.809% | Misses 99.9%"
  expect tab.texts(css("#budget dd")) == ["40m 29s over", "1h 25m used of 44m 31s allowed"]
  expect tab.texts(css("#longest dd")) == ["1h 25m down", "15 Mar 2026, 01:21–04:25"]
  expect totals(tab) == "30d 20h 35m | 1h 25m | 2h | 0s" and every_second(tab) == "31d"
}

// May has 44,640 minutes, and nobody was checking for 3,772 of them.
test "unchecked time is set apart, and earns no budget" {
  tab = open_tab("/")
  tab.type("Period", "May 2026")
  expect availability(tab) == "100% | Meets 99.9%"
  expect tab.is_visible("91.550% if all the unknown time was down")
  expect tab.texts(css("#budget strong")) == ["40m 52s left"]
  expect tab.texts(css("#longest dd")) == ["None"]
  expect totals(tab) == "28d 9h 8m | 0s | 0s | 2d 14h 52m" and every_second(tab) == "31d"
}

test "a period with no checks has no availability" {
  tab = open_tab("/")
  select(tab, "2026-05-09", "2026-05-10")
  expect tab.texts(css("#period")) == ["Sat 9 May 2026"]
  expect tab.texts(css("#availability strong")) == ["Not measured"]
  expect totals(tab) == "0s | 0s | 0s | 1d" and every_second(tab) == "1d"
}

test "wrong times are explained, and leave the selection alone" {
  tab = open_tab("/")
  enter(tab, "From (UTC)", "last week")
  expect tab.is_visible("Write times like 2026-03-09 14:05.")
  enter(tab, "From (UTC)", "2027-01-01")
  expect tab.is_visible("The end has to be after the start.")
  expect tab.texts(css("#period")) == ["2026"]

  tab.type("Period", "Q2 2026")
  expect tab.value("From (UTC)") == "2026-04-01 00:00"
  expect not tab.is_visible("The end has to be after the start.")
}

test "stepping goes month by month, and stops at the end of the history" {
  tab = open_tab("/")
  tab.type("Period", "January 2026")
  expect tab.is_disabled("Previous period")
  tab.click("Next period")
  expect tab.texts(css("#period")) == ["February 2026"]
}

test "one end can be typed while the other is just outside the years that can be" {
  set_time_limit(3m)
  tab = open_with("1970-01-01, Oslo, up\n2099-12-31, Oslo, up")
  enter(tab, "From (UTC)", "2099-01-01")
  expect tab.texts(css("#period")) == ["2099"]

  select(tab, "1970-01-02", "1970-01-04")
  tab.click("Previous period")
  enter(tab, "Until (UTC)", "1970-01-03")
  expect tab.texts(css("#period")) == ["31 Dec 1969 – 2 Jan 1970"]
}

test "the report can be copied straight after typing a time" {
  set_time_limit(2m)
  tab = open_tab("/")
  (typed, period) = each(("2026-02-01", "January 2026"), ("soon", "2026"))
  tab.type("Until (UTC)", typed)
  tab.point_at("Copy the report", 10.0, 10.0)
  tab.click("Copy the report")
  expect (tab.copied() else "").starts_with("Availability report for {period} (UTC)")
}

// A time is taken as its field loses the focus, which is half way through a click elsewhere.
test "no period or message changes the panel's height" {
  set_time_limit(3m)
  tab = open_tab("/")
  tab.resize(each(1280, 360), 800)
  height = tab.bounding_box(css(".summary")).height.round()
  for (from, to) in [
    ("2026-02-01", "2026-03-01"),
    ("2026-03-01", "2026-04-01"),
    ("2026-05-09", "2026-05-10"),
    ("2026-03-20 23:49:30", "2026-11-28 05:57:30"),
    ("2026-12-01", "soon"),
    ("2026-12-01", "2026-01-01"),
  ] {
    select(tab, from, to)
    expect (to, tab.bounding_box(css(".summary")).height.round()) == (to, height)
  }
}

test "failures that nobody confirms are shown, with a warning if they'd miss the target" {
  set_time_limit(2m)
  tab = open_with(lone_failures)
  select_hour(tab)
  expect totals(tab) == "20m | 0s | 0s | 40m" and every_second(tab) == "1h"
  expect availability(tab) == "100% | May miss 99.9%"
  expect tab.texts(css("#availability .note")) == [
    "33.333% if all the unknown time was down",
    "30m of the unknown time had only failing checks: 40.000% if that was down",
  ]
  expect copied_report(tab) == """
    Availability report for 9 Mar 2026, 14:00–15:00 (UTC)

    Availability: 100% (target 99.9%)
    If all unknown time was down: 33.333%
    30m of the unknown time had only failing checks: 40.000% if that was down
    Warning: May miss 99.9%
    Downtime budget: 1s left (1s allowed)
    Longest incident: none

    Up: 20m
    Down: 0s
    Maintenance: 0s
    Unknown: 40m

    Incidents: 0

    An outage takes 2 of 2 locations. A check counts for up to 10m. Outages up to 15m apart are one incident.
    """

  enter(tab, target_field, "40")
  expect tab.texts(css("#availability .badge.success")) == ["Meets 40%"]
  report = copied_report(tab)
  expect report.contains("only failing checks") and not report.contains("May miss")

  enter(tab, target_field, "40.001")
  expect tab.texts(css("#availability .badge.warning")) == ["May miss 40.001%"]
  expect copied_report(tab).contains("May miss 40.001%")
}

test "maintenance is never unconfirmed, and a period that isn't measured still shows what is" {
  set_time_limit(2m)
  tab = open_with(lone_failures, windows: "2026-03-09 14:15,2026-03-09 14:25")
  select_hour(tab)
  expect totals(tab) == "20m | 0s | 10m | 30m" and every_second(tab) == "1h"
  partly = "20m of the unknown time had only failing checks: 50.000% if that was down"
  expect tab.is_visible(partly) and copied_report(tab).lines().has(partly)

  select(tab, "2026-03-09 14:30", "2026-03-09 14:40")
  expect availability(tab) == "Not measured"
  wholly = "10m of the unknown time had only failing checks: 0.000% if that was down"
  report = copied_report(tab)
  expect tab.is_visible(wholly) and report.lines().has(wholly) and not report.contains("May miss")
}

test "with no unconfirmed time, nothing is said of it" {
  set_time_limit(2m)
  (from, quorum, seconds, length, headline) = each(
    ("14:40", "2 of 2", "10m | 0s | 0s | 10m", "20m", "100% | Meets 99.9%"),
    ("14:00", "1 of 2", "20m | 30m | 0s | 10m", "1h", "40.000% | Misses 99.9%"),
  )
  tab = open_with(lone_failures)
  tab.type(quorum_field, quorum)
  select(tab, "2026-03-09 {from}", "2026-03-09 15:00")
  expect totals(tab) == seconds and every_second(tab) == length
  expect availability(tab) == headline
  for said in [tab.screen(), copied_report(tab)] {
    expect not said.contains("only failing checks") and not said.contains("May miss")
  }
}

// Oslo passes for a week at a time, and then fails alone for more than a year.
test "unconfirmed time and the widest badge don't change the panel's height" {
  set_time_limit(3m)
  weeks = List.filled_by(
    70,
    week => "{1_767_225_600 + week * 604_800},Oslo,{if week < 2 { "up" } else { "down" }}",
  )
  tab = open_with(
    "2026-01-01 00:00:01,Olso,up\n2025-12-31 23:59:59,Olso,down\n2025-12-31 23:59:59,Oslo,down\n{weeks.join("\n")}"
  )
  tab.resize(each(1280, 360), 800)
  tab.type(lifetime_field, "10080")
  tab.type(target_field, "99.995")
  select(tab, "2026-01-01", "2026-01-02")
  height = tab.bounding_box(css(".summary")).height.round()
  for (from, to, headline) in [
    ("2025-12-31", "2027-03-01 23:59:59", "99.999% | May miss 99.995%"),
    ("2026-02-01", "2027-03-01 23:59:59", "Not measured"),
  ] {
    select(tab, from, to)
    expect availability(tab) == headline
    expect tab.is_visible(css(".unconfirmed"))
    expect (from, tab.bounding_box(css(".summary")).height.round()) == (from, height)
  }
}
