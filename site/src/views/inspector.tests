import test_tabs { BrowserTab, css, open_tab }
import ../testing/examples { late_api_window, uneven_services }
import ../testing/measuring { explanation, figures }
import ../testing/steps { enter, look_at, open_with, select }

with test_tabs

fn card(tab: BrowserTab, selector: Str) -> Text {
  tab.texts(css("#inspector {selector}")).join(", ")
}

test "a bar's card has its own figures, and goes when the pointer leaves" {
  tab = open_tab("/")
  tab.point_at(css(".bar:nth-child(3)"), 10.0, 50.0)
  expect card(tab, "p > *") == "March 2026, 99.809%, Up, 30d 20h 35m, Down, 1h 25m, Maintenance, 2h"
  tab.hover(css("h1"))
  expect tab.count(css("#inspector")) == 0
}

test "a second's card says why a lone failure wasn't an outage" {
  tab = open_tab("/")
  look_at(tab, "2026-02-19 12:00", "2026-02-19 12:11")
  tab.hover(css(".rows .states"))
  expect card(tab, "strong:last-child") == "Up"
  expect card(tab, ".note") == "1 failing, and an outage takes 2."
  expect card(tab, "span:last-child")
    == "passed at 12:05, passed at 12:01, failed at 12:05, passed at 12:03"
}

test "the keyboard can find out why a second was judged as it was" {
  tab = open_tab("/")
  select(tab, "2026-02-19 12:05:30", "2026-02-20")
  tab.press_in("Explain its first second", "enter")
  expect tab.is_visible("1 failing, and an outage takes 2.")
  expect tab.texts(css("#explanation span:last-child"))
    == ["passed at 12:05", "passed at 12:01", "failed at 12:05", "passed at 12:03"]
}

test "the keyboard is told all that the pointer is, in each of the four states" {
  set_time_limit(3m)
  tab = open_tab("/")
  tab.press_in("Explain its first second", "enter")
  for (hour, state) in [
    ("2026-02-19 12", "Up"),
    ("2026-03-15 03", "Down"),
    ("2026-03-15 02", "Maintenance"),
    ("2026-05-09 12", "Unknown"),
  ] {
    look_at(tab, "{hour}:00", "{hour}:11:01")
    tab.hover(css(".rows .states"))
    pointed = tab.texts(css("#inspector :is(p > *, .note)"))
    select(tab, "{hour}:05:30", "{hour}:12")
    expect pointed[1] == state and tab.texts(css("#explanation :is(p > *, .note)")) == pointed
  }
}

test "a second of one service is explained by its locations, its quorum and its windows" {
  set_time_limit(3m)
  tab = open_with(uneven_services, windows: late_api_window)
  tab.click("Only api")
  expect figures(tab) == "23m | 5m | 7m | 10m | 82.142% | Misses 99.9%"

  tab.press_in("Explain its first second", "enter")
  unconfirmed = "1 failing, and an outage takes 2. No check says that it's up."
  excused = "It's an outage, but inside a planned window."
  for (time, state, reason, oslo, lima) in [
    ("14:00", "Up", "No location is failing.", "passed at 14:00", "no check yet"),
    ("14:16", "Unknown", unconfirmed, "failed at 14:10", "no check for 11m"),
    ("14:25", "Maintenance", excused, "failed at 14:20", "failed at 14:20"),
    (
      "14:30",
      "Maintenance",
      "It's inside a planned window.",
      "passed at 14:30",
      "no check for 10m",
    ),
    ("14:40", "Unknown", "No location has a recent check.", "no check for 10m", "no check for 20m"),
  ] {
    enter(tab, "From (UTC)", "2026-03-09 {time}")
    expect explanation(tab)
      == "9 Mar 2026, {time} | {state} | {reason} | Oslo | {oslo} | Lima | {lima}"
  }
}

test "a second of several services says which of them is in a window" {
  set_time_limit(2m)
  tab = open_with(uneven_services, windows: late_api_window)
  tab.press_in("Explain its first second", "enter")
  enter(tab, "From (UTC)", "2026-03-09 14:25")
  reason = "At least one service is in a planned window, and any others are up."
  expect explanation(tab)
    == "9 Mar 2026, 14:25 | Maintenance | {reason} | api | Maintenance | web | Up"
}
