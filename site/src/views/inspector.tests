import test_tabs { BrowserTab, css, open_tab }
import ../testing/steps { look_at, select }

with test_tabs

fn card(tab: BrowserTab, selector: Str) -> Text {
  tab.texts(css("#inspector {selector}")).join(", ")
}

test "a bar's card has its own figures, and goes when the pointer leaves" {
  tab = open_tab("/")
  tab.point_at(css(".bar:nth-child(3)"), 10.0, 50.0)
  expect card(tab, "p > *") == "March 2026, 99.809%, Up, 30d 20h 35m, Down, 1h 25m, Maintenance, 2h"
  tab.hover(css("h1"))
  expect tab.count(css("#inspector")) == 0
}

test "a second's card says why a lone failure wasn't an outage" {
  tab = open_tab("/")
  look_at(tab, "2026-02-19 12:00", "2026-02-19 12:11")
  tab.hover(css(".rows .verdict"))
  expect card(tab, "strong:last-child") == "Up"
  expect card(tab, ".note") == "1 failing, and an outage takes 2."
  expect card(tab, "span:last-child")
    == "passed at 12:05, passed at 12:01, failed at 12:05, passed at 12:03"
}

test "the keyboard can find out why a second was judged as it was" {
  tab = open_tab("/")
  select(tab, "2026-02-19 12:05:30", "2026-02-20")
  tab.press_in("Explain its first second", "enter")
  expect tab.is_visible("1 failing, and an outage takes 2.")
  expect tab.texts(css("#explanation span:last-child"))
    == ["passed at 12:05", "passed at 12:01", "failed at 12:05", "passed at 12:03"]
}

test "the keyboard is told all that the pointer is, in each of the four states" {
  set_time_limit(3m)
  tab = open_tab("/")
  tab.press_in("Explain its first second", "enter")
  for (hour, state) in [
    ("2026-02-19 12", "Up"),
    ("2026-03-15 03", "Down"),
    ("2026-03-15 02", "Maintenance"),
    ("2026-05-09 12", "Unknown"),
  ] {
    look_at(tab, "{hour}:00", "{hour}:11:01")
    tab.hover(css(".rows .verdict"))
    pointed = tab.texts(css("#inspector :is(p > *, .note)"))
    select(tab, "{hour}:05:30", "{hour}:12")
    expect pointed[1] == state and tab.texts(css("#explanation :is(p > *, .note)")) == pointed
  }
}
