import test_tabs { css, open_tab, wait }
import ./testing/dates { at }
import ./testing/measuring { every_second, totals }
import ./testing/steps { drop_file, gap_field, load_example, quorum_field }
import ./timestamps

with test_tabs

// Three locations check every five minutes, and all of them fail at noon each day.
fn year_of_checks() -> Text {
  var text = ""
  for step in 0..365 * 288 {
    time = timestamps.write(at("2025-01-01") + step * 300)
    outcome = if step % 288 == 144 { "down" } else { "up" }
    for name in ["Oslo", "Lima", "Perth"] { text.add("{time},{name},{outcome}\n") }
  }

  text
}

test "a whole year of a team's own checks can be loaded" {
  set_time_limit(3m)
  tab = open_tab("/")
  drop_file(tab, "Checks", year_of_checks())
  tab.click("Load")
  expect tab.texts(css("#source")) == ["Your results: 315,360 checks from 3 locations"]
  expect totals(tab) == "363d 17h 35m | 1d 6h 25m | 0s | 0s" and every_second(tab) == "365d"
  expect tab.texts(css(".incidents h2")) == ["365 incidents in 2025"]
}

test "the page fits a phone" {
  tab = open_tab("/")
  tab.resize(360, 740)
  expect not tab.overflows_horizontally(css("html"))
}

test "two tabs that change different rules keep both changes" {
  set_time_limit(2m)
  (first, second) = (open_tab("/"), open_tab("/"))
  first.type(gap_field, "0")
  second.type(quorum_field, "3 of 4")
  first.press("enter")
  expect first.value(quorum_field) == second.value(quorum_field)
  for tab in [first, second] { expect tab.is_visible("17 incidents in 2026") }
}

test "the wheel takes over from a glide that's under way" {
  tab = open_tab("/")
  tab.click("Zoom in")
  wait(100ms)
  tab.scroll_by(css(".rows"), 0.0, -100.0)
  stopped_at = tab.attribute(css(".lens"), "style")
  wait(1s)
  expect tab.attribute(css(".lens"), "style") == stopped_at
}

test "clicking and typing at random breaks nothing" {
  set_time_limit(5m)
  tab = open_tab("/")
  tab.set_frame_rate(5)
  if each(false, true) { load_example(tab) }
  tab.run_random_steps(40)
}
