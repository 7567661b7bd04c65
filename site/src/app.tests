import test_tabs { css, open_tab }
import ./testing/dates { at }
import ./testing/examples { window_for, with_staging }
import ./testing/measuring { copied_report, every_second, incidents, shown, totals }
import ./testing/steps { drop_file, load_example, open_with }
import ./timestamps

with test_tabs

const readme: Str = embed "../../README.md"

test "README.md's first example gives the report that it shows" {
  set_time_limit(2m)
  [_, checks, _, windows, _, report, ..] =
    readme.split_text("```\n").list() else panic("README.md has no example")
  tab = open_with(checks, windows: windows)
  expect shown(tab, ".headline strong") == "85.365%"
  expect copied_report(tab) == report.trim()
}

// Three locations check every five minutes, and all of them fail at noon each day.
fn year_of_checks() -> Text {
  var text = ""
  for step in 0..365 * 288 {
    time = timestamps.write(at("2025-01-01") + step * 300)
    outcome = if step % 288 == 144 { "down" } else { "up" }
    for name in ["Oslo", "Lima", "Perth"] { text.add("{time},{name},{outcome}\n") }
  }

  text
}

test "a whole year of a team's own checks can be loaded" {
  set_time_limit(3m)
  tab = open_tab("/")
  drop_file(tab, "Checks", year_of_checks())
  tab.click("Load")
  expect tab.texts(css("#source")) == ["Your results: 315,360 checks from 3 locations"]
  expect totals(tab) == "363d 17h 35m | 1d 6h 25m | 0s | 0s" and every_second(tab) == "365d"
  expect tab.texts(css(".incidents h2")) == ["365 incidents in 2025"]
}

// The first service fails all through 1 June, and the second all through 2 June.
fn year_of_five_services() -> Text {
  var text = "time,service,location,result\n"
  for step in 0..365 * 288 {
    time = timestamps.write(at("2026-01-01") + step * 300)
    for number in 1..=5 {
      outcome = if number <= 2 and time.starts_with("2026-06-0{number}") { "down" } else { "up" }
      for name in ["Oslo", "Lima", "Perth"] { text.add("{time},s{number},{name},{outcome}\n") }
    }
  }

  text
}

test "a whole year of five services can be loaded" {
  set_time_limit(8m)
  tab = open_tab("/")
  drop_file(tab, "Checks", year_of_five_services())
  tab.click("Load")
  expect shown(tab, "#source") == "Your results: 1,576,800 checks from 3 locations, for 5 services"
  expect shown(tab, ".services tbody tr > :nth-child(2)")
    == "99.726% | 99.726% | 100% | 100% | 100%"
  expect shown(tab, "#period, .headline strong") == "2026 | 99.452%"
  expect totals(tab) == "363d | 2d | 0s | 0s"
  expect incidents(tab) == "1 Jun 2026, 00:00 | 2d | 1 | 2d | – | s1, s2"
}

test "the page fits a phone" {
  tab = open_tab("/")
  tab.resize(360, 740)
  expect not tab.overflows_horizontally(css("html"))
}

test "clicking and typing at random breaks nothing" {
  set_time_limit(5m)
  tab = open_tab("/")
  tab.set_frame_rate(5)
  if each(false, true) { load_example(tab) }
  tab.run_random_steps(40)
}

test "clicking and typing at random breaks nothing, with several services" {
  set_time_limit(5m)
  tab = open_with(with_staging, windows: window_for("api", "14:05", "14:30"))
  tab.set_frame_rate(5)
  tab.run_random_steps(40)
}
