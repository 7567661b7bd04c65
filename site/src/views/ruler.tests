import test_tabs { css, open_tab, wait }
import ../testing/examples { api_and_web }
import ../testing/measuring { drawn, explanation, row_names }
import ../testing/steps { look_at, open_with, select }

with test_tabs

test "the year opens as monthly bars, with the months that missed the target marked" {
  tab = open_tab("/")
  expect tab.texts(css(".tape .tick span")).join(" ")
    == "Jan Feb Mar Apr May Jun Jul Aug Sep Oct Nov Dec"
  expect tab.texts(css(".bar:nth-child(3) .missed")) == ["99.809%"]
  expect tab.texts(css(".bar:nth-child(2) .share:not(.missed)")) == ["100%"]
  expect tab.count(css(".bar .is-maintenance")) == 5
  expect tab.count(css(".bar .is-unknown")) == 2

  // May is 8.45% unknown, and the cube root of that is 43.9%.
  expect tab.attribute(css(".bar:nth-child(5) .is-unknown"), "style") == "flex-grow: 43.9;"
}

test "the buttons zoom from months to minutes, and back" {
  set_time_limit(2m)
  tab = open_tab("/")
  tab.set_frame_rate(5)
  expect tab.is_disabled("Zoom out")
  tab.type("Period", "February 2026")
  tab.click("Zoom to selection")
  wait(1s)
  expect tab.count(css(".bar")) == 28
  expect tab.texts(css(".heading")) == ["February 2026"]

  while not tab.is_disabled("Zoom in") { tab.click("Zoom in") }
  wait(1s)
  expect tab.count(css(".bar")) == 10
  tab.click("Select what's shown")
  expect tab.texts(css("#period")) == ["14 Feb 2026, 23:55 – 15 Feb 2026, 00:05"]

  tab.click("Show all")
  expect tab.texts(css("#showing")) == ["2026"]
}

test "the selection is framed on the ruler" {
  tab = open_tab("/")
  tab.type("Period", "March 2026")
  expect drawn(tab, ".selected", 365.0) == (59.0, 90.0)
}

test "the tape is labeled at round times, in their places" {
  tab = open_tab("/")
  tab.resize(1200, 800)
  look_at(tab, "2026-01-01 09:58", "2026-01-01 10:38")
  expect tab.texts(css(".tape .tick span")).join(" ")
    == "10:00 10:05 10:10 10:15 10:20 10:25 10:30 10:35"
  expect drawn(tab, ".tape :nth-child(2 of .labeled)", 40.0).0 == 7.0
}

test "each service has a row on the ruler, and a line in the explanation of a second" {
  set_time_limit(2m)
  tab = open_with(api_and_web)
  look_at(tab, "2026-03-09 14:00", "2026-03-09 15:00")
  expect row_names(tab) == "api | web" and tab.count(css(".location")) == 0
  expect drawn(tab, ":nth-child(1 of .service) .is-down", 60.0) == (10.0, 30.0)
  expect drawn(tab, ":nth-child(2 of .service) .is-down", 60.0) == (25.0, 35.0)
  expect drawn(tab, ".service .is-unknown", 60.0) == (45.0, 50.0)

  tab.press_in("Explain its first second", "enter")
  for (time, said) in [
    ("14:00", "Up | Every chosen service is up. | api | Up | web | Up"),
    ("14:10", "Down | At least one service is down. | api | Down | web | Up"),
    (
      "14:45",
      "Unknown | No service is down, but at least one is unknown. | api | Up | web | Unknown",
    ),
  ] {
    select(tab, "2026-03-09 {time}", "2026-03-09 15:00")
    expect explanation(tab) == "9 Mar 2026, {time} | {said}"
  }
}
