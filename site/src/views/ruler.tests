import test_tabs { css, open_tab, wait }

with test_tabs

test "the year opens as monthly bars, with the months that missed the target marked" {
  tab = open_tab("/")
  expect tab.texts(css(".tape .tick span")).join(" ")
    == "Jan Feb Mar Apr May Jun Jul Aug Sep Oct Nov Dec"
  expect tab.texts(css(".bar:nth-child(3) .missed")) == ["99.809%"]
  expect tab.texts(css(".bar:nth-child(2) .share:not(.missed)")) == ["100%"]
  expect tab.count(css(".bar .is-maintenance")) == 5
  expect tab.count(css(".bar .is-unknown")) == 2

  // May is 8.45% unknown, and the cube root of that is 43.9%.
  expect tab.attribute(css(".bar:nth-child(5) .is-unknown"), "style") == "flex-grow: 43.9;"
}

test "the buttons zoom from months to minutes, and back" {
  set_time_limit(2m)
  tab = open_tab("/")
  tab.set_frame_rate(5)
  expect tab.is_disabled("Zoom out")
  tab.type("Period", "February 2026")
  tab.click("Zoom to selection")
  wait(1s)
  expect tab.count(css(".bar")) == 28
  expect tab.texts(css(".heading")) == ["February 2026"]

  while not tab.is_disabled("Zoom in") { tab.click("Zoom in") }
  wait(1s)
  expect tab.count(css(".bar")) == 10
  tab.click("Select what's shown")
  expect tab.texts(css("#period")) == ["14 Feb 2026, 23:55 – 15 Feb 2026, 00:05"]

  tab.click("Show all")
  expect tab.texts(css("#showing")) == ["2026"]
}
