import test_tabs { css, open_tab }
import ../testing/steps { select }

with test_tabs

// These 100 hours allow 6 minutes. Half way through, the service is down from 09:13 until 09:30.
test "the line falls through zero during the outage that overspends the budget" {
  tab = open_tab("/")
  select(tab, "2026-01-12 07:13", "2026-01-16 11:13")
  expect tab.attribute(css(".balance"), "points") == "0,0 50,0 50.28,100 100,100"
  expect tab.attribute(css(".zero"), "y1") == "35.29"
  expect tab.texts(css(".level, .closing")) == ["6m", "0", "11m over"]
  expect tab.texts(css("#outcome")) == ["It ran out on 14 Jan 2026, 09:19."]
}

// January allows 2,678 seconds, and that outage takes 1,020.
test "a budget that lasts ends above zero" {
  tab = open_tab("/")
  tab.type("Period", "January 2026")
  expect tab.attribute(css(".balance"), "points") == "0,0 43.17,0 43.21,38.09 100,38.09"
  expect tab.texts(css(".level, .closing")) == ["44m 38s", "0", "27m 38s left"]
  expect tab.texts(css("#outcome")) == ["39% of it was used."]
}

test "a period with no checks has no budget" {
  tab = open_tab("/")
  select(tab, "2026-05-09", "2026-05-10")
  expect tab.texts(css("#outcome")) == ["Nothing was measured, so there's no budget."]
  expect tab.attribute(css(".balance"), "points") == "0,100 100,100"
}
