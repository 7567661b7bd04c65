import test_tabs { css, open_tab }
import ../testing/measuring { drawn }
import ../testing/steps { look_at }

test "the overview frames what's shown, and a click on it moves there" with test_tabs {
  tab = open_tab("/")
  look_at(tab, "2026-02-01", "2026-02-11")
  expect drawn(tab, ".lens", 365.0) == (31.0, 41.0)
  tab.click(css(".overview"))
  expect tab.texts(css(".heading")) == ["June 2026", "July 2026"]
}
