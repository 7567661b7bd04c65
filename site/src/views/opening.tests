// Opens the page on a team's own results.
import test_tabs { BrowserTab, open_tab }

pub fn open_with(checks: Str, windows: Str = "") -> BrowserTab {
  tab = open_tab("/")
  tab.click("Paste your results")
  tab.type("Checks", checks)
  tab.type("Maintenance windows", windows)
  tab.click("Load")
  tab
}
