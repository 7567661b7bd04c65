// Opens the page on a team's own results.
import test_tabs { BrowserTab, open_tab }

// One line misspells Oslo, so an outage takes two locations and only one is reporting.
pub const lone_failures = """
  2026-03-09 14:00,Olso,up
  2026-03-09 14:00,Oslo,up
  2026-03-09 14:10,Oslo,down
  2026-03-09 14:20,Oslo,down
  2026-03-09 14:30,Oslo,down
  2026-03-09 14:40,Oslo,up
  """

pub fn open_with(checks: Str, windows: Str = "") -> BrowserTab {
  tab = open_tab("/")
  tab.click("Paste your results")
  tab.type("Checks", checks)
  tab.type("Maintenance windows", windows)
  tab.click("Load")
  tab
}
