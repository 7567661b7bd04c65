// Opens the page on a team's own results.
import test_tabs { BrowserTab, open_tab }
import ./measuring { select }

// One line misspells Oslo, so an outage takes two locations and only one is reporting.
pub const lone_failures = """
  2026-03-09 14:00,Olso,up
  2026-03-09 14:00,Oslo,up
  2026-03-09 14:10,Oslo,down
  2026-03-09 14:20,Oslo,down
  2026-03-09 14:30,Oslo,down
  2026-03-09 14:40,Oslo,up
  """

// api is down for 14:10–14:30. web is down for 14:25–14:35, and unknown for 14:45–14:50.
pub const api_and_web = """
  time,service,location,result
  2026-03-09 14:00,api,Oslo,up
  2026-03-09 14:10,api,Oslo,down
  2026-03-09 14:20,api,Oslo,down
  2026-03-09 14:30,api,Oslo,up
  2026-03-09 14:40,api,Oslo,up
  2026-03-09 14:50,api,Oslo,up
  2026-03-09 14:00,api,Lima,up
  2026-03-09 14:10,api,Lima,down
  2026-03-09 14:20,api,Lima,down
  2026-03-09 14:30,api,Lima,up
  2026-03-09 14:40,api,Lima,up
  2026-03-09 14:50,api,Lima,up
  2026-03-09 14:00,web,Oslo,up
  2026-03-09 14:10,web,Oslo,up
  2026-03-09 14:20,web,Oslo,up
  2026-03-09 14:25,web,Oslo,down
  2026-03-09 14:35,web,Oslo,up
  2026-03-09 14:50,web,Oslo,up
  """

// api is down throughout. Read as one service, web's passes would end its failures.
pub const crossed_services = """
  time,location,result,service
  2026-03-09 14:00:00,Oslo,down,api
  2026-03-09 14:00:01,Oslo,up,web
  2026-03-09 14:09:00,Oslo,down,api
  2026-03-09 14:09:01,Oslo,up,web
  """

pub fn open_with(checks: Str, windows: Str = "") -> BrowserTab {
  tab = open_tab("/")
  tab.click("Paste your results")
  tab.type("Checks", checks)
  tab.type("Maintenance windows", windows)
  tab.click("Load")
  tab
}

pub fn open_hour(checks: Str, windows: Str = "") -> BrowserTab {
  tab = open_with(checks, windows: windows)
  select(tab, "2026-03-09 14:00", "2026-03-09 15:00")
  tab
}
